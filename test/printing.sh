#!/bin/sh
# Stet lets a project print fewer of an added package's types than the package's own files can,
# even those that say `import benchbus`. So this checks printing from a project of its own.
set -eu

package=$(pwd)
scratch=$(mktemp -d)
trap 'rm -rf "$scratch"' EXIT

# Runs a program, which has to print the expected log.
check_log() {
  stet run "$1" >"$scratch/printed"
  diff "$package/examples/run_log.txt" "$scratch/printed"
}

check_log examples/run_log.stet

cd "$scratch"
stet new lab tool empty
cd lab
stet add "$package" lab/benchbus

# Every public type has to print but these, which no event, report or failure holds.
exceptions='benchbus.Bus runner.Runner bench.Bench catalog.Blueprint description.Description
  drivers.Driver procedure.Procedure procedure.Stage'

modules=$(cd "$package" && grep -l '^pub module' *.stet | sed 's/\.stet$//')
types=$(
  for module in $modules; do
    sed -nE "s/^pub ([a-z]+ )*(type|data|table) ([A-Za-z0-9]+).*/$module.\3/p" \
      "$package/$module.stet"
  done | grep -vxF "$(printf '%s\n' $exceptions)"
)

if ! echo "$types" | grep -qxF runner.Event; then
  echo "This script can't find the package's public types."
  exit 1
fi

{
  printf 'import lab/benchbus/%s\n' $modules | sed 's|/benchbus$||'
  echo 'fn main() {}'
  echo "$types" | awk '{ print "pub fn show_" NR "(value: " $0 ") -> Text { \"{value}\" }" }'
} >src/main.stet
stet check

sed 's|^import benchbus|import lab/benchbus|' "$package/examples/run_log.stet" >src/main.stet
check_log src/main.stet
