#!/bin/sh
# Stet lets a project print fewer of an added package's types than the package's own files can,
# even those that say `import benchbus`. So this checks printing from a project of its own.
set -eu
. test/helpers.sh

# Every public type has to print but these, which no event, report or failure holds.
exceptions='benchbus.Bus runner.Runner bench.Bench catalog.Blueprint description.Description
  drivers.Driver procedure.Procedure procedure.Stage'

# Prints each type in a module's interface, as module.Type. A spec type is only for proofs.
types_of() {
  interface=$(interface_of "$1")
  echo "$interface" |
    sed -nE "/^pub spec /d; s/^pub ([a-z]+ )*(type|data|table) ([A-Za-z0-9]+).*/$1.\3/p"
}

check_every_type_prints() {
  modules=$(public_modules)
  for module in $modules; do types_of "$module"; done >all_types
  types=$(sort -u all_types | grep -vxF "$(printf '%s\n' $exceptions)")
  if ! echo "$types" | grep -qxF runner.Event; then
    echo "This script can't find the package's public types."
    exit 1
  fi

  {
    printf 'import lab/benchbus/%s\n' $modules | sed 's|/benchbus$||'
    echo 'fn main() {}'
    echo "$types" | awk '{ print "pub fn show_" NR "(value: " $0 ") -> Text { \"{value}\" }" }'
  } >src/main.stet
  stet check
}

# Runs a program from a folder. It has to print the expected log.
check_log() {
  (cd "$1" && stet run "$2") >printed
  diff "$package/outside/printing.txt" printed
}

enter_new_project
check_every_type_prints
check_log "$package" outside/printing.stet
copy_in outside/printing.stet main.stet
check_log . src/main.stet
