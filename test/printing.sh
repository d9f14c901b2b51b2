#!/bin/sh
# Stet lets a project print fewer of an added package's types than the package's own files can,
# even those that say `import benchbus`. So this checks printing from a project of its own.
set -eu

package=$(pwd)
scratch=$(mktemp -d)
trap 'rm -rf "$scratch"' EXIT

# Runs a program, which has to print the expected log.
check_log() {
  stet run "$1" >"$scratch/printed"
  diff "$package/test/outside/run_log.txt" "$scratch/printed"
}

check_log test/outside/run_log.stet

cd "$scratch"
stet new lab tool empty
cd lab
stet add "$package" lab/benchbus

sed 's|^import benchbus|import lab/benchbus|' "$package/test/outside/run_log.stet" >src/main.stet
check_log src/main.stet
