#!/bin/sh
# Releases programs that use the package as README.md says to, each in a project of its own, and
# checks what they print. Such a release proves the package's claims again, for its own Wire and
# without proofs/found/, so it can fail although everything passes in this folder.
#
# Each program takes about a minute. To try just some, name them: slow/release.sh dilution
set -eu
cd "$(dirname "$0")/.."
. test/helpers.sh

chosen=" $* "
failed=

# Takes a program, the file of what it should print, and a pattern if only some lines matter.
release() (
  enter_new_project || exit
  copy_in "$1" main.stet

  # This machine's cache may have proofs that a user's wouldn't find.
  stet release --fresh && out/main >../printed && grep "${3-}" ../printed | diff "$package/$2" -
)

check() {
  name=$(basename "$1" .stet)
  case $chosen in "  " | *" $name "*) ;; *) return ;; esac

  if log=$(release "$@" 2>&1); then
    echo "$name: released"
  else
    echo "$name: FAILED"
    echo "$log"
    failed=yes
  fi
}

check examples/dilution.stet outside/dilution.txt
check outside/traced_dilution.stet outside/dilution.txt '^vial'
check outside/traced_first_dose.stet outside/traced_first_dose.txt
check outside/every_call.stet outside/every_call.txt
check outside/logged_every_call.stet outside/every_call.txt
check outside/printing.stet outside/printing.txt

[ -z "$failed" ]
