#!/bin/sh
# Releases programs that use the package as README.md says to, each in a project of its own, and
# checks what they print. Such a release proves the package's claims again, for its own Wire and
# without proofs/found/, so it can fail although everything passes in this folder.
#
# Each program takes a minute or two. To try just some, name them: slow/release.sh dilution
set -eu

package=$(cd "$(dirname "$0")/.." && pwd)
scratch=$(mktemp -d)
trap 'rm -rf "$scratch"' EXIT
chosen=" $* "
failed=

# Copies one of this folder's files into the project, with any edits that follow as sed's options.
copy() {
  from=$1 to=$2
  shift 2
  sed -e 's|^import benchbus|import lab/benchbus|' "$@" "$package/$from" >"src/$to"
}

# Takes a name, a pattern for the printed lines that matter, what those should be, and then the
# command that writes the program.
check() {
  name=$1 pattern=$2 expected=$3
  shift 3
  case $chosen in "  " | *" $name "*) ;; *) return ;; esac

  cd "$scratch"
  echo "$expected" >expected
  stet new "$name" tool empty >log 2>&1
  cd "$name"
  stet add "$package" lab/benchbus >../log 2>&1
  "$@"
  if grep -q '^import ./wires' src/main.stet; then copy slow/wires.stet wires.stet; fi

  # This machine's cache may have proofs that a user's wouldn't find.
  if stet release --fresh >../log 2>&1 && out/main >../printed 2>../log &&
    grep "$pattern" ../printed | diff ../expected - >../log; then
    echo "$name: released"
  else
    echo "$name: FAILED"
    cat ../log
    failed=yes
  fi
}

vials='vial 1: 800 uL of dye in 800 uL of water  ################################
vial 2: 400 uL of dye in 1200 uL of water  ################
vial 3: 200 uL of dye in 1400 uL of water  ########
vial 4: 100 uL of dye in 1500 uL of water  ####
vial 5: 50 uL of dye in 1550 uL of water  ##
vial 6: 25 uL of dye in 1575 uL of water  #'

traced_doses='start 2 dose 500
collect 2
start 2 dose 500
dose 0: completed
dose 1: cancelled(in_flight)
dose 2: cancelled(unsent)'

answers='bus: completed on tick 3
bus: priming driver
runner: procedure 1 aborted
runner: procedure 0 completed
runner: priming driver, same devices: true
runner: (3, 0, 0) on tick 17'

check dilution '' "$vials" copy examples/dilution.stet main.stet
check logged_every_call '' "$answers" copy slow/every_call.stet main.stet

check every_call '' "$answers" copy slow/every_call.stet main.stet \
  -e '/^import .*wires/d' -e 's/Logged { bench: parts }/parts/'

check traced_first_dose '' "$traced_doses" copy examples/first_dose.stet main.stet \
  -e '/^import .*catalog/a import ./wires { Traced }' \
  -e 's/Bench(4)/Traced { bench: & }/' -e 's/bus\.bench/&.bench/'

check traced_dilution '^vial' "$vials" copy examples/dilution.stet main.stet \
  -e '/^import .*runner/a import ./wires { Traced }' \
  -e 's/<Bench>/<Traced>/' -e 's/(parts)/(Traced { bench: parts })/' -e 's/\.bench()/&.bench/'

check printing '' "$(cat "$package/outside/printing.txt")" \
  copy outside/printing.stet main.stet

[ -z "$failed" ]
