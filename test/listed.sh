#!/bin/sh
# The proof that nothing goes round the ledger only covers the calls that it makes. So this fails
# unless it makes every public call that can change a bus, or a runner, which holds one. The
# compiler says what's public.
set -eu
. test/helpers.sh

proof=nothing_goes_round_the_ledger

# Reads an interface, and prints each part of it that can change a bus and isn't in the proof.
unlisted() {
  body=$(sed -n "/^pub fn $proof(/,/^}/p" proved.stet | sed 's|//.*||; /^ *claim /d')
  grep -wE 'Bus|Runner' | while read -r line; do
    case $line in
      # A trait's members aren't shown, so there's no telling what they do.
      *'Bus is '* | *'Bus<'*'> is '* | *'Runner is '* | *'Runner<'*'> is '*) echo "$line" ;;
      *'fn '*[\(\ ]'edit '* | *'fn '*[\(\ ]'take '* | *'fn '*'-> '*Bus* | *'fn '*'-> '*Runner*)
        name=$(echo "${line#*fn }" |
          sed 's/[<(].*//; s/^Bus\./[Bb]us\\./; s/^Runner\./[Rr]unner\\./')
        echo "$body" | grep -q "[ .]$name(" || echo "$line"
        ;;
    esac
  done
}

# This shows that the check can fail.
while read -r planted; do
  if [ -z "$(echo "$planted" | unlisted)" ]; then
    echo "This script would miss: $planted"
    exit 1
  fi
done <<END
pub fn Bus.planted(edit self, id: DeviceId)
pub fn Bus.planted(take self) -> W
pub fn Bus.planted(ports: u8) -> Bus<Bench>
pub fn planted<W: Wire + Owned>(id: DeviceId, edit bus: Bus<W>)
pub Bus is Planted
pub fn Runner.planted(edit self)
pub fn Runner.planted(ports: u8) -> Runner<Bench>
pub Runner is Planted
END

interface=$(for module in $(public_modules); do interface_of "$module" || exit; done)

if ! echo "$interface" | grep -qxF 'pub fn Bus.step(edit self)'; then
  echo "This script can't find the bus's methods in what stet doc prints."
  exit 1
fi

missing=$(echo "$interface" | unlisted)
if [ -n "$missing" ]; then
  echo "These can change a bus, so $proof in proved.stet has to call them:"
  echo "$missing"
  exit 1
fi
