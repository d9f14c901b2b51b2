#!/bin/sh
# Runs each of README.md's programs in a project of its own. It has to print the text below it.
set -eu
. test/helpers.sh

# Takes a language and a count, and prints that block of README.md.
block() {
  awk -v fence="\`\`\`$1" -v wanted="$2" '
    /^```/ { is_inside = $0 == fence && ++seen == wanted; next }
    is_inside
  ' "$package/README.md"
}

count=$(grep -c '^```stet$' README.md)
enter_new_project
for n in $(seq "$count"); do
  block stet "$n" >src/main.stet
  stet run src/main.stet >printed
  block text "$n" | diff - printed
done
