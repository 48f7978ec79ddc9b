#!/bin/sh
# Each of README.md's examples runs in a project that adds the package, and prints what's shown.
set -e
. test/support/caller.sh

# Prints README.md's Nth fenced block in a language.
fenced() {
  awk -v fence="\`\`\`$1" -v wanted="$2" '
    /^```/ { is_inside = ($0 == fence && ++count == wanted); next }
    is_inside
  ' README.md
}

for number in $(seq "$(grep -c '^```stet$' README.md)"); do
  fenced stet "$number" | new_caller "example_$number"
  (cd "$work/example_$number" && stet run) > "$work/printed"
  fenced text "$number" | diff - "$work/printed"
done
