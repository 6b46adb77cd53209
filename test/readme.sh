#!/bin/sh
# Checks that each program in README.md prints just what is shown after it.
set -eu

mkdir -p tmp
dir=$(mktemp -d tmp/readme.XXXXXX)
trap 'rm -r "$dir"' EXIT

# The blocks come in pairs: a program, and then what it prints.
awk -v dir="$dir" '
  $0 == "```stet" { file = dir "/example" ++count ".stet"; next }
  $0 == "```" { file = file == "" ? dir "/example" count ".shown" : ""; next }
  file != "" { sub("numerics/lostdigits", "lostdigits"); print > file }
' README.md

for program in "$dir"/example*.stet; do
  example=${program%.stet}
  stet build "$program" --dev -o "$example"
  "$example" > "$example.printed"
  diff "$example.shown" "$example.printed"
done
