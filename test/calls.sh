#!/bin/sh
# Checks that a search calls each function once for each input that it counts as tried.
#
# The claims only see the calls that go through `measure`, and a test can't count the calls of a
# pure function. `trace` shows them all, but a release refuses it, so the program is written here.
set -eu

mkdir -p tmp
dir=$(mktemp -d tmp/calls.XXXXXX)
trap 'rm -r "$dir"' EXIT

cat > "$dir/main.stet" <<'END'
import lostdigits { Domain, Options, Pair }

fn formula(x: F64) -> F64 {
  formula_input = x.bits()
  trace(formula_input)
  1.0 - x.cos()
}

fn reference(x: Pair) -> Pair {
  reference_input = x.rounded().bits()
  trace(reference_input)
  Pair(1.0).sub(x.cos())
}

// This has a zero to follow, neighborhoods to close in on and borders to find.
fn main() {
  report = lostdigits.search(formula, reference, Domain(0.0, 7.0), Options { samples: 3_000 })
  Console.print("{report.tried}")
}
END

stet build "$dir/main.stet" --dev -o "$dir/search"
tried=$("$dir/search" 2> "$dir/log")

for function in formula reference; do
  sed -n "s/^${function}_input = //p" "$dir/log" | sort > "$dir/$function"
  calls=$(wc -l < "$dir/$function")
  inputs=$(uniq "$dir/$function" | wc -l)
  if [ "$calls" -ne "$tried" ] || [ "$inputs" -ne "$tried" ]; then
    echo "The report says $tried inputs, but the $function had $calls calls on $inputs." >&2
    exit 1
  fi
done

cmp "$dir/formula" "$dir/reference"
