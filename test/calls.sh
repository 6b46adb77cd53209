#!/bin/sh
# Checks that a search calls each function once for each input that it counts as tried.
#
# The claims only see the calls that go through `measure`, and a test can't count the calls of a
# pure function. `trace` shows them all, but a release refuses it, so the program is written here.
set -eu

mkdir -p tmp
dir=$(mktemp -d tmp/calls.XXXXXX)
trap 'rm -r "$dir"' EXIT

cat > "$dir/one.stet" <<'END'
import lostdigits { Domain, Options, Pair }

fn formula(x: F64) -> F64 {
  formula_input = x.bits()
  trace(formula_input)
  1.0 - x.cos()
}

fn reference(x: Pair) -> Pair {
  reference_input = x.rounded().bits()
  trace(reference_input)
  Pair(1.0).sub(x.cos())
}

// This has a zero to follow, neighborhoods to close in on and borders to find. Of its known inputs,
// one is repeated, one is tried anyway and one is outside.
fn main() {
  (options, known) = (Options { samples: 3_000 }, [0.7, 0.7, 7.0, 8.0])
  report = lostdigits.search(formula, reference, Domain(0.0, 7.0), options, known)
  Console.print("{report.tried}")
}
END

cat > "$dir/three.stet" <<'END'
import lostdigits { Domain, Options, Pair }

fn formula(x: F64, y: F64, z: F64) -> F64 {
  formula_input = (x.bits(), y.bits(), z.bits())
  trace(formula_input)
  x * y - z
}

fn reference(x: Pair, y: Pair, z: Pair) -> Pair {
  reference_input = (x.rounded().bits(), y.rounded().bits(), z.rounded().bits())
  trace(reference_input)
  x.mul(y).sub(z)
}

fn main() {
  domains = [Domain(1.0, 2.0), Domain(1.0, 2.0), Domain(-3.0, 3.0)]
  options = Options { samples: 3_000, neighborhoods: 5 }
  known = [[1.1, 1.2, 1.3], [1.1, 1.2, 1.3], [1.0, 2.0, 3.0], [1.1, 1.2, 4.0]]
  Console.print("{lostdigits.search3(formula, reference, domains, options, known).tried}")
}
END

for program in one three; do
  stet build "$dir/$program.stet" --dev -o "$dir/search"
  tried=$("$dir/search" 2> "$dir/log")

  for function in formula reference; do
    sed -n "s/^${function}_input = //p" "$dir/log" | sort > "$dir/$function"
    calls=$(wc -l < "$dir/$function")
    inputs=$(uniq "$dir/$function" | wc -l)
    if [ "$calls" -ne "$tried" ] || [ "$inputs" -ne "$tried" ]; then
      echo "The report says $tried inputs, but the $function had $calls calls on $inputs." >&2
      exit 1
    fi
  done

  cmp "$dir/formula" "$dir/reference"
done
