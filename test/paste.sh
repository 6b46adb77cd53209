#!/bin/sh
# Checks that each input in a printed report, when it's pasted into a program, is the same float.
#
# Only the compiler can say how it reads a number, so one program prints reports and a second one is
# written from them.
set -eu

mkdir -p tmp
dir=$(mktemp -d tmp/paste.XXXXXX)
trap 'rm -r "$dir"' EXIT

cat > "$dir/reports.stet" <<'END'
import random
import lostdigits { Domain, Pair }

// Every way of printing a float is here: with a point or an exponent, and whole or not.
fn main() {
  var rng = random.new(0), sizes: List<F64> = [0.0, 5e-324, F64.max_value()]
  for exponent in -30..80 {
    sizes.extend([1.0.ldexp(exponent), (1.0 + rng.float()).ldexp(exponent)])
  }

  for exponent in -1_070..1_024 by 50 { sizes.push((1.0 + rng.float()).ldexp(exponent)) }
  for input in sizes + sizes.map(size => -size) {
    Console.print("bits {input.bits()}")
    report = lostdigits.search(_ => F64.infinity(), _ => Pair(F64.infinity()), Domain(input, input))
    Console.print("{report}")
  }
}
END

stet build "$dir/reports.stet" --dev -o "$dir/reports"
"$dir/reports" > "$dir/printed"

# A report shows its input five times: in the line about infinities, in the list, and in a row's
# `from`, `to` and `at`.
awk '$1 == "bits" { for (n = 0; n < 5; n++) print $2 }' "$dir/printed" > "$dir/expected"
{
  echo 'const inputs: List<F64> = ['
  awk '
    $1 == "Both" { print "  " $12 }
    $1 == "at" { print "  " $2 }
    $3 == "under" { print "  " $1 ",\n  " $2 ",\n  " $(NF - 2) "," }
  ' "$dir/printed"
  echo ']'
  echo 'fn main() { for input in inputs { Console.print("{input.bits()}") } }'
} > "$dir/pasted.stet"

stet build "$dir/pasted.stet" --dev -o "$dir/pasted"
"$dir/pasted" > "$dir/found"
diff "$dir/expected" "$dir/found"
