#!/bin/sh
# Checks that 100,000 known inputs add two seconds at most to a search of a cheap formula.
set -eu

mkdir -p tmp
dir=$(mktemp -d tmp/many_known.XXXXXX)
trap 'rm -r "$dir"' EXIT

cat > "$dir/main.stet" <<'END'
import random
import lostdigits { Domain, Pair }

const count = 100_000

// Only a known input is likely to end in this many zero bits. Those get errors of every grade, so
// that the list also brings neighborhoods and borders of its own.
fn spoiled(x: F64) -> F64 {
  if x.bits() % (1 << 20) != 0 or x.bits() % (1 << 40) == 0 { return x }
  [x, x * (1.0 + 1e-12), x * 1.001, -x, F64.nan()][Int(x.bits() % 5)]
}

// Each of these returns how many inputs its printed report lists.
fn search_one(known: [F64]) -> Int {
  report = lostdigits.search(spoiled, x => x, Domain.all(), known: known)
  "{report}".count("\n  at ") - report.worst_inputs.size
}

fn search_four(known: [[F64; 4]]) -> Int {
  report = lostdigits.search4(
    (a, b, c, d) => spoiled(a) * d - b * c,
    (a, b, c, d) => a.mul(d).sub(b.mul(c)),
    [Domain.all(); 4],
    known: known,
  )

  "{report}".count("\n  at ") - report.worst_inputs.size
}

// The best of five tries counts, since other work on the machine can slow any one of them.
fn adds_little(search_first: fn(Int) -> Int fails lostdigits.NothingJudged) -> Bool {
  for _ in 0..5 {
    start = Clock.monotonic()
    _ = search_first(0)
    middle = Clock.monotonic()
    listed = search_first(count)
    added = (Clock.monotonic() - middle) - (middle - start)
    Console.print("{listed} known inputs added {added}.")
    if listed == count and added <= 2s { return true }
  }

  false
}

fn main() -> u8 {
  var rng = random.new(0)
  floats = List.filled_by(count, at => F64.from_bits((u64(at) * 87_654_321 + 1) << 20))
  var ones = copy floats
  rng.shuffle(edit ones)
  fours = ones.map(x => [x, floats[rng.below(count)], -floats[rng.below(count)], rng.float()])
  is_quick = adds_little(size => search_one(ones[..size]))
    and adds_little(size => search_four(fours[..size]))

  if is_quick { 0 } else { 1 }
}
END

stet build "$dir/main.stet" -o "$dir/search"
"$dir/search"
