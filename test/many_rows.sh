#!/bin/sh
# Checks that cutting down a table of very many rows takes little time beside the search itself.
set -eu

mkdir -p tmp
dir=$(mktemp -d tmp/many_rows.XXXXXX)
trap 'rm -r "$dir"' EXIT

cat > "$dir/main.stet" <<'END'
import lostdigits { Domain, Options, Pair }

const inputs = 1_000_000

// Its errors rise through every grade and fall again, about once in 45 inputs.
fn striped(x: F64) -> F64 {
  step = x.bits() % (41 + x.bits() / 100_000)
  [1e-320, 1e-310, 1.0, F64.nan(), 1.0, 1e-310, 1e-320, 0.0][min(Int(step), 7)]
}

fn timed_search(regions: Int) -> (Int, Duration) {
  start = Clock.monotonic()
  domain = Domain(0.0, F64.from_bits(inputs - 1)) catch _ { panic("the domain is valid") }
  report = lostdigits.search(striped, _ => Pair(0.0), domain, Options { samples: inputs, regions })
    catch _ { panic("the reference is never NaN") }
  (report.regions.size, Clock.monotonic() - start)
}

// The best of three tries counts, since other work on the machine can slow any one of them.
fn main() -> u8 {
  for _ in 0..3 {
    (whole_rows, whole_time) = timed_search(inputs)
    (cut_rows, cut_time) = timed_search(40)
    Console.print("{whole_rows} rows took {whole_time}, and {cut_rows} took {cut_time}.")
    if whole_rows > 100_000 and 39 <= cut_rows <= 40 and cut_time < whole_time * 2 { return 0 }
  }

  1
}
END

stet build "$dir/main.stet" -o "$dir/search"
"$dir/search"
