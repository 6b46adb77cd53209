#!/bin/sh
# Checks that with the defaults, a search of a cheap formula takes two seconds at most.
set -eu

mkdir -p tmp
dir=$(mktemp -d tmp/two_seconds.XXXXXX)
trap 'rm -r "$dir"' EXIT

cat > "$dir/main.stet" <<'END'
import lostdigits { Domain }

// Four arguments over all floats take the most inputs. The best of five tries counts, since other
// work on the machine can slow any one of them.
fn main() -> u8 {
  for _ in 0..5 {
    start = Clock.monotonic()
    report = lostdigits.search4(
      (a, b, c, d) => a * d - b * c,
      (a, b, c, d) => a.mul(d).sub(b.mul(c)),
      [Domain.all(); 4],
    )

    time = Clock.monotonic() - start
    Console.print("{report.tried} inputs took {time}.")
    if time <= 2s { return 0 }
  }

  1
}
END

stet build "$dir/main.stet" -o "$dir/search"
"$dir/search"
