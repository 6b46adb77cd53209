// It has zeros to follow, errors of every size to close in on, and borders to find.
fn wave(x: F64) -> F64 { (x - 0.3) * (x * x - 2.0) }

fn precise_wave(x: Pair) -> Pair { x.sub(Pair(0.3)).mul(x.mul(x).sub(Pair(2.0))) }

// Known inputs are sixteenths, and some of those have an old bug.
fn with_old_bugs(x: F64) -> F64 {
  if x * 16.0 % 3.0 == 1.0 { -wave(x) } else { wave(x) }
}

fn places_tried(domain: Domain, options: Options, known: [F64]) -> Set<Int> {
  var trail = Trail<F64>(domain)
  _ = explore(edit trail, with_old_bugs, precise_wave, domain, options, known)
  Set.of(trail.by_places.keys())
}

test "a search with a list tries every input that it tries without one" (picks: [u8], seed: Int) {
  var rng = random.new(seed)
  options = Options {
    samples: [0, 300, 3_000][rng.below(3)],
    zeros: rng.below(4),
    neighborhoods: rng.below(4),
    regions: [11, 40, 1_000][rng.below(3)],
    seed,
  }

  (domain, known) = (Domain(0.0625, 16.0), picks.map(pick => (F64(pick) + 1.0) / 16.0))
  is_kept = places_tried(domain, options, known).has_all(places_tried(domain, options, []))
  expect is_kept
}
