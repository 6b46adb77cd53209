// It has zeros to follow, errors of every size to close in on, and borders to push.
fn wave(x: [F64; 2]) -> F64 { (x[0] - 0.3) * (x[1] * x[1] - 2.0) }

fn precise_wave(x: [Pair; 2]) -> Pair { x[0].sub(Pair(0.3)).mul(x[1].mul(x[1]).sub(Pair(2.0))) }

// Known inputs are sixteenths, and some of those have an old bug.
fn with_old_bugs(x: [F64; 2]) -> F64 {
  if (x[0] + x[1]) * 16.0 % 3.0 == 1.0 { -wave(x) } else { wave(x) }
}

fn places_tried(domains: [Domain; 2], options: Options, known: [[F64; 2]]) -> Set<[Int; 2]> {
  var held = HeldTrail { trail: Trail<[F64; 2]>(domains) }
  _ = explore(edit held, with_old_bugs, precise_wave, domains, options, known)
  Set.of(held.trail.by_places.keys())
}

fn sixteenths(pick: u8) -> F64 { (F64(pick % 32) + 1.0) / 16.0 }

test "a search with a list tries every input that it tries without one" (
  picks: [(u8, u8)],
  seed: Int,
) {
  var rng = random.new(seed)
  options = Options {
    samples: [0, 300, 1_000][rng.below(3)],
    zeros: rng.below(4),
    neighborhoods: rng.below(3),
    seed,
  }

  (domains, known) =
    ([Domain(0.0625, 2.0); 2], picks.map(((x, y)) => [sixteenths(x), sixteenths(y)]))
  is_kept = places_tried(domains, options, known).has_all(places_tried(domains, options, []))
  expect is_kept
}
