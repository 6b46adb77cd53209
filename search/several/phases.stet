// Runs the phases of a search of several arguments.

import arrays
import random
import ../../arithmetic/pair { Pair }
import ../domain { Domain }
import ../phases { Options }
import ../report { NothingJudged }
import ./borders { find_borders, push_borders }
import ./closing_in { close_in }
import ./multi_report { MultiReport }
import ./profile { Spot, profile }
import ./survey { survey, suspects }
import ./trail { Trail }
import ./zeros { follow_zeros }

must only panic explicitly

pub fn search<n>(
  function: pure fn([F64; n]) -> F64 uses nothing,
  reference: pure fn([Pair; n]) -> Pair uses nothing,
  domains: [Domain; n],
  options: Options,
) -> MultiReport<n> fails NothingJudged {
  var trail = Trail(domains)
  (borders, zeros_skipped) = explore(edit trail, function, reference, domains, options)
  parts: [List<Domain>; n] = arrays.filled_by(axis => domains[axis].split(borders[axis]))
  MultiReport(trail.in_order(), parts, options.worst_count, zeros_skipped)
}

// Takes all of a search's samples. Returns the borders of each table, and how many zeros it
// skipped.
fn explore<n>(
  edit trail: Trail<n>,
  function: pure fn([F64; n]) -> F64 uses nothing,
  reference: pure fn([Pair; n]) -> Pair uses nothing,
  domains: [Domain; n],
  options: Options,
) -> ([List<Int>; n], Size) {
  var rng = random.new(options.seed)
  for point in survey(domains, options.samples, edit rng) {
    trail.visit(function, reference, point)
  }

  // Widths are measured before the suspects, whose crowds would look like wide, accurate
  // stretches.
  first = trail.by_places.values()
  surveyed: [List<Spot>; n] = arrays.filled_by(axis => profile(first, axis))
  for point in suspects(domains, options.samples, edit rng) {
    trail.visit(function, reference, point)
  }

  zeros_skipped = follow_zeros(domains, first, options.zeros, edit rng, point => {
    trail.visit(function, reference, point)
  })

  close_in(domains, trail.by_places.values(), surveyed, options.neighborhoods, edit rng, point => {
    trail.visit(function, reference, point)
  })

  for axis in 0..n {
    push_borders(domains[axis], trail.by_places.values(), surveyed[axis], axis, point => {
      trail.visit(function, reference, point)
    })
  }

  // A sample that was taken for one table counts in them all, so the rows are only settled now.
  all = trail.by_places.values()
  borders: [List<Int>; n] = arrays.filled_by(axis => {
    find_borders(profile(all, axis), surveyed[axis], options.regions)
  })

  (borders, zeros_skipped)
}
