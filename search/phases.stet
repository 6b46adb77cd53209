// Runs the phases of a search of one argument. Each builds on the samples of those before it.

import random
import ../arithmetic/pair { Pair }
import ./borders { bisect_borders }
import ./closing_in { close_in }
import ./domain { Domain, place_of }
import ./findings { NothingJudged }
import ./known { sift }
import ./leads { Leads }
import ./options { Options }
import ./report { Report }
import ./sample { measure }
import ./survey { survey }
import ./trail { Trail }
import ./zeros { follow_zeros }

must only panic explicitly

// Says that the report accounts for every sample that the search took.
pub spec fn hides_nothing(report: Report, worst_count: Size) -> Bool {
  any explore(trail, _, _, _, _, _) returned _ { report.sums_up(trail.in_order(), worst_count) }
}

// Says that the reference was NaN for every sample that the search took.
pub spec fn judged_nothing() -> Bool {
  any explore(trail, _, _, _, _, _) returned _ {
    every _, sample in trail.by_places { sample.expected.is_nan() }
  }
}

pub fn search(
  function: pure fn(F64) -> F64 uses nothing,
  reference: pure fn(Pair) -> Pair uses nothing,
  domain: Domain,
  options: Options,
  known: [F64],
) -> Report fails NothingJudged {
  (inside, known_outside) = sift(known, input => domain.has(input))

  // These two steps are for the claim in lostdigits.stet that a failure hides no known input.
  prove every input in known {
    if domain.has(input) {
      any kept in inside { identical(kept, input) }
    }
  }

  var trail = Trail<F64>(domain)
  (borders, zeros_skipped) = explore(edit trail, function, reference, domain, options, inside)
  listed = trail.samples_at(inside)
  prove every input in known {
    if domain.has(input) {
      any sample in listed { identical(sample.input, input) }
    }
  }

  parts = domain.split(borders)
  Report(trail.in_order(), parts, options.worst_count, zeros_skipped, listed, known_outside)
}

// Takes all of a search's samples. Returns the borders of the table, and how many zeros it skipped.
fn explore(
  edit trail: Trail<F64>,
  function: pure fn(F64) -> F64 uses nothing,
  reference: pure fn(Pair) -> Pair uses nothing,
  domain: Domain,
  options: Options,
  known: [F64],
) -> (List<Int>, Size) {
  proved require trail.is_faithful(domain, function, reference)
  proved require every input in known { domain.has(input) }

  claim trail.is_faithful(domain, function, reference)
  claim trail.has_tried(known)
  claim result.0.size < options.regions

  // It only takes samples by visiting the one trail that it's given, which stays in its domain,
  // drops no sample and repeats no input.
  claim never uses measure except [Trail.visit]
  claim never uses Trail.new

  var rng = random.new(options.seed)
  for place in survey(domain, options.samples, edit rng) {
    // Each phase keeps every sample true and inside the domain, wherever it asks to look.
    invariant trail.is_faithful(domain, function, reference)

    trail.visit(function, reference, place)
  }

  surveyed = trail.in_order()
  zeros_skipped = follow_zeros(surveyed, options.zeros, edit rng, place => {
    invariant trail.is_faithful(domain, function, reference)

    trail.visit(function, reference, place)
  })

  close_in(Leads.to_worst(trail.by_places.values()), options.neighborhoods, edit rng, place => {
    invariant trail.is_faithful(domain, function, reference)

    trail.visit(function, reference, place)
  })

  var borders = bisect_borders(trail.in_order(), surveyed, options.regions, place => {
    invariant trail.is_faithful(domain, function, reference)

    trail.visit(function, reference, place)
  })

  // The known inputs come last, so that they can't change where the rest of the search looks.
  tried_without = trail.by_places.size
  for at, input in known {
    invariant trail.is_faithful(domain, function, reference) and trail.has_tried(known[..at])

    trail.visit(function, reference, place_of(input))
  }

  to_known = Leads.to_known(trail.samples_at(known), surveyed)
  close_in(to_known, options.neighborhoods, edit rng, place => {
    invariant trail.is_faithful(domain, function, reference) and trail.has_tried(known)

    trail.visit(function, reference, place)
  })

  if trail.by_places.size > tried_without {
    borders = bisect_borders(trail.in_order(), surveyed, options.regions, place => {
      invariant trail.is_faithful(domain, function, reference) and trail.has_tried(known)

      trail.visit(function, reference, place)
    })
  }

  (borders, zeros_skipped)
}
