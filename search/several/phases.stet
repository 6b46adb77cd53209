// Runs the phases of a search of several arguments.
//
// They're those of ../phases.stet, with two differences. The crowded part of the survey is a phase
// of its own. And a sample that's taken for one table counts in them all, so borders are only
// pushed while exploring, and the rows are settled afterward.

import random
import ../../arithmetic/pair { Pair }
import ../domain { Domain }
import ../findings { NothingJudged }
import ../input { Input }
import ../known { sift }
import ../leads { Leads }
import ../options { Options }
import ../sample { measure }
import ../trail { Trail }
import ./borders { divide, push_borders }
import ./closing_in { close_in }
import ./multi_report { MultiReport }
import ./points { is_inside, per_axis, point_of }
import ./profile { Spot, profile }
import ./survey { survey, suspects }
import ./zeros { follow_zeros }

must only panic explicitly

// A claim about the calls of `explore` can read an argument of this type, but the compiler refuses
// one that reads a bare `Trail<[F64; n]>`.
pub data HeldTrail<n> { trail: Trail<[F64; n]> }

// Says that the report accounts for every sample that the search took.
pub spec fn hides_nothing<n>(report: MultiReport<n>, worst_count: Size) -> Bool {
  any explore<n>(held, _, _, _, _, _) returned _ {
    report.sums_up(held.trail.in_order(), worst_count)
  }
}

// Says that the reference was NaN for every sample that the search took.
pub spec fn judged_nothing<n>() -> Bool {
  any explore<n>(held, _, _, _, _, _) returned _ {
    every _, sample in held.trail.by_places { sample.expected.is_nan() }
  }
}

// Says that the reference is NaN at each known input that's inside the domains.
pub spec fn judges_none<n>(
  reference: pure fn([Pair; n]) -> Pair uses nothing,
  known: [[F64; n]],
  domains: [Domain; n],
) -> Bool {
  every input in known {
    if input.is_within(domains) { reference(input.pairs()).high.is_nan() }
  }
}

pub fn search2(
  function: pure fn(F64, F64) -> F64 uses nothing,
  reference: pure fn(Pair, Pair) -> Pair uses nothing,
  domains: [Domain; 2],
  options: Options,
  known: [[F64; 2]],
) -> MultiReport<2> fails NothingJudged {
  search(x => function(x[0], x[1]), x => reference(x[0], x[1]), domains, options, known)
}

pub fn search3(
  function: pure fn(F64, F64, F64) -> F64 uses nothing,
  reference: pure fn(Pair, Pair, Pair) -> Pair uses nothing,
  domains: [Domain; 3],
  options: Options,
  known: [[F64; 3]],
) -> MultiReport<3> fails NothingJudged {
  search(x => function(x[0], x[1], x[2]), x => reference(x[0], x[1], x[2]), domains, options, known)
}

pub fn search4(
  function: pure fn(F64, F64, F64, F64) -> F64 uses nothing,
  reference: pure fn(Pair, Pair, Pair, Pair) -> Pair uses nothing,
  domains: [Domain; 4],
  options: Options,
  known: [[F64; 4]],
) -> MultiReport<4> fails NothingJudged {
  search(
    x => function(x[0], x[1], x[2], x[3]),
    x => reference(x[0], x[1], x[2], x[3]),
    domains,
    options,
    known,
  )
}

// This is private, since a pub function's claims would be proved for other sizes too.
fn search<n>(
  function: pure fn([F64; n]) -> F64 uses nothing,
  reference: pure fn([Pair; n]) -> Pair uses nothing,
  domains: [Domain; n],
  options: Options,
  known: [[F64; n]],
) -> MultiReport<n> fails NothingJudged {
  claim explore.calls.size == 1
  claim before explore<n>(held, _, _, _, _, _) { held.trail.is_for(domains) }
  claim if succeeds { result.is_reproduced_by(function, reference, domains) }
  claim if succeeds { hides_nothing(result, options.worst_count) } else { judged_nothing<n>() }
  claim if succeeds { result.maps(domains, options.regions) and result.adds_up() }
  claim if succeeds {
    result.answers_for(known, domains)
  } else {
    judges_none(reference, known, domains)
  }

  (inside, known_outside) = sift(known, input => is_inside(input, domains))
  prove every input in known {
    if input.is_within(domains) {
      any kept in inside { identical(kept, input) }
    }
  }

  var held = HeldTrail { trail: Trail<[F64; n]>(domains) }
  (survey_profiles, zeros_skipped) =
    explore(edit held, function, reference, domains, options, inside)
  samples = held.trail.in_order()
  parts = divide(domains, samples, survey_profiles, options.regions)
  listed = held.trail.samples_at(inside)
  prove every input in known {
    if input.is_within(domains) {
      any sample in listed { identical(sample.input, input) }
    }
  }

  MultiReport(
    samples,
    proof_only(domains),
    parts,
    options.worst_count,
    zeros_skipped,
    listed,
    known_outside,
  )
}

// Takes all of a search's samples. Returns the survey's profile in each argument, and how many
// zeros it skipped.
fn explore<n>(
  edit held: HeldTrail<n>,
  function: pure fn([F64; n]) -> F64 uses nothing,
  reference: pure fn([Pair; n]) -> Pair uses nothing,
  domains: [Domain; n],
  options: Options,
  known: [[F64; n]],
) -> ([List<Spot>; n], Size) {
  proved require held.trail.is_faithful(domains, function, reference)
  proved require every input in known { input.is_within(domains) }

  claim held.trail.is_faithful(domains, function, reference)
  claim held.trail.has_tried(known)

  // It only takes samples by visiting the one trail that it's given, which stays in its domains,
  // drops no sample and repeats no input. A claim about these calls themselves would be too long a
  // proof for `stet add`, which can't use the saved ones.
  claim never uses measure except [Trail.visit]
  claim never uses Trail.new

  edit trail = held.trail
  var rng = random.new(options.seed)
  for point in survey(domains, options.samples, edit rng) {
    // Each phase keeps every sample true and inside the domains, wherever it asks to look.
    invariant trail.is_faithful(domains, function, reference)

    trail.visit(function, reference, point)
  }

  // Widths are measured before the suspects, whose crowds would look like wide, accurate
  // stretches.
  surveyed = trail.by_places.values()
  survey_profiles: [List<Spot>; n] = per_axis(axis => profile(surveyed, axis))
  for point in suspects(domains, options.samples, edit rng) {
    invariant trail.is_faithful(domains, function, reference)

    trail.visit(function, reference, point)
  }

  zeros_skipped = follow_zeros(domains, surveyed, options.zeros, edit rng, point => {
    invariant trail.is_faithful(domains, function, reference)

    trail.visit(function, reference, point)
  })

  to_worst = Leads.to_worst(trail.by_places.values())
  close_in(domains, to_worst, survey_profiles, options.neighborhoods, edit rng, point => {
    invariant trail.is_faithful(domains, function, reference)

    trail.visit(function, reference, point)
  })

  push_borders(domains, trail.by_places.values(), survey_profiles, point => {
    invariant trail.is_faithful(domains, function, reference)

    trail.visit(function, reference, point)
  })

  // The known inputs come last, so that they can't change where the rest of the search looks.
  tried_without = trail.by_places.size
  for at, input in known {
    invariant trail.is_faithful(domains, function, reference) and trail.has_tried(known[..at])

    trail.visit(function, reference, point_of(input))
  }

  to_known = Leads.to_known(trail.samples_at(known), surveyed)
  close_in(domains, to_known, survey_profiles, options.neighborhoods, edit rng, point => {
    invariant trail.is_faithful(domains, function, reference) and trail.has_tried(known)

    trail.visit(function, reference, point)
  })

  if trail.by_places.size > tried_without {
    push_borders(domains, trail.by_places.values(), survey_profiles, point => {
      invariant trail.is_faithful(domains, function, reference) and trail.has_tried(known)

      trail.visit(function, reference, point)
    })
  }

  (survey_profiles, zeros_skipped)
}
