// Sorts out the inputs that the user already knows to be hard.

import ./input { Input }

must only panic explicitly

// Keeps each input where it first comes. Places are compared, so -0.0 doesn't repeat 0.0.
internal fn without_repeats<In: Input>(inputs: [In]) -> List<In> {
  var seen = Set<In.Places>(), kept = List<In>()
  for input in inputs {
    if seen.add(input.places()) { kept.push(input) }
  }

  kept
}
