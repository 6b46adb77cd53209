// Sorts out the inputs that the user already knows to be hard.

import ./input { Input }

must only panic explicitly

// Returns the inputs that a search may try, and how many others there are. Repeats don't count.
internal fn sift<In: Input>(known: [In], is_inside: fn(In) -> Bool) -> (List<In>, Size) {
  different = without_repeats(known)
  (different.filter(is_inside), different.count(input => not is_inside(input)))
}

// Keeps each input where it first comes. Places are compared, so -0.0 doesn't repeat 0.0.
fn without_repeats<In: Input>(inputs: [In]) -> List<In> {
  var seen = Set<In.Places>(), kept = List<In>()
  for input in inputs {
    if seen.add(input.places()) { kept.push(input) }
  }

  kept
}
