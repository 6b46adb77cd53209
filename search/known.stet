// Sorts out the inputs that the user already knows to be hard.

import ./input { Input }
import ./sample { Sample }

must only panic explicitly

// Each different input, where it first comes.
spec fn firsts<In: Input>(inputs: [In]) -> [In] {
  claim result.size <= inputs.size
  claim every input in inputs {
    any first in result { identical(first, input) }
  }

  last = inputs.last() else return []
  earlier = inputs[..inputs.size - 1]
  is_repeat = any input in earlier { identical(input, last) }
  if is_repeat { firsts(earlier) } else { firsts(earlier) + [last] }
}

// Says that the list has each known input that's inside, once and in the order in which they were
// first given, and that the count is of the others.
pub spec fn lists_known<In: Input>(
  list: [Sample<In>],
  outside: Size,
  known: [In],
  is_inside: fn(In) -> Bool,
) -> Bool {
  inside = firsts(known).filter(is_inside)
  list.size == inside.size
    and (every at in 0..list.size { identical(list[at].input, inside[at]) })
    and outside == firsts(known).size - inside.size
}

// Returns the inputs that a search may try, and how many others there are. Repeats don't count.
internal fn sift<In: Input>(known: [In], is_inside: fn(In) -> Bool) -> (List<In>, Size) {
  // Without a claim here, `stet add` would try those below for any Input, even one whose places
  // don't tell inputs apart.
  claim identical(result.0, firsts(known).filter(is_inside))
  claim result.1 == firsts(known).size - result.0.size

  different = without_repeats(known)
  inside = different.filter(is_inside)
  (inside, different.size - inside.size)
}

// Keeps each input where it first comes. Places are compared, so -0.0 doesn't repeat 0.0.
fn without_repeats<In: Input>(inputs: [In]) -> List<In> {
  claim identical(result, firsts(inputs))

  var seen = Set<In.Places>(), kept = List<In>()
  for at, input in inputs {
    // What's kept is right for the inputs so far, and `seen` has just their places.
    invariant identical(kept, firsts(inputs[..at]))
    invariant every earlier in inputs[..at] { seen.has(earlier.places()) }
    invariant every places in seen {
      any earlier in inputs[..at] { earlier.places() == places }
    }

    prove every earlier in inputs[..at] {
      (earlier.places() == input.places()) == identical(earlier, input)
    }

    if seen.add(input.places()) { kept.push(input) }
  }

  kept
}
