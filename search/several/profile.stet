// Looks at samples of several arguments from the side, so that only one argument shows.

import ../domain { Place }
import ../grade { Grade, grade_of }
import ../sample { Sample }
import ./points { place_of_finite }

must only panic explicitly

// A value that the argument has had, with the worst grade there and the index of a sample that has
// it.
internal data Spot { place: Place, grade: Grade, witness: Size }

// Returns the spots in order. A table is drawn from these as it is from the samples of a function
// of one argument.
internal fn profile<n>(samples: [Sample<[F64; n]>], axis: Size) -> List<Spot> {
  require axis < n

  var all = List.filled_by(samples.size, at => {
    Spot {
      place: place_of_finite(samples[at].input[axis]),
      grade: grade_of(samples[at]),
      witness: at,
    }
  })

  all.sort_by_int(spot => spot.place)
  var spots = List<Spot>()
  for spot in all {
    if edit spots.last() is some(last) and last.place == spot.place {
      if Int(spot.grade) > Int(last.grade) { last = spot }
    } else {
      spots.push(spot)
    }
  }

  spots
}
