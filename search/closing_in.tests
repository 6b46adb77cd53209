import ../arithmetic/pair { Pair }
import ./sample { measure }

fn candidate(steps: u64, prominence: F64) -> Neighborhood {
  worst = measure(x => x, _ => Pair(0.0), F64.from_bits(steps))
  Neighborhood { worst, radius: 1, prominence }
}

test "half of the limit goes to the largest errors, and half to those that stand out most" {
  candidates = [(1, 9.0), (2, 1.0), (3, 8.0), (4, 2.0), (5, 3.0), (6, 7.0), (7, 1.0)].map(
    ((steps, prominence)) => candidate(u64(steps), prominence)
  )
  expect chosen(candidates, 4).map(kept => kept.worst.rank()) == [7, 6, 1, 3]
}

test "an error of one step is followed, but not an exact result or a non-finite one" {
  found = [0.0, 5e-324, F64.nan()].map(
    actual => neighborhoods(Leads.to_worst([measure(_ => actual, _ => Pair(0.0), 1.0)])).size
  )
  expect found == [0, 1, 0]
}
