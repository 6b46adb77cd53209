import ./helpers { from_runs }

test "a short valley is filled to its lower rim, and a long one is kept" {
  short = from_runs([(:all_lost, 1), (:slight, 31), (:some_lost, 1), (:slight, 5)])
  expect smoothed(short) == from_runs([(:all_lost, 1), (:some_lost, 32), (:slight, 5)])
  long = from_runs([(:all_lost, 1), (:slight, 32), (:some_lost, 1)])
  expect smoothed(long) == long
}

test "a crowd of samples in a sliver doesn't make a valley" {
  crowd = from_runs([(:all_lost, 1), (:slight, 200), (:all_lost, 1)])
  marks = smoothed(crowd.map(mark => Mark { ..mark, position: 7 }))
  expect marks.map(mark => mark.grade) == List.filled(202, Grade.all_lost)
}
