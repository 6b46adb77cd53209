expect fair_shares([1_000, 5, 1_000, 0], 200) == [98, 5, 97, 0]

test "the shares use all of the limit that's needed, and no more" (needs: [u8; 3], limit: u8) {
  shares = fair_shares([Size(needs[0]), Size(needs[1]), Size(needs[2])], limit)
  expect shares.sum() == min(needs.sum(need => Int(need)), Int(limit))
  for axis in 0..3 {
    expect min(Int(needs[axis]), Int(limit) / 3) <= shares[axis] <= needs[axis]
  }
}
