test "a random session with a large ring keeps the rules" (seed: u32) {
  expect play(seed, 8) succeeds
}

test "large sessions have shared batches that wrap, and rows that are longer than a window" {
  var tally = Tally {}
  for seed in 0..8 { tally = play(u32(seed), 20, tally) }
  expect tally.announced > 100 and tally.shared_batches > 20
  expect tally.shared_batches_that_wrap > 2 and tally.long_padded_rows > 2
}

test "a large session with regions keeps the rules too" (seed: u32) {
  expect play(seed, 8, has_regions: true) succeeds
}

test "so does a large session whose allowance keeps changing" (seed: u32) {
  expect play(seed, 8, changes_limits: true) succeeds
}
