fn ends(reference: Price, percent: Percent, ceiling: Price = Int.max_value()) -> (Int, Int) {
  terms = Terms.new(reference, ceiling, percent)
  (terms.lowest(), terms.highest())
}

test "a collar includes its ends, and is never rounded outward" {
  expect ends(1000, percent: 5) == (950, 1050)
  expect ends(1000, percent: 4.99) == (951, 1049)
  expect ends(201, percent: 2.75) == (196, 206)
  expect ends(9999, percent: 0.01) == (9999, 9999)
  expect ends(10_000, percent: 0.01) == (9999, 10_001)
}

test "a collar stops at one tick, and at the ceiling" {
  most = Int.max_value()
  expect ends(1000, percent: 100) == (1, 2000)
  expect ends(1000, percent: 5, ceiling: 1020) == (950, 1020)
  expect ends(most, percent: 100) == (1, most)
  expect ends(most, percent: 50) == (most / 2 + 1, most)
}
