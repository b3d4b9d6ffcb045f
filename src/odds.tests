test "the shares fill the range, and each value belongs to its symbol" (levels: Levels) {
  odds = Odds.of_levels(levels)
  var end = u16(0)
  for symbol in 0..symbol_count {
    share = odds.share(symbol)
    expect share.start == end
    end += share.size
    expect odds.symbol_at(share.start) == symbol and odds.symbol_at(end - 1) == symbol
  }

  expect end == total
}

test "a symbol's cost follows its count" {
  expect Odds.even().cost(7) == 5 * bit

  scale = each(100, 1_000_000_000)
  var counts = [0; symbol_count]
  (counts[0], counts[1], counts[2]) = (2 * scale, scale, scale)
  odds = Odds.of_counts(counts)
  expect (odds.cost(0) - bit).abs() < bit / 20
  expect (odds.cost(2) - 2 * bit).abs() < bit / 20
}
