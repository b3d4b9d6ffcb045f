test "a model reads back the same" (seen: List<(Context, Symbol, u8)>) {
  var tally = Tally.new()
  for (context, symbol, count) in seen {
    for _ in 0..count { tally.symbol(context, symbol) }
  }

  var encoder = Encoder.new()
  tally.model().write(edit encoder)
  bytes = encoder.finish()
  var decoder = Decoder.new(bytes)
  expect Model.read(edit decoder) == tally.model()
}

test "odds are kept only where they pay, and are inherited within a field" {
  var tally = Tally.new()
  tally.symbol(Field.step_shape.context(1), 9)
  expect tally.model() == Model.even()

  for _ in 0..100 { tally.symbol(Field.step_shape.context(1), 9) }
  model = tally.model()
  expect model.odds_of(Field.step_shape.context(1)).cost(9) < bit / 10
  expect model.odds_of(Field.step_shape.context(2)) == model.odds_of(Field.step_shape.context(1))
  expect model.odds_of(Field.along_size.context()) == Odds.even()
}
