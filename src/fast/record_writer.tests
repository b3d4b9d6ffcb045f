import ../model { Model }
import ../planner
import ../record
import ../runs
import ../symbols
import ./fonts
import ./writer { Writer }

test "records have the bytes that the plain code writes" (seed: u64) {
  letters = fonts.any_font(seed, 12)
  (model, outlines) = (Model.even(), fonts.flattened(letters))
  spellings = spelling.spellings_of(outlines)
  plans = planner.plan_font(
    letters,
    model,
    4,
    letters.map(letter => runs.nothing_shared(letter.contours)),
  )

  var output = Writer.new(model), expected = List<u8>(), sources = List<u32>()
  for letter, plan in plans {
    shared = fonts.flat_runs(outlines, letter, plan)
    list_sources(shared, edit sources)
    Record { outlines, letter, sources }.put(edit output, shared, (edit sink, first, from, end) => {
      put_points(edit sink, outlines.dots, spellings, first, from, end)
    })

    output.end_message()
    expected.append(
      symbols.encode(model, (edit sink) => record.put_record(edit sink, letters, letter, plan))
    )
    expect output.bytes == expected
  }
}

test "numbers of any size have the bytes that the plain code writes" (numbers: List<u32>) {
  model = Model.even()
  var output = Writer.new(model)
  for number in numbers { put_size(edit output, 0, number) }
  output.end_message()
  expect output.bytes == symbols.encode(model, (edit sink) => {
    for number in numbers { put_size(edit sink, 0, number) }
  })
}
