import ./fields { put_number, put_signed }
import ./model { Tally }

test "numbers of every width read back" {
  var numbers: List<u64> = [u64.max_value()]
  for shift in 0..63 {
    for top in [u64(2), 3] { numbers.extend([(top << shift) - 1, top << shift]) }
  }

  model = Model.even()
  bytes = encode(model, (edit writer) => {
    for number in numbers { put_number(edit writer, 0, number) }
  })

  var reader = Reader.new(model, bytes)
  for number in numbers { expect reader.number(0) == number }
}

fn put_all<S: Sink>(edit sink: S, numbers: [Int]) {
  for number in numbers { put_signed(edit sink, 0, number) }
}

test "at odds learned from other numbers, numbers read back and cost what was measured" (
  learned: List<Int>,
  numbers: List<Int>,
) {
  var tally = Tally.new()
  for _ in 0..10 { put_all(edit tally, learned) }
  model = tally.model()

  bytes = encode(model, (edit writer) => put_all(edit writer, numbers))
  var reader = Reader.new(model, bytes)
  for number in numbers { expect reader.signed(0) == number }

  // Up to four bytes of zeros are left off the end.
  measured = measure(model, (edit meter) => put_all(edit meter, numbers)) / (8 * bit)
  expect measured - 4 <= bytes.size <= measured + 2
}

test "a number that's too large for a size or a flag is damage" {
  model = Model.even()
  bytes = encode(model, (edit writer) => put_number(edit writer, 0, u64(1) << 60))
  var reader = Reader.new(model, bytes)
  if each(true, false) {
    expect reader.size(0) fails Damaged {}
  } else {
    expect reader.flag(0) fails Damaged {}
  }
}
