import ./model { Tally }

// Checks that the names read back, and returns how many bytes they took.
fn coded_size(names: [Name]) -> Size {
  var tally = Tally.new()
  put_names(edit tally, names)
  model = tally.model()
  bytes = symbols.encode(model, (edit writer) => put_names(edit writer, names))
  var reader = Reader.new(model, bytes)
  expect read_names(edit reader, size_limit.no_limits) == names
  bytes.size
}

// With so few pieces, stems and suffixes often recur. é and è share their first byte.
table Piece | text: Str {
  a         | "a"
  dot       | "."
  acute     | "é"
  grave     | "è"
}

test "any names read back" (spellings: List<(Piece, List<Piece>)>) {
  var names = List<Name>()
  for (first, rest) in spellings {
    names.push(first.text + rest.map(piece => piece.text).join(""))
  }

  _ = coded_size(names)
}

test "alternates in a regular order take under two bits each" {
  var names = List<Name>()
  for letter in "abcdefghijklmnopqrstuvwxyz".chars {
    for number in 1..=12 { names.push("{letter}.swash{number}") }
  }

  expect coded_size(names) * 8 < 2 * names.size
}
