import ../fields { Sink, put_size }
import ../model { Tally }
import ../names { put_names }
import ../symbols

fn put_directory<S: Sink>(edit sink: S, names: [Name], sizes: [Size]) {
  put_names(edit sink, names)
  for size in sizes { put_size(edit sink, record_size_context, size) }
}

fn head_of(names: [Name], sizes: [Size]) -> List<u8> {
  var tally = Tally.new()
  put_directory(edit tally, names, sizes)
  model = tally.model()
  symbols.encode(model, (edit writer) => {
    model.write(edit writer.encoder)
    put_directory(edit writer, names, sizes)
  })
}

// With so few pieces, stems and suffixes often recur. é and è share their first byte.
table Piece | text: Str {
  a         | "a"
  b         | "b"
  dot       | "."
  acute     | "é"
  grave     | "è"
}

test "any names and sizes read back, and each name is found unless it's repeated" (
  entries: List<(Piece, List<Piece>, u16)>,
) {
  var names = List<Name>(), sizes = List<Size>(), starts: List<u32> = [0]
  for (first, rest, own_size) in entries.first_items(30) {
    names.push(first.text + rest.first_items(100).map(piece => piece.text).join(""))
    sizes.push(own_size)
    starts.push(u32(sizes.sum()))
  }

  (bytes, size) = (head_of(names, sizes), u32(sizes.sum()))
  (head, all_names) = read_with_names(bytes, size)
  expect all_names == names and head.record_starts == starts
  for name in names {
    index = names.find(name) else panic("it's one of them")
    if names[index + 1..].has(name) {
      expect find_name(bytes, size, name) fails Unusual {}
    } else {
      expect find_name(bytes, size, name) == (head, index)
    }

    expect find_name(bytes, size + 1, name) fails Unusual {}
  }

  expect find_name(bytes, size, "ac") fails Unusual {}
  expect find_name(bytes, size, "") fails Unusual {}
}

test "a very long name is left to the plain code" {
  expect read_with_names(head_of(["a".repeat(255)], [0]), 0).1.size == 1
  expect read_with_names(head_of(["a".repeat(256)], [0]), 0) fails Unusual {}
}
