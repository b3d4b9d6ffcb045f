import ./fast/flat { Unusual }
import ./fast/unpacker
import ./fields { put_signed, put_size }
import ./font_file { Font }
import ./model { Model }
import ./outline { Name }
import ./range_coder { Damaged }
import ./symbols { Writer }

// At even odds, the contexts make no difference.
fn put_sizes(edit writer: Writer, sizes: [Size]) {
  for size in sizes { put_size(edit writer, 0, size) }
}

// Returns a font whose first letter is the point x,0. Each of twelve more goes ten times around
// the one before it, so the last has over a million million points.
fn swelling_font(x: Int) -> List<u8> {
  model = Model.even()
  var records = List<List<u8>>(), size: Size = 1
  records.push(symbols.encode(model, (edit writer) => {
    put_sizes(edit writer, [0, 1, 0, 0, 1])  // No sources, one contour, and a start on the curve.
    put_signed(edit writer, 0, x)
    put_signed(edit writer, 0, 0)
  }))

  for _ in 0..12 {
    records.push(symbols.encode(model, (edit writer) => {
      put_sizes(edit writer, [1, 0, 0, 1])  // The letter before, and one contour.
      for lap in 0..10 {
        put_sizes(edit writer, [1, 0, 0, 0, size])
        if lap == 0 { put_sizes(edit writer, [1, 0, 0]) }  // It starts where its source does.
      }

      put_sizes(edit writer, [0, 0])
    }))

    size = 10 * size + 1
  }

  names = List<Name>.filled_by(records.size, index => "a.{index}")
  font_file.assemble(names, records.map(bytes => bytes.size), records.flatten(), model, 12)
}

test "a small file that swells without end is refused, but its first letters unpack" {
  file = swelling_font(0)
  font = Font.open(file, Limits { max_size: 2000 })
  expect font.letter(3).point_count() == 1111
  expect font.letter(12) fails TooLarge {}
  expect font.letters() fails TooLarge {}

  expect unpacker.unpack_bytes(file, ["a.3"], Limits { max_size: 2000 }).drawings[0].dots.size
    == 1111
  names: List<Text> = each([], ["a.12"], ["a.0", "a.12"])
  expect unpacker.unpack_bytes(file, names, Limits { max_size: 2000 }) fails TooLarge {}
}

test "a run of no steps is refused, since --max-size would allow any number of them" {
  model = Model.even()
  point = symbols.encode(model, (edit writer) => put_sizes(edit writer, [0, 1, 0, 0, 1, 0, 0]))
  idle = symbols.encode(model, (edit writer) => {
    put_sizes(edit writer, [1, 0, 0, 1])     // The letter before, and one contour.
    put_sizes(edit writer, [1, 0, 0, 0, 0])  // A run from its only point to its last.
    put_sizes(edit writer, [1, 0, 0, 0, 0])  // The start, and the end.
  })

  file = font_file.assemble(["a", "b"], [point.size, idle.size], point + idle, model, 1)
  expect Font.open(file).letter(0).point_count() == 1
  expect Font.open(file).letter(1) fails Damaged {}
  expect unpacker.unpack_bytes(file, ["b"]) fails Unusual {}
}

const swelling: [u8] = embed "../samples/swelling.cop"
const swelling_far: [u8] = embed "../samples/swelling_far.cop"

test "test/memory.py's fonts are those, for the fast path and for the plain code" {
  expect swelling == swelling_font(0) and swelling_far == swelling_font(70_000)
  expect unpacker.unpack_bytes(swelling_far, []) fails Unusual {}
}
