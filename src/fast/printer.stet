// Writes unpacked letters as the text that ../outline_text describes.

import ./drawing { Drawing, Unpacked }
import ./flat { Dot, is_on_curve, reach, span, x_of, y_of }

// Each coordinate's text and a comma, lowest byte first. The top byte is the size without the
// comma.
const numerals: List<u64> = List.filled_by(span, index => {
  text = "{index - reach},"
  text.bytes.load_le64_padded() | (u64(text.size - 1) << 56)
})

// A point takes at most 14 bytes, and writing it may spill into two more.
const point_room = 16
const points_at_once = 256
const flush_size = 64 * 1024

// Passes the font's text to `add`, a piece at a time.
pub fn print<E>(font: Unpacked, add: fn([u8]) fails E) {
  var printer = Printer {}
  for letter, name in font.names { printer.print(name, font.drawings[letter], add) }
  printer.flush(add)
}

// Only the first `size` bytes of the buffer are text.
type Printer { buffer: List<u8> = [], size: Size = 0 }

fn Printer.print<E>(edit self, name: Str, drawing: Drawing, add: fn([u8]) fails E) {
  @put("letter ")
  @put(name)
  @put("\n")
  for number in 0..drawing.contour_count() {
    for dots in drawing.contour(number).chunks(points_at_once) {
      if @size >= flush_size { @flush(add) }
      @make_room(point_room * dots.size)
      @size += put_points(edit @buffer[@size..], dots)
    }

    @buffer[@size - 1] = '\n'
  }
}

fn Printer.flush<E>(edit self, add: fn([u8]) fails E) {
  add(@buffer[..@size])
  @size = 0
}

inline fn Printer.make_room(edit self, more: Size) {
  if @buffer.size - @size < more { @buffer.grow_to(@size + more, 0) }
}

inline fn Printer.put(edit self, text: [u8]) {
  @make_room(text.size)
  @buffer[@size..@size + text.size].copy_from(text)
  @size += text.size
}

// Writes each point with a space after it, and returns their size. A parenthesis is always written,
// and then written over if it isn't wanted, which needs no branch.
fn put_points(edit text: [u8], dots: [Dot]) -> Size {
  var size: Size = 0
  for dot in dots {
    (x, y) = (numerals[x_of(dot) + reach], numerals[y_of(dot) + reach])
    x_at = Int(not is_on_curve(dot))
    y_at = x_at + Int(x >> 56) + 1
    end = y_at + Int(y >> 56)

    edit room = text[size..size + point_room]
    room[0] = '('
    room.store_le64(x_at, x)
    room.store_le64(y_at, y)
    room[end] = ')'
    room[end + x_at] = ' '
    size += end + x_at + 1
  }

  size
}
