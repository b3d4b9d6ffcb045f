// Writes unpacked letters as the text that ../outline_text describes.

import ../metrics { Metrics }
import ../outline_text { add_metrics, quadratic_line }
import ../text_model { contour_text, letter_text, point_text, spaced_text }
import ./drawing { Drawing, Unpacked }
import ./flat { Dot, is_on_curve, point_of, points_of, reach, span, x_of, y_of }

// Each coordinate's text and a comma, lowest byte first. The top byte is the size without the
// comma.
type Numerals { words: List<u64> }
  claim @words.size == span and every index, word in @words { is_numeral(word, index - reach) }

spec fn is_numeral(word: u64, number: Int) -> Bool {
  1 <= word >> 56 <= 5 and word.le_bytes()[..=Int(word >> 56)] == signed_decimal(number) + [',']
}

const numerals: Numerals = all_numerals()

fn all_numerals() -> Numerals {
  var words = List<u64>()
  for index in 0..span {
    text = "{index - reach},"
    word = text.bytes.load_le64_padded() | (u64(text.size - 1) << 56)
    if not (1 <= word >> 56 <= 5 and word.le_bytes()[..=Int(word >> 56)] == text.bytes) {
      panic("a numeral fits its word")
    }

    words.push(word)
  }

  Numerals { words }
}

// A point takes at most 14 bytes, and writing it may spill into two more.
const point_room = 16
const points_at_once = 256
const flush_size = 64 * 1024

// Passes the font's text to `add`, a piece at a time. For proofs, it returns all that it passed.
pub fn print<E>(font: Unpacked, add: fn([u8]) fails E) -> ProofOnly<List<u8>> {
  claim if succeeds { result == text_of(font, font.names.size) }

  var printer = Printer {}
  if font.is_quadratic { printer.put(quadratic_line) }
  for letter, name in font.names {
    printer.print(name, font.metrics[letter], font.drawings[letter], add)
  }

  printer.flush(add)
  printer.passed
}

// The text of the first `count` letters.
pub spec fn text_of(font: Unpacked, count: Int) -> [u8] {
  if count <= 0 {
    return if font.is_quadratic { "quadratic\n".bytes } else { [] }
  }

  (some(name), some(metrics), some(drawing)) = (
    font.names.get(count - 1),
    font.metrics.get(count - 1),
    font.drawings.get(count - 1),
  ) else return []
  text_of(font, count - 1)
    + letter_text(name.bytes, metrics, drawing.contours(drawing.contour_count()))
}

// Only the first `size` bytes of the buffer are text.
type Printer { buffer: List<u8> = [], size: Size = 0, passed: ProofOnly<List<u8>> = proof_only([]) }

spec fn Printer.text(self) -> [u8] { @passed + @buffer[..min(@size, @buffer.size)] }

fn Printer.print<E>(
  edit self,
  name: Str,
  metrics: Metrics,
  drawing: Drawing,
  add: fn([u8]) fails E,
) {
  claim if succeeds {
    @text()
      == (old self).text()
        + letter_text(name.bytes, metrics, drawing.contours(drawing.contour_count()))
  }

  @put("letter ")
  @put(name)
  @put("\n")
  var lines = ""
  add_metrics(edit lines, metrics)
  @put(lines)
  for number in 0..drawing.contour_count() {
    invariant @text()
      == (old self).text() + letter_text(name.bytes, metrics, drawing.contours(number))

    @print_contour(drawing.contour(number), add)
  }
}

fn Printer.print_contour<E>(edit self, contour: [Dot], add: fn([u8]) fails E) {
  require not contour.is_empty()

  claim if succeeds {
    @text() == (old self).text() + contour_text(points_of(contour))
  }

  var at: Size = 0
  while at < contour.size {
    invariant @text() == (old self).text() + spaced_text(points_of(contour[..at]))

    dots = contour[at..].first_items(points_at_once)
    if @size >= flush_size { @flush(add) }
    @make_room(point_room * dots.size)
    @size += put_points(edit @buffer[@size..], dots)
    prove points_of(contour[..at + dots.size]) == points_of(contour[..at]) + points_of(dots)
    proof text_model.spaced_texts_join(points_of(contour[..at]), points_of(dots))
    at += dots.size
  }

  @buffer[@size - 1] = '\n'
}

fn Printer.flush<E>(edit self, add: fn([u8]) fails E) {
  claim if succeeds { @size == 0 and @passed == (old self).text() }

  piece = @buffer[..@size]
  add(piece)
  @passed = proof_only(@passed + piece)
  @size = 0
}

inline fn Printer.make_room(edit self, more: Size) {
  require @size <= @buffer.size

  claim @text() == (old self).text() and @size == old @size and @size + more <= @buffer.size

  if @buffer.size - @size < more { @buffer.grow_to(@size + more, 0) }
}

inline fn Printer.put(edit self, text: [u8]) {
  claim @text() == (old self).text() + text

  @make_room(text.size)
  @buffer[@size..@size + text.size].copy_from(text)
  @size += text.size
}

// Writes each point with a space after it, and returns their size.
fn put_points(edit text: [u8], dots: [Dot]) -> Size {
  claim result <= text.size and text[..result] == spaced_text(points_of(dots))

  var size: Size = 0
  for dot in dots {
    size += put_point(edit text[size..size + point_room], dot, numerals)
  }

  size
}

// A parenthesis is always written, and then written over if it isn't wanted, which needs no branch.
inline fn put_point(edit room: [u8], dot: Dot, table: Numerals) -> Size {
  require room.size == point_room

  claim result <= point_room and room[..result] == point_text(point_of(dot)) + [' ']

  (x, y) = (table.words[x_of(dot) + reach], table.words[y_of(dot) + reach])
  x_at = Int(not is_on_curve(dot))
  y_at = x_at + Int(x >> 56) + 1
  end = y_at + Int(y >> 56)

  room[0] = '('
  room.store_le64(x_at, x)
  room.store_le64(y_at, y)
  room[end] = ')'
  room[end + x_at] = ' '
  end + x_at + 1
}
