// Reads the text that ../outline_text describes, a piece at a time. Lines in the usual spelling are
// read here, and any other is handed to the plain parser, which also words every mistake.

import masks
import ../outline { Letter, Name }
import ../outline_text { Mistake }
import ./flat { Dot, FlatFont, Unusual, reach, span }

pub type Parsed = flat(FlatFont) | plain(List<Letter>)

// `next_piece` returns none at the end of the text.
pub fn parse<E>(next_piece: fn() -> List<u8>? fails E) -> Parsed {
  var parser = Parser {}, unfinished = List<u8>()
  while next_piece() is some(piece) {
    var start: Size = 0
    while piece[start..].find('\n') is some(size) {
      if start == 0 {
        unfinished.extend(piece[..size])
        parser.add_padded(unfinished)
        unfinished.clear()
      } else if start < margin or start + size + margin > piece.size {
        parser.add_padded(piece[start..start + size])
      } else {
        parser.add_line(piece[start - margin..start + size + margin])
      }

      start += size + 1
    }

    unfinished.extend(piece[start..])
  }

  parser.add_padded(unfinished)
  if take parser.letters is some(letters) { :plain(letters) } else { :flat(parser.font) }
}

// A line comes with this many bytes on each side, so that it can be read in whole words and
// vectors.
const margin = 64

type Parser {
  font: FlatFont = FlatFont {},
  letters: List<Letter>? = none,  // These take the font's place once a point is out of reach.
  names: Set<Text> = Set(),
  line_number: Int = 0,
}

fn Parser.add_padded(edit self, line: [u8]) {
  unmarked = if @line_number == 0 { line.strip_prefix("\u{feff}") else line } else { line }
  padding = [u8(0); margin]
  @add_line(concat([padding, unmarked, padding]))
}

fn Parser.add_line(edit self, padded: [u8]) {
  @line_number += 1
  if @letters is none and @add_usual_line(padded) { return }
  @add_any_line(padded[margin..padded.size - margin]) catch problem {
    fail Mistake { line_number: @line_number, problem }
  }
}

// Returns false, and adds nothing, if the line isn't in the usual spelling.
fn Parser.add_usual_line(edit self, padded: [u8]) -> Bool {
  line = padded[margin..padded.size - margin].trim_end()
  if line.strip_prefix("letter ") is some(rest) {
    name = Name.of(rest.utf8() else return false) else return false
    if not @names.add(name) { return false }
    @font.add_letter(name)
    return true
  }

  dot_count = @font.outlines.dots.size
  if @font.names.is_empty() or dot_count + line.size >= flat.max_dots { return false }
  if not add_points(padded, margin + line.size, edit @font.outlines.dots) {
    @font.outlines.dots.truncate(dot_count)
    return false
  }

  @font.outlines.end_contour() catch Unusual(_) { panic("a line has fewer points than bytes") }
  @font.outlines.extend_last_letter()
  true
}

fn Parser.add_any_line(edit self, line: [u8]) {
  if edit @letters is some(letters) {
    return outline_text.parse_line(line, edit letters, edit @names)
  }

  var latest = @font.names.last_items(1).map(name => Letter { name, contours: [] })
  outline_text.parse_line(line, edit latest, edit @names)
  letter = latest.pop() else return
  if @names.size > @font.names.size { @font.add_letter(letter.name) }
  for contour in letter.contours {
    @font.outlines.add_contour(contour) catch Unusual(_) {
      var letters = replace(edit @font, FlatFont {}).plain_letters()
      letters[letters.size - 1].contours.push(contour)
      @letters = letters
      return
    }

    @font.outlines.extend_last_letter()
  }
}

// Reads points of up to four digits a coordinate, with one space between them, as far as `end`.
// Each is read outward from its comma, so that it doesn't have to wait for the one before.
simd fn add_points(padded: [u8], end: Size, edit dots: List<Dot>) -> Bool {
  require margin <= end <= padded.size - margin

  var expected_start = margin
  for block in margin..end by 64 {
    var commas = masks.bitmask_x64(lane => padded[block + lane] == ',')
    commas &= u64.max_value() >> max(block + 64 - end, 0)
    while commas != 0 {
      comma = block + masks.first_set_bit(commas)
      commas = masks.clear_first_set_bit(commas)
      point = read_point(padded[comma - 8..comma + 8])
      is_apart = (padded[comma + point.after] == ' ') | (comma + point.after == end)
      if not (point.is_valid & is_apart & (comma - point.before == expected_start)) { return false }
      dots.push(point.dot)
      expected_start = comma + point.after + 1
    }
  }

  expected_start == end + 1
}

// `before` and `after` are how far the point's start and end are from its comma.
type Reading { dot: Dot, before: Int, after: Int, is_valid: Bool }

// The comma is `text[8]`.
inline fn read_point(text: [u8]) -> Reading {
  require text.size == 16

  x_digits = text.load_le32(4) ^ zeros
  x_size = non_digits(x_digits).leading_zeros() / 8
  x_sign = Int(text[7 - x_size] == '-')
  x = reach + signed(value_of(u64(x_digits) & ~(u64(0xffff_ffff) >> (8 * x_size))), x_sign)

  y_sign = Int(text[9] == '-')
  y_digits = text.load_le32(9 + y_sign) ^ zeros
  y_size = non_digits(y_digits).trailing_zeros() / 8
  y = reach + signed(value_of(u64(y_digits) << (32 - 8 * y_size)), y_sign)

  is_opened = text[7 - x_size - x_sign] == '('
  is_closed = text[9 + y_sign + y_size] == ')'
  is_valid =
    x_size > 0 and y_size > 0 and is_opened == is_closed and 0 <= x < span and 0 <= y < span
  Reading {
    dot: if is_valid { u32((x << 16) + 2 * y + Int(not is_opened)) } else { 0 },
    before: x_size + x_sign + Int(is_opened),
    after: 1 + y_sign + y_size + Int(is_closed),
    is_valid,
  }
}

const zeros: u32 = 0x3030_3030

// Sets the top bit of each byte that's over 9.
inline fn non_digits(bytes: u32) -> u32 {
  (((bytes & 0x7f7f_7f7f) + 0x7676_7676) | bytes) & 0x8080_8080
}

// Returns the number whose four digits are the low bytes, with its first digit lowest.
inline fn value_of(digits: u64) -> Int {
  pairs = ((digits % (1 << 32) * 0x0a01) >> 8) & 0x00ff_00ff
  Int(((pairs * 0x0064_0001) >> 16) & 0xffff)
}

inline fn signed(size: Int, sign: Int) -> Int { (size ^ -sign) + sign }
