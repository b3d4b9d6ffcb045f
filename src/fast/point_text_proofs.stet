// The proof that the vector code reads a line as the points that its words spell.

part of point_text

import ../text_model { is_word, joined, parsed_point, parsed_points }
import ./flat { point_of, points_of, spare_bits }

pub spec fn is_line_of(line: [u8], dots: [Dot]) -> Bool {
  not dots.is_empty() and parsed_points(line.word_list()) == points_of(dots)
}

// One side of a comma.

spec fn byte_at(low: u32, high: u32, at: Int) -> Int {
  if 0 <= at < 4 {
    (low >> (8 * at)) % 256
  } else if 4 <= at < 8 {
    (high >> (8 * at - 32)) % 256
  } else {
    0
  }
}

spec fn Side.digit_count(self) -> Int { 4 - @spare / 8 }
spec fn Side.width(self) -> Int { @digit_count() + Int(@is_negative) + Int(@is_bracketed) }

spec fn Side.number(self) -> Int {
  if @is_negative { -Int(@size) } else { @size }
}

// The digit that's so many places before the last one, which is just before `end`.
spec fn Side.digit(self, low: u32, high: u32, end: Int, place: Int) -> Int {
  if place < @digit_count() { byte_at(low, high, end - 1 - place) - 48 } else { 0 }
}

spec fn Side.has_digits(self, low: u32, high: u32, end: Int) -> Bool {
  (ones, tens) = (@digit(low, high, end, 0), @digit(low, high, end, 1))
  (hundreds, thousands) = (@digit(low, high, end, 2), @digit(low, high, end, 3))
  0 <= ones <= 9
    and 0 <= tens <= 9
    and 0 <= hundreds <= 9
    and 0 <= thousands <= 9
    and @size == ones + 10 * tens + 100 * hundreds + 1000 * thousands
    and @size < reach
}

spec fn Side.is_before(self, low: u32, high: u32) -> Bool {
  @has_digits(low, high, 8)
    and (not @is_negative or byte_at(low, high, 7 - @digit_count()) == '-')
    and (not @is_bracketed or byte_at(low, high, 8 - @width()) == '(')
}

spec fn Side.is_after(self, low: u32, high: u32) -> Bool {
  last = byte_at(low, high, @width())
  @has_digits(low, high, Int(@is_negative) + @digit_count())
    and (not @is_negative or byte_at(low, high, 0) == '-')
    and (not @is_bracketed or byte_at(low, high, @width() - 1) == ')')
    and (last == ' ' or last == '\n' or last == '\r')
}

spec fn has_bytes(text: [u8], low: u32, high: u32) -> Bool {
  text.size == 8 and every at in 0..8 { text[at] == byte_at(low, high, at) }
}

proof fn side_has_its_number(side: Side, text: [u8], low: u32, high: u32, end: Int) {
  spec start = end - side.digit_count() - Int(side.is_negative)

  require has_bytes(text, low, high), 0 <= start, end <= 8, side.has_digits(low, high, end)
  require not side.is_negative or text[start] == '-'

  claim parsed_int(text[start..end]) == side.number()

  digits = text[end - side.digit_count()..end]
  prove value_of_digits(digits, 10) == side.size
}

// One point.

spec fn has_room(padded: [u8], comma: Int) -> Bool { 8 <= comma <= padded.size - 9 }

spec fn words_at(padded: [u8], comma: Int) -> (u32, u32, u32, u32) {
  if not has_room(padded, comma) { return (0, 0, 0, 0) }
  text = padded[comma - 8..comma + 9]
  (text.load_le32(0), text.load_le32(4), text.load_le32(9), text.load_le32(13))
}

spec fn read_words(words: (u32, u32, u32, u32)) -> (Dot, u32) {
  opaque

  claim result.1 < 16

  read_point(words.0, words.1, words.2, words.3)
}

spec fn read_at(padded: [u8], comma: Int) -> (Dot, u32) { read_words(words_at(padded, comma)) }

spec fn start_at(padded: [u8], comma: Int) -> Int {
  opaque

  comma - read_x(words_at(padded, comma).0, words_at(padded, comma).1).width()
}

// Where the white space after the point is.
spec fn end_at(padded: [u8], comma: Int) -> Int {
  start_at(padded, comma) + read_at(padded, comma).1 - 1
}

proof fn point_is_read(padded: [u8], comma: Int) {
  require has_room(padded, comma), padded[comma] == ',', read_at(padded, comma).1 > 0

  spec (start, end) = (start_at(padded, comma), end_at(padded, comma))
  claim 0 <= start < comma < end < padded.size and padded[end].is_space()
  claim every at in start..end {
    not padded[at].is_space() and (padded[at] != ',' or at == comma)
  }

  claim parsed_point(padded[start..end]) == point_of(read_at(padded, comma).0)

  words = words_at(padded, comma)
  (before, after) = (padded[comma - 8..comma], padded[comma + 1..comma + 9])
  prove has_bytes(before, words.0, words.1) and has_bytes(after, words.2, words.3)

  (x, y) = (read_x(words.0, words.1), read_y(words.2, words.3))
  dot = read_at(padded, comma).0
  prove x.is_valid and y.is_valid and x.is_bracketed == y.is_bracketed
  prove start == comma - x.width() and end == comma + 1 + y.width()
  prove dot == (x.from_reach() << 16) | (y.from_reach() << 1) | u32(not x.is_bracketed)
  sides_make_a_dot(x, y, dot)

  bracket = Int(x.is_bracketed)
  side_has_its_number(y, after, words.2, words.3, y.width() - bracket)
  (x_text, y_text) = (padded[start + bracket..comma], padded[comma + 1..end - bracket])
  text_model.numbers_make_a_point(x_text, y_text, point_of(dot))
  prove not x.is_bracketed or (padded[start] == '(' and padded[end - 1] == ')')
}

proof fn sides_make_a_dot(x: Side, y: Side, dot: Dot) {
  require x.size < reach, y.size < reach
  require dot == (x.from_reach() << 16) | (y.from_reach() << 1) | u32(not x.is_bracketed)

  claim flat.x_of(dot) == x.number()
    and flat.y_of(dot) == y.number()
    and flat.is_on_curve(dot) != x.is_bracketed
}

// A row of points.

spec fn lane_words(words: Surroundings, lane: Int) -> (u32, u32, u32, u32) {
  if 0 <= lane < lanes {
    (words[0][lane], words[1][lane], words[2][lane], words[3][lane])
  } else {
    (0, 0, 0, 0)
  }
}

spec fn read_lane(words: Surroundings, lane: Int) -> (Dot, u32) {
  read_words(lane_words(words, lane))
}

spec fn row_total(words: Surroundings, count: Int) -> Int {
  if count <= 0 { 0 } else { row_total(words, count - 1) + read_lane(words, count - 1).1 }
}

spec fn is_row(words: Surroundings, count: Int, dots: [Dot], size: Int) -> Bool {
  dots.size == count and size == row_total(words, count) and every lane, dot in dots {
    read_lane(words, lane).0 == dot and read_lane(words, lane).1 > 0
  }
}

spec fn are_in_lanes(padded: [u8], commas: [Size], words: Surroundings) -> Bool {
  every lane, comma in commas { lane_words(words, lane) == words_at(padded, comma) }
}

// Whether these are the dots around those commas, and `size` is what their text takes.
spec fn is_read(padded: [u8], commas: [Size], dots: [Dot], size: Int) -> Bool {
  if commas.size != dots.size { return false }
  comma = commas.last() else return size == 0
  (dot, own_size) = read_at(padded, comma)
  dots.last() == dot
    and own_size > 0
    and is_read(padded, commas[..commas.size - 1], dots[..dots.size - 1], size - own_size)
}

proof fn row_is_read(
  padded: [u8],
  added: [Size],
  waiting: [Size],
  words: Surroundings,
  earlier: [Dot],
  dots: [Dot],
  size: Int,
  row_size: Int,
) {
  require is_read(padded, added, earlier, size), are_in_lanes(padded, waiting, words)
  require earlier.is_prefix_of(dots), is_row(words, waiting.size, dots[earlier.size..], row_size)

  claim is_read(padded, added + waiting, dots, size + row_size)

  if not waiting.is_empty() {
    count = waiting.size - 1
    row_is_read(
      padded,
      added,
      waiting[..count],
      words,
      earlier,
      dots[..dots.size - 1],
      size,
      row_total(words, count),
    )
  }
}

// A line of points.

// Whether they're commas of the line, in order, and all before `end`.
spec fn are_commas(padded: [u8], commas: [Size], end: Int) -> Bool {
  (every comma in commas { margin <= comma < end and padded.get(comma) == ',' })
    and every at in 1..commas.size { commas[at - 1] < commas[at] }
}

spec fn end_of_all(padded: [u8], commas: [Size]) -> Int {
  if commas.last() is some(comma) { end_at(padded, comma) + 1 } else { margin }
}

// Points can't overlap, so if they take up all the text so far, they're its words.
proof fn points_are_in_turn(padded: [u8], commas: [Size], dots: [Dot], size: Int, end: Int) {
  require margin <= end <= padded.size - margin,
    padded[margin - 1].is_space(),
    padded[end].is_space()
  require are_commas(padded, commas, end), is_read(padded, commas, dots, size)

  spec next = end_of_all(padded, commas)
  claim margin + size <= next and margin <= next <= end + 1 and padded[next - 1].is_space()
  claim if margin + size == next {
    parsed_points(padded[margin..next].word_list()) == points_of(dots)
  }

  if commas.last() is some(comma) {
    (earlier, count) = (commas[..commas.size - 1], commas.size - 1)
    points_are_in_turn(padded, earlier, dots[..count], size - read_at(padded, comma).1, end)
    point_is_read(padded, comma)
    if earlier.last() is some(previous) { point_is_read(padded, previous) }

    (from, start, stop) =
      (end_of_all(padded, earlier), start_at(padded, comma), end_at(padded, comma))
    prove from <= comma
    prove from <= start and stop <= end
    if margin + size == next {
      prove is_word(padded[start..stop])
      text_model.word_is_appended(padded[margin..start], padded[start..stop])
      text_model.space_is_ignored(padded[margin..stop], padded[stop])
      prove padded[margin..stop] == padded[margin..start] + padded[start..stop]
      prove padded[margin..next] == padded[margin..stop] + [padded[stop]]
      prove points_of(dots) == points_of(dots[..count]) + [point_of(dots[count])]
    }
  }
}

proof fn points_fill_the_line(padded: [u8], commas: [Size], dots: [Dot], end: Int) {
  require margin <= end <= padded.size - margin,
    padded[margin - 1].is_space(),
    padded[end].is_space()
  require are_commas(padded, commas, end), is_read(padded, commas, dots, end - margin + 1)

  claim is_line_of(padded[margin..end], dots)

  points_are_in_turn(padded, commas, dots, end - margin + 1, end)
  text_model.space_is_ignored(padded[margin..end], padded[end])
}
