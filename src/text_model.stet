// The text of ./outline_text, for proofs.

import ./metrics { Metrics, Width, char_of, max_chars }
import ./outline { Contour, Letter, Point }

pub spec fn point_text(point: Point) -> [u8] {
  pair = signed_decimal(point.x) + [','] + signed_decimal(point.y)
  if point.on_curve { pair } else { ['('] + pair + [')'] }
}

// Each point, with a space after it.
pub spec fn spaced_text(points: [Point]) -> [u8] {
  claim points.is_empty() or (result.size > 0 and result[result.size - 1] == ' ')

  last = points.last() else return []
  spaced_text(points[..points.size - 1]) + point_text(last) + [' ']
}

pub spec fn contour_text(points: [Point]) -> [u8] {
  if points.is_empty() { return [] }
  spaced = spaced_text(points)
  spaced[..spaced.size - 1] + ['\n']
}

// At least `size` digits, in capitals.
pub spec fn hex_text(number: Int, size: Int) -> [u8] {
  decreases max(number, 0) + max(size, 0)

  if number <= 0 and size <= 0 { return [] }
  hex_text(number / 16, max(size - 1, 0)) + ["0123456789ABCDEF".bytes[number.floor_mod(16)]]
}

// Each character's code, with a space before it.
pub spec fn codes_text(chars: [Char]) -> [u8] {
  last = chars.last() else return []
  codes_text(chars[..chars.size - 1]) + " U+".bytes + hex_text(Int(last), 4)
}

pub spec fn metrics_text(metrics: Metrics) -> [u8] {
  width_line = if metrics.width is some(width) {
    "width ".bytes + signed_decimal(width) + ['\n']
  } else {
    []
  }

  if metrics.chars.is_empty() { return width_line }
  width_line + "chars".bytes + codes_text(metrics.chars) + ['\n']
}

pub spec fn letter_text(name: [u8], metrics: Metrics, contours: [List<Point>]) -> [u8] {
  last = contours.last() else return "letter ".bytes + name + ['\n'] + metrics_text(metrics)
  letter_text(name, metrics, contours[..contours.size - 1]) + contour_text(last)
}

pub proof fn spaced_texts_join(first: [Point], second: [Point]) {
  claim spaced_text(first + second) == spaced_text(first) + spaced_text(second)

  if not second.is_empty() { spaced_texts_join(first, second[..second.size - 1]) }
}

// The point that a word stands for, however it's spelled.
pub spec fn parsed_point(word: [u8]) -> Point? {
  opaque

  if word.first() != '(' { return parsed_pair(word, true) }
  if word.size >= 2 and word.last() == ')' {
    parsed_pair(word[1..word.size - 1], false)
  } else {
    none
  }
}

pub spec fn parsed_pair(pair: [u8], on_curve: Bool) -> Point? {
  comma = try pair.find(',')
  (x, y) = (try parsed_int(pair[..comma]), try parsed_int(pair[comma + 1..]))
  if fits(x) and fits(y) { Point { x, y, on_curve } } else { none }
}

spec fn fits(number: Int) -> Bool { Int.min_value() <= number <= Int.max_value() }

pub spec fn parsed_points(words: [List<u8>]) -> List<Point>? {
  claim if result is some(points) { points.size == words.size }

  last = words.last() else return []
  (try parsed_points(words[..words.size - 1])) + [try parsed_point(last)]
}

pub spec fn joined(x: [u8], y: [u8], on_curve: Bool) -> [u8] {
  if on_curve { x + [','] + y } else { ['('] + x + [','] + y + [')'] }
}

pub spec fn is_numeric(text: [u8]) -> Bool {
  every byte in text { '0' <= byte <= '9' or byte == '-' or byte == '+' }
}

pub proof fn numbers_make_a_point(x: [u8], y: [u8], point: Point) {
  require parsed_int(x) == point.x, parsed_int(y) == point.y

  claim is_numeric(x) and is_numeric(y) and x.size > 0
  claim parsed_point(joined(x, y, point.on_curve)) == point
}

pub proof fn point_reads_back(point: Point) {
  claim parsed_point(point_text(point)) == point

  numbers_make_a_point(signed_decimal(point.x), signed_decimal(point.y), point)
}

pub spec fn is_word(text: [u8]) -> Bool {
  text.size > 0 and every byte in text { not byte.is_space() }
}

pub proof fn word_is_appended(text: [u8], word: [u8]) {
  require is_word(word), text.is_empty() or text[text.size - 1].is_space()

  claim (text + word).word_list() == text.word_list() + [word]
}

pub proof fn space_is_ignored(text: [u8], space: u8) {
  require space.is_space()

  claim (text + [space]).word_list() == text.word_list()
}

pub spec fn parsed_char(word: [u8]) -> Char? {
  if not word.starts_with("U+") { return none }
  code = value_of_digits(word[2..], 16)
  if fits(code) and every digit in word[2..] { digit_of(digit) < 16 } {
    char_of(code)
  } else {
    none
  }
}

pub spec fn parsed_chars(words: [List<u8>]) -> List<Char>? {
  last = words.last() else return []
  (try parsed_chars(words[..words.size - 1])) + [try parsed_char(last)]
}

// The metrics after a `width` or `chars` line. Neither can replace an earlier one.
pub spec fn metrics_after(metrics: Metrics, line: [u8]) -> Metrics? {
  if metrics.width is none and line.starts_with("width") {
    width = try parsed_int(line[5..].trim())
    if 0 <= width <= 65_535 { return Metrics { ..metrics, width: Width(width) } }
  } else if metrics.chars.is_empty() and line.starts_with("chars") {
    chars = try parsed_chars(line[5..].word_list())
    if 1 <= chars.size <= max_chars { return Metrics { ..metrics, chars } }
  }

  none
}

pub spec data Entry { name: List<u8>, metrics: Metrics, contours: List<List<Point>> }

pub spec fn entry_of(letter: Letter) -> Entry {
  Entry {
    name: letter.name.bytes,
    metrics: letter.metrics,
    contours: letter.contours.map(contour => contour[..]),
  }
}

pub spec fn entries_of(letters: [Letter]) -> [Entry] { letters.map(letter => entry_of(letter)) }

// The letters that a text stands for. It says nothing of bad names, or of repeated names or
// characters, which are refused.
pub spec fn parsed_text(text: [u8]) -> List<Entry>? { parsed_lines(text.parts('\n')) }

pub spec fn parsed_lines(lines: [List<u8>]) -> List<Entry>? {
  last = lines.last() else return []
  after_line(
    try parsed_lines(lines[..lines.size - 1]),
    if lines.size == 1 { unmarked(last) } else { last },
  )
}

pub spec fn has_quadratic_line(lines: [List<u8>]) -> Bool {
  last = lines.last() else return false
  has_quadratic_line(lines[..lines.size - 1])
    or is_quadratic_line(if lines.size == 1 { unmarked(last) } else { last })
}

pub spec fn is_quadratic_line(bytes: [u8]) -> Bool { bytes.trim() == "quadratic".bytes }

pub spec fn unmarked(line: [u8]) -> [u8] {
  if line.starts_with("\u{feff}") { line[3..] } else { line }
}

pub spec fn after_line(entries: [Entry], bytes: [u8]) -> List<Entry>? {
  line = bytes.trim()
  if line.has('\r') { return none }  // An editor shows that as several lines.
  if line.is_empty() or line[0] == '#' { return entries }
  if is_quadratic_line(bytes) {
    return if entries.is_empty() { entries } else { none }
  }

  keyword = line.word_list().first()
  if keyword == "letter".bytes and line.size >= 6 {
    return entries + [Entry { name: line[6..].trim(), metrics: Metrics {}, contours: [] }]
  }

  last = try entries.last()
  if keyword == "width".bytes or keyword == "chars".bytes {
    if not last.contours.is_empty() { return none }
    return with_metrics(entries, try metrics_after(last.metrics, line))
  }

  with_contour(entries, try parsed_points(line.word_list()))
}

pub spec fn with_metrics(entries: [Entry], metrics: Metrics) -> [Entry] {
  last = entries.last() else return []
  entries[..entries.size - 1] + [Entry { ..last, metrics }]
}

pub spec fn with_contour(entries: [Entry], points: [Point]) -> [Entry] {
  last = entries.last() else return []
  entries[..entries.size - 1] + [Entry { ..last, contours: last.contours + [points] }]
}

pub proof fn contour_is_pushed(before: [Letter], after: [Letter], contour: Contour) {
  spec last = before.size - 1

  require before.size > 0, after.size == before.size, after[..last] == before[..last]
  require after[last].name == before[last].name,
    after[last].metrics == before[last].metrics,
    after[last].contours == before[last].contours + [contour]

  claim entries_of(after) == with_contour(entries_of(before), contour)
}
