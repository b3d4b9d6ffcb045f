// Outlines as text. A line names a letter, and each line below it is one of that letter's contours,
// with its control points in parentheses. The three other kinds of line here are optional:
//
//   # A comment
//   quadratic
//   letter f_i
//   width 61
//   chars U+0066 U+0069
//   0,0 (40,0) (80,30) 80,90 10,70

must only panic explicitly

import ./metrics { Chars, Metrics, Width, char_of }
import ./outline { Contour, Letter, Name, Point, Typeface }
import ./text_model {
  after_line, codes_text, entries_of, hex_text, is_quadratic_line, letter_text, metrics_text,
  parsed_char, parsed_chars, parsed_point, parsed_points, point_text, spaced_text,
}

pub table Problem | message: LogLine {
  not_utf8        | "the line isn't UTF-8"
  lone_return     | "expected lines to end in LF or CR LF, not in CR alone"
  bad_name        | "expected one name after `letter`, with no control characters"
  repeated_name   | "an earlier letter has the same name"
  no_letter       | "expected `letter NAME` before the first contour"
  bad_point       | "expected points such as 10,-20 or (10,-20), in whole numbers that fit 64 bits"
  bad_quadratic   | "expected `quadratic` only once, by itself, before the first letter"
  out_of_place    | "expected `width` and `chars` once at most, between a letter and its contours"
  bad_width       | "expected one whole number from 0 to 65,535 after `width`"
  bad_chars       | "expected one to eight Unicode characters after `chars`, such as U+0066"
  repeated_chars  | "an earlier letter has the same characters"
}

pub data Mistake { line_number: Int, problem: Problem }

// What the letters so far have, and no other may.
pub data Taken { names: Set<Text> = Set(), chars: Set<List<Char>> = Set() }

pub fn parse(text: [u8]) -> Typeface {
  var typeface = Typeface {}, taken = Taken {}, line_number = 0
  for line in (text.strip_prefix("\u{feff}") else text).split('\n') {
    line_number += 1
    parse_line(line, edit typeface, edit taken) catch problem {
      fail Mistake { line_number, problem }
    }
  }

  typeface
}

pub fn parse_line(bytes: [u8], edit typeface: Typeface, edit taken: Taken) {
  claim if succeeds {
    after_line(entries_of(old typeface.letters), bytes) == entries_of(typeface.letters)
      and typeface.is_quadratic == (old typeface.is_quadratic or is_quadratic_line(bytes))
  }

  line = bytes.trim().utf8() else fail Problem.not_utf8
  if line.has('\r') { fail Problem.lone_return }
  if line.is_empty() or line.starts_with("#") { return }

  keyword = line.words().first()
  if keyword == "quadratic" {
    if line != "quadratic" or typeface.is_quadratic or not typeface.letters.is_empty() {
      fail Problem.bad_quadratic
    }

    typeface.is_quadratic = true
    return
  }

  edit letters = typeface.letters
  if keyword == "letter" {
    name = Name.of(line.trim_prefix("letter").trim()) else fail Problem.bad_name
    if taken.names.has(name) { fail Problem.repeated_name }
    taken.names.add(name)
    prove line.starts_with("letter") and name.bytes == line.bytes[6..].trim()
    spec entry = text_model.Entry { name: name.bytes, metrics: Metrics {}, contours: [] }
    letters.push(Letter { name, contours: [] })
    prove entries_of(letters) == entries_of(old typeface.letters) + [entry]
  } else if keyword == "width" or keyword == "chars" {
    if letters.is_empty() { fail Problem.out_of_place }
    edit letter = letters[letters.size - 1]
    if not letter.contours.is_empty() { fail Problem.out_of_place }
    if keyword == "width" {
      if letter.metrics.width is not none { fail Problem.out_of_place }
      letter.metrics.width =
        parse_width(line.trim_prefix("width").trim()) else fail Problem.bad_width
    } else {
      if not letter.metrics.chars.is_empty() { fail Problem.out_of_place }
      letter.metrics.chars = parse_chars(line.trim_prefix("chars")) else fail Problem.bad_chars
      if not taken.chars.add(letter.metrics.chars) { fail Problem.repeated_chars }
    }
  } else {
    if letters.is_empty() { fail Problem.no_letter }
    contour = parse_contour(line) else fail Problem.bad_point
    spec points = contour
    letters[letters.size - 1].contours.push(contour)
    proof text_model.contour_is_pushed(old typeface.letters, letters, points)
  }
}

fn parse_width(text: Str) -> Width? { Width.of(try text.to_int()) }

fn parse_chars(text: Str) -> Chars? {
  claim if result is some(chars) { parsed_chars(text.word_list()) == chars }

  var chars = List<Char>()
  spec words = text.word_list()
  for word in text.words() {
    invariant chars.size <= words.size and _rest.remaining() == words[chars.size..]
    invariant parsed_chars(words[..chars.size]) == chars

    chars.push(try parse_char(word))
  }

  if chars.is_empty() { none } else { Chars.of(chars) }
}

fn parse_char(word: Str) -> Char? {
  claim if result is some(char) { parsed_char(word.bytes) == char }

  digits = try word.strip_prefix("U+")
  if 4 <= digits.size <= 6 { char_of(try digits.bytes.parse_digits(16)) } else { none }
}

fn parse_contour(line: Str) -> Contour? {
  claim if result is some(points) { parsed_points(line.word_list()) == points }

  var points = List<Point>()
  spec words = line.word_list()
  for word in line.words() {
    invariant points.size <= words.size and _rest.remaining() == words[points.size..]
    invariant parsed_points(words[..points.size]) == points

    points.push(try parse_point(word))
  }

  Contour.of(points)
}

fn parse_point(word: Str) -> Point? {
  claim result == parsed_point(word.bytes)

  on_curve = not word.starts_with("(")
  pair = if on_curve { word } else { try word.trim_prefix("(").strip_suffix(")") }
  (x, some(y)) = pair.cut(',') else return none
  Point { x: try x.to_int(), y: try y.to_int(), on_curve }
}

// A quadratic font's text begins with this.
pub const quadratic_line = "quadratic\n"

pub fn format(letter: Letter) -> Text {
  claim result.bytes == letter_text(letter.name.bytes, letter.metrics, letter.contours)

  var text = "letter {letter.name}\n"
  add_metrics(edit text, letter.metrics)
  for contour in letter.contours {
    spec earlier = text.bytes
    for index, point in contour {
      invariant text.bytes + (if index > 0 { " " } else { "" }).bytes
        == earlier + spaced_text(contour[..index])

      if index > 0 { text.push(' ') }
      spec before = text.bytes
      if point.on_curve {
        text.add("{point.x},{point.y}")
      } else {
        text.add("({point.x},{point.y})")
      }

      prove text.bytes == before + point_text(point)
    }

    text.push('\n')
  }

  text
}

pub fn add_metrics(edit text: Text, metrics: Metrics) {
  claim text.bytes == (old text).bytes + metrics_text(metrics)

  if metrics.width is some(width) { text.add("width {width}\n") }
  if metrics.chars.is_empty() { return }

  text.add("chars")
  spec before = text.bytes
  for count, char in metrics.chars {
    invariant text.bytes == before + codes_text(metrics.chars[..count])

    text.push(' ')
    add_code(edit text, char)
  }

  text.push('\n')
}

pub fn add_code(edit text: Text, char: Char) {
  text.add("U+")
  add_hex(edit text, Int(char), 4)
}

fn add_hex(edit text: Text, number: Size, size: Size) {
  claim text.bytes == (old text).bytes + hex_text(number, size)

  if number == 0 and size == 0 { return }
  add_hex(edit text, number / 16, max(size - 1, 0))
  text.push("0123456789ABCDEF"[number % 16])
}
