// Outlines as text. A line names a letter, and each line below it is one of that letter's contours,
// with its control points in parentheses:
//
//   # A comment
//   letter a.swash
//   0,0 (40,0) (80,30) 80,90 10,70

must only panic explicitly

import ./metrics { Metrics }
import ./outline { Contour, Letter, Name, Point }
import ./text_model {
  after_line, codes_text, entries_of, hex_text, letter_text, metrics_text, parsed_point,
  parsed_points, point_text, spaced_text,
}

pub table Problem | message: LogLine {
  not_utf8        | "the line isn't UTF-8"
  lone_return     | "expected lines to end in LF or CR LF, not in CR alone"
  bad_name        | "expected one name after `letter`, with no control characters"
  repeated_name   | "an earlier letter has the same name"
  no_letter       | "expected `letter NAME` before the first contour"
  bad_point       | "expected points such as 10,-20 or (10,-20), in whole numbers that fit 64 bits"
}

pub data Mistake { line_number: Int, problem: Problem }

pub fn parse(text: [u8]) -> List<Letter> {
  var letters = List<Letter>(), names = Set<Text>(), line_number = 0
  for line in (text.strip_prefix("\u{feff}") else text).split('\n') {
    line_number += 1
    parse_line(line, edit letters, edit names) catch problem {
      fail Mistake { line_number, problem }
    }
  }

  letters
}

pub fn parse_line(bytes: [u8], edit letters: List<Letter>, edit names: Set<Text>) {
  claim if succeeds {
    after_line(entries_of(old letters), bytes) == entries_of(letters)
  }

  line = bytes.trim().utf8() else fail Problem.not_utf8
  if line.has('\r') { fail Problem.lone_return }
  if line.is_empty() or line.starts_with("#") { return }

  if line.words().first() == "letter" {
    name = Name.of(line.trim_prefix("letter").trim()) else fail Problem.bad_name
    if names.has(name) { fail Problem.repeated_name }
    names.add(name)
    prove line.starts_with("letter") and name.bytes == line.bytes[6..].trim()
    spec entry = text_model.Entry { name: name.bytes, contours: [] }
    letters.push(Letter { name, contours: [] })
    prove entries_of(letters) == entries_of(old letters) + [entry]
  } else {
    if letters.is_empty() { fail Problem.no_letter }
    contour = parse_contour(line) else fail Problem.bad_point
    spec points = contour
    letters[letters.size - 1].contours.push(contour)
    proof text_model.contour_is_pushed(old letters, letters, points)
  }
}

fn parse_contour(line: Str) -> Contour? {
  claim if result is some(points) { parsed_points(line.word_list()) == points }

  var points = List<Point>()
  spec words = line.word_list()
  for word in line.words() {
    invariant points.size <= words.size and _rest.remaining() == words[points.size..]
    invariant parsed_points(words[..points.size]) == points

    points.push(try parse_point(word))
  }

  Contour.of(points)
}

fn parse_point(word: Str) -> Point? {
  claim result == parsed_point(word.bytes)

  on_curve = not word.starts_with("(")
  pair = if on_curve { word } else { try word.trim_prefix("(").strip_suffix(")") }
  (x, some(y)) = pair.cut(',') else return none
  Point { x: try x.to_int(), y: try y.to_int(), on_curve }
}

// A quadratic font's text begins with this.
pub const quadratic_line = "quadratic\n"

pub fn format(letter: Letter) -> Text {
  claim result.bytes == letter_text(letter.name.bytes, letter.metrics, letter.contours)

  var text = "letter {letter.name}\n"
  add_metrics(edit text, letter.metrics)
  for contour in letter.contours {
    spec earlier = text.bytes
    for index, point in contour {
      invariant text.bytes + (if index > 0 { " " } else { "" }).bytes
        == earlier + spaced_text(contour[..index])

      if index > 0 { text.push(' ') }
      spec before = text.bytes
      if point.on_curve {
        text.add("{point.x},{point.y}")
      } else {
        text.add("({point.x},{point.y})")
      }

      prove text.bytes == before + point_text(point)
    }

    text.push('\n')
  }

  text
}

pub fn add_metrics(edit text: Text, metrics: Metrics) {
  claim text.bytes == (old text).bytes + metrics_text(metrics)

  if metrics.width is some(width) { text.add("width {width}\n") }
  if metrics.chars.is_empty() { return }

  text.add("chars")
  spec before = text.bytes
  for count, char in metrics.chars {
    invariant text.bytes == before + codes_text(metrics.chars[..count])

    text.add(" U+")
    add_hex(edit text, Int(char), 4)
  }

  text.push('\n')
}

fn add_hex(edit text: Text, number: Size, size: Int) {
  claim text.bytes == (old text).bytes + hex_text(number, size)

  if number == 0 and size <= 0 { return }
  add_hex(edit text, number / 16, size - 1)
  text.push("0123456789ABCDEF"[number % 16])
}
