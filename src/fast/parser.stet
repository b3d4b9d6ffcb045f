// Reads the text that ../outline_text describes, a piece at a time. Lines in the usual spelling are
// read here, and any other is handed to the plain parser, which also words every mistake.

import ../outline { Letter, Name }
import ../outline_text { Mistake }
import ./flat { FlatFont, Unusual }
import ./point_text { add_points, margin }

pub type Parsed = flat(FlatFont) | plain(List<Letter>)

// `next_piece` returns none at the end of the text.
pub fn parse<E>(next_piece: fn() -> List<u8>? fails E) -> Parsed {
  var parser = Parser {}, unfinished = List<u8>()
  while next_piece() is some(piece) {
    var start: Size = 0
    while piece[start..].find('\n') is some(size) {
      if start == 0 {
        unfinished.extend(piece[..size])
        parser.add_padded(unfinished)
        unfinished.clear()
      } else if start < margin or start + size + margin > piece.size {
        parser.add_padded(piece[start..start + size])
      } else {
        parser.add_line(piece[start - margin..start + size + margin])
      }

      start += size + 1
    }

    unfinished.extend(piece[start..])
  }

  parser.add_padded(unfinished)
  if take parser.letters is some(letters) { :plain(letters) } else { :flat(parser.font) }
}

type Parser {
  font: FlatFont = FlatFont {},
  letters: List<Letter>? = none,  // These take the font's place once a point is out of reach.
  names: Set<Text> = Set(),
  line_number: Int = 0,
}

fn Parser.add_padded(edit self, line: [u8]) {
  unmarked = if @line_number == 0 { line.strip_prefix("\u{feff}") else line } else { line }
  padding = [u8('\n'); margin]
  @add_line(concat([padding, unmarked, padding]))
}

fn Parser.add_line(edit self, padded: [u8]) {
  @line_number += 1
  if @letters is none and @add_usual_line(padded) { return }
  @add_any_line(padded[margin..padded.size - margin]) catch problem {
    fail Mistake { line_number: @line_number, problem }
  }
}

// Returns false, and adds nothing, if the line isn't in the usual spelling.
fn Parser.add_usual_line(edit self, padded: [u8]) -> Bool {
  line = padded[margin..padded.size - margin].trim_end()
  if line.strip_prefix("letter ") is some(rest) {
    name = Name.of(rest.utf8() else return false) else return false
    if not @names.add(name) { return false }
    @font.add_letter(name)
    return true
  }

  dot_count = @font.outlines.dots.size
  if @font.names.is_empty() or dot_count + line.size >= flat.max_dots { return false }
  if not add_points(padded, margin + line.size, edit @font.outlines.dots) {
    @font.outlines.dots.truncate(dot_count)
    return false
  }

  @font.outlines.end_contour() catch Unusual(_) { panic("a line has fewer points than bytes") }
  @font.outlines.extend_last_letter()
  true
}

fn Parser.add_any_line(edit self, line: [u8]) {
  if edit @letters is some(letters) {
    return outline_text.parse_line(line, edit letters, edit @names)
  }

  var latest = @font.names.last_items(1).map(name => Letter { name, contours: [] })
  outline_text.parse_line(line, edit latest, edit @names)
  letter = latest.pop() else return
  if @names.size > @font.names.size { @font.add_letter(letter.name) }
  for contour in letter.contours {
    @font.outlines.add_contour(contour) catch Unusual(_) {
      var letters = replace(edit @font, FlatFont {}).plain_letters()
      letters[letters.size - 1].contours.push(contour)
      @letters = letters
      return
    }

    @font.outlines.extend_last_letter()
  }
}
