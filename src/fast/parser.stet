// Reads the text that ../outline_text describes, a piece at a time. Lines in the usual spelling are
// read here, and any other is handed to the plain parser, which also words every mistake.

part parser_proofs

import ../outline { Letter, Name, Point, Typeface }
import ../outline_text { Mistake, Taken }
import ../text_model {
  Entry, after_line, entries_of, has_quadratic_line, is_quadratic_line, parsed_lines, parsed_text,
}
import ./flat { FlatFont, Unusual, points_of }
import ./point_text { add_points, margin }

pub type Parsed = flat(FlatFont) | plain(Typeface)

// `next_piece` returns none at the end of the text. For proofs, it also returns all the pieces.
pub fn parse<E>(next_piece: fn() -> List<u8>? fails E) -> (Parsed, ProofOnly<List<u8>>) {
  // However the text is cut up, it gives just the letters that the text stands for.
  claim if succeeds {
    parsed_text(result.1) is some(entries)
      and result.0.holds(entries)
      and result.0.is_quadratic() == has_quadratic_line(result.1.parts('\n'))
  }

  var parser = Parser {}, unfinished = List<u8>()
  spec var text: List<u8> = []
  while next_piece() is some(piece) {
    parser.add_piece(piece, edit unfinished, proof_only(text))
    spec text += piece
  }

  parser.add_padded(unfinished)
  parsed: Parsed = if take parser.plain is some(typeface) {
    :plain(typeface)
  } else {
    :flat(parser.font)
  }

  (parsed, proof_only(text))
}

type Parser {
  font: FlatFont = FlatFont {},
  plain: Typeface? = none,  // This takes the font's place once a point is out of reach.
  taken: Taken = Taken {},
  line_number: Int = 0,
  lines: ProofOnly<List<List<u8>>> = proof_only([]),
}

// `unfinished` is the last line so far.
fn Parser.add_piece(
  edit self,
  piece: [u8],
  edit unfinished: List<u8>,
  earlier: ProofOnly<List<u8>>,
) {
  proved require @is_right() and earlier.parts('\n') == @lines + [unfinished]
  claim if succeeds {
    @is_right() and (earlier + piece).parts('\n') == @lines + [unfinished]
  }

  var start: Size = 0
  while piece[start..].find('\n') is some(size) {
    // The lines so far, and the unfinished one, are those of the text up to `start`.
    invariant @is_right() and (earlier + piece[..start]).parts('\n') == @lines + [unfinished]
    invariant start == 0 or (piece[start - 1] == '\n' and unfinished.is_empty() and @lines.size > 0)

    proof line_is_ended(earlier + piece[..start], @lines, unfinished, piece[start..start + size])
    if start == 0 {
      unfinished.extend(piece[..size])
      @add_padded(unfinished)
      unfinished.clear()
    } else if start < margin or start + size + margin > piece.size {
      @add_padded(piece[start..start + size])
    } else {
      @add_line(
        piece[start - margin..start + size + margin],
        proof_only(piece[start..start + size]),
      )
    }

    start += size + 1
  }

  proof line_goes_on(earlier + piece[..start], @lines, unfinished, piece[start..])
  unfinished.extend(piece[start..])
}

fn Parser.add_padded(edit self, line: [u8]) {
  proved require @is_right()
  claim if succeeds { @is_right() and @lines == old @lines + [line] }

  unmarked = if @line_number == 0 { line.strip_prefix("\u{feff}") else line } else { line }
  padding = [u8('\n'); margin]
  @add_line(concat([padding, unmarked, padding]), proof_only(line))
}

fn Parser.add_line(edit self, padded: [u8], line: ProofOnly<List<u8>>) {
  proved require @is_right() and is_padded(padded)
  proved require inside(padded) == if @lines.is_empty() { text_model.unmarked(line) } else { line }
  claim if succeeds { @is_right() and @lines == old @lines + [line] }

  spec entries = parsed_lines(@lines) else []
  @line_number += 1
  @lines = proof_only(@lines + [line])
  if @plain is none and @add_usual_line(padded, proof_only(entries)) { return }
  @add_any_line(padded[margin..padded.size - margin], proof_only(entries)) catch problem {
    fail Mistake { line_number: @line_number, problem }
  }
}

// Returns false, and adds nothing, if the line isn't in the usual spelling.
fn Parser.add_usual_line(edit self, padded: [u8], entries: ProofOnly<List<Entry>>) -> Bool {
  proved require @plain is none and @holds(entries) and is_padded(padded)
  claim @is_quadratic() == (old self).is_quadratic()
  claim if result {
    after_line(entries, inside(padded)) is some(now) and @holds(now) and not now.is_empty()
  } else {
    @holds(entries)
  }

  line = padded[margin..padded.size - margin].trim_end()
  if line.has('\r') { return false }
  if line.strip_prefix("letter ") is some(rest) {
    name = Name.of(rest.utf8() else return false) else return false
    if not @taken.names.add(name) { return false }
    proof line_names_a_letter(entries, inside(padded), line, rest)
    @font.add_letter(name)
    return true
  }

  dot_count = @font.outlines.dots.size
  if @font.names.is_empty() or dot_count + line.size >= flat.max_dots { return false }
  if not add_points(padded, margin + line.size, edit @font.outlines.dots) {
    @font.outlines.dots.truncate(dot_count)
    return false
  }

  spec points = points_of(@font.outlines.dots[dot_count..])
  proof line_is_a_contour(entries, inside(padded), line, points)
  @font.outlines.end_contour() catch Unusual(_) { panic("a line has fewer points than bytes") }
  @font.outlines.extend_last_letter()
  proof flat.contour_is_added(old @font, @font, entries, points)
  true
}

fn Parser.add_any_line(edit self, line: [u8], entries: ProofOnly<List<Entry>>) {
  proved require @holds(entries)
  claim if succeeds { after_line(entries, line) is some(now) and @holds(now) }
  claim if succeeds {
    @is_quadratic() == ((old self).is_quadratic() or is_quadratic_line(line))
  }

  if edit @plain is some(typeface) {
    return outline_text.parse_line(line, edit typeface, edit @taken)
  }

  var latest = stand_in_for(@font)
  spec stand_in = entries_of(latest.letters)
  known_count = latest.letters.size
  known_contours = latest.letters.last()?.contours.size else 0
  outline_text.parse_line(line, edit latest, edit @taken)
  proof stand_in_shows_the_change(entries, stand_in, entries_of(latest.letters), line)
  @font.is_quadratic = latest.is_quadratic
  letter = latest.letters.last() else return
  if latest.letters.size > known_count { return @font.add_letter(letter.name) }
  contour = letter.contours.get(known_contours) else return @font.set_last_metrics(letter.metrics)
  @font.outlines.add_contour(contour) catch Unusual(_) {
    var letters = replace(edit @font, FlatFont {}).plain_letters()
    spec earlier = letters
    letters[letters.size - 1].contours.push(contour)
    proof text_model.contour_is_pushed(earlier, letters, contour)
    @plain = Typeface { is_quadratic: latest.is_quadratic, letters }
    return
  }

  @font.outlines.extend_last_letter()
  proof flat.contour_is_added(old @font, @font, entries, contour)
}

// All that the plain parser needs of the font so far: its last letter, if there is one, with a
// single point in place of any contours.
fn stand_in_for(font: FlatFont) -> Typeface {
  claim result.is_quadratic == font.is_quadratic
  claim every entries: List<Entry> {
    if font.holds(entries) { stands_in(entries_of(result.letters), entries) }
  }

  var typeface = Typeface { is_quadratic: font.is_quadratic }
  name = font.names.last() else return typeface
  last = font.names.size - 1
  var letter = Letter { name, metrics: font.metrics[last], contours: [] }
  if font.outlines.letter_starts[last] < font.outlines.letter_starts[last + 1] {
    letter.contours.push([Point { x: 0, y: 0, on_curve: true }])
  }

  typeface.letters.push(letter)
  typeface
}
