// Lemmas for the proof that the parser gives the letters that its text stands for.

part of parser

import ../metrics { Metrics }
import ../text_model { parsed_point, parsed_points, with_contour, with_metrics }

pub spec fn Parsed.holds(self, entries: [Entry]) -> Bool {
  match self {
    :flat(font) => font.holds(entries)
    :plain(typeface) => entries_of(typeface.letters) == entries
  }
}

pub spec fn Parsed.is_quadratic(self) -> Bool {
  match self {
    :flat(font) => font.is_quadratic
    :plain(typeface) => typeface.is_quadratic
  }
}

spec fn Parser.is_quadratic(self) -> Bool { @plain?.is_quadratic else @font.is_quadratic }

spec fn Parser.holds(self, entries: [Entry]) -> Bool {
  if @plain is some(typeface) {
    entries_of(typeface.letters) == entries
  } else {
    @font.holds(entries) and @font.outlines.has_no_loose_dots()
  }
}

spec fn Parser.is_right(self) -> Bool {
  @line_number == @lines.size
    and @is_quadratic() == has_quadratic_line(@lines)
    and parsed_lines(@lines) is some(entries)
    and @holds(entries)
}

spec fn is_padded(padded: [u8]) -> Bool {
  padded.size >= 2 * margin and padded[margin - 1] == '\n' and padded[padded.size - margin] == '\n'
}

spec fn inside(padded: [u8]) -> [u8] { padded.slice(margin, padded.size - margin) else [] }

proof fn line_goes_on(text: [u8], lines: [List<u8>], last: [u8], more: [u8]) {
  require text.parts('\n') == lines + [last], not more.has('\n')

  claim (text + more).parts('\n') == lines + [last + more]

  end = text.find_or_end('\n')
  if end < text.size {
    prove (text + more).find_or_end('\n') == end
      and (text + more)[end + 1..] == text[end + 1..] + more
    line_goes_on(text[end + 1..], lines[1..], last, more)
  }
}

proof fn line_is_ended(text: [u8], lines: [List<u8>], last: [u8], more: [u8]) {
  require text.parts('\n') == lines + [last], not more.has('\n')

  claim (text + more + ['\n']).parts('\n') == lines + [last + more] + [[]]

  line_goes_on(text, lines, last, more)
}

proof fn line_names_a_letter(entries: [Entry], bytes: [u8], line: [u8], name: [u8]) {
  require line == bytes.trim_end(), line == "letter ".bytes + name, text_model.is_word(name)

  claim after_line(entries, bytes) == entries + [Entry { name, metrics: Metrics {}, contours: [] }]

  prove bytes.trim() == line
  prove line.word_list().first() == "letter".bytes
}

proof fn line_is_a_contour(entries: [Entry], bytes: [u8], line: [u8], points: [Point]) {
  require not entries.is_empty(),
    line == bytes.trim_end(),
    not line.has('\r'),
    not points.is_empty(),
    parsed_points(line.word_list()) == points

  claim after_line(entries, bytes) == with_contour(entries, points)

  words = line.word_list()
  start = line.word_start(0)
  prove bytes.trim() == line[start..]
  prove line[start..].word_list() == words
  first_word_is_a_point(words)
  prove words[0][0] != '#' and not words[0][0].is_letter()
}

proof fn first_word_is_a_point(words: [List<u8>]) {
  require not words.is_empty(), parsed_points(words) is not none

  claim parsed_point(words[0]) is not none

  if words.size > 1 { first_word_is_a_point(words[..words.size - 1]) }
}

spec fn stands_in(stand_in: [Entry], entries: [Entry]) -> Bool {
  last = entries.last() else return stand_in.is_empty()
  stand_in.size == 1
    and stand_in[0].metrics == last.metrics
    and stand_in[0].contours.is_empty() == last.contours.is_empty()
}

proof fn stand_in_shows_the_change(
  entries: [Entry],
  stand_in: [Entry],
  changed: [Entry],
  line: [u8],
) {
  require stands_in(stand_in, entries), after_line(stand_in, line) == changed

  claim after_line(entries, line)
    == if changed.last() is some(last) {
      if changed.size > stand_in.size {
        entries + [Entry { name: last.name, metrics: Metrics {}, contours: [] }]
      } else if last.contours.get(stand_in[0].contours.size) is some(points) {
        with_contour(entries, points)
      } else {
        with_metrics(entries, last.metrics)
      }
    } else {
      entries
    }
}
