// An SVG picture of lines of text.

import ./font_file { Font }
import ./layout { Placed, Style, ViewBox, lay_out }
import ./lettering { Chooser }
import ./record
import ./svg_path { path_of }

// `used` has the letters' positions in the font, in order of first use. A placed letter is a
// position in that list, and in `paths`. A letter with no contours has an empty path.
pub type Picture {
  view_box: ViewBox,
  used: List<Size>,
  paths: List<Text>,
  placed: List<Placed>,
  stroke_width: u16,  // of the round pen that traces the contours, or 0 for none
}

// Whatever can't be drawn is found here, so printing never has to stop halfway.
pub fn Picture.of(font: Font, texts: [Text], style: Style, stroke_width: u16 = 0) -> Picture {
  // The edge cuts off no point of any letter, as the whole font has it, nor the ink around it.
  claim if succeeds and font.letters() returns whole {
    (every index in result.used { index < whole.size })
      and result.view_box.cuts_nothing(
        result.used.map(index => whole[index]),
        result.placed,
        result.stroke_width,
      )
  }

  // The limit on size covers all the letters together.
  claim if succeeds { Font.letters_at(font, result.used) returned _ }

  // Only the letters that are used are unpacked, each with the set number of others at most.
  claim if succeeds {
    record.read_contours.calls.size <= result.used.size * (1 + font.max_needs)
  }

  chooser = Chooser.new(font.names, font.table)
  (used, lines) = number_by_first_use(texts.map(text => chooser.letters_of(text)))
  letters = font.letters_at(used)
  laid_out = lay_out(letters, lines, style)
  paths = letters.map(letter => path_of(letter, font.table.is_quadratic))
  view_box = laid_out.view_box(letters, stroke_width)
  Picture { view_box, used, paths, placed: laid_out.placed, stroke_width }
}

// Thickening changes no path and moves no letter.
pub proof fn thickening_moves_nothing(font: Font, texts: [Text], style: Style, stroke_width: u16) {
  claim if Picture.of(font, texts, style, stroke_width) returns thick
      and Picture.of(font, texts, style) returns plain {
    thick.used == plain.used and thick.paths == plain.paths and thick.placed == plain.placed
  }
}

// Returns each letter once, and the lines as positions in that list.
fn number_by_first_use(take lines: List<List<Size>>) -> (List<Size>, List<List<Size>>) {
  var numbers = Map<Size, Size>()
  for edit line in lines {
    for edit letter in line { letter = numbers.get_or_insert(letter, numbers.size) }
  }

  (numbers.keys(), lines)
}

pub fn Picture.print<E>(self, add: fn([u8]) fails E) {
  ViewBox { x, y, width, height } = @view_box
  add("<svg xmlns=\"http://www.w3.org/2000/svg\" viewBox=\"{x} {y} {width} {height}\">\n<defs>\n")
  for letter, path in @paths {
    if path.is_empty() { continue }
    add("<path id=\"g{@used[letter]}\" d=\"")
    add(path)
    add("\"/>\n")
  }

  add("</defs>\n<g transform=\"scale(1,-1)\"")
  if @stroke_width > 0 {
    add(" stroke=\"black\" stroke-width=\"{@stroke_width}\" stroke-linejoin=\"round\"")
  }

  add(">\n")
  for place in @placed {
    if @paths[place.letter].is_empty() { continue }
    add("<use href=\"#g{@used[place.letter]}\" x=\"{place.x}\" y=\"{place.y}\"/>\n")
  }

  add("</g>\n</svg>\n")
}
