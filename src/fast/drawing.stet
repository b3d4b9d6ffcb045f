// Unpacked letters. Each has its own lists, so it's the same value whatever is unpacked with it.

import ../outline { Name, Point }
import ./flat { Dot, FlatFont, Outlines, points_of }

// One letter's dots. `starts` has where each contour starts among them, and where the last ends.
pub data Drawing { dots: List<Dot> = [], starts: List<u32> = [0] }

pub inline fn Drawing.contour_count(self) -> Int { @starts.size - 1 }

pub inline fn Drawing.contour(self, number: Int) -> [Dot] {
  @dots[@starts[number]..@starts[number + 1]]
}

// The points of the first `count` contours.
pub spec fn Drawing.contours(self, count: Int) -> [List<Point>] {
  (some(start), some(end)) = (@starts.get(count - 1), @starts.get(count)) else return []
  @contours(count - 1) + [points_of(@dots.slice(start, end) else [])]
}

// Whether it has just the contours of that letter.
fn Drawing.is_letter_of(self, outlines: Outlines, letter: Size) -> Bool {
  first = outlines.letter_starts[letter]
  @contour_count() == outlines.letter_starts[letter + 1] - first
    and every number in 0..@contour_count() { @contour(number) == outlines.contour(first + number) }
}

pub data Unpacked { names: List<Name> = [], drawings: List<Drawing> = [] }

pub fn Unpacked.is_same_as(self, font: FlatFont) -> Bool {
  @names == font.names
    and @drawings.size == font.outlines.letter_count()
    and every letter, drawing in @drawings { drawing.is_letter_of(font.outlines, letter) }
}

// Whether each letter has the drawing that it has under that name in the whole font.
pub spec fn Unpacked.is_part_of(self, whole: Unpacked) -> Bool {
  @drawings.size == @names.size and every at, name in @names {
    any letter, known in whole.names {
      known == name and whole.drawings.get(letter) == @drawings[at]
    }
  }
}
