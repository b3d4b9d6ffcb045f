// Unpacked letters. Each has its own lists, so it's the same value whatever is unpacked with it.

import ../metrics { Metrics }
import ../outline { Name, Point }
import ../text_model { Entry }
import ./flat { Dot, FlatFont, Outlines, points_of }

// One letter's dots. `starts` has where each contour starts among them, and where the last ends.
pub data Drawing { dots: List<Dot> = [], starts: List<u32> = [0] }

pub inline fn Drawing.contour_count(self) -> Int { @starts.size - 1 }

pub inline fn Drawing.contour(self, number: Int) -> [Dot] {
  @dots[@starts[number]..@starts[number + 1]]
}

// The points of the first `count` contours.
pub spec fn Drawing.contours(self, count: Int) -> [List<Point>] {
  claim if 0 <= count < @starts.size {
    result.size == count and every number, points in result {
      points == points_of(@dots.slice(@starts[number], @starts[number + 1]) else [])
    }
  }

  (some(start), some(end)) = (@starts.get(count - 1), @starts.get(count)) else return []
  @contours(count - 1) + [points_of(@dots.slice(start, end) else [])]
}

// Whether it has just the contours of that letter.
fn Drawing.is_letter_of(self, outlines: Outlines, letter: Size) -> Bool {
  claim if result {
    @contour_count() == outlines.letter_starts[letter + 1] - outlines.letter_starts[letter]
      and every number in 0..@contour_count() {
        @has_contour_of(number, outlines, outlines.letter_starts[letter] + number)
      }
  }

  first = outlines.letter_starts[letter]
  @contour_count() == outlines.letter_starts[letter + 1] - first
    and every number in 0..@contour_count() { @contour(number) == outlines.contour(first + number) }
}

pub data Unpacked {
  is_quadratic: Bool = false,
  names: List<Name> = [],
  metrics: List<Metrics> = [],
  drawings: List<Drawing> = [],
}

pub fn Unpacked.is_same_as(self, font: FlatFont) -> Bool {
  // What passes has the very letters that were parsed, in the terms that the printer is proved in.
  claim every entries: List<Entry> {
    if result and font.holds(entries) { @are(entries) }
  }

  @is_quadratic == font.is_quadratic
    and @names == font.names
    and @metrics == font.metrics
    and @drawings.size == font.outlines.letter_count()
    and every letter, drawing in @drawings { drawing.is_letter_of(font.outlines, letter) }
}

// Whether each letter has the metrics and the drawing that it has under that name in the whole
// font.
pub spec fn Unpacked.is_part_of(self, whole: Unpacked) -> Bool {
  @is_quadratic == whole.is_quadratic
    and @metrics.size == @names.size
    and @drawings.size == @names.size
    and every at, name in @names {
      any letter, known in whole.names {
        known == name
          and whole.metrics.get(letter) == @metrics[at]
          and whole.drawings.get(letter) == @drawings[at]
      }
    }
}

pub spec fn Unpacked.are(self, entries: [Entry]) -> Bool {
  @names.size == entries.size
    and @metrics.size == entries.size
    and @drawings.size == entries.size
    and every letter, entry in entries {
      @names[letter].bytes == entry.name
        and @metrics[letter] == entry.metrics
        and @drawings[letter].contours(@drawings[letter].contour_count()) == entry.contours
    }
}

spec fn Drawing.has_contour_of(self, number: Int, outlines: Outlines, other: Int) -> Bool {
  (some(start), some(end)) = (@starts.get(number), @starts.get(number + 1)) else return false
  outlines.has_contour(other, points_of(@dots.slice(start, end) else []))
}
