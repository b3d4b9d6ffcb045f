// What letters a flat font holds, and lemmas about adding to it.

part of flat

import ../text_model { with_contour }

// Whether it has just these letters. More dots may follow theirs.
pub spec fn FlatFont.holds(self, entries: [Entry]) -> Bool {
  starts = @outlines.letter_starts
  @names.size == entries.size
    and @metrics.size == entries.size
    and starts.size == entries.size + 1
    and starts[entries.size] == @outlines.contour_starts.size - 1
    and every letter, entry in entries {
      @names[letter].bytes == entry.name
        and @metrics[letter] == entry.metrics
        and starts[letter + 1] == starts[letter] + entry.contours.size
        and every at, points in entry.contours {
          @outlines.has_contour(starts[letter] + at, points)
        }
    }
}

pub spec fn Outlines.has_contour(self, number: Int, points: [Point]) -> Bool {
  (some(start), some(end)) =
    (@contour_starts.get(number), @contour_starts.get(number + 1)) else return false
  start <= end <= @dots.size and points_of(@dots[start..end]) == points
}

pub spec fn Outlines.has_no_loose_dots(self) -> Bool {
  @contour_starts.last() is some(end) and end == @dots.size
}

pub spec fn Outlines.has_one_more_start(self, was: Outlines) -> Bool {
  was.contour_starts.is_prefix_of(@contour_starts)
    and @contour_starts.size == was.contour_starts.size + 1
    and @has_no_loose_dots()
}

pub proof fn contour_is_added(was: FlatFont, now: FlatFont, entries: [Entry], points: [Point]) {
  require was.holds(entries),
    was.outlines.has_no_loose_dots(),
    not entries.is_empty(),
    now.names == was.names,
    now.metrics == was.metrics
  require was.outlines.dots.is_prefix_of(now.outlines.dots),
    points_of(now.outlines.dots[was.outlines.dots.size..]) == points
  require now.outlines.has_one_more_start(was.outlines),
    now.outlines.letter_starts.size == entries.size + 1
  require now.outlines.letter_starts[..entries.size] == was.outlines.letter_starts[..entries.size]
  require now.outlines.letter_starts[entries.size] == now.outlines.contour_starts.size - 1

  claim now.holds(with_contour(entries, points))
}
