// Fonts for the other tests.

import random { Rng }
import ./metrics { Metrics, max_chars }
import ./outline { Contour, Letter, Point }

pub fn named(outlines: [List<Contour>]) -> List<Letter> {
  List.filled_by(outlines.size, index => Letter { name: "a.{index}", contours: outlines[index] })
}

// Returns points that are too random to recur by chance.
pub fn stroke(edit rng: Rng, size: Size) -> List<Point> {
  List.filled_by(size, index => Point {
    x: rng.below(1000),
    y: rng.below(1000),
    on_curve: index % 3 == 0,
  })
}

pub fn shifted(points: [Point], dx: Int, dy: Int) -> List<Point> {
  points.map(point => Point { ..point, x: point.x + dx, y: point.y + dy })
}

// Returns two letters that have one short pattern over and over, as a scalloped border does. Each
// may be drawn either way round, and may start in the middle of its border.
pub fn borders(seed: u64, size: Size) -> List<Letter> {
  var rng = random.new(seed)
  pattern = List.filled_by(rng.between(1, 4), _ => rng.below(9))
  border = List.filled_by(size, index => Point {
    x: index,
    y: pattern[index % pattern.size],
    on_curve: true,
  })

  named(List.filled_by(2, _ => {
    var points = border + stroke(edit rng, rng.below(5))
    if rng.chance(0.5) { points.reverse() }
    start = if rng.chance(0.5) { rng.below(12) } else { 0 }
    [points[start..] + points[..start]]
  }))
}

// Returns letters that are put together from a few strokes, which are shifted, sometimes traced
// backward and sometimes nudged. Many are so short that sharing them barely pays, if at all.
pub fn collage(seed: u64, letter_count: Size) -> List<Letter> {
  var rng = random.new(seed)
  strokes = List.filled_by(12, index => stroke(edit rng, 2 + index))
  named(List.filled_by(letter_count, _ => {
    List.filled_by(rng.below(4), _ => collage_contour(edit rng, strokes))
  }))
}

fn collage_contour(edit rng: Rng, strokes: [List<Point>]) -> Contour {
  var points = List<Point>()
  for _ in 0..rng.between(1, 3) {
    var piece = shifted(strokes[rng.below(strokes.size)], rng.below(3) * 100, rng.below(2) * 70)
    if rng.chance(0.3) { piece.reverse() }
    if rng.chance(0.3) { piece[rng.below(piece.size)].x += 1 }
    points.append(piece)
  }

  start = if rng.chance(0.3) { rng.below(points.size) } else { 0 }
  points[start..] + points[..start]
}

// Returns metrics that are often missing or extreme. Characters often begin alike, but never
// repeat.
pub fn any_metrics(seed: u64, letter_count: Size) -> List<Metrics> {
  var rng = random.new(seed), taken = Set<List<Char>>()
  widths: List<u16?> = [none, 0, 1, 511, u16(rng.below(1 << 16)), 65_535]
  alphabet = "\0fié\u{d7ff}\u{e000}\u{1f49e}\u{10ffff}".char_list()
  List.filled_by(letter_count, _ => {
    size = rng.below(if rng.chance(0.8) { 3 } else { max_chars + 1 })
    chars = List.filled_by(size, _ => alphabet[rng.below(alphabet.size)])
    Metrics {
      width: widths[rng.below(widths.size)],
      chars: if taken.add(chars) { chars } else { [] },
    }
  })
}

pub fn with_metrics(take letters: List<Letter>, seed: u64) -> List<Letter> {
  for index, drawn in any_metrics(seed, letters.size) { letters[index].metrics = drawn }
  letters
}
