// Fonts on which the other tests compare the fast path with the plain code.

import random { Rng }
import ../outline { Contour, Letter, Point }
import ../runs { Plan }
import ../samples
import ./record_writer { Run }
import ./drawing { Drawing, Unpacked }
import ./flat { FlatFont, Outlines, reach }

pub fn flattened(letters: [Letter]) -> Outlines {
  var outlines = Outlines {}
  for letter in letters {
    for contour in letter.contours { outlines.add_contour(contour) }
    outlines.end_letter()
  }

  outlines
}

pub fn flat_font(letters: [Letter], is_quadratic: Bool = false) -> FlatFont {
  FlatFont {
    is_quadratic,
    names: letters.map(letter => letter.name),
    metrics: letters.map(letter => letter.metrics),
    outlines: flattened(letters),
  }
}

pub fn unpacked(letters: [Letter], is_quadratic: Bool = false) -> Unpacked {
  drawings = letters.map(letter => {
    outlines = flattened([letter])
    Drawing { dots: outlines.dots, starts: outlines.contour_starts }
  })

  Unpacked {
    is_quadratic,
    names: letters.map(letter => letter.name),
    metrics: letters.map(letter => letter.metrics),
    drawings,
  }
}

pub fn flat_runs(outlines: Outlines, letter: Size, plan: Plan) -> List<Run> {
  var flat = List<Run>()
  for number, shared in plan {
    first = outlines.bounds(letter)[number]
    for run in shared {
      flat.push(Run {
        contour: outlines.letter_starts[letter] + u32(number),
        start: first + u32(run.start),
        end: first + u32(run.end()),
        letter: u32(run.trace.letter),
        source: outlines.letter_starts[run.trace.letter] + u32(run.trace.contour),
        point: u32(run.trace.point),
        is_backward: run.trace.is_backward,
      })
    }
  }

  flat
}

// Returns letters that the fast path can hold, in one of several styles.
pub fn any_font(seed: u64, letter_count: Size) -> List<Letter> {
  var rng = random.new(seed)
  style = rng.below(4)
  if style == 0 { return samples.collage(seed, letter_count) }

  // With few coordinates to choose from, strokes recur all over, overlap and tie.
  grid: List<Int> = match style {
    1 => [0, 700]
    2 => [-reach, -1, 0, reach - 1]
    else => List.filled_by(30, _ => (rng.below(2 * reach) - reach) >> rng.below(12))
  }

  var outlines = List<List<Contour>>(), drawn = List<Contour>()
  for _ in 0..letter_count {
    count = rng.below(4)
    for _ in 0..count { drawn.push(grid_contour(edit rng, grid, drawn)) }
    outlines.push(drawn.last_items(count))
  }

  samples.named(outlines)
}

// Mixes new points with stretches of earlier contours, which may go around them more than once.
fn grid_contour(edit rng: Rng, grid: [Int], earlier: [Contour]) -> Contour {
  var points = List<Point>()
  for _ in 0..rng.between(1, 3) {
    if earlier.is_empty() or rng.chance(0.5) {
      for _ in 0..rng.between(1, 9) {
        (x, y) = (grid[rng.below(grid.size)], grid[rng.below(grid.size)])
        points.push(Point { x, y, on_curve: rng.chance(0.9) })
      }
    } else {
      source = earlier[rng.below(earlier.size)]
      (from, direction) = (rng.below(source.size), 2 * rng.below(2) - 1)
      for step in 0..rng.between(1, 24) {
        points.push(source[(from + direction * step).floor_mod(source.size)])
      }
    }
  }

  points
}
