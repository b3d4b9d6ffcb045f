import random
import ./outline_text
import ./samples

fn letters_of(text: Str) -> List<Letter> { outline_text.parse(text).letters }

test "each line starts where its alignment says, one line height below the last" {
  letters = letters_of("letter a\nwidth 2\nletter b\nwidth 5")
  (align, start) = each((Align.left, 0), (Align.center, -4), (Align.right, -9))
  layout = lay_out(letters, [[], [0, 1, 0]], Style { align, line_height: 65_535 })
  expect layout.placed.map(place => (place.letter, place.x - start, place.y))
    == [(0, 0, -65_535), (1, 2, -65_535), (0, 7, -65_535)]
  expect layout.baselines
    == [Baseline { start: 0, end: 0, y: 0 }, Baseline { start, end: start + 9, y: -65_535 }]
}

test "a letter needs a width, which may be 0" {
  letters = letters_of("letter a\nwidth 0\nletter b")
  expect lay_out(letters[..1], [[0]], Style {}).baselines[0].end == 0
  expect lay_out(letters, [[0, 1]], Style {}) fails NoWidth { name: "b" }
}

// The box of one line that has a letter twice, 10 apart.
fn box_of_two(points: Str, align: Align = :left, stroke_width: u16 = 0) -> ViewBox {
  letters = letters_of("letter a\nwidth 10\n{points}")
  lay_out(letters, [[0, 0]], Style { align }).view_box(letters, stroke_width)
}

test "the box holds the baseline and the controls" {
  expect box_of_two("") == ViewBox { x: 0, y: 0, width: 20, height: 0 }
  expect box_of_two("3,4 5,6") == ViewBox { x: 0, y: -6, width: 20, height: 6 }
  expect box_of_two("3,4 (-7,-8)\n(30,1)") == ViewBox { x: -7, y: -4, width: 47, height: 12 }
}

test "a box may just fit 64 bits, and is refused beyond that" {
  (low, high) = (Int.min_value(), Int.max_value())
  expect box_of_two("{high - 10},{high}") == ViewBox { x: 0, y: -high, width: high, height: high }
  expect box_of_two("{high - 10},0", :right).width == high
  points = each("{high - 9},0", "{high},0", "{low},0", "0,{low}", "0,{high} 0,-1")
  expect box_of_two(points, each(Align.all)) fails BoxTooLarge {}
}

test "the box grows only where a pen's ink would leave it, to a whole number" {
  expect box_of_two("", stroke_width: 65_535) == ViewBox { x: 0, y: 0, width: 20, height: 0 }
  expect box_of_two("3,4 5,6", stroke_width: each(5, 6))
    == ViewBox { x: 0, y: -9, width: 20, height: 9 }
  expect box_of_two("0,0 (10,6)", stroke_width: 1) == ViewBox { x: -1, y: -7, width: 22, height: 8 }
  expect box_of_two("0,0", stroke_width: 65_535)
    == ViewBox { x: -32_768, y: -32_768, width: 65_546, height: 65_536 }
}

test "a box has to fit 64 bits with its ink" {
  high = Int.max_value()
  points = each("{high - 11},1", "1,{high - 1}", "{21 - high},1", "1,{1 - high}")
  box = box_of_two(points, stroke_width: 2)
  expect max(box.width, box.height) == high
  expect box_of_two(points, stroke_width: 3) fails BoxTooLarge {}
}

test "the box is the smallest that holds everything" (seed: u64, style: Style, drawn_width: u16) {
  stroke_width = each(0, drawn_width)
  reach = Int(stroke_width) - stroke_width / 2
  var rng = random.new(seed), letters = samples.collage(seed, 4)
  for edit letter in letters {
    letter.metrics.width = u16(rng.below(2000))
    (dx, dy) = (rng.between(-2000, 2000), rng.between(-2000, 2000))
    for edit contour in letter.contours { contour = samples.shifted(contour, dx, dy) }
  }

  lines =
    List.filled_by(rng.between(1, 3), _ => List<Size>.filled_by(rng.below(4), _ => rng.below(4)))
  layout = lay_out(letters, lines, style)
  var spots = List<(Int, Int)>()
  for line in layout.baselines { spots.extend([(line.start, line.y), (line.end, line.y)]) }
  for place in layout.placed {
    for contour in letters[place.letter].contours {
      for point in contour {
        (x, y) = (place.x + point.x, place.y + point.y)
        spots.extend([(x - reach, y), (x + reach, y), (x, y - reach), (x, y + reach)])
      }
    }
  }

  (xs, ys) = (spots.map(spot => spot.0), spots.map(spot => -spot.1))
  box = layout.view_box(letters, stroke_width)
  expect xs.min() == box.x and xs.max() == box.x + box.width
  expect ys.min() == box.y and ys.max() == box.y + box.height
}
