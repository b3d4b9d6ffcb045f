import random
import ../outline { Letter, Point }
import ../points { put_point }
import ../samples
import ../symbols
import ./fonts

fn compare_with_plain(letters: [Letter]) {
  spellings = spellings_of(fonts.flattened(letters))
  contours = letters.flat_map(letter => letter.contours)
  var plain = Tally.new(), fast = Tally.new(), counts = PartCounts {}
  for contour in contours {
    for at in 1..contour.size { put_point(edit plain, contour[..at], contour[at]) }
  }

  counts.add(spellings)
  counts.add_to(edit fast)
  expect fast == plain

  model = plain.model()
  var expected = List<Int>(), total = 0, totals = List<Cost>.filled(spellings.size, 0)
  for contour in contours {
    for at, point in contour {
      if at > 0 {
        total += symbols.measure(model, (edit meter) => put_point(edit meter, contour[..at], point))
      }

      expected.push(total)
    }
  }

  prices = PartPrices.new(model)
  prices.add_up(spellings, edit totals)
  expect totals == expected
}

test "points are counted and priced as the plain code does" (seed: u64) {
  compare_with_plain(fonts.any_font(seed, 40))
}

test "so are joins of every size, at the edge of being smooth" (seed: u64) {
  var rng = random.new(seed)
  compare_with_plain(samples.named(List.filled_by(100, _ => {
    (x, y) = (1 + (rng.below(8000) >> rng.below(13)), rng.below(8000) >> rng.below(13))
    length = rng.below(8000) >> rng.below(13)
    next = Point {
      x: x * length / max(x, y),
      y: y * length / max(x, y) + rng.between(-4, 4),
      on_curve: false,
    }

    [[Point { x: -x, y: -y, on_curve: false }, Point { x: 0, y: 0, on_curve: true }, next, next]]
  })))
}

test "dividing by floats is exact on both sides of a whole number" (
  divisor: Extent,
  quotient: Extent,
) {
  if divisor == 0 { return }
  expect divide(2 * quotient * divisor, divisor) == 2 * quotient
  expect divide(2 * quotient * divisor + divisor - 1, divisor) == 2 * quotient
}

test "a short step and a very long one can join smoothly with a huge error" {
  corners = [(-8192, 8190), (-8191, 8191), (8191, -8192)]
  compare_with_plain(samples.named([[corners.map(((x, y)) => Point { x, y, on_curve: true })]]))
}
