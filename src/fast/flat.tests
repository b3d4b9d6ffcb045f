import ./fonts

type Coordinate = Int where -reach <= it < reach
type Spot = (Coordinate, Coordinate, Bool)

fn dot_of(spot: Spot) -> Dot { dot_at(spot.0, spot.1, spot.2) }

test "a shifted dot is where it should be, or has a spare bit set" (
  from: Spot,
  to: Spot,
  spot: Spot,
) {
  shifted = dot_of(spot) +% shift_between(dot_of(from), dot_of(to))
  expected = dot_at(spot.0 + to.0 - from.0, spot.1 + to.1 - from.1, spot.2) catch _ {
    expect shifted & spare_bits != 0
    return
  }

  expect shifted == expected and shifted & spare_bits == 0
}

test "flat outlines hold the same points" (seed: u64) {
  letters = fonts.any_font(seed, 5)
  outlines = fonts.flattened(letters)
  for index, letter in letters { expect outlines.plain_contours(index) == letter.contours }
}

test "a font with more letters than names isn't well formed" {
  var font = FlatFont {}
  font.add_letter("a")
  expect font.is_well_formed()
  font.outlines.end_letter()
  expect not font.is_well_formed()
}
