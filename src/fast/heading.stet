// The prediction of ../prediction and ../points, for steps between dots.

import ./flat { Dot, span, x_of, y_of }

pub inline fn step_between(from: Dot, to: Dot) -> (Int, Int) {
  (x_of(to) - x_of(from), y_of(to) - y_of(from))
}

pub type Extent = Int where 0 <= it < span

pub inline fn scale(distance: Extent) -> Int { min((distance / 8).bit_width(), 7) }

// ../prediction's Heading. In place of a Bool it has 0 or -1, as no processor could predict a
// branch.
pub type Heading {
  flips_x: Mask,
  flips_y: Mask,
  swaps_axes: Mask,
  pub readonly along: Extent,
  across: Extent,
}

type Mask = Int where -1 <= it <= 0

inline fn flipped(distance: Int, flips: Mask) -> Int { (distance ^ flips) - flips }

inline fn swapped(first: Int, second: Int, swaps: Mask) -> (Int, Int) {
  difference = (first ^ second) & swaps
  (first ^ difference, second ^ difference)
}

pub inline fn Heading.of(step: (Int, Int)) -> Heading {
  (flips_x, flips_y) = (step.0 >> 63, step.1 >> 63)
  (x, y) = (flipped(step.0, flips_x), flipped(step.1, flips_y))
  Heading { flips_x, flips_y, swaps_axes: -Int(y > x), along: max(x, y), across: min(x, y) }
}

pub inline fn Heading.offset(self, step: (Int, Int)) -> (Int, Int) {
  swapped(flipped(step.0, @flips_x), flipped(step.1, @flips_y), @swaps_axes)
}

pub inline fn Heading.step(self, along: Int, across: Int) -> (Int, Int) {
  (x, y) = swapped(along, across, @swaps_axes)
  (flipped(x, @flips_x), flipped(y, @flips_y))
}

// Returns how far a step goes along the slope, or 0 if it has none to follow.
inline fn Heading.sloped(self, along: Int) -> Extent { max(along, 0) * Int(@across > 0) }

pub inline fn Heading.straight_ahead(self, along: Int) -> Int {
  u32(@sloped(along) * @across + @along / 2) / u32(max(@along, 1))
}

pub inline fn Heading.tolerance(self, along: Int) -> Int {
  Int(@sloped(along) > 0) + Int(u32(2 * @sloped(along)) / u32(max(@along, 1)))
}

pub inline fn Heading.shape_index(self, step_before: (Int, Int), kinds: Int) -> Int {
  if @along == 0 { return 48 + kinds }
  (along, across) = @offset(step_before)
  error = across - @straight_ahead(along)
  tolerance = @tolerance(along)
  is_slanted = @across > 0
  is_straight = (error.abs() <= tolerance) & ((tolerance > 0) | (not is_slanted))
  turn = Int(not is_straight) * (2 - Int(error > 0))
  12 * kinds + 6 * Int(is_slanted) + 2 * turn - (@flips_x ^ @flips_y ^ @swaps_axes)
}
