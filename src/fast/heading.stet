// The prediction of ../prediction and ../points, for steps between dots.

import leb128
import ../odds { Symbol }
import ./flat { Dot, dot_at, is_on_curve, span, x_of, y_of }

pub inline fn step_between(from: Dot, to: Dot) -> (Int, Int) {
  (x_of(to) - x_of(from), y_of(to) - y_of(from))
}

pub type Extent = Int where 0 <= it < span

pub inline fn scale(distance: Extent) -> Int { min((distance / 8).bit_width(), 7) }

// ../prediction's Heading. In place of a Bool it has 0 or -1, as no processor could predict a
// branch.
pub type Heading {
  flips_x: Mask,
  flips_y: Mask,
  swaps_axes: Mask,
  pub readonly along: Extent,
  pub readonly across: Extent,
}
  claim @across <= @along

type Mask = Int where -1 <= it <= 0

inline fn flipped(distance: Int, flips: Mask) -> Int {
  claim result == if flips == 0 { distance } else { -distance }

  (distance ^ flips) - flips
}

inline fn swapped(first: Int, second: Int, swaps: Mask) -> (Int, Int) {
  claim result == if swaps == 0 { (first, second) } else { (second, first) }

  difference = (first ^ second) & swaps
  (first ^ difference, second ^ difference)
}

pub inline fn Heading.of(step: (Int, Int)) -> Heading {
  (flips_x, flips_y) = (step.0 >> 63, step.1 >> 63)
  (x, y) = (flipped(step.0, flips_x), flipped(step.1, flips_y))
  Heading { flips_x, flips_y, swaps_axes: -Int(y > x), along: max(x, y), across: min(x, y) }
}

pub inline fn Heading.offset(self, step: (Int, Int)) -> (Int, Int) {
  swapped(flipped(step.0, @flips_x), flipped(step.1, @flips_y), @swaps_axes)
}

pub inline fn Heading.step(self, along: Int, across: Int) -> (Int, Int) {
  (x, y) = swapped(along, across, @swaps_axes)
  (flipped(x, @flips_x), flipped(y, @flips_y))
}

// Returns how far a step goes along the slope, or 0 if it has none to follow.
inline fn Heading.sloped(self, along: Int) -> Extent { max(along, 0) * Int(@across > 0) }

pub inline fn Heading.straight_ahead(self, along: Int) -> Int {
  claim result == @line_at(along)

  u32(@sloped(along) * @across + @along / 2) / u32(max(@along, 1))
}

pub inline fn Heading.tolerance(self, along: Int) -> Int {
  Int(@sloped(along) > 0) + Int(u32(2 * @sloped(along)) / u32(max(@along, 1)))
}

pub inline fn Heading.shape_index(self, step_before: (Int, Int), kinds: Int) -> Int {
  if @along == 0 { return 48 + kinds }
  (along, across) = @offset(step_before)
  error = across - @straight_ahead(along)
  tolerance = @tolerance(along)
  is_slanted = @across > 0
  is_straight = (error.abs() <= tolerance) & ((tolerance > 0) | (not is_slanted))
  turn = Int(not is_straight) * (2 - Int(error > 0))
  12 * kinds + 6 * Int(is_slanted) + 2 * turn - (@flips_x ^ @flips_y ^ @swaps_axes)
}

// Where the heading's line is after going that far along it, to the nearest whole number.
pub spec fn Heading.line_at(self, along: Int) -> Int {
  if @across > 0 and @along > 0 and along > 0 { (along * @across + @along / 2) / @along } else { 0 }
}

// How far from that a smooth join may be, or 0 if there's no slope to follow.
pub spec fn Heading.slack_at(self, along: Int) -> Int {
  if @across > 0 and @along > 0 and along > 0 { 1 + 2 * along / @along } else { 0 }
}

pub spec fn Heading.exact_bend_number(self, shape: Int, along: Int, across: Int) -> Int {
  error = across - @line_at(along)
  if shape % 4 == 1 { 2 * error.abs() - Int(error < 0) } else { error.abs() - 1 }
}

// A point is written as a shape and up to two numbers, as in ../points. This is its shape.
pub spec fn Heading.shape_of(self, step: (Int, Int), on_curve: Bool) -> Int {
  (along, across) = @offset(step)
  error = across - @line_at(along)
  is_smooth = @slack_at(along) > 0 and error.abs() <= @slack_at(along)
  kind = if is_smooth { 1 } else if across == 0 { 0 } else if error > 0 { 2 } else { 3 }
  8 * (1 - along.sign()) + 4 * Int(on_curve) + kind
}

pub inline fn has_along(shape: Symbol) -> Bool { shape / 8 != 1 }
pub inline fn has_bend(shape: Symbol) -> Bool { shape % 4 != 0 }

// The writer gets its numbers from these two.
pub inline fn along_number(along: Int) -> Int { along.abs() - 1 }

pub inline fn Heading.bend_number(self, shape: Symbol, along: Int, across: Int) -> u64 {
  claim result == @exact_bend_number(shape, along, across)

  error = across - @straight_ahead(along)
  if shape % 4 == 1 { leb128.zigzag(error) } else { u64(error.abs() - 1) }
}

// The reader gets the point back from these three.
pub inline fn along_of(shape: Symbol, number: Size) -> Int { (1 + number) * (1 - shape / 8) }

pub inline fn Heading.across_of(self, shape: Symbol, along: Int, number: Size) -> Int {
  error = if shape % 4 == 1 {
    leb128.from_zigzag(u64(number))
  } else {
    (1 + number) * (5 - 2 * (shape % 4))
  }

  @straight_ahead(along) + error
}

pub inline fn dot_after(last: Dot, step: (Int, Int), shape: Symbol) -> Dot {
  dot_at(x_of(last) + step.0, y_of(last) + step.1, shape / 4 % 2 == 1)
}

// The prediction loses nothing: a dot's shape and numbers give that very dot.
pub fn dot_comes_back(second_last: Dot, last: Dot, dot: Dot, shape: Symbol) -> Bool {
  proved require dot & flat.spare_bits == 0
  proved require shape == Heading.of(step_between(second_last, last))
    .shape_of(step_between(last, dot), is_on_curve(dot))
  claim succeeds and result

  heading = Heading.of(step_between(second_last, last))
  (along, across) = heading.offset(step_between(last, dot))
  along_read = if has_along(shape) { along_of(shape, along_number(along)) } else { 0 }
  across_read = if has_bend(shape) {
    heading.across_of(shape, along_read, Size(heading.bend_number(shape, along, across)))
  } else {
    0
  }

  prove along_read == along and across_read == across
  step = heading.step(along_read, across_read)
  prove step == step_between(last, dot)
  proof flat.dot_has_its_point(dot)
  dot_after(last, step, shape) == dot
}
