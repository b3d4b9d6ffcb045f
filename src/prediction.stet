// Predicts a step from the direction of the curve before it.
//
// At a smooth join the next control point lies on the same line as the last step. So once one of
// its coordinates is known, the other follows, give or take what rounding to whole numbers did.

import ./outline { Step }

// A step as a Heading sees it.
pub data Offset { along: Int, across: Int }

// Longer steps aren't predicted, which keeps the products within 64 bits.
const max_predicted = 1 << 30
type Extent = Int where 0 <= it <= max_predicted

// The direction of a step, with the mirroring that turns it to between east and northeast. Seen
// through that mirroring, curves in all eight octants look alike and can share their odds.
pub type Heading {
  flips_x: Bool,
  flips_y: Bool,
  swaps_axes: Bool,
  pub readonly along: Extent,
  pub readonly across: Extent,
}

pub fn Heading.of(step: Step) -> Heading {
  (flips_x, flips_y) = (step.dx < 0, step.dy < 0)
  extents = (Extent.of(flipped(step.dx, flips_x)), Extent.of(flipped(step.dy, flips_y)))
  (some(x), some(y)) = extents
    else return Heading { flips_x, flips_y, swaps_axes: false, along: 0, across: 0 }

  Heading { flips_x, flips_y, swaps_axes: y > x, along: max(x, y), across: min(x, y) }
}

fn flipped(distance: Int, flips: Bool) -> Int {
  if flips { 0 -% distance } else { distance }
}

pub fn Heading.is_mirror_image(self) -> Bool { (@flips_x != @flips_y) != @swaps_axes }

pub fn Heading.offset(self, step: Step) -> Offset {
  claim @step(result, step.on_curve) == step

  (x, y) = (flipped(step.dx, @flips_x), flipped(step.dy, @flips_y))
  if @swaps_axes { Offset { along: y, across: x } } else { Offset { along: x, across: y } }
}

pub fn Heading.step(self, offset: Offset, on_curve: Bool) -> Step {
  (x, y) = if @swaps_axes { (offset.across, offset.along) } else { (offset.along, offset.across) }
  Step { dx: flipped(x, @flips_x), dy: flipped(y, @flips_y), on_curve }
}

// Where a step ends up across its heading.
pub type Bend =
  | level        // Nowhere: the step is exactly horizontal or vertical.
  | smooth(Int)  // Straight ahead, with this rounding error.
  | left(u64)    // To one side of straight ahead, by one more than this.
  | right(u64)

pub fn Heading.bend(self, offset: Offset) -> Bend {
  claim @bent(offset.along, result) == offset

  error = offset.across -% @straight_ahead(offset.along)
  tolerance = @tolerance(offset.along)
  if tolerance > 0 and -tolerance <= error <= tolerance { return :smooth(error) }
  if offset.across == 0 { return :level }
  if error > 0 { :left(u64(error - 1)) } else { :right(u64(-1 - error)) }
}

pub fn Heading.bent(self, along: Int, bend: Bend) -> Offset {
  error = match bend {
    :level => return Offset { along, across: 0 }
    :smooth(rounding) => rounding
    :left(distance) => 1 +% Int.wrap(distance)
    :right(distance) => -1 -% Int.wrap(distance)
  }

  Offset { along, across: @straight_ahead(along) +% error }
}

// Only a step that goes on forward from a slanted one has a slope to follow.
fn Heading.has_slope_for(self, along: Int) -> Bool {
  0 < @across <= @along and 0 < along <= max_predicted
}

fn Heading.straight_ahead(self, along: Int) -> Int {
  // It's the whole number that's nearest to the line.
  claim if @has_slope_for(along) { -@along <= 2 * (result * @along - along * @across) <= @along }

  if @has_slope_for(along) { (along * @across + @along / 2) / @along } else { 0 }
}

// How far rounding could take a smooth join from straight ahead, or 0 if there's no slope. A short
// step gives only a rough direction for a long one.
pub fn Heading.tolerance(self, along: Int) -> Int {
  if @has_slope_for(along) { 1 + 2 * along / @along } else { 0 }
}
