// Codes a point, given those before it in its contour. A point is three symbols at most:
//
//   step_shape                  whether it's on the curve, the sign of `along`, and its kind of Bend
//   along_size                  how far it goes along the heading, unless that's 0
//   join_error or across_size   the Bend's number, if it has one

import ./fields { Context, Field, Sink, put_number, put_signed }
import ./outline { Point, Step }
import ./prediction { Bend, Heading }
import ./range_coder { Damaged }
import ./symbols { Reader }

pub fn put_point<S: Sink>(edit sink: S, earlier: [Point], point: Point) {
  require not earlier.is_empty()

  approach = Approach.of(earlier)
  offset = approach.heading.offset(earlier[earlier.size - 1].step_to(point))
  along = offset.along
  bend = approach.heading.bend(offset)
  kind = match bend {
    :level => 0
    :smooth(_) => 1
    :left(_) => 2
    :right(_) => 3
  }

  sink.symbol(approach.shape_context(), 8 * (1 - along.sign()) + 4 * Int(point.on_curve) + kind)

  if along != 0 {
    size = if along > 0 { along - 1 } else { -1 - along }
    put_number(edit sink, approach.along_context(point.on_curve), u64(size))
  }

  match bend {
    :level => {}
    :smooth(error) => put_signed(edit sink, approach.error_context(along), error)
    :left(size) | :right(size) =>
      put_number(edit sink, approach.across_context(point.on_curve, along), size)
  }
}

pub fn read_point(edit reader: Reader, earlier: [Point]) -> Point {
  require not earlier.is_empty()

  approach = Approach.of(earlier)
  shape = reader.symbol(approach.shape_context())
  on_curve = shape / 4 % 2 == 1
  along = match shape / 8 {
    0 => 1 +% Int.wrap(reader.number(approach.along_context(on_curve)))
    1 => 0
    2 => -1 -% Int.wrap(reader.number(approach.along_context(on_curve)))
    else => fail Damaged {}
  }

  bend: Bend = match shape % 4 {
    0 => :level
    1 => :smooth(reader.signed(approach.error_context(along)))
    2 => :left(reader.number(approach.across_context(on_curve, along)))
    else => :right(reader.number(approach.across_context(on_curve, along)))
  }

  offset = approach.heading.bent(along, bend)
  earlier[earlier.size - 1].after(approach.heading.step(offset, on_curve))
}

// How the curve arrives at its latest point. This depends only on the points, and not on whether
// they were shared, so a point costs the same whatever else its letter shares.
type Approach {
  heading: Heading,
  turn: Int,   // Which way the curve last turned, from 0 to 2.
  kinds: Int,  // Which of the last two points are on the curve, from 0 to 3.
}

fn Approach.of(points: [Point]) -> Approach {
  // Near the start of a contour, the starting point stands in for those that are missing.
  last = points[points.size - 1]
  second_last = points[max(points.size - 2, 0)]
  third_last = points[max(points.size - 3, 0)]

  heading = Heading.of(second_last.step_to(last))
  turn = match heading.bend(heading.offset(third_last.step_to(second_last))) {
    :level if heading.across > 0 => 2
    :level | :smooth(_) => 0
    :left(_) => 1
    :right(_) => 2
  }

  Approach { heading, turn, kinds: 2 * Int(last.on_curve) + Int(second_last.on_curve) }
}

fn Approach.shape_context(self) -> Context {
  if @heading.along == 0 { return Field.step_shape.context(48 + @kinds) }
  is_slanted = @heading.across > 0
  Field.step_shape.context(
    12 * @kinds + 6 * Int(is_slanted) + 2 * @turn + Int(@heading.is_mirror_image())
  )
}

fn Approach.along_context(self, on_curve: Bool) -> Context {
  Field.along_size.context(@role(on_curve) * scale_count + scale(@heading.along))
}

// If the step goes nowhere along the heading, the last step is the best guide to its size.
fn Approach.across_context(self, on_curve: Bool, along: Int) -> Context {
  guide = if along == 0 { scale(@heading.along) } else { scale_count + scale(along) }
  Field.across_size.context(@role(on_curve) * 2 * scale_count + guide)
}

fn Approach.error_context(self, along: Int) -> Context {
  Field.join_error.context(min(@heading.tolerance(along).bit_width(), 5))
}

// The new point's place in its segment, from 0 to 7.
fn Approach.role(self, on_curve: Bool) -> Int { 2 * @kinds + Int(on_curve) }

const scale_count = 8

// Sorts distances by their number of bits, from under 8 to 512 and over.
fn scale(distance: Int) -> Int { (distance.clamp(-512, 512).abs() / 8).bit_width() }
