// Grows a seed that two contours share into the longest run through it, as ../search does.

import masks
import ./flat { Dot }

const lanes = 16

type Steps = Int where -(1 << 33) < it < 1 << 33

// A contour's place among the font's dots.
pub data Loop { first: u32, size: u32 }

// Returns the point that's at a position up to one lap outside the contour.
pub inline fn Loop.point_at(self, position: Int) -> u32 {
  point = position - @first
  u32(point + (Int(@size) & (point >> 63)) - (Int(@size) & ((@size - point - 1) >> 63)))
}

// Returns how many steps the run has before the dot `at` and after it, up to one lap of the source.
// The source's dot `other` has the same seed.
//
// Most runs are short, so this first compares one row around the two dots, with no branch.
pub inline fn grow(
  dots: [Dot],
  own: Loop,
  at: u32,
  source: Loop,
  other: u32,
  is_backward: Bool,
) -> (Steps, Steps) {
  center = if is_backward { lanes - 1 - lanes_behind } else { lanes_behind }
  (own_row, row) = (Int(at) - lanes_behind, Int(other) - center)
  if own_row < 0
      or own_row + lanes > dots.size
      or row < source.size
      or row + source.size + lanes > dots.size {
    ahead = walk_ahead(dots, own, at, source, other, is_backward)
    return (
      walk_back(dots, most_behind(own, at, source, ahead), at, source, other, is_backward),
      ahead,
    )
  }

  // The lanes that are outside the source come from its other end.
  (low, high) = (i32(source.first - row), i32(source.first - row + source.size))
  lap = Int(source.size) * Int((low > 0) | (high < lanes))
  (within, later, earlier) =
    (dots[row..row + lanes], dots[row + lap..row + lap + lanes], dots[row - lap..row - lap + lanes])
  shift = dots[at] -% dots[other]
  var traced = [u32(0); lanes], differences = [u32(0); lanes]
  for lane in 0..lanes {
    (inside, before, after) = (within[lane], later[lane], earlier[lane])
    traced[lane] = shift
      +% if i32(lane) < low { before } else if i32(lane) < high { inside } else { after }
  }

  for lane in 0..lanes {
    differences[lane] =
      dots[own_row + lane] ^ traced[if is_backward { lanes - 1 - lane } else { lane }]
  }

  differs = u32(masks.bitmask_x16(lane => differences[lane] != 0))
  is_elsewhere = u32(masks.bitmask_x16(lane => differences[lane] > 1))
  var ahead = min((differs >> (lanes_behind + 1)).trailing_zeros(), most_ahead(own, at, source))
  if ahead >= lanes - lanes_behind {
    ahead = walk_ahead(dots, own, at, source, other, is_backward)
  }

  // The run only leads away from its first point, so that may be of either kind.
  stops = (is_elsewhere | (differs >> 1)) <<% (32 - lanes_behind)
  limit = most_behind(own, at, source, ahead)
  behind = min(stops.leading_zeros(), limit)
  (
    if behind > lanes_behind {
      walk_back(dots, limit, at, source, other, is_backward)
    } else {
      behind
    },
    ahead,
  )
}

const lanes_behind = 3

// One step of the lap is kept for the first half of the seed.
inline fn most_ahead(own: Loop, at: u32, source: Loop) -> Steps {
  min(Int(own.first) + own.size - at, Int(source.size)) - 1
}

inline fn most_behind(own: Loop, at: u32, source: Loop, ahead: Steps) -> Steps {
  min(Int(at) - own.first, source.size - ahead)
}

simd fn walk_ahead(
  dots: [Dot],
  own: Loop,
  at: u32,
  source: Loop,
  other: u32,
  is_backward: Bool,
) -> Steps {
  (shift, limit) = (dots[at] -% dots[other], most_ahead(own, at, source))
  if is_backward {
    Walk { shift, own_way: 1, source_way: -1 }.count_around(dots, at, other, source, limit)
  } else {
    Walk { shift, own_way: 1, source_way: 1 }.count_around(dots, at, other, source, limit)
  }
}

simd fn walk_back(
  dots: [Dot],
  limit: Steps,
  at: u32,
  source: Loop,
  other: u32,
  is_backward: Bool,
) -> Steps {
  shift = dots[at] -% dots[other]
  count = if is_backward {
    Walk { shift, own_way: -1, source_way: 1 }.count_around(dots, at, other, source, limit - 1)
  } else {
    Walk { shift, own_way: -1, source_way: -1 }.count_around(dots, at, other, source, limit - 1)
  }

  first = source.point_at(if is_backward { other + count + 1 } else { other - count - 1 })
  count + Int((dots[at - count - 1] ^ (dots[source.first + first] +% shift)) <= 1)
}

// A walk along two contours in step. Each way is 1 or -1.
data Walk { shift: u32, own_way: Int, source_way: Int }

// Counts the dots after `own` that are shifted copies of those after `other`, up to the limit.
inline fn Walk.count_around(
  self,
  dots: [Dot],
  own: Int,
  other: Int,
  source: Loop,
  limit: Int,
) -> Int {
  room = if @source_way > 0 {
    Int(source.first) + source.size - 1 - other
  } else {
    other - source.first
  }

  count = @count_straight(dots, own, other, min(room, limit))
  if (count < room) | (count == limit) { return count }
  count + @count_straight(
    dots,
    own + @own_way * count,
    other + @source_way * (count - source.size),
    limit - count,
  )
}

inline fn Walk.count_straight(self, dots: [Dot], own: Int, other: Int, limit: Int) -> Int {
  var count = 0
  loop {
    (own_row, other_row) = (row_after(own, @own_way, count), row_after(other, @source_way, count))
    if min(own_row, other_row) < 0 or max(own_row, other_row) + lanes > dots.size { break }
    same = @count_in_rows(dots[own_row..own_row + lanes], dots[other_row..other_row + lanes])
    count += same
    if (same < lanes) | (count >= limit) { return min(count, limit) }
  }

  // There's no room for a row at the very ends of the font.
  while count < limit
      and dots[own + @own_way * (count + 1)] == dots[other + @source_way * (count + 1)] +% @shift {
    count += 1
  }

  count
}

// Returns the lowest position among the next row of dots, after `count` steps from `start`.
inline fn row_after(start: Int, way: Int, count: Int) -> Int {
  if way > 0 { start + count + 1 } else { start - count - lanes }
}

inline fn Walk.count_in_rows(self, own: [Dot], other: [Dot]) -> Int {
  require own.size == lanes, other.size == lanes

  differing = if @own_way == @source_way {
    masks.bitmask_x16(lane => own[lane] != other[lane] +% @shift)
  } else {
    masks.bitmask_x16(lane => own[lane] != other[lanes - 1 - lane] +% @shift)
  }

  if @own_way > 0 { differing.trailing_zeros() } else { differing.leading_zeros() }
}
