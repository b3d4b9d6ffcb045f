// The symbols that ../points spells each point with. They don't depend on the odds or on what's
// shared, so they're worked out once, and then counting or pricing a point takes three lookups.

part spelling_proofs

import cpu/simd512
import ../fields { Context, huge_symbol, huge_width_bits }
import ../model { Model, Tally }
import ../odds { Symbol, bit }
import ./contexts
import ./flat { Dot, Outlines, is_on_curve, span }
import ./heading { Heading, has_along, has_bend, step_between }

// A point's symbols and their contexts. From the lowest bit:
//
//   2 bits  its kind of Bend                                    shape
//   2 bits  the sign of `along`, or 3 for a starting point      shape
//   4 bits  the approach's slant, turn and mirroring, or 12     shape
//   3 bits  the role                                            shape and along
//   3 bits  the heading's scale                                 along
//   5 bits  the symbol of along's size, or `no_along`           along
//   5 bits  the symbol of the Bend's number                     bend
//   8 bits  its context, from the first across_size, or `no_bend`  bend
pub type Spelling = u32

const no_along = 31
const first_join = contexts.join_error - contexts.across_size
const no_bend = first_join + 6
const starting_point: Spelling = u32((3 << 2) + (no_along << 14) + (no_bend << 24))

// Each of the three parts has a range of its own in one table.
const first_along = 1 << 11
const first_bend = 1 << 12
const part_count = first_bend + 32 * no_bend + 1

pub inline fn shape_part(spelling: Spelling) -> Size { spelling % (1 << 11) }

pub inline fn along_part(spelling: Spelling) -> Size {
  first_along + Int((spelling >> 8) % (1 << 11))
}

pub inline fn bend_part(spelling: Spelling) -> Size { first_bend + Int(spelling >> 19) }

pub inline fn shape_symbol(part: Size) -> (Context, Symbol)? {
  (sign, approach, kinds) = (part / 4 % 4, part / 16 % 16, part / 512)
  if sign == 3 or approach > 12 { return none }
  index = if approach == 12 { 48 + kinds } else { 12 * kinds + approach }
  (contexts.step_shape + index, 8 * sign + 4 * (part / 256 % 2) + part % 4)
}

pub inline fn along_symbol(part: Size) -> (Context, Symbol)? {
  (role, heading_scale, symbol) = (part % 8, part / 8 % 8, part / 64 % 32)
  if symbol == no_along { return none }
  (contexts.along_size + 8 * role + heading_scale, symbol)
}

pub inline fn bend_symbol(part: Size) -> (Context, Symbol)? {
  if part == part_count - 1 { return none }
  (contexts.across_size + (part - first_bend) / 32, part % 32)
}

fn symbol_of(part: Size) -> (Context, Symbol)? {
  if part < first_along { return shape_symbol(part) }
  if part < first_bend { along_symbol(part) } else { bend_symbol(part) }
}

// How many plain bits follow a number's symbol. A huge number between dots is always 16 bits wide.
pub fn low_bits(symbol: Symbol) -> Int {
  if symbol == huge_symbol { huge_width_bits + 15 } else { max(symbol / 2 - 1, 0) }
}

pub data PartCounts { counts: List<u32> = List.filled(part_count, 0) }

pub inline fn PartCounts.add(edit self, spellings: [Spelling]) {
  edit counts = @counts[..part_count]
  for spelling in spellings {
    counts[shape_part(spelling)] += 1
    counts[along_part(spelling)] += 1
    counts[bend_part(spelling)] += 1
  }
}

pub fn PartCounts.add_to(self, edit tally: Tally) {
  for part, count in @counts {
    if count > 0 and symbol_of(part) is some((context, symbol)) {
      tally.add(context, symbol, count)
    }
  }
}

// A point costs under 2^19, and a font has under 2^30 of them.
pub type Cost = Int where 0 <= it < 1 << 49

pub type PartPrices { costs: List<u32> } where costs.size == part_count

pub fn PartPrices.new(model: Model) -> PartPrices {
  claim result.are_of(model)

  var costs = List<u32>()
  costs.reserve_exact(part_count)
  for part in 0..part_count {
    invariant costs.size == part and every at in 0..part { known_part_cost(model, at) == costs[at] }

    costs.push(part_cost(model, part))
  }

  PartPrices { costs }
}

inline fn part_cost(model: Model, part: Size) -> u32 {
  (context, symbol) = symbol_of(part) else return 0
  u32(
    model.odds_of(context).cost(symbol)
      + if part < first_along { 0 } else { low_bits(symbol) * bit }
  )
}

pub spec fn PartPrices.are_of(self, model: Model) -> Bool {
  every part in 0..part_count { known_part_cost(model, part) == @costs[part] }
}

pub fn known_part_cost(model: Model, part: Size) -> u32? { part_cost(model, part) }

pub inline fn PartPrices.cost(self, spelling: Spelling) -> Int {
  claim result == @price_of(spelling)

  Int(@costs[shape_part(spelling)]) + @costs[along_part(spelling)] + @costs[bend_part(spelling)]
}

pub spec fn PartPrices.price_of(self, spelling: Spelling) -> Int {
  Int(@costs[shape_part(spelling)])
    + @costs[along_part(spelling)]
    + (@costs.get(bend_part(spelling)) else 0)
}

pub spec fn PartPrices.sum_of(self, spellings: [Spelling]) -> Int {
  spellings.sum(spelling => @price_of(spelling))
}

// Sets each of `totals` to the cost of spelling the points up to that one. A starting point is
// free.
pub fn PartPrices.add_up(self, spellings: [Spelling], edit totals: [Cost]) {
  require totals.size == spellings.size

  claim every at, total in totals { total == @sum_of(spellings[..=at]) }

  var total = 0
  for index, spelling in spellings {
    invariant total == @sum_of(spellings[..index])

    total += @cost(spelling)
    totals[index] = total
  }
}

// One of a dot's spare bits, which marks a contour's start here.
const start_mark: u32 = 1 << 15
const block_size = 512

pub fn spellings_of(outlines: Outlines) -> List<Spelling> {
  claim result.size == outlines.dots.size
  claim if outlines.is_orderly() {
    every at, spelling in result { is_spelled(spelling, outlines, at) }
  }

  var spellings = List.filled(outlines.dots.size, u32(0))
  var marked = [u32(0); 3 + block_size]
  var contour = 0, first: Size = 0
  while first < spellings.size {
    invariant if outlines.is_orderly() {
      (every at in 0..first { is_spelled(spellings[at], outlines, at) })
        and is_next_start(outlines.contour_starts, contour, first)
        and (first == spellings.size or every back in 1..3 {
          is_marked(marked[3 + block_size - back], outlines, first - back)
        })
    }

    size = min(block_size, spellings.size - first)
    marked.copy_items(block_size, 0, 3)
    marked[3..3 + size].copy_from(outlines.dots[first..first + size])
    mark_starts(edit marked[3..3 + size], outlines, first, edit contour)

    spell_block(marked[..3 + size], edit spellings[first..first + size])
    prove if outlines.is_orderly() {
      every at in first..first + size { is_spelled(spellings[at], outlines, at) }
    } by {
      prove every at in first..first + size { is_spelled(spellings[at], outlines, at) } by {
        marks_show_starts(
          spellings[at],
          marked[at - first + 1],
          marked[at - first + 2],
          marked[at - first + 3],
          outlines,
          at,
        )
      }
    }

    first += size
  }

  spellings
}

// Marks the starts among a copy of the dots from `first` on, and moves `contour` past them.
inline fn mark_starts(edit block: [Dot], outlines: Outlines, first: Size, edit contour: Int) {
  proved require first + block.size <= outlines.dots.size
    and block == outlines.dots[first..first + block.size]
  spec is_ready =
    outlines.is_orderly() and is_next_start(outlines.contour_starts, old contour, first)
  claim if is_ready {
    is_next_start(outlines.contour_starts, contour, first + block.size)
      and every index, dot in block { is_marked(dot, outlines, first + index) }
  }

  while outlines.contour_starts[contour] < first + block.size {
    invariant if is_ready {
      old contour <= contour
        and (every number in 0..contour {
          outlines.contour_starts.get(number) is some(start) and start < first + block.size
        })
        and every index, dot in block {
          dot
            == outlines.dots[first + index]
              | if any number in 0..contour { outlines.contour_starts[number] == first + index } {
                start_mark
              } else {
                0
              }
        }
    }

    block[outlines.contour_starts[contour] - first] |= start_mark
    contour += 1
  }
}

// `marked` begins with the three dots before the block.
simd fn spell_block(marked: [Dot], edit spellings: [Spelling]) {
  require marked.size == spellings.size + 3

  claim every at, spelling in spellings {
    is_spelled_by_marks(spelling, marked[at + 1], marked[at + 2], marked[at + 3])
  }

  simd512.enable()
  for index in 0..spellings.size {
    (first, second, last, dot) =
      (marked[index], marked[index + 1], marked[index + 2], marked[index + 3])
    second_last = if last & start_mark != 0 { last } else { second }
    third_last = if second_last & start_mark != 0 { second_last } else { first }
    spelling = spell(third_last, second_last, last, dot)
    spellings[index] = if dot & start_mark != 0 { starting_point } else { spelling }
  }
}

// The rest runs in vector lanes, so it keeps to 32 bits, and each `if` only chooses a value.
type Distance = i32 where -span < it < span
type Extent = i32 where 0 <= it < span

inline fn size_of(distance: i32) -> i32 { max(distance, -distance) }

inline fn x_step(from: Dot, to: Dot) -> Distance {
  i32((to >> 16) % span) - i32((from >> 16) % span)
}

inline fn y_step(from: Dot, to: Dot) -> Distance { i32((to >> 1) % span) - i32((from >> 1) % span) }

inline fn spell(third_last: Dot, second_last: Dot, last: Dot, dot: Dot) -> Spelling {
  claim is_spelling_of(result, second_last, last, dot)

  (dx, dy) = (x_step(second_last, last), y_step(second_last, last))
  length: Extent = max(size_of(dx), size_of(dy))
  is_slanted = min(size_of(dx), size_of(dy)) > 0

  before = offset_of(dx, dy, x_step(third_last, second_last), y_step(third_last, second_last))
  is_straight = before.is_smooth | ((before.across == 0) & (not is_slanted))
  turn: u32 = if is_straight { 0 } else if before.error > 0 { 1 } else { 2 }
  is_mirror_image = ((dx < 0) != (dy < 0)) != (size_of(dy) > size_of(dx))
  approach: u32 = if length == 0 {
    12
  } else {
    6 * u32(is_slanted) + 2 * turn + u32(is_mirror_image)
  }

  offset = offset_of(dx, dy, x_step(last, dot), y_step(last, dot))
  kind: u32 = if offset.is_smooth {
    1
  } else if offset.across == 0 {
    0
  } else if offset.error > 0 {
    2
  } else {
    3
  }

  sign: u32 = if offset.along > 0 { 0 } else if offset.along == 0 { 1 } else { 2 }
  role = 4 * (last % 2) + 2 * (second_last % 2) + dot % 2
  along = if offset.along == 0 { no_along } else { number_symbol(size_of(offset.along) - 1) }

  guide = if offset.along == 0 { scale(length) } else { 8 + scale(size_of(offset.along)) }
  context = if offset.is_smooth {
    u32(first_join) + width(offset.tolerance, 5)
  } else {
    16 * role + guide
  }

  size = size_of(offset.error)
  number = if offset.is_smooth { 2 * size - i32(offset.error < 0) } else { size - 1 }
  bend = if kind == 0 { u32(32 * no_bend) } else { 32 * context + number_symbol(number) }

  spec heading = Heading.of(step_between(second_last, last))
  spec shape = heading.shape_of(step_between(last, dot), is_on_curve(dot))
  prove shape == 8 * sign + 4 * (dot % 2) + kind
  prove if kind != 0 {
    number == heading.exact_bend_number(shape, offset.along, offset.across)
  }

  prove if offset.along != 0 { along < no_along }
  prove if kind != 0 { context < no_bend and 0 <= number < 1 << 16 }
  joined(kind, sign, approach, role, scale(length), along, bend)
}

inline fn joined(
  kind: u32,
  sign: u32,
  approach: u32,
  role: u32,
  heading_scale: u32,
  along: u32,
  bend: u32,
) -> Spelling {
  proved require kind < 4,
    sign < 3,
    approach <= 12,
    role < 8,
    heading_scale < 8,
    along < 32,
    bend <= 32 * no_bend
  claim shape_part(result) == kind + 4 * sign + 16 * approach + 256 * role
  claim along_part(result) == first_along + role + 8 * heading_scale + 64 * along
  claim bend_part(result) == first_bend + bend

  kind
    | (sign << 2)
    | (approach << 4)
    | (role << 8)
    | (heading_scale << 11)
    | (along << 14)
    | (bend << 19)
}

// A step as ../prediction sees it.
type Offset { along: Distance, across: Distance, error: Error, tolerance: i32, is_smooth: Bool }
type Error = i32 where -4 * span < it < 4 * span

inline fn offset_of(
  heading_x: Distance,
  heading_y: Distance,
  dx: Distance,
  dy: Distance,
) -> Offset {
  spec heading = Heading.of((heading_x, heading_y))
  claim (Int(result.along), Int(result.across)) == heading.offset((dx, dy))
  claim result.error == result.across - heading.line_at(result.along)
  claim result.is_smooth
    == (heading.slack_at(result.along) > 0
      and Int(result.error).abs() <= heading.slack_at(result.along))
  claim -2 * span < result.error < 2 * span

  (x, y) = (if heading_x < 0 { -dx } else { dx }, if heading_y < 0 { -dy } else { dy })
  swaps_axes = size_of(heading_y) > size_of(heading_x)
  (along, across) = (if swaps_axes { y } else { x }, if swaps_axes { x } else { y })

  length: Extent = max(max(size_of(heading_x), size_of(heading_y)), 1)
  rise: Extent = min(size_of(heading_x), size_of(heading_y))
  sloped: Extent = if rise > 0 { max(along, 0) } else { 0 }
  error = across - divide(sloped * rise + (length >> 1), length)
  tolerance = 1 + divide(2 * sloped, length)
  Offset {
    along,
    across,
    error,
    tolerance,
    is_smooth: (sloped > 0) & (size_of(error) <= tolerance),
  }
}

type Dividend = i32 where 0 <= it < 1 << 29
type Quotient = i32 where -1 <= it <= 2 * span

// Vectors can't divide whole numbers. The quotient is under 2^15, so rounding a float's gives
// either that or one more.
inline fn divide(dividend: Dividend, divisor: Extent) -> Quotient {
  spec is_small = divisor > 0 and dividend < (2 * span - 1) * divisor
  claim if is_small { result == dividend / divisor }

  estimate = F32(dividend) * (1.0 / F32(divisor)) + 0.5
  prove if is_small {
    (F64(estimate) - 0.5 - F64(dividend) / F64(divisor)).abs() <= 0.1
  }

  rounded = i32(estimate.to_int_clamped(0, 2 * span))
  prove if is_small {
    (rounded - 1) * divisor <= dividend < (rounded + 1) * divisor
  }

  rounded - i32(rounded * divisor > dividend)
}

type Small = u32 where it < 32

// A float's exponent and first bit are the number's width and second bit.
inline fn number_symbol(number: i32) -> Small {
  claim if 0 <= number < 1 << 16 { is_symbol_of(result, number) }

  proof if 0 <= number < 1 << 16 { was_tried(tried, number) }
  symbol_by_float(number)
}

inline fn symbol_by_float(number: i32) -> Small {
  if number < 2 { u32(number == 1) } else { ((F32(number).bits() >> 22) + 2) % 32 }
}

// Returns the number's width in bits, if that's no more than `most`.
inline fn width(number: i32, most: Small) -> Small {
  claim result <= most

  if number < 1 { 0 } else { min(((F32(number).bits() >> 23) + 2) % 32, most) }
}

inline fn scale(distance: Extent) -> Small { width(distance >> 3, 7) }
