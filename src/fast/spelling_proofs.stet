// What it means for a dot to be spelled right, and lemmas for the proof that each one is.

part of spelling

// Whether the dot is spelled right, unless it starts a contour.
pub spec fn is_spelled(spelling: Spelling, outlines: Outlines, at: Int) -> Bool {
  (dots, starts) = (outlines.dots, outlines.contour_starts)
  if not (0 < at < dots.size) or is_start(starts, at) { return true }
  second_last = if at == 1 or is_start(starts, at - 1) { at - 1 } else { at - 2 }
  is_spelling_of(spelling, dots[second_last], dots[at - 1], dots[at])
}

spec fn is_start(starts: [u32], at: Int) -> Bool {
  any start in starts { start == at }
}

// Whether the spelling has the symbols of the dot's shape and of its numbers, and no others.
pub spec fn is_spelling_of(spelling: Spelling, second_last: Dot, last: Dot, dot: Dot) -> Bool {
  spells_step(
    spelling,
    Heading.of(step_between(second_last, last)),
    step_between(last, dot),
    is_on_curve(dot),
  )
}

pub spec fn spells_step(
  spelling: Spelling,
  heading: Heading,
  step: (Int, Int),
  on_curve: Bool,
) -> Bool {
  opaque

  (along, across) = heading.offset(step)
  (_, shape) = shape_symbol(shape_part(spelling)) else return false
  shape == heading.shape_of(step, on_curve)
    and (if along_symbol(along_part(spelling)) is some((_, symbol)) {
      has_along(shape) and is_symbol_of(symbol, along.abs() - 1)
    } else {
      not has_along(shape)
    })
    and bend_part(spelling) < part_count
    and (if bend_symbol(bend_part(spelling)) is some((_, symbol)) {
      has_bend(shape) and is_symbol_of(symbol, heading.exact_bend_number(shape, along, across))
    } else {
      not has_bend(shape)
    })
}

// The symbol that ../fields gives a number of up to 16 bits.
pub spec fn is_symbol_of(symbol: Int, number: Int) -> Bool {
  0 <= number < 1 << 16 and symbol == plain_symbol(u16(number))
}

fn plain_symbol(number: u16) -> Int {
  low_bits = (number >> 2).bit_width()
  2 * low_bits + Int(number >> low_bits)
}

spec fn is_next_start(starts: [u32], contour: Int, at: Int) -> Bool {
  0 <= contour <= starts.size
    and every number, start in starts { (start < at) == (number < contour) }
}

spec fn is_marked(marked: Dot, outlines: Outlines, at: Int) -> Bool {
  not (0 <= at < outlines.dots.size)
    or marked
      == outlines.dots[at] | if is_start(outlines.contour_starts, at) { start_mark } else { 0 }
}

spec fn is_spelled_by_marks(spelling: Spelling, second: Dot, last: Dot, dot: Dot) -> Bool {
  dot & start_mark != 0
    or is_spelling_of(spelling, if last & start_mark != 0 { last } else { second }, last, dot)
}

proof fn marks_show_starts(
  spelling: Spelling,
  second: Dot,
  last: Dot,
  dot: Dot,
  outlines: Outlines,
  at: Int,
) {
  require outlines.is_orderly(), is_spelled_by_marks(spelling, second, last, dot)
  require is_marked(second, outlines, at - 2),
    is_marked(last, outlines, at - 1),
    is_marked(dot, outlines, at)

  claim is_spelled(spelling, outlines, at)

  if 0 < at < outlines.dots.size {
    mark_is_spare(outlines.dots[at])
    mark_is_spare(outlines.dots[at - 1])
    if at > 1 { mark_is_spare(outlines.dots[at - 2]) }
  }
}

proof fn mark_is_spare(dot: Dot) {
  require dot & flat.spare_bits == 0

  claim dot & start_mark == 0 and (dot | start_mark) & start_mark != 0
  claim flat.x_of(dot | start_mark) == flat.x_of(dot)
    and flat.y_of(dot | start_mark) == flat.y_of(dot)
}

// The prover can't follow a float's bits, so the build tries every number.
type Tried { count: i32 }
  claim every number: i32 {
    if 0 <= number < @count { is_symbol_of(symbol_by_float(number), number) }
  }

const tried: Tried = try_each_number()

fn try_each_number() -> Tried {
  var count: i32 = 0
  while count < 1 << 16 and symbol_by_float(count) == plain_symbol(u16(count)) { count += 1 }

  Tried { count }
}

proof fn was_tried(numbers: Tried, number: i32) {
  require 0 <= number < numbers.count

  claim is_symbol_of(symbol_by_float(number), number)
}

pub proof fn symbol_tells_width(symbol: Symbol, number: Int) {
  require is_symbol_of(symbol, number)

  claim if number < fields.min_huge {
    symbol == 2 * low_bits(symbol) + (number >> low_bits(symbol))
      and (u64(number) >> 2).bit_width() == low_bits(symbol)
  } else {
    symbol == huge_symbol and u64(number).bit_width() == 16
  }
}
