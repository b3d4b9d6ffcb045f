// The kinds of symbol in a font file, and how numbers are written as symbols.

import leb128
import ./odds { Symbol }

// A field has separate odds for each of its contexts. The order of the rows is part of the format.
pub table Field   | context_count: Int {
  letter_count    | 1
  name_part       | 2
  name_kept       | 1
  name_added      | 1
  name_high_bits  | 8
  name_low_bits   | 8
  record_size     | 1
  source_count    | 1
  source_end      | 1
  source_distance | 2
  source_slot     | 2
  run_contour     | 4
  run_direction   | 3
  run_point       | 3
  run_size        | 2
  contour_count   | 1
  start_kind      | 1
  start_x         | 2
  start_y         | 2
  point_count     | 4
  step_shape      | 52
  along_size      | 64
  across_size     | 128
  join_error      | 6
}

// The fields before this one belong to the directory, and the rest to the letters' records.
pub const first_record_field = Field.source_count

// A field's context, numbered among those of all fields.
pub type Context = Int where 0 <= it < context_count

pub const context_count: Int = Field.all.sum(field => field.context_count)

const first_contexts: List<Int> = Field.all.map(field => {
  Field.all[..Int(field)].sum(earlier => earlier.context_count)
})

pub fn Field.context(self, index: Int = 0) -> Context {
  require 0 <= index < @context_count

  first_contexts[Int(self)] + index
}

// Where symbols go. Each part of a file has one function that puts it in a sink, and sinks count,
// price or encode what they get. So a price can't drift from what's really written.
pub trait Sink {
  symbol(edit self, context: Context, symbol: Symbol)

  // Puts the lowest `count` bits of the value, at even odds.
  bits(edit self, value: u64, count: Int)
}

// A number's symbol gives its width and its top two bits, as in 0, 1, 2, 3, 4-5, 6-7, 8-11 and
// 12-15, and its other bits follow. From `min_huge` on, the last symbol is followed by the width.
pub const huge_symbol = 31
pub const huge_width_bits = 6
pub const min_huge = 3 << 14

pub fn put_number<S: Sink>(edit sink: S, context: Context, number: u64) {
  width = number.bit_width()
  if number < min_huge {
    low_bits = max(width - 2, 0)
    sink.symbol(context, 2 * low_bits + Int(number >> low_bits))
    sink.bits(number, low_bits)
  } else {
    sink.symbol(context, huge_symbol)
    sink.bits(u64(width - 1), huge_width_bits)
    sink.bits(number, width - 1)
  }
}

pub fn put_size<S: Sink>(edit sink: S, context: Context, size: Size) {
  put_number(edit sink, context, u64(size))
}

pub fn put_signed<S: Sink>(edit sink: S, context: Context, number: Int) {
  put_number(edit sink, context, leb128.zigzag(number))
}
