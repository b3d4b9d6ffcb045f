// Writes messages as ../range_coder does, one after another in a single list.

import ../fields { Context, Sink }
import ../model { Model }
import ../odds { Symbol, precision }
import ../range_coder { Precision, min_range, window, window_bytes }

// `low` may have passed the window. That's only carried into the bytes when more are written.
pub type Writer {
  model: read Model,
  pub readonly bytes: List<u8>,
  low: Int where 0 <= it < 2 * window,
  range: Int where min_range <= it <= window,
}

pub fn Writer.new(model: Model) -> Writer { Writer { model, bytes: [], low: 0, range: window } }

pub Writer is Sink {
  inline fn symbol(edit self, context: Context, symbol: Symbol) {
    share = @model.odds_of(context).share(symbol)
    @put(share.start, share.size, precision)
  }

  inline fn bits(edit self, value: u64, count: Int) {
    if count > 32 { panic("a flat font's numbers fit 32 bits") }
    @put(u16(value & ((u64(1) << min(count, 16)) - 1)), 1, min(count, 16))
    if count > 16 { @put(u16((value % (u64(1) << count)) >> 16), 1, count - 16) }
  }
}

inline fn Writer.put(edit self, start: u16, size: u16, bits: Precision) {
  unit = @range >> bits
  @low += unit * start
  if unit * size >= min_range {
    @range = unit * size
  } else {
    @write_word()
    @range = (unit * size) << 32
  }
}

fn Writer.write_word(edit self) {
  @carry()
  @bytes.put_be32(u32(@low >> 24))
  @low = (@low % min_range) << 32
}

inline fn Writer.carry(edit self) {
  if @low < window { return }
  @low -= window
  for index in reverse 0..@bytes.size {
    @bytes[index] = @bytes[index] +% 1
    if @bytes[index] != 0 { break }
  }
}

// Ends the message with the shortest fraction in the range that's left, and begins another.
pub fn Writer.end_message(edit self) {
  for size in 0..=window_bytes {
    distance = -@low & ((window >> (8 * size)) - 1)
    if distance < @range {
      @low += distance
      @carry()
      @bytes.extend(u64(@low).be_bytes()[1..1 + size])
      break
    }
  }

  (@low, @range) = (0, window)
}
