// Writes messages as ../range_coder does, one after another in a single list.

import ../fields { Context, Sink }
import ../model { Model }
import ../odds { Symbol, precision }
import ../range_coder { Precision, Share, min_range, window, window_bytes }
import ../range_model { Span, span_of }

// `low` may have passed the window. That's only carried into the bytes when more are written.
pub type Writer {
  pub readonly model: read Model,
  pub readonly bytes: List<u8>,
  low: Int where 0 <= it < 2 * window,
  range: Int where min_range <= it <= window,
  pub readonly start: ProofOnly<Size> = proof_only(0),  // Where the current message begins.
}
  claim @start <= @bytes.size

pub spec fn Writer.span(self) -> Span { range_model.written_span(@bytes[@start..], @low, @range) }

pub spec fn Writer.is_between_messages(self) -> Bool {
  @start == @bytes.size and @span() == span_of([])
}

// Whether the earlier messages are as they were, and the current one has been narrowed to a share.
pub spec fn Writer.follows(self, was: Writer, start: Int, size: Int, bits: Precision) -> Bool {
  @start == was.start
    and @bytes[..@start] == was.bytes[..@start]
    and @span() == was.span().narrowed_to(start, size, bits)
}

pub fn Writer.new(model: Model) -> Writer { Writer { model, bytes: [], low: 0, range: window } }

pub Writer is Sink {
  inline fn symbol(edit self, context: Context, symbol: Symbol) {
    share = @model.odds_of(context).share(symbol)
    @put(share.start, share.size, precision)
  }

  inline fn bits(edit self, value: u64, count: Int) {
    if count > 32 { panic("a flat font's numbers fit 32 bits") }
    @put(u16(value & ((u64(1) << min(count, 16)) - 1)), 1, min(count, 16))
    if count > 16 { @put(u16((value % (u64(1) << count)) >> 16), 1, count - 16) }
  }
}

inline fn Writer.put(edit self, start: u16, size: u16, bits: Precision) {
  claim if (old self).span().fits() and size > 0 and Int(start) + size <= 1 << bits {
    @follows(old self, start, size, bits)
  }

  unit = @range >> bits
  @low += unit * start
  if unit * size >= min_range {
    @range = unit * size
  } else {
    @write_word()
    @range = (unit * size) << 32
  }
}

fn Writer.write_word(edit self) {
  claim @start == old @start and @bytes.size == old @bytes.size + 4
  claim if (old self).span().is_below_one() {
    @bytes[..@start] == (old @bytes)[..@start] and @span().low == (old self).span().low << 32
  }

  @carry()
  spec earlier = @bytes[@start..]
  @bytes.put_be32(u32(@low >> 24))
  proof range_model.word_is_added(earlier, @bytes[@start..], @low >> 24)
  @low = (@low % min_range) << 32
}

inline fn Writer.carry(edit self) {
  claim @start == old @start
    and @bytes.size == old @bytes.size
    and @range == old @range
    and @low == old @low % window
  claim if (old self).span().is_below_one() {
    @bytes[..@start] == (old @bytes)[..@start] and @span() == (old self).span()
  }

  if @low < window { return }
  @low -= window
  range_coder.carry(edit @bytes, @start)
}

// Ends the message with the shortest fraction in the range that's left, and begins another.
pub fn Writer.end_message(edit self) {
  claim @is_between_messages()
  claim if (old self).span().fits() {
    (old @bytes)[..old @start].is_prefix_of(@bytes) and (old self).span().has(@bytes[old @start..])
  }

  for size in 0..=window_bytes {
    distance = -@low & ((window >> (8 * size)) - 1)
    if distance < @range {
      @low += distance
      @carry()
      spec earlier = @bytes[@start..]
      @bytes.extend(u64(@low).be_bytes()[1..1 + size])
      proof range_model.ending_is_added(earlier, @bytes[@start..], @low, size)
      break
    }
  }

  (@low, @range) = (0, window)
  @start = proof_only(@bytes.size)
}
