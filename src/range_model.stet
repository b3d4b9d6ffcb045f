// What a range-coded message means, for proofs. The coders in ./range_coder and ./fast keep only a
// window on these numbers.

import ./range_coder { Precision, Share, min_range, window, window_bytes }

// The fractions that a message could still be, once `size` bytes of it are written. They're counted
// in units of the last bit of the window that follows those bytes.
pub spec data Span { low: Int, range: Int, size: Int }

// Whether it lies between 0 and 1, so that no carry can run off the front of the message.
pub spec fn Span.fits(self) -> Bool {
  min_range <= @range <= window
    and @size >= 0
    and @low >= 0
    and @low + @range <= fraction_count(@size) * window
}

// How many fractions have that many bytes.
pub spec fn fraction_count(size: Int) -> Int {
  if size <= 0 { 1 } else { 256 * fraction_count(size - 1) }
}

pub spec fn Span.is_below_one(self) -> Bool { @low < fraction_count(@size) * window }

pub spec fn Span.narrowed(self, share: Share) -> Span {
  claim if @fits() { result.fits() }

  @narrowed_to(share.start, share.size, share.precision)
}

pub spec fn Span.narrowed_to(self, start: Int, size: Int, precision: Precision) -> Span {
  unit = @range >> precision
  (low, range) = (@low + unit * start, unit * size)
  if range >= min_range {
    Span { low, range, size: @size }
  } else {
    Span { low: low << 32, range: range << 32, size: @size + 4 }
  }
}

pub spec fn span_of(shares: [Share]) -> Span {
  claim result.fits()

  last = shares.last() else return Span { low: 0, range: window, size: 0 }
  span_of(shares[..shares.size - 1]).narrowed(last)
}

// The number that the first bytes spell, as if zeros followed the end.
pub spec fn leading(bytes: [u8], count: Int) -> Int {
  if count <= 0 {
    0
  } else {
    256 * leading(bytes, count - 1) + (bytes.get(count - 1) else 0)
  }
}

// An encoder's span, from what it has written and what's in its window.
pub spec fn written_span(bytes: [u8], low: Int, range: Int) -> Span {
  Span { low: leading(bytes, bytes.size) * window + low, range, size: bytes.size }
}

pub spec fn has_room(bytes: [u8]) -> Bool {
  leading(bytes, bytes.size) + 1 < fraction_count(bytes.size)
}

// How far the message is above the bottom of the span.
pub spec fn Span.offset_of(self, message: [u8]) -> Int {
  leading(message, @size + window_bytes) - @low
}

pub spec fn Span.has(self, message: [u8]) -> Bool {
  0 <= @offset_of(message) < @range and @size <= message.size
}

// The four bytes at that position, as if zeros followed the end.
pub spec fn word_at(bytes: [u8], at: Int) -> Int {
  (Int(bytes.get(at) else 0) << 24)
    + (Int(bytes.get(at + 1) else 0) << 16)
    + (Int(bytes.get(at + 2) else 0) << 8)
    + (bytes.get(at + 3) else 0)
}

pub proof fn leading_word(bytes: [u8], at: Int) {
  require at >= 0

  claim leading(bytes, at + 4) == (leading(bytes, at) << 32) + word_at(bytes, at)
}

pub proof fn leading_window(bytes: [u8], at: Int) {
  require at >= 0

  claim leading(bytes, at + window_bytes)
    == leading(bytes, at) * window + (word_at(bytes, at) << 24) + (word_at(bytes, at + 4) >> 8)
}

pub proof fn same_leading(one: [u8], other: [u8], count: Int) {
  require count <= one.size, count <= other.size, every at in 0..count { one[at] == other[at] }

  claim leading(one, count) == leading(other, count)
}

// A message that's in a share of a span is in that span, and a decoder will find that share.
pub proof fn share_is_found(span: Span, share: Share, message: [u8]) {
  require min_range <= span.range <= window, span.size >= 0, span.narrowed(share).has(message)

  spec unit = span.range >> share.precision
  claim span.has(message)
  claim unit * share.start <= span.offset_of(message) < unit * share.start + unit * share.size
  claim share.start <= span.offset_of(message) / unit < share.start + share.size

  leading_word(message, span.size + window_bytes)
}

pub proof fn earlier_spans_have(shares: [Share], count: Int, message: [u8]) {
  require 0 <= count <= shares.size, span_of(shares).has(message)

  claim span_of(shares[..count]).has(message)

  if count < shares.size {
    rest = shares[..shares.size - 1]
    share_is_found(span_of(rest), shares[shares.size - 1], message)
    earlier_spans_have(rest, count, message)
  }
}

pub proof fn full_bytes_have_no_room(bytes: [u8], count: Int) {
  require count <= bytes.size, every at in 0..count { bytes[at] == 255 }

  claim leading(bytes, count) + 1 == fraction_count(count)
}

pub proof fn one_is_carried(before: [u8], after: [u8], index: Int, count: Int) {
  require 0 <= index < count, count <= before.size, count <= after.size
  require every at in 0..index { before[at] == after[at] }
  require after[index] == before[index] + 1
  require every at in index + 1..count { before[at] == 255 and after[at] == 0 }

  claim leading(after, count) == leading(before, count) + 1

  if count > index + 1 { one_is_carried(before, after, index, count - 1) }
}

pub proof fn word_is_added(before: [u8], after: [u8], word: Int) {
  require before.is_prefix_of(after),
    after.size == before.size + 4,
    word_at(after, before.size) == word

  claim leading(after, after.size) == (leading(before, before.size) << 32) + word
}

// The bytes that are left off the end of a message are zeros.
pub proof fn ending_is_added(before: [u8], after: [u8], low: Int, size: Int) {
  require 0 <= size <= window_bytes, 0 <= low < window, low % (window >> (8 * size)) == 0
  require after == before + u64(low).be_bytes()[1..1 + size]

  claim leading(after, before.size + window_bytes) == leading(before, before.size) * window + low

  same_leading(before, after, before.size)
  leading_window(after, before.size)
}
