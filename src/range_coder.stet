// A range coder. A message is a fraction between 0 and 1, and each symbol narrows the range that
// the fraction lies in, to a share whose size is the symbol's probability.
//
// Every letter is a message of its own, so a message ends in as few bytes as possible, and the
// decoder supplies the zeros that follow.

must only panic explicitly

import ./range_model { Span, leading, span_of, word_at }

// The coder sees 56 bits of the fraction at a time, and moves on by 32 when under 24 are left.
pub const window_bytes = 7
pub const window = 1 << 56
pub const min_range = 1 << 24

pub const max_precision = 16
pub type Precision = Int where 0 <= it <= max_precision

// The part of a range from `start` to `start + size`, out of 2 to the power of `precision`.
pub data Share { start: u16, size: u16, precision: Precision }
  where size > 0 and Int(start) + size <= 1 << precision

// The bytes aren't something that the packer could have written.
pub data Damaged {}

type Range = Int where min_range <= it <= window
type Fraction = Int where 0 <= it < window

pub type Encoder { bytes: List<u8>, low: Fraction, range: Range }

pub fn Encoder.new() -> Encoder { Encoder { bytes: [], low: 0, range: window } }

spec fn Encoder.span(self) -> Span { range_model.written_span(@bytes, @low, @range) }

pub fn Encoder.put(edit self, share: Share) {
  claim if (old self).span().fits() { @span() == (old self).span().narrowed(share) }

  unit = @range >> share.precision
  @raise_low(unit * share.start)
  range = unit * share.size
  if range < min_range {
    spec earlier = @bytes
    @bytes.put_be32(u32(@low >> 24))
    proof range_model.word_is_added(earlier, @bytes, @low >> 24)
    @low = (@low % min_range) << 32
    @range = range << 32
  } else {
    @range = range
  }
}

// Puts the lowest `count` bits of the value, at even odds.
pub fn Encoder.put_bits(edit self, value: u64, count: Int) {
  require 0 <= count <= 64

  for shift in 0..count by max_precision {
    precision = min(count - shift, max_precision)
    @put(Share { start: u16((value >> shift) % (u64(1) << precision)), size: 1, precision })
  }
}

// Returns the shortest fraction in the range that's left.
pub fn Encoder.finish(take self) -> List<u8> {
  claim if (old self).span().fits() { (old self).span().has(result) }

  for size in 0..=window_bytes {
    distance = (window - @low) % (window >> (8 * size))
    if distance < @range {
      @raise_low(distance)
      spec earlier = @bytes
      @bytes.extend(u64(@low).be_bytes()[1..1 + size])
      proof range_model.ending_is_added(earlier, @bytes, @low, size)
      break
    }
  }

  @bytes
}

// A sum that leaves the window is carried into the bytes that are already written.
fn Encoder.raise_low(edit self, amount: Fraction) {
  claim @bytes.size == old @bytes.size
    and @range == old @range
    and @low == (old @low + amount) % window
  claim if (old self).span().fits() and amount < @range {
    @span().low == (old self).span().low + amount
  }

  sum = @low + amount
  @low = sum % window
  if sum >= window { carry(edit @bytes, proof_only(0)) }
}

// Adds one to the message that begins at `start`.
pub fn carry(edit bytes: [u8], start: ProofOnly<Size>) {
  claim if start <= bytes.size and range_model.has_room((old bytes)[start..]) {
    bytes[..start] == (old bytes)[..start]
      and leading(bytes[start..], bytes.size - start)
        == leading((old bytes)[start..], bytes.size - start) + 1
  }

  proof if start <= bytes.size and every at in start..bytes.size { bytes[at] == 255 } {
    range_model.full_bytes_have_no_room(bytes[start..], bytes.size - start)
  }

  for index in reverse 0..bytes.size {
    bytes[index] = bytes[index] +% 1
    if bytes[index] != 0 {
      proof if start <= index {
        range_model.one_is_carried(
          (old bytes)[start..],
          bytes[start..],
          index - start,
          bytes.size - start,
        )
      }

      return
    }
  }
}

// `offset` is how far the message is above the bottom of the range.
pub type Decoder { bytes: [u8], position: Size, offset: Fraction, range: Range }

spec fn Decoder.is_at(self, span: Span) -> Bool {
  @position == span.size + window_bytes
    and @range == span.range
    and @offset == span.offset_of(@bytes)
}

pub fn Decoder.new(bytes: [u8]) -> Decoder {
  claim result.bytes == bytes and result.is_at(span_of([]))

  offset = (Int(padded_word(bytes, 0)) << 24) + (padded_word(bytes, 4) >> 8)
  Decoder { bytes, position: window_bytes, offset, range: window }
}

// Returns a number that lies in the next symbol's share. Pass that share to `consume`.
pub fn Decoder.peek(self, precision: Precision) -> u16 {
  claim if succeeds { Int(result) < 1 << precision }

  value = @offset / (@range >> precision)
  if value >= 1 << precision { fail Damaged {} }
  u16(value)
}

pub fn Decoder.consume(edit self, share: Share) {
  unit = @range >> share.precision
  offset = @offset - unit * share.start
  range = unit * share.size
  if not (0 <= offset < range) { panic("the share holds the number that peek returned") }
  if range >= min_range {
    (@offset, @range) = (offset, range)
    return
  }

  // The encoder wrote four bytes at this point. Without this test, a few bytes could pass for an
  // endless message.
  if @position + 4 - window_bytes > @bytes.size { fail Damaged {} }
  @offset = (offset << 32) + padded_word(@bytes, @position)
  @range = range << 32
  @position += 4
}

pub fn Decoder.bits(edit self, count: Int) -> u64 {
  require 0 <= count <= 64

  var value = u64(0)
  for shift in 0..count by max_precision {
    precision = min(count - shift, max_precision)
    start = @peek(precision)
    @consume(Share { start, size: 1, precision })
    value |= u64(start) <<% shift
  }

  value
}

// Reads four bytes, as if zeros followed the end.
fn padded_word(bytes: [u8], at: Size) -> u32 {
  claim result == word_at(bytes, at)

  if bytes.be32(at) is some(word) { return word }
  var padded = [u8(0); 4]
  for index in 0..4 { padded[index] = bytes.get(at + index) else 0 }
  padded.load_be32(0)
}

// The round trip: whatever shares are put in a message, a decoder finds each of them in turn.
pub fn shares_read_back(shares: [Share]) -> Bool {
  claim succeeds and result

  var encoder = Encoder.new()
  for count, share in shares {
    invariant encoder.span() == span_of(shares[..count])

    encoder.put(share)
  }

  message = encoder.finish()
  var decoder = Decoder.new(message)
  for count, share in shares {
    invariant decoder.bytes == message and decoder.is_at(span_of(shares[..count]))

    proof range_model.earlier_spans_have(shares, count + 1, message)
    proof range_model.share_is_found(span_of(shares[..count]), share, message)
    proof range_model.leading_word(message, decoder.position)
    if not (0 <= Int(decoder.peek(share.precision)) - share.start < share.size) { return false }
    decoder.consume(share)
  }

  true
}
