// Reads what ../symbols writes, apart from numbers of over 33 bits. Nearly everything
// is inline, so that a reader stays in registers.

part round_trip

import leb128
import masks
import ../fields { Field, context_count, huge_symbol, huge_width_bits }
import ../odds { Level, Symbol, precision, symbol_count, total, weight }
import ../range_coder { Precision, max_precision, min_range, window, window_bytes }
import ../range_model
import ./flat { Unusual }

// Where each symbol's share starts in one context, and where the last one ends.
pub type Starts = [Start; symbol_count + 1]
type Start = u16 where it <= total

type Range = Int where min_range <= it <= window
type Offset = Int where 0 <= it <= window

pub type Reader { bytes: [u8], position: Size, offset: Offset, range: Range }

pub inline fn Reader.new(bytes: [u8]) -> Reader { Reader.after_bits(bytes, 0) }

// A message that begins with bits at even odds has those very bits at its front.
inline fn Reader.after_bits(bytes: [u8], count: Size) -> Reader {
  words = max(count - 1, 0) / 32
  if 4 * words > bytes.size { fail Unusual {} }
  range = window >> (count - 32 * words)
  offset = Int(padded_word(bytes, 4 * words) >> 8) & (range - 1)
  Reader { bytes, position: window_bytes + 4 * words, offset, range }
}

// Reads eight bytes, as if zeros followed the end.
inline fn padded_word(bytes: [u8], at: Size) -> u64 {
  claim result == (range_model.word_at(bytes, at) << 32) + range_model.word_at(bytes, at + 4)

  if at + 8 <= bytes.size { return bytes.load_be64(at) }
  if at >= bytes.size { 0 } else { bytes[at..].load_le64_padded().swap_bytes() }
}

inline fn Reader.narrow(edit self, offset: Offset, range: Offset) {
  if range >= min_range {
    (@offset, @range) = (offset, range)
    return
  }

  if @position + 4 - window_bytes > @bytes.size { fail Unusual {} }
  @offset = (offset << 32) + Int(padded_word(@bytes, @position) >> 32)
  @range = range << 32
  @position += 4
}

// A plain `/` first asks whether 32 bits will do, and here that branch can't be predicted.
inline fn Reader.divide_by(self, unit: Offset) -> (u64, u64) {
  u64(0).div_wide(u64(@offset), u64(unit))
}

pub inline fn Reader.symbol(edit self, starts: Starts) -> Symbol {
  unit = @range >> precision
  value = @peek()
  if value >= total { fail Unusual {} }
  symbol = symbol_at(starts, u16(value))
  start = starts[symbol]
  @narrow(@offset - unit * start, unit * (starts[symbol + 1] - start))
  symbol
}

inline fn symbol_at(starts: Starts, value: u16) -> Symbol {
  claim value < starts[result + 1] and (result == 0 or starts[result] <= value)

  masks.bitmask_x32(lane => starts[lane + 1] > value).trailing_zeros()
}

// Reads the next symbol. That takes no division and no search if the guess is right.
pub inline fn Reader.likely_symbol(edit self, starts: Starts, guess: Symbol) -> Symbol {
  unit = @range >> precision
  (low, high) = (unit * starts[guess], unit * starts[guess + 1])
  if not (low <= @offset < high) { return @symbol(starts) }
  @narrow(@offset - low, high - low)
  guess
}

inline fn Reader.bits(edit self, count: Precision) -> u16 {
  unit = @range >> count
  (value, rest) = @divide_by(unit)
  if value >= u64(1) << count { fail Unusual {} }
  @narrow(Int(rest), unit)
  u16(value)
}

// A number, and how it's coded in some context. The default matches nothing.
pub data Guess {
  number: u8 = 0,
  low: u8 = 0,
  low_bits: LowBits = 0,
  start: Start = 0,
  size: Start = 0,
}

type LowBits = u8 where it <= 6

pub inline fn Guess.of(number: u8, starts: Starts) -> Guess {
  low_bits = max(Int(number).bit_width() - 2, 0)
  symbol = 2 * low_bits + Int(number >> low_bits)
  Guess {
    number,
    low: number & ((u8(1) << low_bits) - 1),
    low_bits: u8(low_bits),
    start: starts[symbol],
    size: starts[symbol + 1] - starts[symbol],
  }
}

// Reads the guess's number if that's next. Now and then it returns false even so.
pub inline fn Reader.confirm(edit self, guess: Guess) -> Bool {
  unit = @range >> precision
  range = (unit * guess.size) >> guess.low_bits
  offset = @offset - unit * guess.start - range * guess.low
  if not (0 <= offset < range) { return false }

  // If the coder moved on between the symbol and its bits, it rounded differently.
  if range < min_range and guess.low_bits > 0 and unit * guess.size < min_range { return false }
  @narrow(offset, range)
  true
}

// Reads a number, which becomes the next guess unless it's much rarer than this one.
pub inline fn Reader.likely_number(edit self, starts: Starts, edit guess: Guess) -> Size {
  if @confirm(guess) { return guess.number }
  number = @number(starts)
  if u8.of(number) is some(small) {
    latest = Guess.of(small, starts)
    if 4 * latest.size >= guess.size { guess = latest }
  }

  number
}

// Returns a number that lies in the next symbol's share, unless the message is damaged.
pub inline fn Reader.peek(self) -> u64 {
  claim result == @offset / (@range >> precision)

  @divide_by(@range >> precision).0
}

pub inline fn Reader.flag(edit self, starts: Starts) -> Bool {
  unit = @range >> precision
  (middle, end) = (unit * starts[1], unit * starts[2])
  if @offset >= end { fail Unusual {} }
  is_set = @offset >= middle
  if is_set { @narrow(@offset - middle, end - middle) } else { @narrow(@offset, middle) }
  is_set
}

pub inline fn Reader.number(edit self, starts: Starts) -> Size { @number_after(@symbol(starts)) }

// Reads the rest of the number that begins with this symbol.
inline fn Reader.number_after(edit self, symbol: Symbol) -> Size {
  if symbol < 4 { return symbol }
  if symbol == huge_symbol {
    (number, position, offset, range) = read_huge(@bytes, @position, @offset, @range)
    (@position, @offset, @range) = (position, offset, range)
    return number
  }

  low_bits = symbol / 2 - 1
  ((2 + symbol % 2) << low_bits) + @bits(low_bits)
}

// Returns the number and the reader's new state. Editing the reader would keep it in memory.
fn read_huge(
  bytes: [u8],
  position: Size,
  offset: Offset,
  range: Range,
) -> (Size, Size, Offset, Range) {
  var reader = Reader { bytes, position, offset, range }
  count = Int(reader.bits(huge_width_bits))
  if count > 2 * max_precision { fail Unusual {} }
  low = reader.bits(min(count, max_precision))
  high = Int(reader.bits(max(count - max_precision, 0)))
  ((1 << count) + (high << max_precision) + low, reader.position, reader.offset, reader.range)
}

pub inline fn Reader.signed(edit self, starts: Starts) -> Int {
  leb128.from_zigzag(u64(@number(starts)))
}

// Reads the model at the front of a font's head. Returns each context's odds, and a reader of the
// rest.
pub simd fn read_model(head: [u8]) -> (List<Starts>, Reader) {
  var model = List<Starts>(), position: Size = 0
  model.reserve_exact(context_count)
  for field in Field.all {
    var starts = even_starts
    for _ in 0..field.context_count {
      is_own = bits_from(head, position) >> 63 == 1
      position += 1
      if is_own { starts = starts_of(read_levels(head, edit position)) }
      model.push(starts)
    }
  }

  (model, Reader.after_bits(head, position))
}

// Returns at least 57 bits from that bit on, highest first.
inline fn bits_from(bytes: [u8], position: Size) -> u64 {
  padded_word(bytes, position / 8) <<% (position % 8)
}

inline fn read_levels(head: [u8], edit position: Size) -> odds.Levels {
  var levels: odds.Levels = [0; symbol_count], level = 0
  last = Int(bits_from(head, position) >> 59)
  position += 5
  for symbol in 0..=last {
    bits = bits_from(head, position)
    width = 2 * bits.leading_zeros() + 1
    if width > 13 { fail Unusual {} }
    position += width
    level += leb128.from_zigzag((bits >> (64 - width)) - 1)
    levels[symbol] = Level.of(level) else fail Unusual {}
  }

  levels
}

const even_starts: Starts = starts_of([0; symbol_count])

inline fn starts_of(levels: odds.Levels) -> Starts {
  // Multiplying by this divides exactly, as the dividends are under 2^35 and the divisor under
  // 2^23.
  reciprocal = u64.max_value() / u64(levels.sum(weight)) + 1
  var starts: Starts = [0; symbol_count + 1], weight_so_far = 0
  for symbol, level in levels {
    weight_so_far += weight(level)
    scaled = u64(weight_so_far * (total - symbol_count)).mul_high(reciprocal)
    starts[symbol + 1] = u16(symbol + 1 + Int(scaled))
  }

  starts
}
