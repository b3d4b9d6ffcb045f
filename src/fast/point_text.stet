// Reads a line of points in the usual spelling, which has up to four digits to a coordinate and one
// space between points. Each point is read outward from its comma, in a vector lane of its own.

part point_text_proofs

import masks
import ./flat { Dot, reach }

// A line comes with this many bytes on each side, and the nearest of them are white space.
pub const margin = 64

const lanes = 16

// The eight bytes on each side of some commas, in the text's order and lowest byte first.
type Surroundings = [[u32; lanes]; 4]

// Adds the points from `margin` up to `end`. If it returns false, what it added means nothing.
pub simd fn add_points(padded: [u8], end: Size, edit dots: List<Dot>) -> Bool {
  require margin <= end <= padded.size - margin

  // The dots that it adds are the points that the line's words spell, all of them and in order.
  claim (old dots).is_prefix_of(dots)
  claim if result and padded[margin - 1].is_space() and padded[end].is_space() {
    is_line_of(padded[margin..end], dots[old dots.size..])
  }

  spec var added: List<Size> = []
  spec var waiting: List<Size> = []
  var words: Surroundings = [[0; lanes]; 4], count: masks.Lane16 = 0, size = 0
  for block in margin..end by 64 {
    var commas = masks.bitmask_x64(lane => padded[block + lane] == ',')
    commas &= u64.max_value() >> max(block + 64 - end, 0)

    spec var next = block
    while commas != 0 {
      invariant (old dots).is_prefix_of(dots)
        and is_read(padded, added, dots[old dots.size..], size)
      invariant waiting.size == count and are_in_lanes(padded, waiting, words)
      invariant are_commas(padded, added + waiting, next) and block <= next <= min(block + 64, end)
      invariant every lane in 0..64 {
        if has_bit(commas, lane) { next <= block + lane < end and padded[block + lane] == ',' }
      }

      comma = block + masks.first_set_bit(commas)
      commas = masks.clear_first_set_bit(commas)
      text = padded[comma - 8..comma + 9]
      (words[0][count], words[1][count]) = (text.load_le32(0), text.load_le32(4))
      (words[2][count], words[3][count]) = (text.load_le32(9), text.load_le32(13))
      count = (count + 1) % lanes
      spec next = comma + 1
      spec waiting += [comma]
      if count == 0 {
        spec earlier = dots[old dots.size..]
        row_size = add_row(words, lanes, edit dots) else return false
        proof row_is_read(
          padded,
          added,
          waiting,
          words,
          earlier,
          dots[old dots.size..],
          size,
          row_size,
        )
        size += row_size
        spec added += waiting
        spec waiting = []
      }
    }
  }

  spec earlier = dots[old dots.size..]
  row_size = add_row(words, count, edit dots) else return false
  proof row_is_read(padded, added, waiting, words, earlier, dots[old dots.size..], size, row_size)

  // Each point ends in white space, so they can't overlap. If their sizes add up, they're all there
  // is.
  proof if padded[margin - 1].is_space()
      and padded[end].is_space()
      and size + row_size == end - margin + 1 {
    points_fill_the_line(padded, added + waiting, dots[old dots.size..], end)
  }

  size + row_size == end - margin + 1
}

// Adds the first `count` points, and returns their size with a space after each.
inline fn add_row(words: Surroundings, count: Size, edit dots: List<Dot>) -> Int? {
  require count <= lanes

  claim (old dots).is_prefix_of(dots)
  claim if result is some(total) { is_row(words, count, dots[old dots.size..], total) }

  var row = [u32(0); lanes], sizes = [u32(0); lanes], size: u32 = 0
  for lane in 0..lanes {
    invariant every at in 0..lane { (row[at], sizes[at]) == read_lane(words, at) }

    (row[lane], sizes[lane]) =
      read_point(words[0][lane], words[1][lane], words[2][lane], words[3][lane])
  }

  if masks.bitmask_x16(lane => sizes[lane] == 0).trailing_zeros() < count { return none }
  for lane in 0..lanes {
    invariant size == row_total(words, min(lane, count))

    size += if u32(lane) < u32(count) { sizes[lane] % 16 } else { 0 }
  }

  dots.extend(row)
  dots.truncate(dots.size - lanes + count)
  size
}

// Returns the point and its size with a space after it, which is 0 if it isn't one.
inline fn read_point(far_before: u32, before: u32, after: u32, far_after: u32) -> (Dot, u32) {
  claim result.1 < 16

  (x, y) = (read_x(far_before, before), read_y(after, far_after))
  size =
    10 - (x.spare + y.spare) / 8 + u32(x.is_negative) + u32(y.is_negative) + 2 * u32(x.is_bracketed)
  is_point = x.is_valid & y.is_valid & (x.is_bracketed == y.is_bracketed)
  (
    (x.from_reach() << 16) | (y.from_reach() << 1) | u32(not x.is_bracketed),
    if is_point { size } else { 0 },
  )
}

// What's on one side of a comma. `size` is the number without its sign.
data Side { size: u32, spare: Spare, is_negative: Bool, is_bracketed: Bool, is_valid: Bool }

inline fn Side.from_reach(self) -> u32 {
  if @is_negative { reach - @size % reach } else { reach + @size % reach }
}

inline fn read_x(far_before: u32, before: u32) -> Side {
  claim if result.is_valid { result.is_before(far_before, before) }

  stops = non_digits(before ^ zeros)
  spare: Spare = if stops >= 1 << 23 {
    24
  } else if stops >= 1 << 15 {
    16
  } else if stops > 0 {
    8
  } else {
    0
  }

  size = value_of(((before ^ zeros) >> spare) <<% spare)
  leading = ((before <<% 8) <<% (24 - spare)) | (far_before >> spare)
  is_negative = leading >> 24 == '-'
  is_bracketed = (if is_negative { (leading >> 16) % 256 } else { leading >> 24 }) == '('
  Side { size, spare, is_negative, is_bracketed, is_valid: (stops < 1 << 31) & (size < reach) }
}

inline fn read_y(after: u32, far_after: u32) -> Side {
  claim if result.is_valid { result.is_after(after, far_after) }

  is_negative = after % 256 == '-'
  text = if is_negative { (after >> 8) | (far_after <<% 24) } else { after }
  beyond = if is_negative { far_after >> 8 } else { far_after }
  stops = non_digits(text ^ zeros)
  spare: Spare = if stops % (1 << 16) > 0 {
    24
  } else if stops % (1 << 24) > 0 {
    16
  } else if stops > 0 {
    8
  } else {
    0
  }

  size = value_of((text ^ zeros) <<% spare)
  prove every at in 0..7 {
    byte_at(text, beyond, at) == byte_at(after, far_after, at + Int(is_negative))
  }

  // The digits move to the top of the word, with zeros before them.
  spec moved = (text ^ zeros) <<% spare
  spec digits = Side { size, spare, is_negative, is_bracketed: false, is_valid: true }
  prove if stops % 256 == 0 {
    every place in 0..4 {
      digits.digit(text, beyond, digits.digit_count(), place) == (moved >> (24 - 8 * place)) % 16
        and (moved >> (24 - 8 * place)) % 16 <= 9
    }
  }

  prove if stops % 256 == 0 and size < reach {
    digits.has_digits(text, beyond, digits.digit_count())
  }

  trailing = ((text >> 8) >> (24 - spare)) | (beyond <<% spare)
  is_bracketed = trailing % 256 == ')'
  last = (if is_bracketed { trailing >> 8 } else { trailing }) % 256
  is_ended = (last == ' ') | (last == '\n') | (last == '\r')
  Side {
    size,
    spare,
    is_negative,
    is_bracketed,
    is_valid: (stops % 256 == 0) & (size < reach) & is_ended,
  }
}

// How many bits of a word aren't a number's digits.
type Spare = u32 where it <= 24

const zeros: u32 = 0x3030_3030

// Sets the top bit of each byte that's over 9.
inline fn non_digits(bytes: u32) -> u32 {
  (((bytes & 0x7f7f_7f7f) + 0x7676_7676) | bytes) & 0x8080_8080
}

// Returns the number that has these four digits, with the first in the lowest byte.
inline fn value_of(digits: u32) -> u32 {
  claim result
    == 1000 * (digits % 16)
      + 100 * ((digits >> 8) % 16)
      + 10 * ((digits >> 16) % 16)
      + (digits >> 24) % 16

  pairs = (digits & 0x000f_000f) * 10 + ((digits >> 8) & 0x000f_000f)
  pairs % 256 * 100 + (pairs >> 16)
}
