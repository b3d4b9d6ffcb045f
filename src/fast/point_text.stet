// Reads a line of points in the usual spelling, which has up to four digits to a coordinate and one
// space between points. Each point is read outward from its comma, in a vector lane of its own.

import masks
import ./flat { Dot, reach }

// A line comes with this many bytes on each side, and the nearest of them are white space.
pub const margin = 64

const lanes = 16

// The eight bytes on each side of some commas, in the text's order and lowest byte first.
type Surroundings = [[u32; lanes]; 4]

// Adds the points from `margin` up to `end`. If it returns false, what it added means nothing.
pub simd fn add_points(padded: [u8], end: Size, edit dots: List<Dot>) -> Bool {
  require margin <= end <= padded.size - margin

  var words: Surroundings = [[0; lanes]; 4], count: masks.Lane16 = 0, size = 0
  for block in margin..end by 64 {
    var commas = masks.bitmask_x64(lane => padded[block + lane] == ',')
    commas &= u64.max_value() >> max(block + 64 - end, 0)
    while commas != 0 {
      comma = block + masks.first_set_bit(commas)
      commas = masks.clear_first_set_bit(commas)
      text = padded[comma - 8..comma + 9]
      (words[0][count], words[1][count]) = (text.load_le32(0), text.load_le32(4))
      (words[2][count], words[3][count]) = (text.load_le32(9), text.load_le32(13))
      count = (count + 1) % lanes
      if count == 0 { size += add_row(words, lanes, edit dots) else return false }
    }
  }

  size += add_row(words, count, edit dots) else return false

  // Each point ends in white space, so they can't overlap. If their sizes add up, they're all there
  // is.
  size == end - margin + 1
}

// Adds the first `count` points, and returns their size with a space after each.
inline fn add_row(words: Surroundings, count: Size, edit dots: List<Dot>) -> Int? {
  require count <= lanes

  var row = [u32(0); lanes], sizes = [u32(0); lanes], size: u32 = 0
  for lane in 0..lanes {
    (row[lane], sizes[lane]) =
      read_point(words[0][lane], words[1][lane], words[2][lane], words[3][lane])
  }

  if masks.bitmask_x16(lane => sizes[lane] == 0).trailing_zeros() < count { return none }
  for lane in 0..lanes {
    size += if u32(lane) < u32(count) { sizes[lane] % 16 } else { 0 }
  }

  dots.extend(row)
  dots.truncate(dots.size - lanes + count)
  size
}

// Returns the point and its size with a space after it, which is 0 if it isn't one.
inline fn read_point(far_before: u32, before: u32, after: u32, far_after: u32) -> (Dot, u32) {
  x_stops = non_digits(before ^ zeros)
  x_spare: Spare = if x_stops >= 1 << 23 {
    24
  } else if x_stops >= 1 << 15 {
    16
  } else if x_stops > 0 {
    8
  } else {
    0
  }

  x_size = value_of(((before ^ zeros) >> x_spare) <<% x_spare)
  leading = ((before <<% 8) <<% (24 - x_spare)) | (far_before >> x_spare)
  is_west = leading >> 24 == '-'
  is_opened = (if is_west { (leading >> 16) % 256 } else { leading >> 24 }) == '('

  is_south = after % 256 == '-'
  y_text = if is_south { (after >> 8) | (far_after <<% 24) } else { after }
  beyond = if is_south { far_after >> 8 } else { far_after }
  y_stops = non_digits(y_text ^ zeros)
  y_spare: Spare = if y_stops % (1 << 16) > 0 {
    24
  } else if y_stops % (1 << 24) > 0 {
    16
  } else if y_stops > 0 {
    8
  } else {
    0
  }

  y_size = value_of((y_text ^ zeros) <<% y_spare)
  trailing = ((y_text >> 8) >> (24 - y_spare)) | (beyond <<% y_spare)
  is_closed = trailing % 256 == ')'
  last = (if is_closed { trailing >> 8 } else { trailing }) % 256

  has_digits = (x_stops < 1 << 31) & (y_stops % 256 == 0)
  is_in_reach = (x_size < reach) & (y_size < reach)
  is_ended = (last == ' ') | (last == '\n') | (last == '\r')
  x = if is_west { reach - x_size % reach } else { reach + x_size % reach }
  y = if is_south { reach - y_size % reach } else { reach + y_size % reach }
  size = 10 - (x_spare + y_spare) / 8 + u32(is_west) + u32(is_south) + 2 * u32(is_opened)
  is_point = has_digits & is_in_reach & is_ended & (is_opened == is_closed)
  ((x << 16) | (y << 1) | u32(not is_opened), if is_point { size } else { 0 })
}

// How many bits of a word aren't a number's digits.
type Spare = u32 where it <= 24

const zeros: u32 = 0x3030_3030

// Sets the top bit of each byte that's over 9.
inline fn non_digits(bytes: u32) -> u32 {
  (((bytes & 0x7f7f_7f7f) + 0x7676_7676) | bytes) & 0x8080_8080
}

// Returns the number that has these four digits, with the first in the lowest byte.
inline fn value_of(digits: u32) -> u32 {
  pairs = (digits & 0x000f_000f) * 10 + ((digits >> 8) & 0x000f_000f)
  pairs % 256 * 100 + (pairs >> 16)
}
