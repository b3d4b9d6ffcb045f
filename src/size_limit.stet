// A limit on what's unpacked. A run takes a few bits however long it is, and so does a repeated
// part of a name, so without one a file of a few hundred bytes could use up any machine's memory.

// This is over twice the points of a font with 65,535 flourished letters.
pub const default_max_size = 20_000_000
pub const no_limit = 1 << 56

pub data TooLarge {}

// Call this before making room for that many points, or bytes of names.
pub inline fn check(size: Int, max_size: Size) {
  claim fails == (size > max_size)

  if size > max_size { fail TooLarge {} }
}
