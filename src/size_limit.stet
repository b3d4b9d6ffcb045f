// Limits on what's unpacked. A run takes a few bits however long it is, and so does a repeated part
// of a name, so without them a file of a few hundred bytes could use up any machine's memory.

// This is over twice the points of a font with 65,535 flourished letters.
pub const default_max_size = 20_000_000

// This is as many as an OpenType font can have.
pub const default_max_letters = 65_535

// `max_size` counts points, and bytes of names. `max_letters` counts all of a font's letters.
pub data Limits { max_size: Size = default_max_size, max_letters: Size = default_max_letters }

pub const no_limits = Limits { max_size: 1 << 56, max_letters: 1 << 56 }

pub data TooLarge {}
pub data TooManyLetters {}

// Call this before making room for that many points, or bytes of names.
pub inline fn check(size: Int, max_size: Size) {
  claim fails == (size > max_size)

  if size > max_size { fail TooLarge {} }
}

// Call this before reading any of a font's names.
pub inline fn Limits.check_letters(self, count: Size) {
  claim fails == (count > @max_letters)

  if count > @max_letters { fail TooManyLetters {} }
}
