// Which of a letter's steps are in a run. A step is known by the dot that it starts from.

pub data Coverage { first_dot: u32 = 0, words: List<u64> = [] }

pub fn Coverage.reset(edit self, first_dot: u32, dot_count: Size) {
  @first_dot = first_dot
  @words.clear()
  for _ in 0..=dot_count / 64 { @words.push(0) }
}

// Covers steps that are all free, or frees steps that are all covered.
pub inline fn Coverage.flip(edit self, start: u32, end: u32) {
  (low, high) = (start - @first_dot, end - @first_dot)
  @words[low / 64] ^= (u64(1) << (low % 64)) - 1
  for index in low / 64..high / 64 { @words[index] = ~@words[index] }
  @words[high / 64] ^= (u64(1) << (high % 64)) - 1
}

// Returns the start and end of the first stretch of free steps in the range.
pub inline fn Coverage.first_free(self, start: u32, end: u32) -> (u32, u32)? {
  from = @find(start, end, u64.max_value())
  if from == end { none } else { (from, @find(from, end, 0)) }
}

// Returns the first step whose bit differs from those of `skipped`, or else `end`.
inline fn Coverage.find(self, start: u32, end: u32, skipped: u64) -> u32 {
  (low, high) = (start - @first_dot, end - @first_dot)
  var index = low / 64, word = (@words[index] ^ skipped) & (u64.max_value() <<% (low % 64))
  while (word == 0) & (index < high / 64) {
    index += 1
    word = @words[index] ^ skipped
  }

  min(@first_dot + 64 * index + u32(word.trailing_zeros()), end)
}

test "free stretches are found across words" {
  var coverage = Coverage {}
  coverage.reset(1000, 300)
  coverage.flip(1010, 1192)
  expect coverage.first_free(1005, 1299) == (1005, 1010)
  expect coverage.first_free(1010, 1299) == (1192, 1299)
  expect coverage.first_free(1010, 1192) is none

  coverage.flip(1064, 1128)
  expect coverage.first_free(1010, 1299) == (1064, 1128)
}
