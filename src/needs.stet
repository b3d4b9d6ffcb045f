// The other letters that have to be unpacked before a letter can be: its sources, their sources,
// and so on. They're counted here for one letter, and in ./need_lists for a whole font.

pub type MaxNeeds = u8

// Returns the sources and all that they need in turn, or none if that's over the limit.
pub fn gather<E>(
  sources: [Size],
  limit: MaxNeeds,
  sources_of: pure fn(Size) -> List<Size> fails E,
) -> List<Size>? {
  claim if succeeds and result is some(needs) { needs.size <= limit }

  var needs = List<Size>(), visited = 0
  for source in sources { needs.push_unique(source) }
  while visited < needs.size {
    if needs.size > limit { return none }
    for source in sources_of(needs[visited]) { needs.push_unique(source) }
    visited += 1
  }

  needs
}

test "needs are followed through other letters, and each counts once" {
  sources: List<List<Size>> = [[], [0], [0], [2, 1]]
  expect gather([3], 4, letter => sources[letter]) == [3, 2, 1, 0]
  expect gather([3], 3, letter => sources[letter]) is none
  expect gather([], 0, letter => sources[letter]) == []
}
