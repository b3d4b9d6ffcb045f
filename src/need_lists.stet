// What each letter of a font needs, as ./needs counts it. Letters are added in order, so a
// source's needs are known already, and don't have to be followed again.

pub type NeedLists {
  lists: List<u32>,  // Each earlier letter's needs and then itself, and the current one's needs.
  starts: List<Size>,
  last_needed_by: List<u32>,
}

pub fn NeedLists.new() -> NeedLists { NeedLists { lists: [], starts: [0], last_needed_by: [] } }

inline fn NeedLists.current(self) -> u32 { u32(@last_needed_by.size) }

// Returns how many letters the current one needs so far.
pub inline fn NeedLists.count(self) -> Int { @lists.size - @starts[@current()] }

// Returns what an earlier letter needs, in the font's order.
pub fn NeedLists.of_letter(self, letter: Size) -> List<u32> {
  @lists[@starts[letter]..@starts[letter + 1] - 1].sorted()
}

// Returns how many it would need with one more source.
pub inline fn NeedLists.count_with(self, source: u32) -> Int {
  var count = @count()
  if count == 0 { return @starts[source + 1] - @starts[source] }
  for letter in @lists[@starts[source]..@starts[source + 1]] {
    count += Int(@last_needed_by[letter] != @current())
  }

  count
}

pub fn NeedLists.add_source(edit self, source: u32) {
  for at in @starts[source]..@starts[source + 1] {
    letter = @lists[at]
    if @last_needed_by[letter] != @current() {
      @last_needed_by[letter] = @current()
      @lists.push(letter)
    }
  }
}

pub fn NeedLists.drop_sources(edit self) {
  for letter in @lists[@starts[@current()]..] { @last_needed_by[letter] = letter }
  @lists.truncate(@starts[@current()])
}

pub fn NeedLists.end_letter(edit self) {
  @lists.push(@current())
  @starts.push(@lists.size)
  @last_needed_by.push(@current())
}

test "needs are followed through other letters, and each counts once" {
  var needs = NeedLists.new()
  earlier: List<List<u32>> = [[], [0], [0], [2, 1]]
  for sources in earlier {
    for source in sources { needs.add_source(source) }
    needs.end_letter()
  }

  needs.add_source(1)
  expect needs.count() == 2 and needs.count_with(0) == 2 and needs.count_with(3) == 4

  needs.drop_sources()
  expect needs.count() == 0 and needs.count_with(2) == 2
}
