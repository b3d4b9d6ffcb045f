// Unpacks every letter of a font, or one letter from just the records that it needs.

import ../need_lists { NeedLists }
import ../needs { MaxNeeds }
import ../size_limit
import ./drawing { Drawing }
import ./flat { Unusual }
import ./head { Head }
import ./record_reader { read_contours, read_sources }

// All that it takes to read a font's records.
pub data Directory { head: Head, max_needs: MaxNeeds, max_size: Size }

pub fn Directory.letter_count(self) -> Int { @head.record_starts.size - 1 }

// Returns where a letter's record starts and ends among the records.
pub inline fn Directory.place_of(self, letter: Size) -> (u32, u32) {
  (@head.record_starts[letter], @head.record_starts[letter + 1])
}

pub fn Directory.all_letters(self, records: [u8]) -> List<Drawing> {
  claim if succeeds { result.sum(drawing => drawing.dots.size) <= @max_size }
  claim if succeeds { @is_whole(records, result) }

  var drawings = List<Drawing>(), size = 0, needs = NeedLists.new()
  drawings.reserve_exact(@letter_count())
  for letter in 0..@letter_count() {
    invariant size == drawings.sum(drawing => drawing.dots.size) and size <= @max_size
    invariant drawings.size == letter
      and every at in 0..letter { @next_letter(records, drawings[..at]) == drawings[at] }

    (start, end) = @place_of(letter)
    (sources, rest) = read_sources(records[start..end], @head.model, letter, @max_needs)
    for source in sources { needs.add_source(source) }
    if needs.count() > @max_needs { fail Unusual {} }
    needs.end_letter()

    drawing = read_contours(rest, @head.model, pick(drawings, sources), @max_size)
    prove @next_letter(records, drawings) == drawing
    size += drawing.dots.size
    size_limit.check(size, @max_size)
    drawings.push(drawing)
  }

  drawings
}

// Whether each drawing is what its record makes of those before it.
pub spec fn Directory.is_whole(self, records: [u8], drawings: [Drawing]) -> Bool {
  drawings.size == max(@letter_count(), 0)
    and every at in 0..drawings.size { @next_letter(records, drawings[..at]) == drawings[at] }
}

// To a proof, this is also none if the code wouldn't return.
fn Directory.next_letter(self, records: [u8], earlier: [Drawing]) -> Drawing? {
  (start, end) = @place_of(earlier.size)
  (sources, rest) = read_sources(
    records[start..end],
    @head.model,
    earlier.size,
    @max_needs,
  ) catch _ {
    return none
  }

  read_contours(rest, @head.model, pick(earlier, sources), @max_size) catch _ { none }
}

pub data Record { letter: u32, bytes: List<u8> }

// Whether each of those that were fetched is that letter's record.
pub spec fn Directory.are_records(self, fetched: [Record], records: [u8]) -> Bool {
  every record in fetched {
    record.letter < @head.record_starts.size - 1
      and @head.record_starts[record.letter]
        <= @head.record_starts[record.letter + 1]
        <= records.size
      and record.bytes
        == records[@head.record_starts[record.letter]..@head.record_starts[record.letter + 1]]
  }
}

// `fetched` has the records of the letter and of all that it needs, in the font's order.
pub fn Directory.one_letter(self, letter: u32, fetched: [Record]) -> Drawing {
  claim read_contours.calls.size <= fetched.size
  claim if succeeds { result.dots.size <= @max_size }
  claim every records: List<u8> {
    if succeeds and @are_records(fetched, records) and @all_letters(records) returns whole {
      letter < whole.size and result == whole[letter]
    }
  }

  var drawings = List<Drawing>(), size = 0
  for count, record in fetched {
    // Each drawing so far is the whole font's, so the next record gets the same sources.
    invariant drawings.size == count and every records: List<u8> {
      if @are_records(fetched, records) and @all_letters(records) returns whole {
        every at in 0..count { drawings[at] == whole[fetched[at].letter] }
      }
    }

    (sources, rest) = read_sources(record.bytes, @head.model, record.letter, @max_needs)
    picked = pick(drawings, sources.map(source => position_of(source, fetched)))
    drawing = read_contours(rest, @head.model, picked, @max_size)
    prove every records: List<u8> {
      if @are_records(fetched, records) and @all_letters(records) returns whole {
        drawing == whole[record.letter]
      }
    } by {
      if @all_letters(records) returns whole {
        prove @next_letter(records, whole[..record.letter]) == whole[record.letter]
        prove picked == pick(whole[..record.letter], sources)
      }
    }

    size += drawing.dots.size
    size_limit.check(size, @max_size)
    drawings.push(drawing)
  }

  drawings.swap_remove(position_of(letter, fetched))
}

fn position_of(letter: u32, fetched: [Record]) -> u32 {
  claim result < fetched.size and fetched[result].letter == letter

  u32(fetched.find_where(record => record.letter == letter) else panic("its record was fetched"))
}

fn pick(drawings: [Drawing], positions: [u32]) -> List<read Drawing> {
  claim result.size == positions.size and every at, position in positions {
    position < drawings.size and result[at] == drawings[position]
  }

  var picked = List<read Drawing>()
  picked.reserve_exact(positions.size)
  for position in positions { picked.push(drawings[position]) }
  picked
}
