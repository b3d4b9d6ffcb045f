// Finds the matches that ../search finds, in the same order.

import masks
import ../search { max_places_tried, seed_steps }
import ./flat { Dot, Outlines }
import ./record_writer { Run }
import ./seeds { Seed, Seeds, backward_slot, forward_slot }

// Where a seed was filed, and the place that was filed before it. Place 0 ends every chain. Two
// places with the same `lineup` have the same contours all along their chains.
data Place { contour: u32, dot: u32, earlier: u32, lineup: u32 }

// A contour, and how far the latest match around it reaches, forward and backward.
data Source { letter: u32, first: u32, size: u32, matched_to: [u32; 2] }

pub type Finder {
  outlines: read Outlines,
  seeds: [Seed],
  latest: List<u32>,
  places: List<Place>,
  sources: List<Source>,
}

pub fn Finder.new(outlines: Outlines, seeds: Seeds) -> Finder {
  var places: List<Place> = [Place { contour: u32.max_value(), dot: 0, earlier: 0, lineup: 0 }]
  var sources = List<Source>()
  places.reserve_exact(outlines.dots.size)
  sources.reserve_exact(outlines.contour_starts.size)
  Finder {
    outlines,
    seeds: seeds.of_dots,
    latest: List.filled(seeds.slot_count, 0),
    places,
    sources,
  }
}

pub fn Finder.clear(edit self) {
  @latest.fill(0)
  @places.truncate(1)
  @sources.clear()
}

// Files the next letter's seeds, apart from those inside its runs.
pub fn Finder.add(edit self, letter: u32, runs: [Run]) {
  var index = 0
  for contour in @outlines.letter_starts[letter]..@outlines.letter_starts[letter + 1] {
    (first, end) = (@outlines.contour_starts[contour], @outlines.contour_starts[contour + 1])
    @sources.push(Source { letter, first, size: end - first, matched_to: [0, 0] })
    var from = first
    while runs.get(index) is some(run) and run.contour == contour {
      @file(run.contour, from, run.start + 1)
      from = run.end
      index += 1
    }

    @file(u32(contour), from, end)
  }
}

fn Finder.file(edit self, contour: u32, from: u32, end: u32) {
  var earlier_lineup = u32.max_value(), lineup: u32 = 0
  for dot in from..end {
    slot = forward_slot(@seeds[dot])
    earlier = @latest[slot]
    if @places[earlier].contour == contour { continue }
    if @places[earlier].lineup != earlier_lineup { lineup = u32(@places.size) }
    earlier_lineup = @places[earlier].lineup
    @latest[slot] = u32(@places.size)
    @places.push(Place { contour, dot: u32(dot), earlier, lineup })
  }
}

// The last chain that was tried in one direction. Matches around all its contours reach
// `matched_to`, so until then a chain with that lineup has nothing new.
data Tried { lineup: u32 = 0, matched_to: u32 = 0 }

// Passes `found` each of the letter's matches that can't be grown any further.
pub simd fn Finder.each_match(edit self, letter: u32, found: fn(Run)) {
  for contour in @outlines.letter_starts[letter]..@outlines.letter_starts[letter + 1] {
    own = Own {
      contour: u32(contour),
      first: @outlines.contour_starts[contour],
      last: @outlines.contour_starts[contour + 1] - 1,
    }

    var forward = Tried {}, backward = Tried {}
    for at in own.first + 1..own.last {
      seed = @seeds[at]
      @try_chain(@latest[forward_slot(seed)], own, u32(at), false, edit forward, found)
      @try_chain(@latest[backward_slot(seed)], own, u32(at), true, edit backward, found)
    }
  }
}

// The contour that matches are wanted for, with its first and last dots.
data Own { contour: u32, first: u32, last: u32 }

inline fn Finder.try_chain(
  edit self,
  latest: u32,
  own: Own,
  at: u32,
  is_backward: Bool,
  edit tried: Tried,
  found: fn(Run),
) {
  if latest == 0 or (at < tried.matched_to and @places[latest].lineup == tried.lineup) { return }
  tried = Tried { lineup: @places[latest].lineup, matched_to: u32.max_value() }
  var next = latest, count = 0
  while next != 0 and count < max_places_tried {
    place = @places[next]
    edit source = @sources[place.contour]
    if at >= source.matched_to[Int(is_backward)] {
      run = grow(@outlines.dots, own, at, source, place, is_backward)
      source.matched_to[Int(is_backward)] = run.end
      if run.end - run.start >= seed_steps { found(run) }
    }

    tried.matched_to = min(tried.matched_to, source.matched_to[Int(is_backward)])
    next = place.earlier
    count += 1
  }
}

// Returns the longest run through the dot `at` and the place, up to one lap of the source.
inline fn grow(
  dots: [Dot],
  own: Own,
  at: u32,
  source: Source,
  place: Place,
  is_backward: Bool,
) -> Run {
  direction = if is_backward { -1 } else { 1 }
  shift = dots[at] -% dots[place.dot]
  ahead = Walk { shift, own_way: 1, source_way: direction }.count_around(
    dots,
    at,
    place.dot,
    source,
    min(own.last - at, source.size - 1),
  )
  limit = min(Int(at - own.first), source.size - ahead)
  var behind = Walk { shift, own_way: -1, source_way: -direction }.count_around(
    dots,
    at,
    place.dot,
    source,
    limit - 1,
  )

  // The run only leads away from its first point, so that may be of either kind.
  point = Int(place.dot - source.first)
  further = dots[source.first + source.wrapped(point - direction * (behind + 1))]
  behind += Int((dots[at - behind - 1] | 1) == ((further +% shift) | 1))
  Run {
    contour: own.contour,
    start: u32(at - behind),
    end: u32(at + ahead),
    letter: source.letter,
    source: place.contour,
    point: u32(source.wrapped(point - direction * behind)),
    is_backward,
  }
}

// Brings a point that's up to one lap outside the contour back inside, without a branch.
inline fn Source.wrapped(self, point: Int) -> Int {
  point + Int(@size) * (Int(point < 0) - Int(point >= @size))
}

// A walk along two contours in step. Each way is 1 or -1.
data Walk { shift: u32, own_way: Int, source_way: Int }

// Counts the dots after `own` that are shifted copies of those after `other`, up to the limit.
inline fn Walk.count_around(
  self,
  dots: [Dot],
  own: Int,
  other: Int,
  source: Source,
  limit: Int,
) -> Int {
  room = if @source_way > 0 {
    Int(source.first) + source.size - 1 - other
  } else {
    other - source.first
  }

  count = @count_straight(dots, own, other, min(room, limit))
  if (count < room) | (count == limit) { return count }
  count + @count_straight(
    dots,
    own + @own_way * count,
    other + @source_way * (count - source.size),
    limit - count,
  )
}

inline fn Walk.count_straight(self, dots: [Dot], own: Int, other: Int, limit: Int) -> Int {
  var count = 0
  loop {
    (own_row, other_row) = (row_after(own, @own_way, count), row_after(other, @source_way, count))
    if min(own_row, other_row) < 0 or max(own_row, other_row) + lanes > dots.size { break }
    same = @count_in_rows(dots[own_row..own_row + lanes], dots[other_row..other_row + lanes])
    count += same
    if (same < lanes) | (count >= limit) { return min(count, limit) }
  }

  // There's no room for a row at the very ends of the font.
  while count < limit
      and dots[own + @own_way * (count + 1)] == dots[other + @source_way * (count + 1)] +% @shift {
    count += 1
  }

  count
}

const lanes = 16

// Returns the lowest position among the next row of dots, after `count` steps from `start`.
inline fn row_after(start: Int, way: Int, count: Int) -> Int {
  if way > 0 { start + count + 1 } else { start - count - lanes }
}

inline fn Walk.count_in_rows(self, own: [Dot], other: [Dot]) -> Int {
  require own.size == lanes, other.size == lanes

  differing = if @own_way == @source_way {
    masks.bitmask_x16(lane => own[lane] != other[lane] +% @shift)
  } else {
    masks.bitmask_x16(lane => own[lane] != other[lanes - 1 - lane] +% @shift)
  }

  if @own_way > 0 { differing.trailing_zeros() } else { differing.leading_zeros() }
}
