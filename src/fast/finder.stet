// Finds the matches that ../search finds, in the same order.

import ../search { max_places_tried, seed_steps, steps_per_skip }
import ./flat { Outlines }
import ./growth { Loop }
import ./record_writer { Run }
import ./seeds { Seed, Seeds, backward_slot, forward_slot, lone_seed }

// A run that a letter could share, from the dot `start` to the dot `end`. Within a lap, a dot's
// counterpart in the source is at `anchor + dot`, or going backward at `anchor - dot`.
pub data Match { start: u32, end: u32, letter: u32, source: u32, anchor: i32, is_backward: Bool }

// Returns part of the match, which is in that contour.
pub fn Match.run(self, outlines: Outlines, contour: u32, start: u32, end: u32) -> Run {
  first = outlines.contour_starts[@source]
  source = Loop { first, size: outlines.contour_starts[@source + 1] - first }
  point = source.point_at(if @is_backward { Int(@anchor) - start } else { Int(@anchor) + start })
  Run { contour, start, end, letter: @letter, source: @source, point, is_backward: @is_backward }
}

// Where a seed was filed, and the place that was filed before it. Place 0 ends every chain.
data Place { contour: u32, dot: u32, earlier: u32 }

// A seed's places. Two chains with the same `lineup` have the same contours all the way along.
data Chain { latest: u32 = 0, lineup: u32 = 0 }

// A contour, and how far seeds are skipped after the latest match around it, forward and backward.
// These are never cleared, so they mustn't reach into the next contour.
data Source { letter: u32, dots: Loop, forward_to: u32 = 0, backward_to: u32 = 0 }

pub type Finder {
  outlines: read Outlines,
  seeds: [Seed],
  chains: List<Chain>,
  places: List<Place>,
  sources: List<Source>,
  changes: List<u32> = [],  // These two are scratch space for `find`.
  frontier: List<u32> = [],
}

pub fn Finder.new(outlines: Outlines, seeds: Seeds) -> Finder {
  var sources = List<Source>()
  sources.reserve_exact(outlines.contour_starts.size)
  Finder {
    outlines,
    seeds: seeds.of_dots,
    chains: List.filled(seeds.slot_count, Chain {}),
    places: [Place { contour: 0, dot: 0, earlier: 0 }],
    sources,
  }
}

pub fn Finder.clear(edit self) {
  @chains.fill(Chain {})
  @places.truncate(1)
  @sources.clear()
}

// Files the next letter's seeds, apart from those inside its runs.
pub fn Finder.add(edit self, letter: u32, runs: [Run]) {
  var index = 0
  for contour in @outlines.letter_starts[letter]..@outlines.letter_starts[letter + 1] {
    (first, end) = (@outlines.contour_starts[contour], @outlines.contour_starts[contour + 1])
    @sources.push(Source { letter, dots: Loop { first, size: end - first } })
    first_place = u32(@places.size)
    var from = first
    while runs.get(index) is some(run) and run.contour == contour {
      @file(run.contour, first_place, from, run.start + 1)
      from = run.end
      index += 1
    }

    @file(u32(contour), first_place, from, end)
  }
}

// A contour files each seed once. Its places begin at `first_place`.
inline fn Finder.file(edit self, contour: u32, first_place: u32, from: u32, end: u32) {
  var earlier_lineup = u32.max_value(), lineup: u32 = 0
  for dot in from..end {
    if @seeds[dot] == lone_seed { continue }
    edit chain = @chains[forward_slot(@seeds[dot])]
    if chain.latest >= first_place { continue }
    if chain.lineup != earlier_lineup {
      (earlier_lineup, lineup) = (chain.lineup, u32(@places.size))
    }

    @places.push(Place { contour, dot: u32(dot), earlier: chain.latest })
    chain = Chain { latest: u32(@places.size - 1), lineup }
  }
}

// The last chain that was tried in one direction. Matches around all its contours reach
// `matched_to`, so until then a chain with that lineup has nothing new.
data Tried { lineup: u32 = 0, matched_to: u32 = u32.max_value() }

// Sets `found` to the letter's matches that can't be grown any further.
pub simd fn Finder.find(edit self, letter: u32, edit found: List<Match>) {
  bounds = @outlines.bounds(letter)
  (first, end) = (bounds[0], bounds[bounds.size - 1])
  flat.prefetch_after(@seeds, first, end)
  flat.prefetch_after(@outlines.dots, first, end)
  @changes.grow_to(end - first + 1, 0)
  change_count = list_changes(@seeds[first..end], first, @chains, edit @changes)
  @prefetch(change_count)

  found.clear()
  var change: Size = 0
  for contour in @outlines.letter_starts[letter]..@outlines.letter_starts[letter + 1] {
    (start, last) = (@outlines.contour_starts[contour], @outlines.contour_starts[contour + 1] - 1)
    own = Loop { first: start, size: last + 1 - start }
    var forward = Tried {}, backward = Tried {}, at = start + 1
    while at < last {
      seed = @seeds[at]
      @try_chain(@chains[forward_slot(seed)], own, at, false, edit forward, edit found)
      @try_chain(@chains[backward_slot(seed)], own, at, true, edit backward, edit found)
      while @changes[change] <= at { change += 1 }
      at = max(min(min(forward.matched_to, backward.matched_to), @changes[change]), at + 1)
    }
  }
}

// Lists the dots whose chains have other lineups than the dot before, and then the end. The seeds
// are those from the dot `first` on. Returns how many dots it listed.
fn list_changes(seeds: [Seed], first: u32, chains: [Chain], edit changes: [u32]) -> Size {
  var count = 0, previous: u64 = 0
  for index, seed in seeds {
    lineups = (u64(chains[forward_slot(seed)].lineup) << 32) | chains[backward_slot(seed)].lineup
    changes[count] = u32(first + index)
    count += Int(lineups != previous)
    previous = lineups
  }

  changes[count] = u32(first + seeds.size)
  count
}

// Places lie all over memory. Following every chain at once lets their cache misses overlap.
fn Finder.prefetch(edit self, change_count: Size) {
  @frontier.grow_to(2 * change_count, 0)
  edit frontier = @frontier[..2 * change_count]
  var count = 0
  for dot in @changes[..change_count] {
    for slot in [forward_slot(@seeds[dot]), backward_slot(@seeds[dot])] {
      frontier[count] = @chains[slot].latest
      count += Int(@chains[slot].latest != 0)
    }
  }

  for _ in 0..max_places_tried {
    for index in 0..replace(edit count, 0) {
      place = @places[frontier[index]]
      @sources.prefetch(place.contour)
      @outlines.dots.prefetch(Int(place.dot) - 7)
      @outlines.dots.prefetch(Int(place.dot) + 9)
      frontier[count] = place.earlier
      count += Int(place.earlier != 0)
    }
  }
}

inline fn Finder.try_chain(
  edit self,
  chain: Chain,
  own: Loop,
  at: u32,
  is_backward: Bool,
  edit tried: Tried,
  edit found: List<Match>,
) {
  if (at < tried.matched_to) & (chain.lineup == tried.lineup) { return }
  tried = Tried { lineup: chain.lineup }
  var next = chain.latest, count = 0
  while next != 0 and count < max_places_tried {
    place = @places[next]
    edit source = @sources[place.contour]
    edit matched_to = if is_backward { source.backward_to } else { source.forward_to }
    if at >= matched_to {
      (behind, ahead) = growth.grow(@outlines.dots, own, at, source.dots, place.dot, is_backward)
      matched_to = u32(min(at + max(ahead, behind / steps_per_skip), Int(own.first) + own.size))
      if behind + ahead >= seed_steps {
        anchor = if is_backward { Int(place.dot) + at } else { Int(place.dot) - at }
        found.push(Match {
          start: u32(at - behind),
          end: u32(at + ahead),
          letter: source.letter,
          source: place.contour,
          anchor: i32(anchor),
          is_backward,
        })
      }
    }

    tried.matched_to = min(tried.matched_to, matched_to)
    next = place.earlier
    count += 1
  }
}
