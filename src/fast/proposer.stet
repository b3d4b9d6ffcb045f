// Proposes the runs that ../planner proposes. That weighs every source again each time it chooses
// one. This keeps a bound on what each could still gain, and only weighs those that could win.

import ../needs { MaxNeeds }
import ../planner { min_need_cost, typical_link_cost, typical_point_cost, typical_source_cost }
import ./coverage { Coverage }
import ./flat { Outlines }
import ./need_lists { NeedLists }
import ./prices { Prices }
import ./record_writer { Run }

// `earlier` is the match before it from the same letter. A letter's first match names itself.
data Match { run: Run, gain: Int, earlier: u32 }

// The matches from one letter.
data Offer {
  letter: u32,
  latest: u32,
  bound: Int,  // They can't gain more than this, now or once more steps are covered.
  rank: u32,   // A tie goes to the offer for which this match comes first.
  is_ranked: Bool = true,
}

data Bid { offer: u32, net_gain: Int }

// Only `offer_of` outlasts a letter. The other lists are kept to be used again.
pub type Proposer {
  outlines: read Outlines,
  max_needs: MaxNeeds,
  offer_of: List<u32>,  // By letter. An entry counts if that offer is the letter's.
  matches: List<Match> = [],
  offers: List<Offer> = [],
  hopeful: List<u32> = [],  // The offers whose bounds would pay for a source.
  chosen: List<u32> = [],
  unranked_count: Size = 0,  // How many of the chosen have given up their ranks.
  coverage: Coverage = Coverage {},
  queue: List<u32> = [],   // The matches that `cover` works on.
  parts: List<Part> = [],  // What it gave them.
}

data Part { found: u32, start: u32, end: u32 }

pub fn Proposer.new(outlines: Outlines, max_needs: MaxNeeds) -> Proposer {
  Proposer { outlines, max_needs, offer_of: List.filled(outlines.letter_count(), 0) }
}

pub inline fn Proposer.consider(edit self, run: Run, prices: Prices) {
  gain = prices.saving(run.start, run.end) - typical_link_cost
  if gain <= 0 { return }

  index = u32(@matches.size)
  if edit @offers.get(@offer_of[run.letter]) is some(offer) and offer.letter == run.letter {
    if gain > @matches[offer.rank].gain { offer.rank = index }
    offer.bound += gain
    @matches.push(Match { run, gain, earlier: replace(edit offer.latest, index) })
  } else {
    @offer_of[run.letter] = u32(@offers.size)
    @offers.push(Offer { letter: run.letter, latest: index, bound: gain, rank: index })
    @matches.push(Match { run, gain, earlier: index })
  }
}

// Sets `runs` from the matches that were considered since the last call. `needs` is left as it was.
pub fn Proposer.propose(
  edit self,
  prices: Prices,
  edit needs: NeedLists,
  points_lent: Int,
  edit runs: List<Run>,
) {
  @choose_sources(prices, edit needs, points_lent)
  needs.drop_sources()

  @coverage.reset(prices.first_dot, prices.dot_count)
  @queue.clear()
  for offer in @chosen {
    each_in_offer(@matches, @offers[offer], found => @queue.push(found))
  }

  _ = @cover(prices)
  @parts.sort_by(part => part.start)

  runs.clear()
  for part in @parts {
    whole = @matches[part.found].run
    steps = Int(part.start - whole.start) * if whole.is_backward { -1 } else { 1 }
    point = flat.wrapped(whole.point + steps, @outlines.contour(whole.source).size)
    runs.push(Run { ..whole, start: part.start, end: part.end, point: u32(point) })
  }

  @matches.clear()
  @offers.clear()
  @chosen.clear()
  @unranked_count = 0
}

inline fn each_in_offer(matches: [Match], offer: Offer, visit: fn(u32)) {
  var found = offer.latest
  loop {
    visit(found)
    if matches[found].earlier == found { return }
    found = matches[found].earlier
  }
}

// Keeps adding the source that gains the most on the steps that are left, within the limit on
// needs.
fn Proposer.choose_sources(edit self, prices: Prices, edit needs: NeedLists, points_lent: Int) {
  @coverage.reset(prices.first_dot, prices.dot_count)
  @hopeful.clear()
  for offer in 0..@offers.size { @hopeful.push(u32(offer)) }
  loop {
    @sift_hopeful()
    best = @best_bid(prices, needs, points_lent) else return
    @chosen.push(best.offer)
    needs.add_source(@offers[best.offer].letter)
    _ = @queue_offer(best.offer, prices)
    _ = @cover(prices)
    @offers[best.offer].bound = 0
  }
}

// Drops the offers that can't pay, and puts the one with the highest bound first.
fn Proposer.sift_hopeful(edit self) {
  var kept: Size = 0, leader: Size = 0, highest = typical_source_cost
  for index in 0..@hopeful.size {
    offer = @hopeful[index]
    bound = @offers[offer].bound
    if bound > highest { (leader, highest) = (kept, bound) }
    @hopeful[kept] = offer
    kept += Int(bound > typical_source_cost)
  }

  @hopeful.truncate(kept)
  if kept > 0 { @hopeful.swap(0, leader) }
}

fn Proposer.best_bid(edit self, prices: Prices, needs: NeedLists, points_lent: Int) -> Bid? {
  var best: Bid? = none, gain_to_match = 1
  crowding = @crowding_cost(needs.count(), points_lent)
  for index in 0..@hopeful.size {
    offer = @hopeful[index]
    if @offers[offer].bound - typical_source_cost < gain_to_match { continue }
    bound = @queue_offer(offer, prices)
    @offers[offer].bound = bound
    if bound - typical_source_cost < gain_to_match { continue }

    need_count = needs.count_with(@offers[offer].letter)
    if need_count > @max_needs {
      @offers[offer].bound = 0
      continue
    }

    cost = typical_source_cost + @crowding_cost(need_count, points_lent) - crowding
    if bound - cost < gain_to_match { continue }
    net_gain = if @queue.size == 1 { bound - cost } else { @try_cover(prices) - cost }
    if net_gain < gain_to_match { continue }
    if best is some(bid) and bid.net_gain == net_gain and not @wins_tie(offer, bid.offer) {
      continue
    }

    (best, gain_to_match) = (Bid { offer, net_gain }, net_gain)
  }

  best
}

inline fn Proposer.crowding_cost(self, need_count: Int, points_lent: Int) -> Int {
  at_risk =
    points_lent * typical_point_cost * need_count * need_count / (Int(@max_needs) * @max_needs)
  at_risk + need_count * min_need_cost
}

// The plain planner lists offers by their best matches, and moves the last into the place of one
// that it chooses. Those moves are only made here when a tie depends on them.
fn Proposer.wins_tie(edit self, offer: u32, other: u32) -> Bool {
  for taken in @chosen[@unranked_count..] {
    var last = Int(taken)
    for index, listed in @offers {
      if listed.is_ranked & comes_first(@matches, @offers[last].rank, listed.rank) { last = index }
    }

    @offers[last].rank = @offers[taken].rank
    @offers[taken].is_ranked = false
  }

  @unranked_count = @chosen.size
  comes_first(@matches, @offers[offer].rank, @offers[other].rank)
}

// Matches go by their gains, and then in the order that they were found.
inline fn comes_first(matches: [Match], one: u32, other: u32) -> Bool {
  matches[one].gain + Int(one < other) > matches[other].gain
}

// Queues the offer's matches that could still gain, and returns what they would if none overlapped.
inline fn Proposer.queue_offer(edit self, offer: u32, prices: Prices) -> Int {
  var bound = 0
  @queue.clear()
  each_in_offer(@matches, @offers[offer], found => {
    before = bound
    var at = @matches[found].run.start
    while @coverage.first_free(at, @matches[found].run.end) is some((start, end)) {
      bound += max(prices.saving(start, end) - typical_link_cost, 0)
      if end == @matches[found].run.end { break }
      at = end
    }

    if bound > before { @queue.push(found) }
  })

  bound
}

// Gives each queued match in turn the parts of it that are still free and seem to pay, and returns
// their gain.
fn Proposer.cover(edit self, prices: Prices) -> Int {
  var total = 0
  @queue.sort_with((one, other) => comes_first(@matches, one, other))
  @parts.clear()
  for found in @queue {
    var at = @matches[found].run.start
    while @coverage.first_free(at, @matches[found].run.end) is some((start, end)) {
      gain = prices.saving(start, end) - typical_link_cost
      if gain > 0 {
        @coverage.flip(start, end)
        @parts.push(Part { found, start, end })
        total += gain
      }

      at = end
    }
  }

  total
}

// Returns what `cover` would gain, and leaves the coverage as it was.
fn Proposer.try_cover(edit self, prices: Prices) -> Int {
  gain = @cover(prices)
  for part in @parts { @coverage.flip(part.start, part.end) }
  gain
}
