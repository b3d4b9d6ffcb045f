// Proposes the runs that ../planner proposes. That weighs every source again each time it chooses
// one. This keeps a bound on what each could still gain, and only weighs those that could win.

import ../need_lists { NeedLists }
import ../needs { MaxNeeds }
import ../planner { min_need_cost, typical_link_cost, typical_point_cost, typical_source_cost }
import ./coverage { Coverage }
import ./finder { Match }
import ./flat { Outlines }
import ./prices { Prices }
import ./record_writer { Run }
import ./spelling { Cost }

// A match that seems to pay. `low` and `high` are the letter's costs up to its ends.
data Priced {
  found: u32,
  offer: u32,
  earlier: u32,  // The one before it in that offer. The first names itself.
  low: Cost,
  high: Cost,
  bound: Cost,  // It can't gain more than this on the steps that are left.
}

// The matches from one letter.
data Offer {
  letter: u32,
  latest: u32,
  bound: Int,  // They can't gain more than this. It's 0 or less once the offer is out.
  rank: u32,   // A tie goes to the offer for which this match comes first.
  is_ranked: Bool = true,
}

data Bid { offer: u32, net_gain: Int }

// Only `offer_of` outlasts a letter. The other lists are kept to be used again.
pub type Proposer {
  outlines: read Outlines,
  max_needs: MaxNeeds,
  offer_of: List<u32>,  // By letter. An entry counts if that offer is the letter's.
  priced: List<Priced> = [],
  offers: List<Offer> = [],
  hopeful: List<u32> = [],  // The offers whose bounds would pay for a source.
  chosen: List<u32> = [],
  unranked_count: Size = 0,  // How many of the chosen have given up their ranks.
  coverage: Coverage = Coverage {},
  queue: List<u32> = [],   // The matches that `cover` works on.
  parts: List<Part> = [],  // What it gave them.
}

data Part { found: u32, start: u32, end: u32 }

pub fn Proposer.new(outlines: Outlines, max_needs: MaxNeeds) -> Proposer {
  Proposer { outlines, max_needs, offer_of: List.filled(outlines.letter_count(), 0) }
}

// Sets `runs` to parts of the matches. `needs` is left as it was.
pub fn Proposer.propose(
  edit self,
  matches: [Match],
  prices: Prices,
  edit needs: NeedLists,
  points_lent: Int,
  edit runs: List<Run>,
) {
  runs.clear()
  @gather_offers(matches, prices)
  @choose_sources(matches, prices, edit needs, points_lent)
  if @chosen.is_empty() { return }
  needs.drop_sources()

  @coverage.reset(prices.first_dot, prices.dot_count())
  @queue.clear()
  for index in 0..@chosen.size { @add_to_queue(@chosen[index], -1) }
  _ = @cover(matches, prices)
  @parts.sort_by(part => part.start)

  var contour = @outlines.letter_starts[prices.letter]
  for part in @parts {
    while part.start >= @outlines.contour_starts[contour + 1] { contour += 1 }
    runs.push(matches[part.found].run(@outlines, contour, part.start, part.end))
  }
}

fn Proposer.gather_offers(edit self, matches: [Match], prices: Prices) {
  @priced.clear()
  @offers.clear()
  for found, whole in matches {
    (low, high) = (prices.cost_to(whole.start), prices.cost_to(whole.end))
    gain = high - low - typical_link_cost
    if gain <= 0 { continue }

    index = u32(@priced.size)
    var earlier = index
    edit position = @offer_of[whole.letter]
    if edit @offers.get(position) is some(offer) and offer.letter == whole.letter {
      if gain > @priced[offer.rank].bound { offer.rank = index }
      offer.bound += gain
      earlier = replace(edit offer.latest, index)
    } else {
      position = u32(@offers.size)
      @offers.push(Offer { letter: whole.letter, latest: index, bound: gain, rank: index })
    }

    @priced.push(Priced { found: u32(found), offer: position, earlier, low, high, bound: gain })
  }
}

// Keeps adding the source that gains the most on the steps that are left, within the limit on
// needs.
fn Proposer.choose_sources(
  edit self,
  matches: [Match],
  prices: Prices,
  edit needs: NeedLists,
  points_lent: Int,
) {
  @coverage.reset(prices.first_dot, prices.dot_count())
  @chosen.clear()
  @unranked_count = 0
  @hopeful.clear()
  for offer in 0..u32(@offers.size) { @hopeful.push(u32(offer)) }
  loop {
    @sift_hopeful()
    best = @best_bid(matches, prices, needs, points_lent) else return
    @chosen.push(best.offer)
    needs.add_source(@offers[best.offer].letter)
    _ = @cover_offer(best.offer, matches, prices)
    @offers[best.offer].bound = 0
    for part in @parts.first_items(max_parts_deducted) {
      deduct(prices.cost_to(part.start), prices.cost_to(part.end), edit @priced, edit @offers)
    }
  }
}

// Deducting each of a source's parts could take quadratic time. Leaving some out only loosens
// bounds.
const max_parts_deducted = 8

// Lowers the bounds of the matches that overlap a covered part.
fn deduct(low: Cost, high: Cost, edit priced: [Priced], edit offers: [Offer]) {
  for edit one in priced {
    if one.high <= low or one.low >= high { continue }
    loss = min(min(one.high, high) - max(one.low, low), one.bound)
    one.bound -= loss
    offers[one.offer].bound -= loss
  }
}

// Drops the offers that can't pay, and puts the one with the highest bound first.
fn Proposer.sift_hopeful(edit self) {
  var kept: Size = 0, leader: Size = 0, highest = typical_source_cost
  for index in 0..@hopeful.size {
    offer = @hopeful[index]
    bound = @offers[offer].bound
    leader = max(leader, kept * Int(bound > highest))
    highest = max(highest, bound)
    @hopeful[kept] = offer
    kept += Int(bound > typical_source_cost)
  }

  @hopeful.truncate(kept)
  if kept > 0 { @hopeful.swap(0, leader) }
}

fn Proposer.best_bid(
  edit self,
  matches: [Match],
  prices: Prices,
  needs: NeedLists,
  points_lent: Int,
) -> Bid? {
  var best: Bid? = none, gain_to_match = 1
  crowding = @crowding_cost(needs.count(), points_lent)
  for index in 0..@hopeful.size {
    offer = @hopeful[index]
    bound = @offers[offer].bound
    if bound - typical_source_cost < gain_to_match { continue }

    need_count = needs.count_with(@offers[offer].letter)
    if need_count > @max_needs {
      @offers[offer].bound = 0
      continue
    }

    cost = typical_source_cost + @crowding_cost(need_count, points_lent) - crowding
    if bound - cost < gain_to_match { continue }
    if bound - cost == gain_to_match and not @wins_tie(offer, best) { continue }
    net_gain = @try_cover(offer, matches, prices) - cost
    if net_gain < gain_to_match or (net_gain == gain_to_match and not @wins_tie(offer, best)) {
      continue
    }

    (best, gain_to_match) = (Bid { offer, net_gain }, net_gain)
  }

  best
}

inline fn Proposer.crowding_cost(self, need_count: Int, points_lent: Int) -> Int {
  at_risk =
    points_lent * typical_point_cost * need_count * need_count / (Int(@max_needs) * @max_needs)
  at_risk + need_count * min_need_cost
}

// The plain planner lists offers by their best matches, and moves the last into the place of one
// that it chooses. Those moves are only made here when a tie depends on them.
fn Proposer.wins_tie(edit self, offer: u32, best: Bid?) -> Bool {
  other = best?.offer else return true
  for taken in @chosen[@unranked_count..] {
    var last = Int(taken)
    for index, listed in @offers {
      if listed.is_ranked & comes_first(@priced, @offers[last].rank, listed.rank) { last = index }
    }

    @offers[last].rank = @offers[taken].rank
    @offers[taken].is_ranked = false
  }

  @unranked_count = @chosen.size
  comes_first(@priced, @offers[offer].rank, @offers[other].rank)
}

// Matches go by their gains, and then in the order that they were found.
inline fn comes_first(priced: [Priced], one: u32, other: u32) -> Bool {
  priced[one].saving() + Int(one < other) > priced[other].saving()
}

inline fn Priced.saving(self) -> Int { @high - @low }

// Queues the offer's matches whose bounds are over `floor`.
inline fn Proposer.add_to_queue(edit self, offer: u32, floor: Int) {
  var index = @offers[offer].latest
  loop {
    if @priced[index].bound > floor { @queue.push(index) }
    if @priced[index].earlier == index { return }
    index = @priced[index].earlier
  }
}

// Gives each queued match in turn the parts of it that are still free and seem to pay, and returns
// their gain.
fn Proposer.cover(edit self, matches: [Match], prices: Prices) -> Int {
  var total = 0
  if @queue.size > 1 {
    @queue.sort_with((one, other) => comes_first(@priced, one, other))
  }

  @parts.clear()
  for index in @queue {
    found = @priced[index].found
    var at = matches[found].start
    while @coverage.first_free(at, matches[found].end) is some((start, end)) {
      gain = prices.saving(start, end) - typical_link_cost
      if gain > 0 {
        @coverage.flip(start, end)
        @parts.push(Part { found, start, end })
        total += gain
      }

      if end == matches[found].end { break }
      at = end
    }
  }

  total
}

fn Proposer.cover_offer(edit self, offer: u32, matches: [Match], prices: Prices) -> Int {
  @queue.clear()
  @add_to_queue(offer, 0)
  @cover(matches, prices)
}

// Returns what `cover_offer` would gain, and leaves the coverage as it was.
fn Proposer.try_cover(edit self, offer: u32, matches: [Match], prices: Prices) -> Int {
  gain = @cover_offer(offer, matches, prices)
  for part in @parts { @coverage.flip(part.start, part.end) }
  gain
}
