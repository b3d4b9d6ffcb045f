// Chooses the runs that each letter shares. It proposes them by estimates, and ./savings has the
// last word, by exact prices.

import ./model { Model }
import ./needs { MaxNeeds }
import ./odds { bit }
import ./outline { Contour, Letter }
import ./runs { Plan, Run }
import ./savings { Prices, is_paying }
import ./search { Index, Match }

// These were tuned on three real fonts and a made-up script font.
pub const typical_link_cost = 14 * bit
pub const typical_source_cost = 10 * bit
pub const typical_point_cost = 12 * bit
pub const min_need_cost = 2 * bit

// Returns a plan for each letter. `draft` is an earlier attempt, which shows what letters are in
// demand as sources.
pub fn plan_font(
  letters: [Letter],
  model: Model,
  max_needs: MaxNeeds,
  draft: [Plan],
) -> List<Plan> {
  claim every index, plan in result { is_paying(model, letters, index, plan) }

  lent = points_lent(draft)
  var plans = List<Plan>(), earlier_sources = List<List<Size>>(), seeds = Index.new()
  for index in 0..letters.size {
    invariant plans.size == index
      and every at in 0..index { is_paying(model, letters, at, plans[at]) }

    prices = Prices.new(model, letters, index)
    planner = Planner {
      letters,
      index,
      prices,
      earlier_sources,
      max_needs,
      points_lent: lent[index],
    }

    var plan = planner.propose(seeds.matches(letters, index))
    prices.drop_unprofitable(edit plan)

    seeds.add(letters, index, plan)
    earlier_sources.push(runs.sources_of(plan))
    plans.push(plan)
  }

  plans
}

// Returns how many points other letters take from each letter.
fn points_lent(plans: [Plan]) -> List<Int> {
  var lent = List.filled(plans.size, 0)
  for plan in plans {
    for shared in plan {
      for run in shared { lent[run.trace.letter] += run.size }
    }
  }

  lent
}

// What's known when one letter is planned.
type Planner {
  letters: [Letter],
  index: Size,
  prices: read Prices,
  earlier_sources: [List<Size>],
  max_needs: MaxNeeds,
  points_lent: Int,
}

// For each contour, which of its steps are in a run.
type Coverage = List<List<Bool>>

fn Planner.nothing_covered(self) -> Coverage {
  @letters[@index].contours.map(contour => List.filled(contour.size - 1, false))
}

fn Planner.gain(self, found: Match) -> Int {
  @prices.saving(found.contour, found.run) - typical_link_cost
}

fn Planner.propose(self, take matches: List<Match>) -> Plan {
  matches.retain(found => @gain(found) > 0)
  matches.sort_by(found => -@gain(found))
  sources = @choose_sources(matches)
  matches.retain(found => sources.has(found.run.trace.letter))

  var plan = runs.nothing_shared(@letters[@index].contours), coverage = @nothing_covered()
  for found in @cover(matches, edit coverage) { plan[found.contour].push(found.run) }
  for edit shared in plan { shared.sort_by(run => run.start) }
  plan
}

// Keeps adding the source that gains the most on the steps that are left, within the limit on
// needs.
fn Planner.choose_sources(self, matches: [Match]) -> List<Size> {
  var offers = matches.group_by(found => found.run.trace.letter)
  var sources = List<Size>(), need_count = 0, coverage = @nothing_covered()
  loop {
    var best: Bid? = none
    for source, offer in offers {
      gain_to_beat = best?.net_gain else 0
      gain = @try_cover(offer, edit coverage) - typical_source_cost
      if gain <= gain_to_beat { continue }

      count = @need_count(sources[..] + [source]) else continue
      net_gain = gain - (@crowding_cost(count) - @crowding_cost(need_count))
      if net_gain > gain_to_beat { best = Bid { source, net_gain, need_count: count } }
    }

    chosen = best else return sources
    sources.push(chosen.source)
    need_count = chosen.need_count
    offer = offers.swap_remove(chosen.source) else panic("the bid came from an offer")
    _ = @cover(offer, edit coverage)
  }
}

data Bid { source: Size, net_gain: Int, need_count: Size }

// Returns how many letters this one would need with these sources, or none if that's too many.
fn Planner.need_count(self, sources: [Size]) -> Size? {
  needs.gather(sources, @max_needs, letter => @earlier_sources[letter])?.size
}

// Whoever takes a run from this letter inherits its needs, and has less room for other sources. So
// the fuller its own allowance gets, the more of what it lends is at risk.
fn Planner.crowding_cost(self, need_count: Int) -> Int {
  require @max_needs > 0

  at_risk = @points_lent * typical_point_cost * need_count.pow(2) / Int(@max_needs).pow(2)
  at_risk + need_count * min_need_cost
}

// Gives each match in turn the parts of it that are still free and seem to pay, and returns those.
fn Planner.cover(self, matches: [Match], edit coverage: Coverage) -> List<Match> {
  var parts = List<Match>()
  for found in matches {
    edit is_covered = coverage[found.contour]
    var start = found.run.start
    while start < found.run.end() {
      var end = start + 1
      while end < found.run.end() and is_covered[end] == is_covered[start] { end += 1 }
      part = @part_of(found, start, end)
      if not is_covered[start] and @gain(part) > 0 {
        is_covered[start..end].fill(true)
        parts.push(part)
      }

      start = end
    }
  }

  parts
}

// Returns what `cover` would gain, and leaves the coverage as it was.
fn Planner.try_cover(self, matches: [Match], edit coverage: Coverage) -> Int {
  parts = @cover(matches, edit coverage)
  for part in parts {
    coverage[part.contour][part.run.start..part.run.end()].fill(false)
  }

  parts.sum(part => @gain(part))
}

fn Planner.part_of(self, found: Match, start: Size, end: Size) -> Match {
  whole = found.run
  source = @letters[whole.trace.letter].contours[whole.trace.contour]
  trace = whole.trace.advanced(source, start - whole.start)
  Match { ..found, run: Run { start, size: end - start, trace } }
}
