// What it means for a letter's runs to pay, which is rule 3.

part of prices

import ./record_writer { sources_of }

pub spec fn are_paying(
  model: Model,
  outlines: Outlines,
  spellings: [Spelling],
  letter: Int,
  runs: [Run],
) -> Bool {
  runs.is_empty()
    or (Size.of(letter) is some(index)
      and known_tariff(model) is some(tariff)
      and tariff.all_pay(outlines, spellings, index, runs))
}

// Each run pays for its link, and each source's runs together pay for listing that source.
pub spec fn Tariff.all_pay(
  self,
  outlines: Outlines,
  spellings: [Spelling],
  letter: Size,
  runs: [Run],
) -> Bool {
  opaque

  record = Record { outlines, letter, sources: sources_of(runs) }
  sources_cost = @known_sources_cost(record) else return false
  cost = sources_cost + @links_cost(record, runs, runs.size)
  (every at in 0..runs.size { @run_pays(record, spellings, runs, at) })
    and every source in record.sources { @source_pays(record, spellings, runs, source, cost) }
}

// Without the run, its points would be spelled, and one link would take the place of two.
spec fn Tariff.run_pays(self, record: Record, spellings: [Spelling], runs: [Run], at: Int) -> Bool {
  run = runs.get(at) else return false
  (previous, next) = (neighbor(runs, at - 1, run), neighbor(runs, at + 1, run))
  cost_without = @saving(spellings, run.start, run.end)
    + (@known_link_cost(record, run.contour, previous, next) else 0)
  @link_before(record, runs, at) is some(before)
    and @link_after(record, runs, at) is some(after)
    and before + after < cost_without
}

spec fn Tariff.source_pays(
  self,
  record: Record,
  spellings: [Spelling],
  runs: [Run],
  source: u32,
  cost: Int,
) -> Bool {
  cost
    < @source_saving(spellings, runs, source) + (@known_cost_without(record, runs, source) else 0)
}

// What it would cost to spell the dots after `start`, as far as `end`.
pub spec fn Tariff.saving(self, spellings: [Spelling], start: u32, end: u32) -> Int {
  if start >= spellings.size or end >= spellings.size { return 0 }
  @parts.sum_of(spellings[..=end]) - @parts.sum_of(spellings[..=start])
}

spec fn Tariff.source_saving(self, spellings: [Spelling], runs: [Run], source: u32) -> Int {
  runs.sum(run => if run.letter == source { @saving(spellings, run.start, run.end) } else { 0 })
}

// The cost of the links after the first `count` runs, and of those that lead to a contour's first.
spec fn Tariff.links_cost(self, record: Record, runs: [Run], count: Int) -> Int {
  if count <= 0 { return 0 }
  at = count - 1
  is_first = runs.get(at) is some(run) and neighbor(runs, at - 1, run) is none
  @links_cost(record, runs, at)
    + (@link_after(record, runs, at) else 0)
    + if is_first { @link_before(record, runs, at) else 0 } else { 0 }
}

spec fn Tariff.link_before(self, record: Record, runs: [Run], at: Int) -> Size? {
  run = try runs.get(at)
  @known_link_cost(record, run.contour, neighbor(runs, at - 1, run), run)
}

spec fn Tariff.link_after(self, record: Record, runs: [Run], at: Int) -> Size? {
  run = try runs.get(at)
  @known_link_cost(record, run.contour, run, neighbor(runs, at + 1, run))
}

spec fn neighbor(runs: [Run], at: Int, run: Run) -> Run? {
  if runs.get(at) is some(other) and other.contour == run.contour { other } else { none }
}

// To a proof, these are none if the code wouldn't return. An alternative then counts as free, which
// only makes it harder for a run to pay.
fn Tariff.known_link_cost(self, record: Record, contour: u32, previous: Run?, next: Run?) -> Size? {
  @link_cost(record, contour, previous, next)
}

fn known_tariff(model: Model) -> Tariff? { Tariff.new(model) }

fn Tariff.known_sources_cost(self, record: Record) -> Size? { @sources_cost(record) }

fn Tariff.known_cost_without(self, record: Record, runs: [Run], source: u32) -> Size? {
  @cost_without(record, runs, source)
}
