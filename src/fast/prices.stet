// The prices of ../savings, and its rule that a run is shared only if it pays.

import ../fields { Context, Sink }
import ../model { Model }
import ../odds { Symbol, bit, symbol_count }
import ./contexts
import ./flat { Outlines }
import ./record_writer { Record, Run, list_sources }
import ./spelling { Cost, PartPrices, Spelling }

type SymbolCosts = [u16; symbol_count]

pub type Prices {
  outlines: read Outlines,
  symbols: List<SymbolCosts>,  // Only for the contexts before the points'.
  parts: PartPrices,
  pub readonly letter: Size = 0,
  pub readonly first_dot: u32 = 0,
  pub readonly dot_count: Size = 0,
  spelled_to: List<Cost> = [],  // The cost of spelling out the letter as far as each of its dots.
}

pub fn Prices.new(model: Model, outlines: Outlines) -> Prices {
  var symbols = List.filled(contexts.step_shape, [u16(0); symbol_count])
  for context in 0..symbols.size {
    for symbol in 0..symbol_count {
      symbols[context][symbol] = u16(model.odds_of(context).cost(symbol))
    }
  }

  Prices { outlines, symbols, parts: PartPrices.new(model) }
}

pub fn Prices.turn_to(edit self, letter: Size, spellings: [Spelling]) {
  bounds = @outlines.bounds(letter)
  own = spellings[bounds[0]..bounds[bounds.size - 1]]
  (@letter, @first_dot, @dot_count) = (letter, bounds[0], own.size)
  flat.prefetch_after(spellings, bounds[0], bounds[bounds.size - 1])
  @spelled_to.grow_to(own.size, 0)
  @parts.add_up(own, edit @spelled_to[..own.size])
}

pub inline fn Prices.cost_to(self, dot: u32) -> Cost { @spelled_to[Int(dot) - @first_dot] }

// What the steps between two dots would cost if they weren't shared.
pub inline fn Prices.saving(self, start: u32, end: u32) -> Int { @cost_to(end) - @cost_to(start) }

// Drops runs until the record would cost more without any one of those that are left, and sets
// `sources` to theirs.
pub fn Prices.drop_unprofitable(self, edit runs: List<Run>, edit sources: List<u32>) {
  loop {
    list_sources(runs, edit sources)
    record = Record { outlines: @outlines, letter: @letter, sources }
    links_cost = @keep_paying_runs(record, edit runs) else continue
    cost = links_cost + @measure((edit meter) => record.put_sources(edit meter))
    unprofitable: u32 = sources.first_where(source => {
      saving = runs.sum(run => Int(run.letter == source) * @saving(run.start, run.end))

      // No cost is negative, so a large saving settles it without pricing the alternative.
      saving <= cost and saving + @cost_without(source, runs, sources) <= cost
    }) else return

    runs.retain(run => run.letter != unprofitable)
  }
}

// Keeps the runs that save more than they add to the links. If that's all of them, it returns the
// cost of the links in their contours.
fn Prices.keep_paying_runs(self, record: Record, edit runs: List<Run>) -> Int? {
  var kept: Size = 0, total = 0, known_link: Int? = none
  for index in 0..runs.size {
    run = runs[index]
    previous = in_contour(runs, kept - 1, run.contour)
    next = in_contour(runs, index + 1, run.contour)
    link_before = known_link else @link_cost(record, run.contour, previous, run)
    link_after = @link_cost(record, run.contour, run, next)
    total += link_after + if previous is none { link_before } else { 0 }

    excess = link_before + link_after - @saving(run.start, run.end)
    pays = excess < 0 or excess < @link_cost(record, run.contour, previous, next)
    known_link = if pays and next is not none { link_after } else { none }
    if pays {
      runs[kept] = run
      kept += 1
    }
  }

  if kept == runs.size { return total }
  runs.truncate(kept)
  none
}

inline fn in_contour(runs: [Run], index: Int, contour: u32) -> read Run? {
  if runs.get(index) is some(run) and run.contour == contour { run } else { none }
}

// What the other sources, and the links in the contours of all these runs, would cost.
fn Prices.cost_without(self, source: u32, runs: [Run], sources: [u32]) -> Int {
  others = sources.filter(other => other != source)
  record = Record { outlines: @outlines, letter: @letter, sources: others }
  var meter = Meter { symbols: @symbols, cost: 0 }, previous: read Run? = none
  record.put_sources(edit meter)
  for index in 0..runs.size {
    if runs[index].letter != source {
      record.put_link(edit meter, previous, runs[index])
      previous = runs[index]
    }

    if in_contour(runs, index + 1, runs[index].contour) is none {
      record.put_last_link(edit meter, runs[index].contour, previous)
      previous = none
    }
  }

  meter.cost
}

inline fn Prices.link_cost(
  self,
  record: Record,
  contour: u32,
  previous: read Run?,
  next: read Run?,
) -> Int {
  @measure((edit meter) => {
    if next is some(run) {
      record.put_link(edit meter, previous, run)
    } else {
      record.put_last_link(edit meter, contour, previous)
    }
  })
}

inline fn Prices.measure(self, put: fn(edit Meter)) -> Int {
  var meter = Meter { symbols: @symbols, cost: 0 }
  put(edit meter)
  meter.cost
}

type Meter { symbols: [SymbolCosts], cost: Int }

Meter is Sink {
  inline fn symbol(edit self, context: Context, symbol: Symbol) {
    @cost += @symbols[context][symbol]
  }

  inline fn bits(edit self, _value: u64, count: Int) { @cost += count * bit }
}
