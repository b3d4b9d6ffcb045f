// The prices of ../savings, and its rule that a run is shared only if it pays.

part paying, real_prices

import ../fields { Context, Sink }
import ../model { Model }
import ../odds { Symbol, bit, symbol_count }
import ./contexts
import ./flat { Outlines }
import ./record_writer { Record, Run, list_sources }
import ./spelling { Cost, PartPrices, Spelling }

type SymbolCosts = [u16; symbol_count]

// What each symbol costs, at one model's odds.
pub type Tariff {
  symbols: List<SymbolCosts>,  // Only for the contexts before the points'.
  parts: PartPrices,
}

pub fn Tariff.new(model: Model) -> Tariff {
  claim result.symbols.size == contexts.step_shape and every context in 0..contexts.step_shape {
    every symbol in 0..symbol_count {
      model.cost_of(context, symbol) == Int(result.symbols[context][symbol])
    }
  }

  claim result.parts.are_of(model)

  var symbols = List.filled(contexts.step_shape, [u16(0); symbol_count])
  for context in 0..symbols.size {
    for symbol in 0..symbol_count {
      symbols[context][symbol] = u16(model.odds_of(context).cost(symbol))
    }
  }

  Tariff { symbols, parts: PartPrices.new(model) }
}

pub type Prices {
  pub readonly outlines: read Outlines,
  pub readonly spellings: [Spelling],
  pub readonly tariff: Tariff,
  pub readonly letter: Size = 0,
  pub readonly first_dot: u32 = 0,
  spelled_to: List<Cost> = [],  // The cost of spelling out the letter as far as each of its dots.
}

pub spec fn Prices.is_added_up(self) -> Bool {
  @first_dot + @spelled_to.size <= @spellings.size and every at, cost in @spelled_to {
    cost == @tariff.parts.sum_of(@spellings[@first_dot..=@first_dot + at])
  }
}

pub fn Prices.new(model: Model, outlines: Outlines, spellings: [Spelling]) -> Prices {
  Prices { outlines, spellings, tariff: Tariff.new(model) }
}

pub fn Prices.turn_to(edit self, letter: Size) {
  claim @letter == letter and @is_added_up()

  bounds = @outlines.bounds(letter)
  own = @spellings[bounds[0]..bounds[bounds.size - 1]]
  (@letter, @first_dot) = (letter, bounds[0])
  flat.prefetch_after(@spellings, bounds[0], bounds[bounds.size - 1])
  @spelled_to.grow_to(own.size, 0)
  @spelled_to.truncate(own.size)
  @tariff.parts.add_up(own, edit @spelled_to)
}

pub inline fn Prices.dot_count(self) -> Size { @spelled_to.size }

pub inline fn Prices.cost_to(self, dot: u32) -> Cost { @spelled_to[Int(dot) - @first_dot] }

// What the steps between two dots would cost if they weren't shared.
pub inline fn Prices.saving(self, start: u32, end: u32) -> Int {
  claim if @is_added_up() { result == @tariff.saving(@spellings, start, end) }

  @cost_to(end) - @cost_to(start)
}

// Drops runs until the record would cost more without any one of those that are left, and sets
// `sources` to theirs.
pub fn Prices.drop_unprofitable(self, edit runs: List<Run>, edit sources: List<u32>) {
  claim if @is_added_up() { @tariff.all_pay(@outlines, @spellings, @letter, runs) }

  loop {
    list_sources(runs, edit sources)
    record = Record { outlines: @outlines, letter: @letter, sources }
    links_cost = @keep_paying_runs(record, edit runs) else continue
    cost = links_cost + @tariff.sources_cost(record)
    unprofitable = @unprofitable_source(record, runs, cost) else return
    runs.retain(run => run.letter != unprofitable)
  }
}

// `cost` is that of the sources, and of the links in the contours that have runs.
fn Prices.unprofitable_source(self, record: Record, runs: [Run], cost: Int) -> u32? {
  claim if @is_added_up() and result is none {
    every source in record.sources { @tariff.source_pays(record, @spellings, runs, source, cost) }
  }

  for source in record.sources {
    var saving = 0
    for count, run in runs {
      invariant if @is_added_up() {
        saving == @tariff.source_saving(@spellings, runs[..count], source)
      }

      saving += Int(run.letter == source) * @saving(run.start, run.end)
    }

    // No cost is negative, so a large saving settles it without pricing the alternative.
    if saving <= cost and saving + @tariff.cost_without(record, runs, source) <= cost {
      return source
    }
  }

  none
}

// Keeps the runs that save more than they add to the links. If that's all of them, it returns the
// cost of the links in their contours.
fn Prices.keep_paying_runs(self, record: Record, edit runs: List<Run>) -> Int? {
  claim if @is_added_up() and result is some(cost) {
    runs == old runs
      and cost == @tariff.links_cost(record, runs, runs.size)
      and every at in 0..runs.size { @tariff.run_pays(record, @spellings, runs, at) }
  }

  var kept: Size = 0, total = 0, known_link: Int? = none
  for index in 0..runs.size {
    invariant kept <= index
    invariant if @is_added_up() and kept == index {
      runs == old runs
        and total == @tariff.links_cost(record, old runs, index)
        and (every at in 0..index { @tariff.run_pays(record, @spellings, old runs, at) })
        and if known_link is some(cost) { @tariff.link_before(record, old runs, index) == cost }
    }

    run = runs[index]
    previous = in_contour(runs, kept - 1, run.contour)
    next = in_contour(runs, index + 1, run.contour)
    link_before = known_link else @tariff.link_cost(record, run.contour, previous, run)
    link_after = @tariff.link_cost(record, run.contour, run, next)
    prove if @is_added_up() and kept == index {
      @tariff.link_before(record, old runs, index) == link_before
        and @tariff.link_after(record, old runs, index) == link_after
    }

    total += link_after + if previous is none { link_before } else { 0 }

    excess = link_before + link_after - @saving(run.start, run.end)
    pays = excess < 0 or excess < @tariff.link_cost(record, run.contour, previous, next)
    prove if @is_added_up() and kept == index and pays {
      @tariff.run_pays(record, @spellings, old runs, index)
    }

    known_link = if pays and next is not none { link_after } else { none }
    if pays {
      runs[kept] = run
      kept += 1
    }
  }

  if kept == runs.size { return total }
  runs.truncate(kept)
  none
}

inline fn in_contour(runs: [Run], index: Int, contour: u32) -> read Run? {
  if runs.get(index) is some(run) and run.contour == contour { run } else { none }
}

// What the other sources, and the links in the contours of all these runs, would cost.
fn Tariff.cost_without(self, whole: Record, runs: [Run], source: u32) -> Size {
  others = whole.sources.filter(other => other != source)
  record = Record { ..whole, sources: others }
  var meter = Meter { symbols: @symbols, cost: 0 }, previous: read Run? = none
  record.put_sources(edit meter)
  for index in 0..runs.size {
    if runs[index].letter != source {
      record.put_link(edit meter, previous, runs[index])
      previous = runs[index]
    }

    if in_contour(runs, index + 1, runs[index].contour) is none {
      record.put_last_link(edit meter, runs[index].contour, previous)
      previous = none
    }
  }

  meter.cost
}

fn Tariff.sources_cost(self, record: Record) -> Size {
  @measure((edit meter) => record.put_sources(edit meter))
}

inline fn Tariff.link_cost(
  self,
  record: Record,
  contour: u32,
  previous: read Run?,
  next: read Run?,
) -> Size {
  @measure((edit meter) => {
    if next is some(run) {
      record.put_link(edit meter, previous, run)
    } else {
      record.put_last_link(edit meter, contour, previous)
    }
  })
}

inline fn Tariff.measure(self, put: fn(edit Meter)) -> Size {
  var meter = Meter { symbols: @symbols, cost: 0 }
  put(edit meter)
  meter.cost
}

type Meter { symbols: [SymbolCosts], cost: Int }

Meter is Sink {
  inline fn symbol(edit self, context: Context, symbol: Symbol) {
    @cost += @symbols[context][symbol]
  }

  inline fn bits(edit self, _value: u64, count: Int) { @cost += count * bit }
}
