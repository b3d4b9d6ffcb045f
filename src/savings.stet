// What sharing a run saves, and the rule that a run is shared only if it pays.

import ./model { Model }
import ./outline { Contour, Letter }
import ./points
import ./record { Record }
import ./runs { Plan, Run }
import ./symbols

// What each part of one letter's record costs, at a model's odds.
pub type Prices {
  model: read Model,
  letters: [Letter],
  index: Size,
  spelled_to: List<List<Int>>,  // The cost of spelling out each contour as far as each point.
}

pub fn Prices.new(model: Model, letters: [Letter], index: Size) -> Prices {
  spelled_to = letters[index].contours.map(contour => running_costs(model, contour))
  Prices { model, letters, index, spelled_to }
}

fn running_costs(model: Model, contour: Contour) -> List<Int> {
  var costs = List.filled(contour.size, 0)
  for at in 1..contour.size {
    cost = symbols.measure(
      model,
      (edit meter) => points.put_point(edit meter, contour[..at], contour[at]),
    )
    costs[at] = costs[at - 1] + cost
  }

  costs
}

// What the run's points would cost if they weren't shared.
pub fn Prices.saving(self, contour: Size, run: Run) -> Int {
  @spelled_to[contour][run.end()] - @spelled_to[contour][run.start]
}

// Drops runs until the record would cost more without any one of those that are left.
pub fn Prices.drop_unprofitable(self, edit plan: Plan) {
  claim @is_profitable(plan)

  // Dropping a run changes what its neighbors and the other sources cost, so they're judged again.
  loop {
    record = @record_for(plan)
    thinned = List.filled_by(plan.size, contour => @paying_runs(record, contour, plan[contour]))
    if thinned != plan {
      plan = thinned
      continue
    }

    unprofitable = @unprofitable_source(plan, record.sources) else return
    plan = without_source(plan, unprofitable)
  }
}

fn Prices.unprofitable_source(self, plan: Plan, sources: [Size]) -> Size? {
  claim if result is none {
    @known_cost(plan) is some(cost) and every source in sources { @source_pays(plan, source, cost) }
  }

  cost = @net_cost(plan)
  for source in sources {
    if @net_cost(without_source(plan, source)) <= cost { return source }
  }

  none
}

spec fn Prices.source_pays(self, plan: Plan, source: Size, cost: Int) -> Bool {
  @known_cost_without(plan, source) is some(other) and cost < other
}

// Each run pays for its link, and each source's runs together pay for listing that source.
pub spec fn Prices.is_profitable(self, plan: Plan) -> Bool {
  opaque

  record = @known_record(plan) else return false
  cost = @known_cost(plan) else return false
  (every contour, shared in plan { @all_pay(record, contour, shared) })
    and every source in record.sources { @source_pays(plan, source, cost) }
}

// Whether a letter shares nothing, or only what pays at the model's odds.
pub spec fn is_paying(model: Model, letters: [Letter], index: Size, plan: Plan) -> Bool {
  (every shared in plan { shared.is_empty() })
    or (known_prices(model, letters, index) is some(prices) and prices.is_profitable(plan))
}

// To a proof, these are none if the code wouldn't return.
fn known_prices(model: Model, letters: [Letter], index: Size) -> Prices? {
  Prices.new(model, letters, index)
}

fn Prices.known_record(self, plan: Plan) -> Record? { @record_for(plan) }
fn Prices.known_cost(self, plan: Plan) -> Int? { @net_cost(plan) }

fn Prices.known_cost_without(self, plan: Plan, source: Size) -> Int? {
  @net_cost(without_source(plan, source))
}

fn Prices.record_for(self, plan: Plan) -> Record {
  Record { letters: @letters, index: @index, sources: runs.sources_of(plan) }
}

spec fn Prices.all_pay(self, record: Record, contour: Size, shared: [Run]) -> Bool {
  every at, run in shared {
    @pays(record, contour, shared.get(at - 1), run, shared.get(at + 1))
  }
}

fn Prices.paying_runs(self, record: Record, contour: Size, proposed: [Run]) -> List<Run> {
  claim if result == proposed { @all_pay(record, contour, proposed) }

  var kept = List<Run>()
  for index, run in proposed {
    invariant if kept.size == index {
      kept == proposed[..index] and every at in 0..index {
        @pays(record, contour, proposed.get(at - 1), proposed[at], proposed.get(at + 1))
      }
    }

    if @pays(record, contour, kept.last(), run, proposed.get(index + 1)) { kept.push(run) }
  }

  kept
}

// Whether a run saves more than it adds to the links, supposing that its source is listed anyway.
fn Prices.pays(self, record: Record, contour: Size, previous: Run?, run: Run, next: Run?) -> Bool {
  cost_with = @link_cost(record, contour, previous, run) + @link_cost(record, contour, run, next)
  @saving(contour, run) > cost_with - @link_cost(record, contour, previous, next)
}

fn Prices.link_cost(self, record: Record, contour: Size, previous: Run?, next: Run?) -> Int {
  symbols.measure(@model, (edit meter) => record.put_link(edit meter, contour, previous, next))
}

// What a plan's sources and links cost, less what its runs save.
fn Prices.net_cost(self, plan: Plan) -> Int {
  record = Record { letters: @letters, index: @index, sources: runs.sources_of(plan) }
  var cost = symbols.measure(@model, (edit meter) => record.put_sources(edit meter))
  for contour, shared in plan {
    for link in 0..=shared.size {
      cost += @link_cost(record, contour, shared.get(link - 1), shared.get(link))
    }

    cost -= shared.sum(run => @saving(contour, run))
  }

  cost
}

fn without_source(plan: Plan, source: Size) -> Plan {
  plan.map(shared => shared.filter(run => run.trace.letter != source))
}
