// What sharing a run saves, and the rule that a run is shared only if it pays.

import ./model { Model }
import ./outline { Contour, Letter }
import ./points
import ./record { Record }
import ./runs { Plan, Run }
import ./symbols

// What each part of one letter's record costs, at a model's odds.
pub type Prices {
  model: read Model,
  letters: [Letter],
  index: Size,
  spelled_to: List<List<Int>>,  // The cost of spelling out each contour as far as each point.
}

pub fn Prices.new(model: Model, letters: [Letter], index: Size) -> Prices {
  spelled_to = letters[index].contours.map(contour => running_costs(model, contour))
  Prices { model, letters, index, spelled_to }
}

fn running_costs(model: Model, contour: Contour) -> List<Int> {
  var costs = List.filled(contour.size, 0)
  for at in 1..contour.size {
    cost = symbols.measure(
      model,
      (edit meter) => points.put_point(edit meter, contour[..at], contour[at]),
    )
    costs[at] = costs[at - 1] + cost
  }

  costs
}

// What the run's points would cost if they weren't shared.
pub fn Prices.saving(self, contour: Size, run: Run) -> Int {
  @spelled_to[contour][run.end()] - @spelled_to[contour][run.start]
}

// Drops runs until the record would cost more without any one of those that are left.
pub fn Prices.drop_unprofitable(self, edit plan: Plan) {
  // Dropping a run changes what its neighbors and the other sources cost, so they're judged again.
  loop {
    record = Record { letters: @letters, index: @index, sources: runs.sources_of(plan) }
    thinned = List.filled_by(plan.size, contour => @paying_runs(record, contour, plan[contour]))
    if thinned != plan {
      plan = thinned
    } else {
      cost = @net_cost(plan)
      plan = record.sources
          .map(source => without_source(plan, source))
          .first_where(other => @net_cost(other) <= cost)
        else return
    }
  }
}

// Keeps the runs that save more than their link adds, supposing that their source is listed anyway.
fn Prices.paying_runs(self, record: Record, contour: Size, proposed: [Run]) -> List<Run> {
  var kept = List<Run>()
  for index, run in proposed {
    (previous, next) = (kept.last(), proposed.get(index + 1))
    cost_with = @link_cost(record, contour, previous, run) + @link_cost(record, contour, run, next)
    reference_cost = cost_with - @link_cost(record, contour, previous, next)
    if @saving(contour, run) > reference_cost { kept.push(run) }
  }

  kept
}

fn Prices.link_cost(self, record: Record, contour: Size, previous: Run?, next: Run?) -> Int {
  symbols.measure(@model, (edit meter) => record.put_link(edit meter, contour, previous, next))
}

// What a plan's sources and links cost, less what its runs save.
fn Prices.net_cost(self, plan: Plan) -> Int {
  record = Record { letters: @letters, index: @index, sources: runs.sources_of(plan) }
  var cost = symbols.measure(@model, (edit meter) => record.put_sources(edit meter))
  for contour, shared in plan {
    for link in 0..=shared.size {
      cost += @link_cost(record, contour, shared.get(link - 1), shared.get(link))
    }

    cost -= shared.sum(run => @saving(contour, run))
  }

  cost
}

fn without_source(plan: Plan, source: Size) -> Plan {
  plan.map(shared => shared.filter(run => run.trace.letter != source))
}
