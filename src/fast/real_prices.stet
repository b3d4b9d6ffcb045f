// A tariff's prices are what the code that writes a record spends, at the model's odds.

part of prices

import ../symbols
import ./heading { Heading }
import ./record_writer { put_point }
import ./spelling { spells_step }

pub fn point_has_its_price(
  model: Model,
  heading: Heading,
  step: (Int, Int),
  on_curve: Bool,
  spelled: Spelling,
) -> Bool {
  proved require spells_step(spelled, heading, step, on_curve)
  claim result

  spent = symbols.measure(model, (edit meter) => put_point(edit meter, heading, step, spelled))
  spec (along, across) = heading.offset(step)
  proof if spelling.along_symbol(spelling.along_part(spelled)) is some((_, symbol)) {
    spelling.symbol_tells_width(symbol, along.abs() - 1)
  }

  proof if spelling.bend_symbol(spelling.bend_part(spelled)) is some((_, symbol)) {
    spelling.symbol_tells_width(
      symbol,
      heading.exact_bend_number(heading.shape_of(step, on_curve), along, across),
    )
  }

  spent == Tariff.new(model).parts.cost(spelled)
}

pub fn link_has_its_price(model: Model, record: Record, previous: Run?, run: Run) -> Bool {
  claim result

  spent = symbols.measure(model, (edit meter) => record.put_link(edit meter, previous, run))
  spent == Tariff.new(model).link_cost(record, run.contour, previous, run)
}

pub fn last_link_has_its_price(model: Model, record: Record, contour: u32, previous: Run?) -> Bool {
  claim result

  spent =
    symbols.measure(model, (edit meter) => record.put_last_link(edit meter, contour, previous))
  spent == Tariff.new(model).link_cost(record, contour, previous, none)
}
