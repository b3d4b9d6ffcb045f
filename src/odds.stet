// How likely each of 32 symbols is.
//
// A file stores a level for each symbol, which is about the square root of its count. That's as
// precise as a count can be trusted, and takes half the bits.

import ./range_coder { Share }

pub const symbol_count = 32
pub type Symbol = Int where 0 <= it < symbol_count
pub type Counts = [Int; symbol_count]

const max_level = 63
pub type Level = u8 where it <= max_level
pub type Levels = [Level; symbol_count]

pub const precision = 12
pub const total = 1 << precision

// Costs are whole numbers, so that they add up exactly. This is the cost of one bit.
pub const bit = 4096

const share_costs: List<u16> = List.filled_by(total, index => {
  bits = F64(precision) - F64(index + 1).log2()
  u16((bits * F64(bit)).round().to_int() else panic("the cost is finite"))
})

// A symbol's share runs from its start to the next one's, and is never empty, so any odds can code
// any symbol.
pub type Odds { pub readonly levels: Levels, starts: [u16; symbol_count + 1] }

pub fn Odds.even() -> Odds { Odds.of_levels([0; symbol_count]) }

pub fn Odds.of_counts(counts: Counts) -> Odds {
  most = counts.max() else panic("there are symbols")
  scale = max(1, most.ceil_div(max_level * max_level))
  var levels: Levels = [0; symbol_count]
  for symbol, count in counts {
    rounded_root = ((4 * count.ceil_div(scale)).isqrt() + 1) / 2
    levels[symbol] = u8(rounded_root)
  }

  Odds.of_levels(levels)
}

pub fn Odds.of_levels(levels: Levels) -> Odds {
  all_weight = levels.sum(weight)
  var starts = [u16(0); symbol_count + 1], weight_so_far = 0
  for symbol, level in levels {
    weight_so_far += weight(level)
    starts[symbol + 1] = u16(symbol + 1 + weight_so_far * (total - symbol_count) / all_weight)
  }

  Odds { levels, starts }
}

// A symbol that wasn't seen keeps a little weight, which matters where few were counted.
pub fn weight(level: Level) -> Int { 64 * Int(level) * level + 1 }

pub fn Odds.share(self, symbol: Symbol) -> Share {
  Share { start: @starts[symbol], size: @starts[symbol + 1] - @starts[symbol], precision }
}

// Returns the symbol whose share holds the value. Counting has no branch to mispredict.
pub fn Odds.symbol_at(self, value: u16) -> Symbol {
  var passed = u16(0)
  for index in 0..symbol_count { passed += u16(@starts[index] <= value) }
  Int(passed) - 1
}

pub fn Odds.cost(self, symbol: Symbol) -> Int { share_costs[@share(symbol).size - 1] }

pub fn Odds.total_cost(self, counts: Counts) -> Int {
  var cost = 0
  for symbol, count in counts { cost += count * @cost(symbol) }
  cost
}
