// The odds of every symbol in a font. They're learned from the whole font, stored once and never
// adapted, so that a letter can be decoded without the ones before it.

import leb128
import ./fields { Context, Field, Sink, context_count }
import ./odds { Counts, Level, Levels, Odds, Symbol, bit, symbol_count }
import ./range_coder { Damaged, Decoder, Encoder }

pub type Model { odds: List<Odds> } where odds.size == context_count

pub fn Model.even() -> Model { Model { odds: List.filled(context_count, Odds.even()) } }

pub fn Model.odds_of(self, context: Context) -> read Odds { @odds[context] }

// For proofs, to which it's none if the code wouldn't return.
pub fn Model.cost_of(self, context: Context, symbol: Symbol) -> Int? {
  @odds_of(context).cost(symbol)
}

// The directory's odds can only be learned once the records have been coded, as it has their sizes.
pub fn Model.with_directory_of(self, other: Model) -> Model {
  boundary = fields.first_record_field.context()
  Model { odds: other.odds[..boundary] + @odds[boundary..] }
}

// A sink that counts symbols.
pub type Tally { counts: List<Counts> }

pub fn Tally.new() -> Tally {
  Tally { counts: List.filled(context_count, [0; symbol_count]) }
}

pub fn Tally.add(edit self, context: Context, symbol: Symbol, count: Size) {
  @counts[context][symbol] += count
}

pub Tally is Sink {
  fn symbol(edit self, context: Context, symbol: Symbol) { @counts[context][symbol] += 1 }
  fn bits(edit self, _value: u64, _count: Int) {}
}

// A context gets odds of its own only if they save more than it takes to store them.
pub fn Tally.model(self) -> Model {
  build((context, inherited) => {
    counts = @counts[context]
    if counts.all(count => count == 0) { return inherited }
    own = Odds.of_counts(counts)
    var own_cost = own.total_cost(counts)
    put_levels(own.levels, (_, count) => { own_cost += count * bit })
    if own_cost < inherited.total_cost(counts) { own } else { inherited }
  })
}

fn build<E>(choose: fn(Context, Odds) -> Odds fails E) -> Model {
  var chosen = List<Odds>()
  for context in 0..context_count { chosen.push(choose(context, inherited_after(chosen))) }
  Model { odds: chosen }
}

// A context with no odds of its own has those of the one before, if that's in the same field.
fn inherited_after(earlier: [Odds]) -> Odds {
  starts_field = Field.all.any(field => field.context() == earlier.size)
  if starts_field { Odds.even() } else { earlier[earlier.size - 1] }
}

pub fn Model.write(self, edit encoder: Encoder) {
  for context, own in @odds {
    is_own = own.levels != inherited_after(@odds[..context]).levels
    encoder.put_bits(u64(is_own), 1)
    if is_own {
      put_levels(own.levels, (value, count) => encoder.put_bits(value, count))
    }
  }
}

pub fn Model.read(edit decoder: Decoder) -> Model {
  build((_, inherited) => {
    if decoder.bits(1) == 1 { Odds.of_levels(read_levels(edit decoder)) } else { inherited }
  })
}

// Puts the last symbol that has a level, and then each change of level as an Elias gamma code.
fn put_levels(levels: Levels, put_bits: fn(u64, Int)) {
  last = levels.find_last_where(level => level > 0) else 0
  put_bits(u64(last), 5)
  var previous = 0
  for level in levels[..last + 1] {
    code = leb128.zigzag(Int(level) - previous) + 1
    low_bits = code.bit_width() - 1
    for index in 0..=low_bits { put_bits(u64(index == low_bits), 1) }
    put_bits(code, low_bits)
    previous = level
  }
}

fn read_levels(edit decoder: Decoder) -> Levels {
  var levels: Levels = [0; symbol_count], level = 0
  for symbol in 0..=Int(decoder.bits(5)) {
    var low_bits = 0
    while decoder.bits(1) == 0 {
      low_bits += 1
      if low_bits > 6 { fail Damaged {} }
    }

    code = (u64(1) << low_bits) | decoder.bits(low_bits)
    level += leb128.from_zigzag(code - 1)
    levels[symbol] = Level.of(level) else fail Damaged {}
  }

  levels
}
