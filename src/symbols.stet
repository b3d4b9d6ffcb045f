// Writes, prices and reads symbols and numbers, at a model's odds.

import leb128
import ./fields { Context, Sink, huge_symbol, huge_width_bits }
import ./model { Model }
import ./odds { Symbol, bit }
import ./range_coder { Damaged, Decoder, Encoder }

pub data Writer { model: read Model, encoder: Encoder }

pub Writer is Sink {
  fn symbol(edit self, context: Context, symbol: Symbol) {
    @encoder.put(@model.odds_of(context).share(symbol))
  }

  fn bits(edit self, value: u64, count: Int) { @encoder.put_bits(value, count) }
}

// Returns what `put` puts, as one message.
pub fn encode(model: Model, put: fn(edit Writer)) -> List<u8> {
  var writer = Writer { model, encoder: Encoder.new() }
  put(edit writer)
  writer.encoder.finish()
}

// A sink that adds up what a Writer would spend.
pub type Meter { model: read Model, cost: Int }

pub Meter is Sink {
  fn symbol(edit self, context: Context, symbol: Symbol) {
    @cost += @model.odds_of(context).cost(symbol)
  }

  fn bits(edit self, _value: u64, count: Int) { @cost += count * bit }
}

// Returns the cost of what `put` puts.
pub fn measure(model: Model, put: fn(edit Meter)) -> Int {
  var meter = Meter { model, cost: 0 }
  put(edit meter)
  meter.cost
}

pub data Reader { model: read Model, decoder: Decoder }

pub fn Reader.new(model: Model, bytes: [u8]) -> Reader {
  Reader { model, decoder: Decoder.new(bytes) }
}

pub fn Reader.symbol(edit self, context: Context) -> Symbol {
  symbol_odds = @model.odds_of(context)
  symbol = symbol_odds.symbol_at(@decoder.peek(odds.precision))
  @decoder.consume(symbol_odds.share(symbol))
  symbol
}

// Reads a symbol that has to be 0 or 1.
pub fn Reader.flag(edit self, context: Context) -> Bool {
  symbol = @symbol(context)
  if symbol > 1 { fail Damaged {} }
  symbol == 1
}

pub fn Reader.number(edit self, context: Context) -> u64 {
  symbol = @symbol(context)
  if symbol == huge_symbol {
    count = Int(@decoder.bits(huge_width_bits))
    return (u64(1) << count) | @decoder.bits(count)
  }

  low_bits = max(symbol / 2 - 1, 0)
  (u64(symbol - 2 * low_bits) << low_bits) | @decoder.bits(low_bits)
}

pub fn Reader.size(edit self, context: Context) -> Size {
  Size.of(@number(context)) else fail Damaged {}
}

pub fn Reader.signed(edit self, context: Context) -> Int { leb128.from_zigzag(@number(context)) }
