import ../fields { Context, put_number }
import ../model { Model, Tally }
import ../range_coder { Decoder }
import ../symbols
import ./writer { Writer }

fn is_same_model(fast: [Starts], plain: Model) -> Bool {
  for context, starts in fast {
    for symbol in 0..symbol_count {
      share = plain.odds_of(context).share(symbol)
      if starts[symbol] != share.start or starts[symbol + 1] != share.start + share.size {
        return false
      }
    }
  }

  fast.size == context_count
}

test "a model and the numbers after it read back" (
  seen: List<(Context, Symbol, u8)>,
  numbers: List<(Context, u32)>,
) {
  var tally = Tally.new()
  for (context, symbol, count) in seen {
    for _ in 0..16 * Int(count) { tally.symbol(context, symbol) }
  }

  plain = tally.model()
  head = symbols.encode(plain, (edit writer) => {
    plain.write(edit writer.encoder)
    for (context, number) in numbers { put_number(edit writer, context, number) }
  })

  (model, rest) = read_model(head)
  expect is_same_model(model, plain)
  var reader = copy rest
  for (context, number) in numbers { expect reader.number(model[context]) == number }
}

test "any bytes give the plain reader's symbols and end where it does, whatever is guessed" (
  bytes: List<u8>,
  guesses: List<Symbol>,
) {
  model = Model.even()
  var fast = Reader.new(bytes), plain = symbols.Reader.new(model, bytes)
  for guess in guesses {
    symbol = plain.symbol(0) catch _ {
      expect fast.likely_symbol(even_starts, guess) fails Unusual {}
      return
    }

    expect fast.likely_symbol(even_starts, guess) == symbol
  }
}

test "a model that's cut short is refused just where the plain reader refuses it" {
  head = List.filled(each(30..44), u8(0))
  var decoder = Decoder.new(head)
  plain = Model.read(edit decoder) catch _ {
    expect read_model(head) fails Unusual {}
    return
  }

  expect is_same_model(read_model(head).0, plain)
}

test "guessing numbers doesn't change what's read" (repeats: List<(u16, u8)>) {
  numbers =
    repeats.first_items(20).flat_map(((number, count)) => List.filled(count % 32, number % 300))
  bytes = symbols.encode(Model.even(), (edit writer) => {
    for number in numbers { put_number(edit writer, 0, number) }
  })

  var reader = Reader.new(bytes), guess = Guess {}
  for number in numbers {
    expect reader.likely_number(even_starts, edit guess) == number
  }
}

// The round trip's proof supposes that the reader has the writer's odds. A real head gives it
// those.
test "two messages read back at the odds in a head" (items: List<Item>) {
  var tally = Tally.new()
  for item in items {
    if item is :symbol(context, symbol) { tally.add(context, symbol, 1000) }
  }

  plain = tally.model()
  head = symbols.encode(plain, (edit writer) => plain.write(edit writer.encoder))
  (model, _) = read_model(head)
  expect is_same_model(model, plain)

  var output = Writer.new(plain)
  output.bits(0xffff, 16)
  output.end_message()
  expect items_read_back(output, model, items)
}
