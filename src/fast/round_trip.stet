// The proof that a Reader finds what a Writer put.

part of reader

import ../fields { Context }
import ../model { Model }
import ../range_coder { Share }
import ../range_model { Span, span_of }
import ./writer { Writer }

pub type Item = symbol(Context, Symbol) | flag(Context, Bool) | bits(u16, Precision)

// Whatever is put in a message is read back, whatever messages the writer wrote before it.
pub fn items_read_back(take output: Writer, model: [Starts], items: [Item]) -> Bool {
  proved require output.is_between_messages() and has_odds_of(model, output.model)
  claim succeeds and result

  start = output.bytes.size
  spec written = output.model
  spec var shares: List<Share> = []
  for count, item in items {
    invariant output.start == start
      and identical(output.model, written)
      and output.span() == span_of(shares)
    invariant shares.size == count
      and every at in 0..count { is_share_of(shares[at], items[at], model) }

    match item {
      :symbol(context, symbol) => output.symbol(context, symbol)
      :flag(context, is_set) => output.symbol(context, Int(is_set))
      :bits(value, bit_count) => output.bits(value, bit_count)
    }

    spec shares += [share_of(item, written)]
  }

  output.end_message()
  message = output.bytes[start..]
  var input = Reader.new(message)
  proof range_model.leading_window(message, 0)
  for count, item in items {
    proof range_model.earlier_spans_have(shares, count + 1, message)
    if not input.finds(
      item,
      model,
      proof_only(span_of(shares[..count])),
      proof_only(shares[count]),
    ) {
      return false
    }
  }

  true
}

fn Reader.finds(
  edit self,
  item: Item,
  model: [Starts],
  span: ProofOnly<Span>,
  share: ProofOnly<Share>,
) -> Bool {
  proved require is_sorted_model(model), is_share_of(share, item, model)
  proved require span.fits() and @is_at(span) and span.narrowed(share).has(@bytes)
  claim succeeds and result and @bytes == old @bytes and @is_at(span.narrowed(share))

  proof range_model.share_is_found(span, share, @bytes)
  proof range_model.leading_word(@bytes, @position)
  match item {
    :symbol(context, symbol) => {
      prove model[context][symbol] <= @peek() < model[context][symbol + 1]
      @symbol(model[context]) == symbol
    }
    :flag(context, is_set) => @flag(model[context]) == is_set
    :bits(value, count) => @bits(count) == Int(value) % (1 << count)
  }
}

spec fn Reader.is_at(self, span: Span) -> Bool {
  @position == span.size + window_bytes
    and @range == span.range
    and @offset == span.offset_of(@bytes)
}

spec fn share_of(item: Item, model: Model) -> Share {
  match item {
    :symbol(context, symbol) => model.odds_of(context).share(symbol)
    :flag(context, is_set) => model.odds_of(context).share(Int(is_set))
    :bits(value, count) => Share {
      start: u16(Int(value) % (1 << count)),
      size: 1,
      precision: count,
    }
  }
}

spec fn is_share_of(share: Share, item: Item, model: [Starts]) -> Bool {
  match item {
    :symbol(context, symbol) =>
      context < model.size and is_symbol_share(share, model[context], symbol)
    :flag(context, is_set) =>
      context < model.size and is_symbol_share(share, model[context], Int(is_set))
    :bits(value, count) =>
      share.start == Int(value) % (1 << count) and share.size == 1 and share.precision == count
  }
}

spec fn is_symbol_share(share: Share, starts: Starts, symbol: Symbol) -> Bool {
  share.start == starts[symbol]
    and Int(share.start) + share.size == starts[symbol + 1]
    and share.precision == precision
}

spec fn is_sorted_model(model: [Starts]) -> Bool {
  every starts in model {
    starts[0] == 0 and every j in 0..symbol_count + 1 {
      every i in 0..j { starts[i] < starts[j] }
    }
  }
}

spec fn has_odds_of(model: [Starts], plain: Model) -> Bool {
  model.size == context_count and is_sorted_model(model) and every context in 0..context_count {
    every symbol in 0..symbol_count {
      is_symbol_share(plain.odds_of(context).share(symbol), model[context], symbol)
    }
  }
}
