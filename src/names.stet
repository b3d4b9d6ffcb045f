// Codes the letters' names, which would otherwise be a large part of a well-shared font.
//
// Alternates are named like a.swash, a.final and b.swash. So a name is cut before its first dot,
// and each stem and each suffix is spelled only once.

import ./fields { Context, Field, Sink, put_size }
import ./outline { Name }
import ./range_coder { Damaged }
import ./size_limit { Limits }
import ./symbols { Reader }

pub fn put_names<S: Sink>(edit sink: S, names: [Name]) {
  put_size(edit sink, Field.letter_count.context(), names.size)
  var stems = Lexicon.new(0), suffixes = Lexicon.new(1)
  for name in names {
    dot = name.bytes.find_or_end('.')
    stems.put(edit sink, name.bytes[..dot])
    suffixes.put(edit sink, name.bytes[dot..])
  }
}

pub fn read_names(edit reader: Reader, limits: Limits) -> List<Name> {
  claim if succeeds { result.sum(name => name.size) <= limits.max_size }
  claim if succeeds { result.size <= limits.max_letters }

  count = reader.size(Field.letter_count.context())
  limits.check_letters(count)
  var names = List<Name>(), size = 0, stems = Lexicon.new(0), suffixes = Lexicon.new(1)
  for _ in 0..count {
    invariant size == names.sum(name => name.size) and size <= limits.max_size

    var bytes = stems.read(edit reader, limits.max_size)
    bytes.append(suffixes.read(edit reader, limits.max_size))
    size += bytes.size
    size_limit.check(size, limits.max_size)
    text = bytes.into_text() else fail Damaged {}
    names.push(Name.of(text) else fail Damaged {})
  }

  names
}

// The parts that have been spelled so far. A part's code is 0 if it's new, and otherwise counts on
// from the part that was used last, since fonts list their alternates in a regular order.
type Lexicon {
  context: Context,
  parts: List<List<u8>> = [],
  positions: Map<List<u8>, Size> = Map(),  // Only `put` needs this.
  last_used: Size = 0,
}

fn Lexicon.new(index: Int) -> Lexicon { Lexicon { context: Field.name_part.context(index) } }

fn Lexicon.put<S: Sink>(edit self, edit sink: S, part: [u8]) {
  if @positions.get(part) is some(position) {
    put_size(edit sink, @context, 1 + (position - @last_used).floor_mod(@parts.size))
    @last_used = position
  } else {
    put_size(edit sink, @context, 0)
    put_spelling(edit sink, @newest(), part)
    @last_used = @parts.size
    @positions[copy part] = @last_used
    @parts.push(part)
  }
}

fn Lexicon.read(edit self, edit reader: Reader, max_size: Size) -> List<u8> {
  code = reader.size(@context)
  if code > @parts.size { fail Damaged {} }
  if code > 0 {
    @last_used = (@last_used + code - 1) % @parts.size
  } else {
    part = read_spelling(edit reader, @newest(), max_size)
    @last_used = @parts.size
    @parts.push(part)
  }

  @parts[@last_used]
}

fn Lexicon.newest(self) -> [u8] {
  if @parts.last() is some(part) { part } else { [] }
}

// A new part often begins as the one before it did, as with uni0410 and uni0411.
fn put_spelling<S: Sink>(edit sink: S, previous: [u8], part: [u8]) {
  var kept = 0
  while kept < min(previous.size, part.size) and previous[kept] == part[kept] { kept += 1 }
  put_size(edit sink, Field.name_kept.context(), kept)
  put_size(edit sink, Field.name_added.context(), part.size - kept)
  for index in kept..part.size {
    sink.symbol(high_bits_context(part[..index]), part[index] / 32)
    sink.symbol(Field.name_low_bits.context(part[index] / 32), part[index] % 32)
  }
}

fn read_spelling(edit reader: Reader, previous: [u8], max_size: Size) -> List<u8> {
  kept = reader.size(Field.name_kept.context())
  if kept > previous.size { fail Damaged {} }
  var part = copy previous[..kept]
  for _ in 0..reader.size(Field.name_added.context()) {
    size_limit.check(part.size + 1, max_size)
    high_bits = reader.symbol(high_bits_context(part))
    if high_bits >= 8 { fail Damaged {} }
    part.push(u8(32 * high_bits + reader.symbol(Field.name_low_bits.context(high_bits))))
  }

  part
}

fn high_bits_context(earlier: [u8]) -> Context {
  Field.name_high_bits.context((earlier.last() else 0) / 32)
}
