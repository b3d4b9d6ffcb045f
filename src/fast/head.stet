// Reads a font's head. It's one message, so even a search for one name decodes and checks all of
// it, and that's most of the time that unpacking one letter takes.

part head_proofs

import ../fields { Field }
import ../odds { total }
import ../outline { Name, is_repeated }
import ../size_limit { Limits }
import ./flat { Unusual }
import ./reader { Guess, Reader, Starts, read_model }

// A record's start is counted from the first record's. The list also has the end of the last.
pub data Head { model: List<Starts>, record_starts: List<u32> }

// `records_size` is how many bytes the file has for records.
pub simd fn read_with_names(
  bytes: [u8],
  records_size: u32,
  limits: Limits = Limits {},
) -> (Head, List<Name>) {
  claim if succeeds { result.1.sum(name => name.size) <= limits.max_size }
  claim if succeeds { result.1.size <= limits.max_letters }
  claim if succeeds {
    contents_of(bytes, records_size) is some(contents)
      and contents.has_head(result.0)
      and are_texts(result.1, contents.names)
  }

  (model, rest) = read_model(bytes)
  var input = copy rest, stems = Lexicon {}, suffixes = Lexicon {}
  var stem_texts = List<Text>(), suffix_texts = List<Text>(), names = List<Name>(), size = 0
  count = input.number(model[letter_count_context])
  limits.check_letters(count)
  spec first = input
  prove opening(bytes) == (model, first, count)
  for index in 0..count {
    invariant progress(first, model, index) is some(done)
      and done.is_at(input, stems, suffixes)
      and are_texts(stem_texts, done.stems.texts)
      and are_texts(suffix_texts, done.suffixes.texts)
      and are_texts(names, done.names)
    invariant size == names.sum(name => name.size) and size <= limits.max_size

    if stems.read(edit input, model, 0) {
      stem_texts.push(stems.newest().utf8() else fail Unusual {})
    }

    if suffixes.read(edit input, model, 1) {
      suffix_texts.push(suffixes.newest().utf8() else fail Unusual {})
    }

    if stems.is_at_empty() and suffixes.is_at_empty() { fail Unusual {} }
    name = stem_texts[stems.last_used] + suffix_texts[suffixes.last_used]
    size += name.size
    size_limit.check(size, limits.max_size)
    names.push(name)
  }

  record_starts = read_starts(input, model[record_size_context], count, records_size)
  (Head { model, record_starts }, names)
}

// Returns the head, and the position of the only letter with this name.
pub simd fn find_name(
  bytes: [u8],
  records_size: u32,
  name: Str,
  limits: Limits = Limits {},
) -> (Head, Size) {
  claim if succeeds {
    contents_of(bytes, records_size) is some(contents)
      and contents.has_head(result.0)
      and contents.names.size <= limits.max_letters
      and contents.names.get(result.1) == name.bytes
      and not is_repeated(contents.names, name.bytes)
  }

  (model, rest) = read_model(bytes)
  dot = name.bytes.find_or_end('.')
  var input = copy rest, stems = Lexicon {}, suffixes = Lexicon {}, found: Size? = none
  var stem = Sought { part: name.bytes[..dot] }, suffix = Sought { part: name.bytes[dot..] }
  count = input.number(model[letter_count_context])
  limits.check_letters(count)
  size_limit.check(count, limits.max_size)  // Each name has a byte at least.
  spec first = input
  prove opening(bytes) == (model, first, count)
  for index in 0..count {
    invariant progress(first, model, index) is some(done)
      and done.is_at(input, stems, suffixes)
      and stem.is_right(stems, done.stems.texts)
      and suffix.is_right(suffixes, done.suffixes.texts)
      and if found is some(at) { done.names.get(at) == name.bytes }
    invariant stem.part == name.bytes[..dot] and suffix.part == name.bytes[dot..]
    invariant stems.last_used <= stems.count and suffixes.last_used <= suffixes.count
    invariant stem.stops_at(stems) and suffix.stops_at(suffixes)
    invariant progress(first, model, index) is some(done)
      and (every text in done.stems.texts { is_stem(text, dot) })
      and (every text in done.suffixes.texts { is_suffix(text) })
      and stem.misses_none(done.stems.texts)
      and suffix.misses_none(done.suffixes.texts)
      and every at, known in done.names {
        if known == name.bytes { found == at }
      }

    // Other parts could spell this name too: a stem that takes in its dot, or a suffix without one.
    if stems.read(edit input, model, 0) {
      if stems.newest().get(dot) == '.' { fail Unusual {} }
      stem.compare(stems)
    }

    if suffixes.read(edit input, model, 1) {
      if suffixes.size > 0 and suffixes.spelling[0] != '.' { fail Unusual {} }
      suffix.compare(suffixes)
    }

    if stems.is_at_empty() and suffixes.is_at_empty() { fail Unusual {} }
    proof if progress(first, model, index + 1) is some(next) {
      cut_is_at_dot(next.stems.last_used(), next.suffixes.last_used(), name.bytes, dot)
    }

    if stems.last_used == stem.position and suffixes.last_used == suffix.position {
      if found is not none { fail Unusual {} }
      found = index
    }
  }

  index = found else fail Unusual {}
  record_starts = read_starts(input, model[record_size_context], count, records_size)
  (Head { model, record_starts }, index)
}

// Reads the sizes of `count` records, and returns their starts.
simd fn read_starts(start: Reader, shares: Starts, count: Size, records_size: u32) -> List<u32> {
  // A table of the size that each value probably stands for saves a search and a second division.
  var guesses = [Guess {}; 256], likeliest = [u8(0); total]
  for number in 0..256 {
    guess = Guess.of(u8(number), shares)
    guesses[number] = guess
    (from, to) = (Int(guess.size) * guess.low, Int(guess.size) * (guess.low + 1))
    likeliest[guess.start + (from >> guess.low_bits)..guess.start + (to >> guess.low_bits)].fill(
      guess.number
    )
  }

  var input = copy start, starts = List.filled(count + 1, u32(0)), end = 0
  for index in 0..count {
    guess = guesses[likeliest.get(Int(input.peek())) else fail Unusual {}]
    end += if input.confirm(guess) { guess.number } else { input.number(shares) }
    if end > records_size { fail Unusual {} }
    starts[index + 1] = u32(end)
  }

  if end != records_size { fail Unusual {} }
  starts
}

const letter_count_context = Field.letter_count.context()
const part_context = Field.name_part.context()
const kept_context = Field.name_kept.context()
const added_context = Field.name_added.context()
const high_bits_context = Field.name_high_bits.context()
const low_bits_context = Field.name_low_bits.context()
const record_size_context = Field.record_size.context()

const max_part_size = 255
type PartSize = Int where 0 <= it <= max_part_size
const nowhere = -1

// The stems or the suffixes of ../names. Only the newest one's spelling is kept.
type Lexicon {
  count: Size = 0,
  last_used: Size = 0,
  empty_part: Int = nowhere,
  spelling: [u8; max_part_size] = [0; max_part_size],
  size: PartSize = 0,
  kept: PartSize = 0,  // How much of the spelling the part before it had too.

  // Names are regular, so each of these numbers is a good guess at the next.
  last_code: Guess = Guess {},
  last_kept: Guess = Guess {},
  last_added: Guess = Guess {},

  // What took each byte's place last time. Names often count up, as uni0409 and uni040A do.
  successors: [u8; 256] = [0; 256],
}

inline fn Lexicon.newest(self) -> [u8] { @spelling[..@size] }
inline fn Lexicon.is_at_empty(self) -> Bool { @last_used == @empty_part }

// Reads which part is used next, and returns whether it's a new one.
inline fn Lexicon.read(edit self, edit input: Reader, model: [Starts], which: Int) -> Bool {
  claim if succeeds and result {
    @last_used == old @count
      and @count == old @count + 1
      and @kept <= min(@size, old @size)
      and @spelling[..@kept] == (old @spelling)[..@kept]
  }

  claim if succeeds and not result {
    @count == old @count and @spelling == old @spelling and @size == old @size
  }

  claim if succeeds and old @last_used <= old @count { @last_used < @count }

  claim if succeeds {
    next_part(old input, old self, model, which) == (input, self, result)
  }

  @read_part(edit input, model, which)
}

// Proofs can only treat this as one step if it isn't inline.
simd fn Lexicon.read_part(edit self, edit input: Reader, model: [Starts], which: Int) -> Bool {
  code = input.likely_number(model[part_context + which], edit @last_code)
  if code > 0 {
    if code > @count { fail Unusual {} }
    @last_used += code - 1
    if @last_used >= @count { @last_used -= @count }
    return false
  }

  @read_spelling(edit input, model)
  if @size == 0 {
    if @empty_part != nowhere { fail Unusual {} }
    @empty_part = @count
  }

  @last_used = @count
  @count += 1
  true
}

inline fn Lexicon.read_spelling(edit self, edit input: Reader, model: [Starts]) {
  claim if succeeds {
    @count == old @count
      and @kept <= min(@size, old @size)
      and @spelling[..@kept] == (old @spelling)[..@kept]
  }

  kept = input.likely_number(model[kept_context], edit @last_kept)
  size = kept + input.likely_number(model[added_context], edit @last_added)
  if kept > @size or size > max_part_size { fail Unusual {} }

  var byte = if kept > 0 { @spelling[kept - 1] } else { 0 }, all_bits = byte
  seems_counted = size == @size and size - kept <= 2
  for index in kept..size {
    edit successor = @successors[@spelling[index]]
    high_bits = input.likely_symbol(
      model[high_bits_context + byte / 32],
      if seems_counted { successor / 32 } else { 'a' / 32 },
    )
    if high_bits >= 8 { fail Unusual {} }
    low_shares = model[low_bits_context + high_bits]
    if seems_counted {
      byte = u8(32 * high_bits + input.likely_symbol(low_shares, successor % 32))
      successor = byte
    } else {
      byte = u8(32 * high_bits + input.symbol(low_shares))
    }

    if byte <= ' ' or byte == 0x7f { fail Unusual {} }
    @spelling[index] = byte
    all_bits |= byte
  }

  (@kept, @size) = (kept, size)

  // What's kept was UTF-8, so it still is if it ends in ASCII and only ASCII follows.
  if all_bits >= 0x80 and @newest().utf8() is none { fail Unusual {} }
}

// A part that's being looked for. `matched` is how much of it the newest spelling begins with.
type Sought { part: [u8], matched: Size = 0, position: Int = nowhere }

inline fn Sought.compare(edit self, lexicon: Lexicon) {
  claim @part == old @part
  claim if succeeds and (old self).agrees_on(lexicon) {
    @begins(lexicon.spelling)
      and (@position == old @position
        or (@position == lexicon.last_used and lexicon.newest() == @part))
  }

  claim if succeeds and (old self).agrees_on(lexicon) and (old self).stops_in_kept(lexicon) {
    @stops_at(lexicon)
      and (old @position == nowhere or @position == old @position)
      and if lexicon.newest() == @part {
        old @position == nowhere and @position == lexicon.last_used
      }
  }

  if @matched < lexicon.kept { return }
  @matched = lexicon.kept
  while @matched < min(@part.size, lexicon.size) and @part[@matched] == lexicon.spelling[@matched] {
    @matched += 1
  }

  if @matched == @part.size and @matched == lexicon.size {
    if @position != nowhere { fail Unusual {} }  // The packer never spells a part twice.
    @position = lexicon.last_used
  }
}
