// The packed font file:
//
//   4 bytes    "COP1", or "COP2" if it has a table of metrics
//   1 byte     the most other letters that any letter may need
//   a varint   the size of the head
//   a varint   the size of the table, only in "COP2"
//   the head   one range-coded message: the model, the letters' names, and their records' sizes
//   the table  the letters' widths and characters, and whether the font is quadratic
//   records    one range-coded message for each letter
//   4 bytes    the CRC-32 of all that, lowest byte first

import crc
import cursor
import leb128
import ./fields { Field, Sink, put_size }
import ./metrics { have_distinct_chars }
import ./metrics_table { MetricsTable }
import ./model { Model, Tally }
import ./names { put_names, read_names }
import ./need_lists { NeedLists }
import ./needs { MaxNeeds }
import ./outline { Letter, Name, has_repeat, is_repeated }
import ./range_coder { Damaged, Decoder }
import ./record
import ./runs { Plan }
import ./size_limit { Limits }
import ./symbols { Reader }

pub const magic = "COP1"
pub const magic_with_table = "COP2"
pub const checksum_size = 4

pub data NotAFont {}
pub data NoSuchLetter { name: Text }

// The records are coded at the odds in `record_model`.
pub fn write(
  letters: [Letter],
  plans: [Plan],
  record_model: Model,
  max_needs: MaxNeeds,
  is_quadratic: Bool = false,
) -> List<u8> {
  records = List.filled_by(letters.size, index => {
    symbols.encode(record_model, (edit writer) => {
      record.put_record(edit writer, letters, index, plans[index])
    })
  })

  names = letters.map(letter => letter.name)
  sizes: List<Size> = records.map(bytes => bytes.size)
  table = metrics_table.encode(letters.map(letter => letter.metrics), is_quadratic)
  assemble(names, sizes, records.flatten(), record_model, max_needs, table)
}

// `records` has each letter's record in turn, and `sizes` says how long they are.
pub fn assemble(
  names: [Name],
  sizes: [Size],
  records: [u8],
  record_model: Model,
  max_needs: MaxNeeds,
  table: [u8] = [],
) -> List<u8> {
  claim result.size > records.size

  var tally = Tally.new()
  put_directory(edit tally, names, sizes)
  model = record_model.with_directory_of(tally.model())
  head = symbols.encode(model, (edit writer) => {
    model.write(edit writer.encoder)
    put_directory(edit writer, names, sizes)
  })

  var file = copy (if table.is_empty() { magic } else { magic_with_table }).bytes
  file.push(max_needs)
  leb128.put(edit file, u64(head.size))
  if not table.is_empty() { leb128.put(edit file, u64(table.size)) }
  file.extend(head)
  file.extend(table)
  file.extend(records)
  file.put_le32(crc.crc32(0, file))
  file
}

fn put_directory<S: Sink>(edit sink: S, names: [Name], sizes: [Size]) {
  put_names(edit sink, names)
  for size in sizes { put_size(edit sink, Field.record_size.context(), size) }
}

// A font file whose head has been read. Its letters are still packed.
pub type Font {
  pub readonly max_needs: MaxNeeds,
  pub readonly max_size: Size,
  model: Model,
  pub readonly names: List<Name>,
  pub readonly table: MetricsTable,
  pub readonly records: List<[u8]>,
} where names.size == records.size

// The font will refuse to unpack more than the limits allow.
pub fn Font.open(file: [u8], limits: Limits = Limits {}) -> Font {
  claim if succeeds { is_sealed(file) and result.max_needs == file[magic.size] }
  claim if succeeds {
    result.max_size == limits.max_size and result.names.sum(name => name.size) <= limits.max_size
  }

  claim if succeeds { result.names.size <= limits.max_letters }

  var rest = cursor.new(checked_contents(file))
  max_needs = rest.u8() catch _ { fail Damaged {} }
  (head, table_bytes) = read_parts(edit rest, file.starts_with(magic_with_table)) catch _ {
    fail Damaged {}
  }

  var decoder = Decoder.new(head)
  model = Model.read(edit decoder)

  var reader = Reader { model, decoder }, records = List<[u8]>()
  names = read_names(edit reader, limits)
  for _ in names {
    size = reader.size(Field.record_size.context())
    records.push(rest.bytes(size) catch _ { fail Damaged {} })
  }

  if not rest.is_at_end() { fail Damaged {} }
  table = MetricsTable.read(table_bytes, names.size)
  Font { max_needs, max_size: limits.max_size, model, names, table, records }
}

// Returns the head and the table.
fn read_parts(edit rest: cursor.Cursor, has_table: Bool) -> ([u8], [u8]) {
  head_size = rest.varint_size()
  table_size = if has_table { rest.varint_size() } else { 0 }
  (rest.bytes(head_size), rest.bytes(table_size))
}

// Returns what's between the magic number and the checksum.
fn checked_contents(file: [u8]) -> [u8] {
  if not (file.starts_with(magic) or file.starts_with(magic_with_table)) { fail NotAFont {} }
  if not is_sealed(file) { fail Damaged {} }
  file[magic.size..file.size - checksum_size]
}

// Whether the file ends with its own checksum.
pub fn is_sealed(file: [u8]) -> Bool {
  end = file.size - checksum_size
  end >= magic.size and file.le32(end) == crc.crc32(0, file[..end])
}

pub proof fn changed_byte_is_noticed(file: [u8], at: Size, byte: u8) {
  require is_sealed(file), at < file.size, byte != file[at]

  claim not is_sealed(file.with_item_at(at, byte))

  end = file.size - checksum_size
  if at < end { crc.crc32_shows_change(0, file[..end], at, byte) }
}

// Returns the other letters that it takes to unpack this one, in the font's order.
pub fn Font.needs_of(self, index: Size) -> List<Size> {
  claim if succeeds { result.size <= @max_needs }

  found = needs.gather(@open_record(index).0, @max_needs, other => @open_record(other).0)
  (found else fail Damaged {}).sorted()
}

// Returns what every letter needs. That's far quicker than asking for each in turn.
pub fn Font.all_needs(self) -> NeedLists {
  claim record.read_sources.calls.size <= @names.size

  var lists = NeedLists.new()
  for index in 0..@names.size { @add_needs(index, edit lists) }
  lists
}

// `lists` has the letters before this one. This fails if it couldn't be unpacked alone.
fn Font.add_needs(self, index: Size, edit lists: NeedLists) {
  for source in @open_record(index).0 { lists.add_source(u32(source)) }
  if lists.count() > @max_needs { fail Damaged {} }
  lists.end_letter()
}

// Returns a letter's sources, and a reader of the rest of its record.
fn Font.open_record(self, index: Size) -> (List<Size>, Reader) {
  var reader = Reader.new(@model, @records[index])
  sources = record.read_sources(edit reader, index, @max_needs)
  (sources, reader)
}

pub fn Font.letter(self, index: Size) -> Letter {
  // Whatever the file holds, only this letter and the set number of others are unpacked.
  claim record.read_contours.calls.size <= 1 + @max_needs
  claim if succeeds { result.point_count() <= @max_size }

  // It's the same letter as when the whole font is unpacked.
  claim if succeeds and @letters() returns whole { result == whole[index] }

  var unpacked = Unpacked {}
  for other in @needs_of(index) {
    invariant unpacked.is_within(@max_size)
    invariant if @letters() returns whole { unpacked.is_part_of(whole) }

    @add(other, edit unpacked)
  }

  @add(index, edit unpacked)
  unpacked.letters.swap_remove(index) else panic("it was just added")
}

pub fn Font.letters_named(self, names: [Text]) -> List<Letter> {
  claim if succeeds { result.sum(letter => letter.point_count()) <= @max_size }
  claim if succeeds {
    every name in names { not is_repeated<Text>(@names, name) }
  }

  // They're the letters that the whole font has by those names.
  claim if succeeds and @letters() returns whole {
    result.size == names.size
      and every at, letter in result { letter.name == names[at] and whole.has(letter) }
  }

  if has_repeat(@names, names) { fail Damaged {} }
  var letters = List<Letter>(), point_count = 0
  for name in names {
    invariant point_count == letters.sum(letter => letter.point_count())
      and point_count <= @max_size

    index = @names.find_where(known => known == name) else fail NoSuchLetter { name }
    letter = @letter(index)
    point_count += letter.point_count()
    size_limit.check(point_count, @max_size)
    letters.push(letter)
  }

  letters
}

pub fn Font.letters_at(self, indexes: [Size]) -> List<Letter> {
  claim if succeeds { result.sum(letter => letter.point_count()) <= @max_size }

  // They're the letters that the whole font has there, and no others are asked for.
  claim if succeeds and @letters() returns whole {
    result.size == indexes.size and every at, letter in result { letter == whole[indexes[at]] }
  }

  claim before Font.letter(_, index) { indexes.has(index) }
  claim record.read_contours.calls.size <= indexes.size * (1 + @max_needs)

  if has_repeat(@names, indexes.map(index => @names[index])) { fail Damaged {} }
  var letters = List<Letter>(), point_count = 0
  for count, index in indexes {
    invariant record.read_contours.calls.size <= count * (1 + @max_needs)

    letter = @letter(index)
    point_count += letter.point_count()
    size_limit.check(point_count, @max_size)
    letters.push(letter)
  }

  letters
}

pub fn Font.letters(self) -> List<Letter> {
  claim if succeeds { result.sum(letter => letter.point_count()) <= @max_size }
  claim if succeeds { @is_whole(result) }
  claim if succeeds { result.all_distinct(letter => letter.name) }
  claim if succeeds { have_distinct_chars(result.map(letter => letter.metrics)) }

  // A record isn't read again for each letter that needs it.
  claim record.read_sources.calls.size <= 2 * @names.size

  if has_repeat(@names, []) { fail Damaged {} }
  var letters = List<Letter>(), point_count = 0, need_lists = NeedLists.new()
  for index in 0..@names.size {
    invariant point_count == letters.sum(letter => letter.point_count())
      and point_count <= @max_size
    invariant letters.size == index
      and every at in 0..index { @next_letter(letters[..at]) == letters[at] }

    @add_needs(index, edit need_lists)
    letter = @unpack_after(letters)
    point_count += letter.point_count()
    size_limit.check(point_count, @max_size)
    letters.push(letter)
  }

  letters
}

// Whether each letter is what its record makes of those before it.
spec fn Font.is_whole(self, letters: [Letter]) -> Bool {
  letters.size == @names.size
    and every at in 0..letters.size { @next_letter(letters[..at]) == letters[at] }
}

// To a proof, this is also none if the code wouldn't return.
fn Font.next_letter(self, earlier: [Letter]) -> Letter? {
  @unpack_after(earlier) catch _ { none }
}

fn Font.unpack_after(self, earlier: [Letter]) -> Letter {
  (sources, rest) = @open_record(earlier.size)
  @read_letter(earlier.size, rest, pick(earlier, sources))
}

data Unpacked { letters: Map<Size, Letter> = Map(), point_count: Int = 0 }

spec fn Unpacked.is_within(self, max_size: Size) -> Bool {
  @letters.values().sum(letter => letter.point_count()) <= @point_count <= max_size
}

spec fn Unpacked.is_part_of(self, whole: [Letter]) -> Bool {
  every index, letter in @letters { index < whole.size and letter == whole[index] }
}

fn Font.add(self, index: Size, edit unpacked: Unpacked) {
  claim if succeeds and (old unpacked).is_within(@max_size) { unpacked.is_within(@max_size) }
  claim if succeeds { unpacked.letters.has(index) }
  claim if succeeds and @letters() returns whole and (old unpacked).is_part_of(whole) {
    unpacked.is_part_of(whole)
  }

  (sources, rest) = @open_record(index)
  var picked = List<read Letter>()
  for count, source in sources {
    invariant picked.size == count
      and every at in 0..count { unpacked.letters.get(sources[at]) == picked[at] }

    picked.push(
      unpacked.letters.get(source) else panic("a letter's sources are unpacked before it")
    )
  }

  prove if @letters() returns whole and unpacked.is_part_of(whole) {
    picked == pick(whole[..index], sources)
  }

  letter = @read_letter(index, rest, picked)
  unpacked.point_count += letter.point_count()
  size_limit.check(unpacked.point_count, @max_size)
  unpacked.letters[index] = letter
}

fn Font.read_letter(self, index: Size, take reader: Reader, sources: [read Letter]) -> Letter {
  contours = record.read_contours(edit reader, sources, @max_size)
  Letter { name: @names[index], contours, metrics: @table.of_letter(index) }
}

fn pick(letters: [Letter], positions: [Size]) -> List<read Letter> {
  claim result.size == positions.size and every at, position in positions {
    position < letters.size and result[at] == letters[position]
  }

  var picked = List<read Letter>()
  for position in positions { picked.push(letters[position]) }
  picked
}
