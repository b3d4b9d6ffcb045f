// Unpacks the file that ../font_file describes.

import leb128
import ../font_file { checksum_size, is_sealed, magic, magic_with_table }
import ../metrics { have_distinct_chars }
import ../metrics_table { MetricsTable }
import ../needs { MaxNeeds }
import ../outline { Name, has_repeat, is_repeated }
import ../range_coder { Damaged }
import ../size_limit { Limits }
import ./drawing { Drawing, Unpacked }
import ./flat { Unusual }
import ./head
import ./letters { Directory, Record }
import ./record_reader { read_contours, read_sources }
import ./sealed_file { SealedFile }
import ./source { InMemory, Source }

// Returns the letters with these names, or every letter if there are no names.
pub fn unpack<S: Source>(
  edit input: S,
  file_size: Size,
  names: [Text],
  limits: Limits,
) -> Unpacked {
  // Only a file that has its checksum gives any letters.
  claim every contents: List<u8> {
    if succeeds and input.holds(contents) { (old input).holds(contents) and is_sealed(contents) }
  }

  // Letters that are unpacked by name are the same as in the whole font.
  claim every contents: List<u8> {
    if succeeds and input.holds(contents) { is_from(result, contents, names, limits) }
  }

  claim if succeeds {
    result.drawings.sum(drawing => drawing.dots.size) <= limits.max_size
  }

  claim if succeeds and names.is_empty() { result.names.sum(name => name.size) <= limits.max_size }

  // A font of too many letters gives none, however few are asked for.
  claim every contents: List<u8> {
    if succeeds and input.holds(contents) {
      names_in(contents) is some(all) and all.size <= limits.max_letters
    }
  }

  claim if succeeds and names.is_empty() { have_distinct_chars(result.metrics) }

  // No letter is given under a name that another has too.
  claim if succeeds and names.is_empty() { result.names.all_distinct(name => name) }
  claim every contents: List<u8> {
    if succeeds and input.holds(contents) {
      names_in(contents) is some(all) and every name in names { not is_repeated(all, name.bytes) }
    }
  }

  file = SealedFile.check(edit input, file_size)
  if names.is_empty() {
    return whole_font(file.read(edit input, 0, file.size), limits)
  }

  layout = Layout.of(file.read(edit input, 0, min(Int(file.size), front_size)), file.size)
  head_bytes = file.read(edit input, layout.head_start, layout.head_end)
  table_bytes = file.read(edit input, layout.head_end, layout.table_end)
  if names is [name] {
    (found, index) = head.find_name(head_bytes, layout.records_size, name, limits)
    directory = Directory { head: found, max_needs: layout.max_needs, max_size: limits.max_size }
    table = read_table(table_bytes, directory)
    drawing = read_letter(edit input, file, layout.table_end, directory, index)
    prove every contents: List<u8> {
      if input.holds(contents) and known_font(contents[..file.size], limits) is some(whole) {
        whole.names.get(index) == name and whole.drawings.get(index) == drawing
      }
    }

    known = Name.of(name) else panic("the font has a letter by that name")
    return Unpacked {
      is_quadratic: table.is_quadratic,
      names: [known],
      metrics: [table.of_letter(index)],
      drawings: [drawing],
    }
  }

  (found, all_names) = head.read_with_names(head_bytes, layout.records_size, limits)
  if has_repeat(all_names, names) { fail Unusual {} }
  directory = Directory { head: found, max_needs: layout.max_needs, max_size: limits.max_size }
  table = read_table(table_bytes, directory)
  var unpacked = Unpacked { is_quadratic: table.is_quadratic }, size = 0
  spec checked = input
  for count, name in names {
    invariant unpacked.names == names[..count] and unpacked.drawings.size == count
    invariant size == unpacked.drawings.sum(drawing => drawing.dots.size)
      and size <= limits.max_size
    invariant every contents: List<u8> {
      if input.holds(contents) {
        checked.holds(contents)
          and if known_font(contents[..file.size], limits) is some(whole) {
            unpacked.is_part_of(whole)
          }
      }
    }

    index = all_names.find_where(known => known == name) else fail Unusual {}
    drawing = read_letter(edit input, file, layout.table_end, directory, index)
    size += drawing.dots.size
    size_limit.check(size, limits.max_size)
    unpacked.names.push(all_names[index])
    unpacked.metrics.push(table.of_letter(index))
    unpacked.drawings.push(drawing)
  }

  unpacked
}

pub fn unpack_bytes(file: [u8], names: [Text], limits: Limits = Limits {}) -> Unpacked {
  claim if succeeds { is_sealed(file) and is_from(result, file, names, limits) }

  var input = InMemory { file }
  unpack(edit input, file.size, names, limits)
}

pub proof fn letters_alone_are_the_same(file: [u8], names: [Text], limits: Limits) {
  require not names.is_empty()

  claim if unpack_bytes(file, [], limits) returns whole
      and unpack_bytes(file, names, limits) returns some_letters {
    some_letters.names == names and some_letters.is_part_of(whole)
  }
}

pub proof fn changed_byte_is_refused(
  file: [u8],
  at: Size,
  byte: u8,
  names: [Text],
  limits: Limits,
) {
  require is_sealed(file), at < file.size, byte != file[at]

  claim not (unpack_bytes(file.with_item_at(at, byte), names, limits) returns _)

  font_file.changed_byte_is_noticed(file, at, byte)
}

// Whether these are the whole font, or else the named letters as the whole font has them.
spec fn is_from(unpacked: Unpacked, file: [u8], names: [Text], limits: Limits) -> Bool {
  if file.size < checksum_size { return false }
  whole = known_font(file[..file.size - checksum_size], limits)
  if names.is_empty() { return whole == unpacked }
  unpacked.names == names and if whole is some(font) { unpacked.is_part_of(font) }
}

// The names of all the letters in a file.
spec fn names_in(file: [u8]) -> [List<u8>]? {
  body = try file.slice(0, file.size - checksum_size)
  layout = try known_layout(body)
  head_bytes = try body.slice(layout.head_start, layout.head_end)
  (try head.contents_of(head_bytes, layout.records_size)).names
}

fn known_layout(file: [u8]) -> Layout? {
  Layout.of(file.first_items(front_size), file.size) catch _ { none }
}

fn known_font(file: [u8], limits: Limits) -> Unpacked? {
  whole_font(file, limits) catch _ { none }
}

// `file` leaves out the checksum.
fn whole_font(file: [u8], limits: Limits) -> Unpacked {
  layout = Layout.of(file.first_items(front_size), file.size)
  (found, names) =
    head.read_with_names(file[layout.head_start..layout.head_end], layout.records_size, limits)
  if has_repeat(names, []) { fail Unusual {} }
  directory = Directory { head: found, max_needs: layout.max_needs, max_size: limits.max_size }
  table = read_table(file[layout.head_end..layout.table_end], directory)
  metrics = List.filled_by(names.size, letter => table.of_letter(letter))
  drawings = directory.all_letters(file[layout.table_end..])
  Unpacked { is_quadratic: table.is_quadratic, names, metrics, drawings }
}

fn read_table(bytes: [u8], directory: Directory) -> MetricsTable {
  MetricsTable.read(bytes, directory.letter_count()) catch Damaged(_) { fail Unusual {} }
}

// What a file's first few bytes say.
data Layout {
  max_needs: MaxNeeds,
  head_start: Size,
  head_end: Size,
  table_end: Size,
  records_size: u32,
}

const front_size = magic.size + 1 + 2 * leb128.max_size

fn Layout.of(front: [u8], file_size: Size) -> Layout {
  has_table = front.starts_with(magic_with_table)
  if not (has_table or front.starts_with(magic)) { fail Unusual {} }
  max_needs = front.get(magic.size) else fail Unusual {}

  var head_start: Int = magic.size + 1
  head_size = leb128.read(front, edit head_start) else fail Unusual {}
  table_size = (if has_table { leb128.read(front, edit head_start) } else { 0 })
    else fail Unusual {}
  records_size = u32.of(i128(file_size) - head_start - head_size - table_size) else fail Unusual {}
  table_end = file_size - records_size
  Layout { max_needs, head_start, head_end: table_end - Int(table_size), table_end, records_size }
}

// The records begin at `first` in the file.
fn read_letter<S: Source>(
  edit input: S,
  file: SealedFile,
  first: Size,
  directory: Directory,
  index: Size,
) -> Drawing {
  // Whatever the file holds, only this letter and the set number of others are unpacked.
  claim read_contours.calls.size <= 1 + directory.max_needs
  claim if succeeds { result.dots.size <= directory.max_size }
  claim every contents: List<u8> {
    if succeeds and input.holds(contents) {
      (old input).holds(contents)
        and if first <= file.size <= contents.size
            and directory.all_letters(contents[first..file.size]) returns whole {
              index < whole.size and result == whole[index]
            }
    }
  }

  var wanted: List<u32> = [u32(index)], fetched = List<Record>()
  while fetched.size < wanted.size {
    invariant fetched.size <= 1 + directory.max_needs
    invariant every contents: List<u8> {
      if input.holds(contents) {
        (old input).holds(contents)
          and if first <= file.size <= contents.size {
            directory.are_records(fetched, contents[first..file.size])
          }
      }
    }

    if fetched.size > directory.max_needs { fail Unusual {} }
    letter = wanted[fetched.size]
    (start, end) = directory.place_of(letter)
    bytes = file.read(edit input, first + start, first + end)
    (sources, _) = read_sources(bytes, directory.head.model, letter, directory.max_needs)
    for source in sources { wanted.push_unique(source) }
    fetched.insert(fetched.count(record => record.letter < letter), Record { letter, bytes })
  }

  directory.one_letter(u32(index), fetched)
}
