// Unpacks the file that ../font_file describes.

import leb128
import ../font_file { is_sealed, magic }
import ../needs { MaxNeeds }
import ../outline { Name }
import ../size_limit { default_max_size }
import ./drawing { Drawing, Unpacked }
import ./flat { Unusual }
import ./head { Head }
import ./need_lists { NeedLists }
import ./record_reader { read_contours, read_sources }
import ./sealed_file { SealedFile }
import ./source { InMemory, Source }

// Returns the letters with these names, or every letter if there are no names.
pub fn unpack<S: Source>(
  edit input: S,
  file_size: Size,
  names: [Text],
  max_size: Size,
) -> Unpacked {
  // Only a file that has its checksum gives any letters.
  claim every contents: List<u8> {
    if succeeds and input.holds(contents) { (old input).holds(contents) and is_sealed(contents) }
  }

  claim if succeeds and names.is_empty() {
    result.drawings.sum(drawing => drawing.dots.size) <= max_size
      and result.names.sum(name => name.size) <= max_size
  }

  file = SealedFile.check(edit input, file_size)
  front = file.read(edit input, 0, min(Int(file.size), magic.size + 1 + leb128.max_size))
  if not front.starts_with(magic) { fail Unusual {} }
  max_needs = front.get(magic.size) else fail Unusual {}

  var head_start: Int = magic.size + 1
  head_size = leb128.read(front, edit head_start) else fail Unusual {}
  records_size = u32.of(i128(file.size) - head_start - head_size) else fail Unusual {}
  head_end: Size = file.size - records_size
  head_bytes = file.read(edit input, head_start, head_end)

  if names is [name] {
    found = head.read_up_to(head_bytes, records_size, name)
    drawing = one_letter(
      edit input,
      file,
      head_end,
      found,
      found.record_starts.size - 2,
      max_needs,
      max_size,
    )

    known = Name.of(name) else panic("the font has a letter by that name")
    return Unpacked { names: [known], drawings: [drawing] }
  }

  (whole, all_names) = head.read_with_names(head_bytes, records_size, max_size)
  if names.is_empty() {
    records = file.read(edit input, head_end, file.size)
    return Unpacked { names: all_names, drawings: all_letters(whole, records, max_needs, max_size) }
  }

  var unpacked = Unpacked {}
  for name in names {
    invariant every contents: List<u8> {
      if input.holds(contents) { (old input).holds(contents) and is_sealed(contents) }
    }

    index = all_names.find_where(known => known == name) else fail Unusual {}
    unpacked.names.push(all_names[index])
    unpacked.drawings.push(
      one_letter(edit input, file, head_end, whole, index, max_needs, max_size)
    )
  }

  unpacked
}

pub fn unpack_bytes(file: [u8], names: [Text], max_size: Size = default_max_size) -> Unpacked {
  claim if succeeds { is_sealed(file) }

  var input = InMemory { file }
  unpack(edit input, file.size, names, max_size)
}

pub proof fn changed_byte_is_refused(
  file: [u8],
  at: Size,
  byte: u8,
  names: [Text],
  max_size: Size,
) {
  require is_sealed(file), at < file.size, byte != file[at]

  claim not (unpack_bytes(file.with_item_at(at, byte), names, max_size) returns _)

  font_file.changed_byte_is_noticed(file, at, byte)
}

fn all_letters(whole: Head, records: [u8], max_needs: MaxNeeds, max_size: Size) -> List<Drawing> {
  claim if succeeds { result.sum(drawing => drawing.dots.size) <= max_size }

  var drawings = List<Drawing>(), size = 0, needs = NeedLists.new(), sources = List<u32>()
  drawings.reserve_exact(whole.record_starts.size)
  for index in 0..whole.record_starts.size - 1 {
    invariant size == drawings.sum(drawing => drawing.dots.size) and size <= max_size

    bytes = records[whole.record_starts[index]..whole.record_starts[index + 1]]
    rest = read_sources(bytes, whole.model, index, max_needs, edit sources)
    for source in sources { needs.add_source(source) }
    if needs.count() > max_needs { fail Unusual {} }
    needs.end_letter()
    drawing = read_contours(rest, whole.model, pick(drawings, sources), max_size)
    size += drawing.dots.size
    size_limit.check(size, max_size)
    drawings.push(drawing)
  }

  drawings
}

fn pick(drawings: [Drawing], positions: [u32]) -> List<read Drawing> {
  var picked = List<read Drawing>()
  picked.reserve_exact(positions.size)
  for position in positions { picked.push(drawings[position]) }
  picked
}

// The records begin at `first` in the file.
fn one_letter<S: Source>(
  edit input: S,
  file: SealedFile,
  first: Size,
  found: Head,
  index: Size,
  max_needs: MaxNeeds,
  max_size: Size,
) -> Drawing {
  // Whatever the file holds, only this letter and the set number of others are unpacked.
  claim read_contours.calls.size <= 1 + max_needs
  claim if succeeds { result.dots.size <= max_size }
  claim every contents: List<u8> {
    if succeeds and input.holds(contents) { (old input).holds(contents) }
  }

  var letters: List<u32> = [u32(index)], records = List<(u32, List<u8>)>(), sources = List<u32>()
  while records.size < letters.size {
    invariant every contents: List<u8> {
      if input.holds(contents) { (old input).holds(contents) }
    }

    if records.size > max_needs { fail Unusual {} }
    letter = letters[records.size]
    bytes = file.read(
      edit input,
      first + found.record_starts[letter],
      first + found.record_starts[letter + 1],
    )
    _ = read_sources(bytes, found.model, letter, max_needs, edit sources)
    for source in sources { letters.push_unique(source) }
    records.insert(records.count(record => record.0 < letter), (letter, bytes))
  }

  var drawings = List<Drawing>(), size = 0
  for (letter, bytes) in records {
    invariant size == drawings.sum(drawing => drawing.dots.size) and size <= max_size

    rest = read_sources(bytes, found.model, letter, max_needs, edit sources)
    for edit source in sources { source = u32(records.count(record => record.0 < source)) }
    drawing = read_contours(rest, found.model, pick(drawings, sources), max_size)
    size += drawing.dots.size
    size_limit.check(size, max_size)
    drawings.push(drawing)
  }

  drawings.pop() else panic("the letter comes after all that it needs")
}
