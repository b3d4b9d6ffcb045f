// The packed font file:
//
//   4 bytes    "COP1"
//   a varint   the size of the head
//   the head   one range-coded message: the model, the letters' names, and their records' sizes
//   records    one range-coded message for each letter
//   4 bytes    the CRC-32 of all that, lowest byte first

import crc
import cursor
import parallel
import ./fields { Field, Sink, put_size }
import ./model { Model, Tally }
import ./names { put_names, read_names }
import ./outline { Letter, Name }
import ./range_coder { Damaged, Decoder }
import ./record
import ./symbols { Reader }

const magic = "COP1"
const checksum_size = 4

pub data NotAFont {}

// The records are coded at the odds in `record_model`.
pub fn write(letters: [Letter], record_model: Model) -> List<u8> {
  records = parallel.map(letters, letter => {
    symbols.encode(record_model, (edit writer) => record.put_record(edit writer, letter.contours))
  })

  var tally = Tally.new()
  put_directory(edit tally, letters, records)
  model = record_model.with_directory_of(tally.model())
  head = symbols.encode(model, (edit writer) => {
    model.write(edit writer.encoder)
    put_directory(edit writer, letters, records)
  })

  var file = copy magic.bytes
  cursor.put_length_prefixed(edit file, head)
  for bytes in records { file.extend(bytes) }
  file.put_le32(crc.crc32(0, file))
  file
}

fn put_directory<S: Sink>(edit sink: S, letters: [Letter], records: [List<u8>]) {
  put_names(edit sink, letters.map(letter => letter.name))
  for bytes in records { put_size(edit sink, Field.record_size.context(), bytes.size) }
}

// A font file whose head has been read. Its letters are still packed.
pub type Font { model: Model, pub readonly names: List<Name>, pub readonly records: List<[u8]> }
  where names.size == records.size

pub fn Font.open(file: [u8]) -> Font {
  var rest = cursor.new(checked_contents(file))
  var decoder = Decoder.new(rest.length_prefixed() catch _ { fail Damaged {} })
  model = Model.read(edit decoder)

  var reader = Reader { model, decoder }, records = List<[u8]>()
  names = read_names(edit reader)
  for _ in names {
    size = reader.size(Field.record_size.context())
    records.push(rest.bytes(size) catch _ { fail Damaged {} })
  }

  if not rest.is_at_end() { fail Damaged {} }
  Font { model, names, records }
}

// Returns what's between the magic number and the checksum.
fn checked_contents(file: [u8]) -> [u8] {
  if not file.starts_with(magic) { fail NotAFont {} }
  end = file.size - checksum_size
  if end < magic.size or file.le32(end) != crc.crc32(0, file[..end]) { fail Damaged {} }
  file[magic.size..end]
}

pub fn Font.letter(self, index: Size) -> Letter {
  var reader = Reader.new(@model, @records[index])
  Letter { name: @names[index], contours: record.read_contours(edit reader) }
}

pub fn Font.letters(self) -> List<Letter> { List.filled_by(@names.size, index => @letter(index)) }
