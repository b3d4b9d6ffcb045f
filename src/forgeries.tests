// Font files that the packer would never write, with good checksums. They're coded at even odds, at
// which the contexts make no difference.

import crc
import cursor
import random { Rng }
import ./fields { put_signed, put_size }
import ./font_file { magic }
import ./model { Model }
import ./symbols { Writer }

// Returns a font whose letter n is the point n,0. Now and then a name is cut somewhere other than
// at its dot, or a part is spelled again.
pub fn font_named(edit rng: Rng, names: [Text]) -> List<u8> {
  model = Model.even()
  records = List.filled_by(names.size, index => symbols.encode(model, (edit writer) => {
    for size in [0, 1, 0, 0, 1] { put_size(edit writer, 0, size) }
    for coordinate in [index, 0] { put_signed(edit writer, 0, coordinate) }
  }))

  var stems = Parts {}, suffixes = Parts {}
  head = symbols.encode(model, (edit writer) => {
    model.write(edit writer.encoder)
    put_size(edit writer, 0, names.size)
    for name in names {
      cut = if rng.chance(0.2) { rng.below(name.size + 1) } else { name.bytes.find_or_end('.') }
      stems.put(edit rng, edit writer, name.bytes[..cut])
      suffixes.put(edit rng, edit writer, name.bytes[cut..])
    }

    for record in records { put_size(edit writer, 0, record.size) }
  })

  var file = magic.bytes + [0]
  cursor.put_length_prefixed(edit file, head)
  file.extend(records.flatten())
  file.put_le32(crc.crc32(0, file))
  file
}

type Parts { spelled: List<List<u8>> = [], last_used: Size = 0 }

fn Parts.put(edit self, edit rng: Rng, edit writer: Writer, part: [u8]) {
  if @spelled.find_last_where(known => known == part) is some(position) and rng.chance(0.8) {
    put_size(edit writer, 0, 1 + (position - @last_used).floor_mod(@spelled.size))
    @last_used = position
    return
  }

  var kept = 0
  if @spelled.last() is some(previous) {
    while kept < part.size and previous.get(kept) == part[kept] and rng.chance(0.8) { kept += 1 }
  }

  for size in [0, kept, part.size - kept] { put_size(edit writer, 0, size) }
  for byte in part[kept..] {
    writer.symbol(0, byte / 32)
    writer.symbol(0, byte % 32)
  }

  @last_used = @spelled.size
  @spelled.push(part)
}
