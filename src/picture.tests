import crc
import ./packer
import ./samples

fn svg(file: [u8], lines: [Text]) -> List<u8> {
  var text = List<u8>()
  Picture.of(Font.open(file), lines, Style {}).print(piece => text.extend(piece))
  text
}

test "a picture is the same with every record erased but those it uses and they need" (seed: u64) {
  var letters = samples.collage(seed, 12)
  for edit letter in letters { letter.metrics.width = 500 }
  file = packer.pack(letters, 2, is_quadratic: true)
  font = Font.open(file)
  kept = [9, 4] + font.needs_of(9) + font.needs_of(4)

  // Those that are only needed lose their widths too.
  for index, edit letter in letters {
    if index != 9 and index != 4 { letter.metrics.width = none }
  }

  var erased = packer.pack(letters, 2, is_quadratic: true)
  var at = erased.size - font_file.checksum_size - font.records.sum(record => record.size)
  for index, record in font.records {
    if not kept.has(index) { erased[at..at + record.size].fill(0xff) }
    at += record.size
  }

  erased.truncate(at)
  erased.put_le32(crc.crc32(0, erased))
  lines: List<Text> = [`{a.9}{a.4}`, `{a.9}`]
  expect svg(erased, lines) == svg(file, lines)
}
