import ./outline { Contour }
import ./outline_text
import ./packer
import ./runs { Run, Trace }
import ./samples
import ./size_limit { TooLarge, TooManyLetters }

// b traces a backward past its starting point, c repeats b with one point redrawn, and d stands
// alone.
const sample_text = """
  letter a
  9,9
  0,0 (40,5) (80,30) 80,90 10,70
  letter b
  7,7 (140,5) 100,0 110,70 180,90 3,3 4,5
  letter c
  7,17 (140,15) 100,10 111,81 180,100 3,13 4,15
  letter d.swash
  (1,2) 3,4
  """

fn sample_file(max_needs: MaxNeeds = 2) -> List<u8> {
  from_a = Trace { letter: 0, contour: 1, point: 1, is_backward: true }
  from_b = Trace { letter: 1, contour: 0, point: 0, is_backward: false }
  plans: List<Plan> = [
    [[], []],
    [[Run { start: 1, size: 3, trace: from_a }]],
    [
      [
        Run { start: 0, size: 2, trace: from_b },
        Run { start: 4, size: 2, trace: Trace { ..from_b, point: 4 } },
      ],
    ],
    [[]],
  ]

  write(outline_text.parse(sample_text).letters, plans, Model.even(), max_needs)
}

test "runs that were chosen by hand unpack to the right points" {
  file = sample_file()
  font = Font.open(file)
  expect font.letters() == outline_text.parse(sample_text).letters
  expect font.letter(2) == font.letters()[2]
  expect font.needs_of(2) == [0, 1] and font.needs_of(3) == []
}

test "a letter that needs more than its file allows is refused" {
  file = sample_file(max_needs: 1)
  font = Font.open(file)
  expect font.letter(1).name == "b"
  expect font.letter(2) fails Damaged {}
  expect font.letters() fails Damaged {}
}

test "any outlines come back exactly, together or alone" (outlines: List<List<Contour>>) {
  letters = samples.named(outlines)
  file = packer.pack(letters, 8)
  font = Font.open(file)
  expect font.letters() == letters
  for index, letter in letters { expect font.letter(index) == letter }
}

test "a file with a changed byte, or one that's cut short or too long, is refused" {
  file = sample_file()
  for at in magic.size..file.size {
    var changed = copy file
    changed[at] ^= 0x10
    expect Font.open(changed) fails Damaged {}
    expect Font.open(file[..at]) fails Damaged {}
  }

  longer = file + [0]
  expect Font.open(longer) fails Damaged {}
  expect Font.open("letter a") fails NotAFont {}
}

test "nonsense with a correct checksum doesn't panic or hang" (changes: List<(u16, u8)>) {
  var file = sample_file()
  for (position, byte) in changes.first_items(3) {
    file.truncate(file.size - checksum_size)
    file[magic.size + Int(position) % (file.size - magic.size)] = byte
    file.put_le32(crc.crc32(0, file))
  }

  font = Font.open(file) catch Damaged(_) | TooLarge(_) | TooManyLetters(_) { return }
  for index in 0..font.names.size {
    _ = font.letter(index) catch Damaged(_) | TooLarge(_) { continue }
  }
}

type FewNeeds = u8 where it <= 4

test "a letter unpacks with every record erased but its own and those it needs" (
  seed: u64,
  max_needs: FewNeeds,
) {
  letters = samples.collage(seed, 16)
  file = packer.pack(letters, max_needs)
  font = Font.open(file)
  for index, letter in letters {
    needed = font.needs_of(index)
    expect needed.size <= max_needs

    var partial = copy font
    for other in 0..letters.size {
      if other != index and not needed.has(other) { partial.records[other] = [] }
    }

    expect partial.letter(index) == letter
  }
}

test "a whole font's needs are each letter's own, and are refused if any letter's are" (
  seed: u64,
  max_needs: FewNeeds,
) {
  file = packer.pack(samples.collage(seed, 16), 4)
  font = Font { ..Font.open(file), max_needs }
  alone = List.filled_by(16, index => font.needs_of(index)) catch Damaged(_) {
    expect font.all_needs() fails Damaged {}
    expect font.letters() fails Damaged {}
    return
  }

  lists = font.all_needs()
  for index, needed in alone {
    expect lists.of_letter(index).map(other => Int(other)) == needed
  }
}

test "metrics come back exactly, together or alone, and change no record" (
  seed: u64,
  is_quadratic: Bool,
) {
  bare = samples.collage(seed, 6)
  letters = samples.with_metrics(bare, seed)
  (file, bare_file) = (packer.pack(letters, 8, is_quadratic), packer.pack(bare, 8))
  font = Font.open(file)
  expect font.letters() == letters and font.table.is_quadratic == is_quadratic
  for index, letter in letters { expect font.letter(index) == letter }
  expect font.records == Font.open(bare_file).records
}
