import ./outline { Contour }
import ./outline_text
import ./packer
import ./samples

fn sample_file() -> List<u8> {
  packer.pack(
    outline_text.parse("letter a\n0,0 (40,5) (80,30) 80,90\n5,5\nletter b.swash\n(1,2) 3,4")
  )
}

test "any outlines come back exactly, together or alone" (outlines: List<List<Contour>>) {
  letters = samples.named(outlines)
  file = packer.pack(letters)
  font = Font.open(file)
  expect font.letters() == letters
  for index, letter in letters { expect font.letter(index) == letter }
}

test "a file with a changed byte, or one that's cut short or too long, is refused" {
  file = sample_file()
  for at in magic.size..file.size {
    var changed = copy file
    changed[at] ^= 0x10
    expect Font.open(changed) fails Damaged {}
    expect Font.open(file[..at]) fails Damaged {}
  }

  longer = file + [0]
  expect Font.open(longer) fails Damaged {}
  expect Font.open("letter a") fails NotAFont {}
}
