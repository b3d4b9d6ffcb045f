import crc
import random
import ../font_file { Font, checksum_size }
import ../outline { Letter, Point }
import ../packer
import ../samples
import ../size_limit { TooLarge, TooManyLetters }
import ./fonts

test "letters unpack together, alone or a few at a time" (seed: u64) {
  letters = fonts.any_font(seed, 10)
  file = packer.pack(letters, 3)
  expect unpack_bytes(file, []) == fonts.unpacked(letters)
  expect unpack_bytes(file, ["a.9", "a.2", "a.9"])
    == fonts.unpacked([letters[9], letters[2], letters[9]])
  for letter in letters {
    expect unpack_bytes(file, [letter.name]) == fonts.unpacked([letter])
  }
}

test "metrics unpack with their letters" (seed: u64, is_quadratic: Bool) {
  letters = samples.with_metrics(fonts.any_font(seed, 5), seed)
  file = packer.pack(letters, 3, is_quadratic)
  expect unpack_bytes(file, []) == fonts.unpacked(letters, is_quadratic)
  expect unpack_bytes(file, ["a.3"]) == fonts.unpacked([letters[3]], is_quadratic)
  expect unpack_bytes(file, ["a.4", "a.1"])
    == fonts.unpacked([letters[4], letters[1]], is_quadratic)
}

fn unpack_plainly(file: [u8], names: [Text]) -> List<Letter> {
  font = Font.open(file)
  if names.is_empty() { return font.letters() }
  names.map(
    name => font.letter(font.names.find_where(known => known == name) else panic("it was found"))
  )
}

fn compare_with_plain(file: [u8], names: [Text]) {
  unpacked = unpack_bytes(file, names) catch e {
    if e is TooLarge(_) { expect unpack_plainly(file, names) fails _ }
    if e is TooManyLetters(_) { expect Font.open(file) fails TooManyLetters {} }
    return
  }

  expect unpacked == fonts.unpacked(unpack_plainly(file, names), Font.open(file).table.is_quadratic)
}

test "a forged file is only accepted if the plain code reads the same letters from it" (seed: u64) {
  compare_forgeries(packer.pack(fonts.any_font(seed, 5), 2), seed)
}

test "so is one that has metrics" (seed: u64, is_quadratic: Bool) {
  letters = samples.with_metrics(fonts.any_font(seed, 5), seed)
  compare_forgeries(packer.pack(letters, 2, is_quadratic), seed)
}

fn compare_forgeries(file: [u8], seed: u64) {
  var rng = random.new(seed)
  for _ in 0..40 {
    var forged = copy file[..file.size - checksum_size]
    forged[rng.below(forged.size)] ^= u8(1) << rng.below(8)
    if rng.chance(0.2) { forged[magic.size] = u8(rng.below(2)) }
    forged.put_le32(crc.crc32(0, forged))
    compare_with_plain(forged, [])
    compare_with_plain(forged, ["a.{rng.below(5)}"])
  }
}

test "a file with a changed byte, or one that's cut short, is refused" {
  file = packer.pack(samples.collage(1, 3), 2)
  names: List<Text> = each([], ["a.0"])
  for at in 0..file.size {
    var changed = copy file
    changed[at] ^= 0x10
    expect unpack_bytes(changed, names) fails Unusual {}
    expect unpack_bytes(file[..at], names) fails Unusual {}
  }
}

test "a run that leads out of reach is left to the plain code" {
  var rng = random.new(1)
  (dx, dy) = each((7500, 0), (0, 7500), (-8500, 0), (0, -8500))
  var stroke = samples.stroke(edit rng, 40)
  stroke[0] = Point { x: 500, y: 500, on_curve: true }
  file = packer.pack(samples.named([[stroke], [samples.shifted(stroke, dx, dy)]]), 1)
  expect unpack_bytes(file, ["a.0"]).names.size == 1
  expect unpack_bytes(file, ["a.1"]) fails Unusual {}
}
