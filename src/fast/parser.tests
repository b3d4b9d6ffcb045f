import random
import ./fonts

fn parse_in_pieces(text: [u8], piece_size: Size) -> Parsed {
  var at = 0
  parse(() => {
    if at == text.size { return none }
    piece = text[at..].first_items(piece_size)
    at += piece.size
    copy piece
  }).0
}

fn compare_with_plain(text: [u8], piece_size: Size) {
  typeface = outline_text.parse(text) catch mistake {
    _ = parse_in_pieces(text, piece_size) catch found {
      expect found == mistake
      return
    }

    panic("the mistake wasn't noticed")
  }

  match parse_in_pieces(text, piece_size) {
    :flat(font) => expect font == fonts.flat_font(typeface.letters, typeface.is_quadratic)
    :plain(found) => expect found == typeface
  }
}

test "a font reads back flat, however it's cut up" (seed: u64, size: u8) {
  letters = fonts.any_font(seed, 5)
  text = letters.map(outline_text.format).join("")
  expect parse_in_pieces(text, 1 + 4 * Int(size)) == :flat(fonts.flat_font(letters))
}

test "mistyped text gives the plain parser's letters or its mistake" (seed: u64) {
  var rng = random.new(seed)
  text = fonts.any_font(seed, 3).map(outline_text.format).join("")
  slips = concat(["0189-+,() \t\r\n#/:a", [0, 0x0c, 0xb0, 0xff]])
  for _ in 0..20 {
    var changed = copy text.bytes
    for _ in 0..rng.between(1, 2) {
      at = rng.below(changed.size)
      if rng.chance(0.5) { changed.remove(at) }
      if rng.chance(0.8) { changed.insert(at, slips[rng.below(slips.size)]) }
    }

    compare_with_plain(changed, rng.between(1, 999))
  }
}

test "whatever ends each line, text gives the letters that an editor shows or is refused" (
  seed: u64,
) {
  var rng = random.new(seed), text = "", has_lone_return = false
  letters = fonts.any_font(seed, 2)
  for line in letters.map(letter => "# Next\n" + outline_text.format(letter)).join("").lines() {
    ending = if rng.chance(0.1) { "\r" } else if rng.chance(0.5) { "\r\n" } else { "\n" }
    text.add("{line}{ending}")
    has_lone_return = has_lone_return or ending == "\r"
  }

  compare_with_plain(text, rng.between(1, 999))
  found = outline_text.parse(text) catch _ {
    expect has_lone_return
    return
  }

  expect found.letters == letters
}

test "odd lines are read as the plain parser reads them" {
  line = each(
    "8191,-8192",
    "8192,0",
    "0,-8193",
    "10000,1",
    "-0,0007",
    "00001,2",
    "1,2 3",
    "1,2,3",
    "--1,2",
    "((1,2))",
    "(1,2)(3,4)",
    ",",
    "-,-",
    "# 1,2",
    "letter a",
    " letter\tb ",
    "\u{feff}1,2",
  )
  start = each("", "\u{feff}letter a\r\n", "letter a\n1,99999\n")
  compare_with_plain("{start}{line}\n5,6\nletter c", each(1, 99))
}

test "any four lines are read as the plain parser reads them, before and after a far point" {
  lines = [
    "quadratic", "letter a", "letter b", "width 5", "chars U+0061", "1,2", " 1,+2", "99999,0",
  ]
  start = each("", "quadratic\nletter z\nchars U+0061\n", "quadratic\nletter z\nwidth 9\n")
  for choice in 0..lines.size.pow(4) {
    picked = List.filled_by(4, at => lines[choice / lines.size.pow(at) % lines.size])
    compare_with_plain(start + picked.join("\n"), 99)
  }
}
