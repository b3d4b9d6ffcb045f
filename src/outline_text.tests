import ./samples

test "a letter has its contours in order, and may have none" {
  letters = parse("letter é.swash\n1,2 (-3,4)\n5,6\nletter space\n").letters
  expect letters.map(letter => letter.name) == ["é.swash", "space"]
  expect letters[0].contours[0]
    == [Point { x: 1, y: 2, on_curve: true }, Point { x: -3, y: 4, on_curve: false }]
  expect letters[0].contours[1] == [Point { x: 5, y: 6, on_curve: true }]
  expect letters[1].contours.is_empty()
}

test "comments, spacing, CR LF and a byte-order mark are ignored" {
  expect parse("\u{feff}# swashes\r\n\r\n letter\t#\r\n  +1,02 \t (3,4)")
    == parse("letter #\n1,2 (3,4)\n")
}

test "what's written reads back the same" (contours: List<Contour>) {
  letter = Letter { name: "letter", contours }
  expect parse(format(letter)).letters == [letter]
}

test "a bad point is refused" {
  point = each("1", "1,", "1,2,3", "1.5,2", "(1,2", "1,2)", "((1,2))", "9223372036854775808,0")
  expect parse("letter a\n0,0 {point}") fails Mistake { line_number: 2, problem: :bad_point }
}

test "any other mistake is reported with its line" {
  expect parse("\n1,2") fails Mistake { line_number: 2, problem: :no_letter }
  expect parse("letter") fails Mistake { line_number: 1, problem: :bad_name }
  expect parse("letter a b") fails Mistake { line_number: 1, problem: :bad_name }
  expect parse("letter a\nletter a") fails Mistake { line_number: 2, problem: :repeated_name }
  expect parse([0xff]) fails Mistake { line_number: 1, problem: :not_utf8 }
}

test "a width is written before characters, whose codes are in capitals and padded to four digits" {
  metrics = Metrics { width: 0, chars: ['\0', 'é', '\u{1f49e}', '\u{10ffff}'] }
  expect format(Letter { name: "a", metrics, contours: [[Point { x: 1, y: 2, on_curve: true }]] })
    == "letter a\nwidth 0\nchars U+0000 U+00E9 U+1F49E U+10FFFF\n1,2\n"
}

test "metrics that are written read back the same" (seed: u64, is_quadratic: Bool) {
  letters = samples.with_metrics(samples.collage(seed, 5), seed)
  text = (if is_quadratic { quadratic_line } else { "" }) + letters.map(format).join("")
  expect parse(text) == Typeface { is_quadratic, letters }
}

test "metrics may come in either order, however they're spelled" {
  expect parse("\u{feff} quadratic\r\nletter a\nchars\tU+0000e9  U+1f49E\n# Wide\n width  +065535 ")
    == parse("quadratic\nletter a\nwidth 65535\nchars U+00E9 U+1F49E")
}

test "a bad width is refused" {
  width = each("", "-1", "65536", "1.5", "1 2", "0x10", "99999999999999999999")
  expect parse("letter a\nwidth {width}") fails Mistake { line_number: 2, problem: :bad_width }
}

test "bad characters are refused" {
  chars = each(
    "",
    "a",
    "0061",
    "u+0061",
    "U+061",
    "U+0000061",
    "U+00G1",
    "U++061",
    "U+D800",
    "U+DFFF",
    "U+110000",
    "U+0061U+0062",
    "U+0061 ".repeat(9),
  )
  expect parse("letter a\nchars {chars}") fails Mistake { line_number: 2, problem: :bad_chars }
}

test "a line that's out of place or repeated is refused" {
  line = each("width 1", "chars U+0061")
  start = each("\n\n", "letter a\n1,2\n", "letter a\n{line}\n")
  expect parse("{start}{line}") fails Mistake { line_number: 3, problem: :out_of_place }
}

test "quadratic comes once, by itself, before the first letter" {
  text = each("quadratic\nquadratic", "letter a\nquadratic", "\nquadratic yes")
  expect parse(text) fails Mistake { line_number: 2, problem: :bad_quadratic }
}

test "characters may begin as another letter's do, but can't be the same" {
  start = "letter f\nchars U+0066\nletter other\nchars U+000066"
  expect parse("{start} U+0066").letters[1].metrics.chars == ['f', 'f']
  expect parse(start) fails Mistake { line_number: 4, problem: :repeated_chars }
}
