test "a letter has its contours in order, and may have none" {
  letters = parse("letter é.swash\n1,2 (-3,4)\n5,6\nletter space\n")
  expect letters.map(letter => letter.name) == ["é.swash", "space"]
  expect letters[0].contours[0]
    == [Point { x: 1, y: 2, on_curve: true }, Point { x: -3, y: 4, on_curve: false }]
  expect letters[0].contours[1] == [Point { x: 5, y: 6, on_curve: true }]
  expect letters[1].contours.is_empty()
}

test "comments, spacing, CR LF and a byte-order mark are ignored" {
  expect parse("\u{feff}# swashes\r\n\r\n letter\t#\r\n  +1,02 \t (3,4)")
    == parse("letter #\n1,2 (3,4)\n")
}

test "what's written reads back the same" (contours: List<Contour>) {
  letter = Letter { name: "letter", contours }
  expect parse(format(letter)) == [letter]
}

test "a bad point is refused" {
  point = each("1", "1,", "1,2,3", "1.5,2", "(1,2", "1,2)", "((1,2))", "9223372036854775808,0")
  expect parse("letter a\n0,0 {point}") fails Mistake { line_number: 2, problem: :bad_point }
}

test "any other mistake is reported with its line" {
  expect parse("\n1,2") fails Mistake { line_number: 2, problem: :no_letter }
  expect parse("letter") fails Mistake { line_number: 1, problem: :bad_name }
  expect parse("letter a b") fails Mistake { line_number: 1, problem: :bad_name }
  expect parse("letter a\nletter a") fails Mistake { line_number: 2, problem: :repeated_name }
  expect parse([0xff]) fails Mistake { line_number: 1, problem: :not_utf8 }
}

test "a width is written before characters, whose codes are in capitals and padded to four digits" {
  metrics = Metrics { width: 0, chars: ['\0', 'é', '\u{1f49e}', '\u{10ffff}'] }
  expect format(Letter { name: "a", metrics, contours: [[Point { x: 1, y: 2, on_curve: true }]] })
    == "letter a\nwidth 0\nchars U+0000 U+00E9 U+1F49E U+10FFFF\n1,2\n"
}
