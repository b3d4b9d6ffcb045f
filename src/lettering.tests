import ./metrics { Metrics }

// Each letter's name is what it stands for.
const names: List<Name> = ["f", "i", "fi", "ffl", "ix", "\{", "}", "f\{", "é💞", "iiiiiiii", "a\{b"]

fn chosen(line: Str) -> Text {
  bytes = metrics_table.encode(names.map(name => Metrics { chars: name.char_list() }), false)
  table = MetricsTable.read(bytes, names.size)
  Chooser.new(names, table).letters_of(line).map(letter => names[letter]).join(" ")
}

test chosen {
  ""          => ""
  "ffi"       => "f fi"
  "fflff"     => "ffl f f"
  "iiiiiiiii" => "iiiiiiii i"
  "é💞i"      => "é💞 i"
  `f{i}`      => "f i"
  `{f}i{fi}`  => "f i fi"
  `{{f}`      => `{ f }`
  `f{{`       => `f{`
  `{{{i}}`    => `{ i }`
  `{a{b}`     => `a{b`
}

test "a character that nothing matches is refused, even if it begins or ends a longer match" {
  expect chosen("fiz") fails NoMatch { char: 'z' }
  expect chosen("é") fails NoMatch { char: 'é' }
  expect chosen("fix") fails NoMatch { char: 'x' }
  expect chosen(`f{f}l`) fails NoMatch { char: 'l' }
}

test "an unknown name or an unclosed brace is refused" {
  expect chosen(`f{z}`) fails NoSuchLetter { name: "z" }
  expect chosen(`{}`) fails NoSuchLetter { name: "" }
  expect chosen(each(`{`, `f{i`, `{{{`, `{f}{`)) fails UnclosedBrace {}
}
