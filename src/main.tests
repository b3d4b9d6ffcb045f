// These tests run the real main on a simulated machine.

import codec
import random
import server/scenarios {
  CommandResult, check_all_or_nothing, check_concurrent, read_file, read_file_bytes, run_command,
  write_file,
}
import ./forgeries

const letter_a = "letter a\n0,0 (40,5) (80,30) 80,90\n5,5\n"
const letter_b = "letter b.swash\n(1,-2) 3,4\n"

fn with_tool(scene: fn()) {
  scenarios.run(
    main,
    autostart: false,
    files: [("in", letter_a + letter_b), ("other", letter_b)],
    scene,
  )
}

fn refusal(exit_code: u8, message: Str) -> CommandResult {
  CommandResult { exit_code, stderr: "outlinepack: {message}\n" }
}

test "a packed font unpacks whole, or by the letter" with scenarios {
  with_tool(() => {
    expect run_command("pack in -o font") == CommandResult {}
    expect run_command("unpack font") == CommandResult { stdout: letter_a + letter_b }
    expect run_command("unpack font b.swash a") == CommandResult { stdout: letter_b + letter_a }
    expect run_command("unpack font a -o out") == CommandResult {}
    expect read_file("out") == letter_a
  })
}

test "a dash stands for standard input, which may be empty" with scenarios {
  text = each("", letter_a)
  with_tool(() => {
    expect run_command("pack - -o font", input: text) == CommandResult {}
    file = read_file_bytes("font") else panic("it was just written")
    expect run_command("unpack -", input: file) == CommandResult { stdout: text }
  })
}

test "each failure has its message and exit code, and leaves the font alone" with scenarios {
  with_tool(() => {
    expect run_command("pack in -o font") == CommandResult {}
    file = read_file_bytes("font") else panic("it was just written")
    expect run_command("pack - -o font", input: "\n1,2")
      == refusal(1, "line 2: expected `letter NAME` before the first contour")
    expect run_command("unpack in") == refusal(1, "that isn't a packed font file")
    expect run_command("unpack -", input: file[..20]) == refusal(1, "the font file is damaged")
    expect run_command("unpack font a z") == refusal(1, "the font has no letter z")
    expect run_command("unpack x") == refusal(2, "\"x\": no such file or folder")
    expect run_command("pack in -o ./in") == refusal(2, "the output would overwrite the input")
    expect run_command("unpack font -o font") == refusal(2, "the output would overwrite the input")
    expect run_command("pack in").exit_code == 2
    expect read_file_bytes("font") == file
  })
}

test "lines that end in CR alone are refused, and don't run together" with scenarios {
  (text, line_number) = each(("# My font\rletter a\r1,2\r", 1), ("letter a\n1,2 3,4\r5,6\n", 2))
  with_tool(() => {
    expect run_command("pack - -o font", input: text)
      == refusal(1, "line {line_number}: expected lines to end in LF or CR LF, not in CR alone")
  })
}

test "whatever fails while packing, the font is the old one or the new one" with scenarios {
  with_tool(() => {
    expect run_command("pack other -o font") == CommandResult {}
    check_all_or_nothing("pack in -o font", reads: ["unpack font"])
  })
}

test "two commands at once act as if one ran after the other" with scenarios {
  second = each("pack other -o font", "unpack font")
  with_tool(() => {
    expect run_command("pack other -o font") == CommandResult {}
    check_concurrent("pack in -o font", second)
  })
}

const swashes: [u8] = embed "../samples/swashes.txt"
const packed_swashes: [u8] = embed "../samples/swashes.cop"

// A change to both the writer and the reader would pass every round trip, and spoil people's files.
test "a font that was packed earlier still unpacks and lists the same" with scenarios {
  with_tool(() => {
    expect run_command("unpack -", input: packed_swashes).stdout.bytes == swashes
    expect run_command("list -", input: packed_swashes).stdout.lines() == [
      "l: 47 bytes",
      "l.swash: 32 bytes, needs l",
      "c: 54 bytes",
      "c.swash: 9 bytes, needs l l.swash c",
    ]
  })
}

test "--max-needs limits what's listed for a letter" with scenarios {
  (limit, ending) = each((0, " bytes\n"), (1, ", needs c\n"), (8, ", needs l l.swash c\n"))
  with_tool(() => {
    expect run_command("pack - -o font --max-needs {limit}", input: swashes) == CommandResult {}
    expect run_command("list font").stdout.ends_with(ending)
  })
}

test "a font that the fast path can't hold packs and unpacks too" with scenarios {
  far = "letter far\n1,2\n3,4 (-70000,9000000000)\n5,6\n"
  text = letter_a + far + letter_b
  with_tool(() => {
    expect run_command("pack - -o font", input: text) == CommandResult {}
    expect run_command("unpack font") == CommandResult { stdout: text }
    expect run_command("unpack font far") == CommandResult { stdout: far }
    expect run_command("unpack font a") == CommandResult { stdout: letter_a }
  })
}

test "widths, characters and quadratic come back, even for one letter, on either path"
    with scenarios {
  a = "letter a\nwidth 65535\nchars U+0066 U+1F49E\n{each(0, 70_000)},0 1,2\n"
  space = "letter space\nchars U+0020\n"
  top = each("", "quadratic\n")
  with_tool(() => {
    expect run_command("pack - -o font", input: top + a + space + letter_b) == CommandResult {}
    expect run_command("unpack font") == CommandResult { stdout: top + a + space + letter_b }
    expect run_command("unpack font a") == CommandResult { stdout: top + a }
    expect run_command("unpack font b.swash space a")
      == CommandResult { stdout: top + letter_b + space + a }
    expect run_command("list font").stdout.lines()[1] == "space: 0 bytes"

    expect run_command("pack - -o font", input: top) == CommandResult {}
    expect run_command("unpack font") == CommandResult { stdout: top }
  })
}

const too_large = "the font is too large to unpack without a higher --max-size"

test "--max-size counts the points of a letter and those it needs, on either path" with scenarios {
  x = each(0, 70_000)
  points = List.filled_by(40, index => "{x + index * index},{index % 7}").join(" ")
  (first, second) = ("letter a\n{points}\n", "letter b\n{points}\n")
  with_tool(() => {
    expect run_command("pack - -o font", input: first + second) == CommandResult {}
    expect run_command("unpack font --max-size 80") == CommandResult { stdout: first + second }
    expect run_command("unpack font b --max-size 80") == CommandResult { stdout: second }
    expect run_command("unpack font a --max-size 40") == CommandResult { stdout: first }
    expect run_command("unpack font b --max-size 79") == refusal(1, too_large)
    expect run_command("unpack font a --max-size 39") == refusal(1, too_large)
    expect run_command("unpack font -o other --max-size 79") == refusal(1, too_large)
    expect read_file("other") == letter_b
  })
}

test "--max-size counts all the letters that are asked for, on either path" with scenarios {
  x = each(0, 70_000)
  (first, second) = ("letter a\n{x},0 1,2 3,4\n", "letter b\n{x},5 6,7\n")
  with_tool(() => {
    expect run_command("pack - -o font", input: first + second) == CommandResult {}
    expect run_command("unpack font b a --max-size 5") == CommandResult { stdout: second + first }
    expect run_command("unpack font b a --max-size 4") == refusal(1, too_large)
    expect run_command("unpack font a a --max-size 5") == refusal(1, too_large)
  })
}

test "--max-size counts the bytes of names too, on either path" with scenarios {
  stem = "n".repeat(each(20, 300))
  text = "letter {stem}.a\nletter {stem}.b\n"
  size = 2 * (stem.size + 2)
  with_tool(() => {
    expect run_command("pack - -o font", input: text) == CommandResult {}
    expect run_command("unpack font --max-size {size}") == CommandResult { stdout: text }
    expect run_command("list font --max-size {size}").exit_code == 0
    expect run_command("unpack font --max-size {size - 1}") == refusal(1, too_large)
    expect run_command("list font --max-size {size - 1}") == refusal(1, too_large)
  })
}

const too_many = "the font has more letters than --max-letters allows"

test "--max-letters counts the font's letters and not those asked for" with scenarios {
  a = "letter a\n0,0 (40,0) (80,30) 80,90 10,70\n"
  text = a + "letter space\nletter a.swash\n5,5 60,5 (70,40) 5,80\n"
  with_tool(() => {
    expect run_command("pack - -o font", input: text) == CommandResult {}
    expect run_command("unpack font --max-letters 3") == CommandResult { stdout: text }
    expect run_command("unpack font a a space a --max-letters 3")
      == CommandResult { stdout: a + a + "letter space\n" + a }
    expect run_command("list font --max-letters 3")
      == CommandResult { stdout: "a: 12 bytes\nspace: 0 bytes\na.swash: 11 bytes\n" }
    expect run_command("unpack font --max-letters 2") == refusal(1, too_many)
    expect run_command("unpack font a --max-letters 2") == refusal(1, too_many)
    expect run_command("unpack font z --max-letters 2 --max-size 1") == refusal(1, too_many)
    expect run_command("list font --max-letters 2") == refusal(1, too_many)
    expect run_command("pack in -o font --max-letters 3").exit_code == 2
  })
}

test "too many letters is reported after a bad checksum, and before all else" with scenarios {
  command = each("list font", "unpack font -o other", "unpack font a", "unpack font z a")
  options = "--max-letters 1 --max-size {each(0, 1000)}"
  with_tool(() => {
    expect run_command("pack in -o font") == CommandResult {}
    expect run_command("{command} {options}") == refusal(1, too_many)
    expect read_file("other") == letter_b

    var file = read_file_bytes("font") else panic("it was just written")
    file[file.size - 1] ^= 1
    write_file("font", file)
    expect run_command("{command} {options}") == refusal(1, "the font file is damaged")
  })
}

test "a file with a changed byte gives no letters, wherever that byte is" with scenarios {
  command = each("unpack font", "unpack font l", "unpack font c l", "list font")
  with_tool(() => {
    for at in 4..packed_swashes.size by 13 {
      var changed = copy packed_swashes
      changed[at] ^= 1
      write_file("font", changed)
      expect run_command(command) == refusal(1, "the font file is damaged")
    }
  })
}

// A forged font of the letters a, b and a.
const twins_hex = "434f5031083221780b0b800049e500000000000000000000000000000000"
  + "00000000000000000000000000000000000000606416a54e953400400088"
  + "8000400094600040009a381a704bc2"

test "a font with two letters of one name is damaged, but gives its others" with scenarios {
  command = each("unpack font", "list font", "unpack font a", "unpack font b a", "unpack font z a")
  with_tool(() => {
    write_file("font", codec.from_hex(twins_hex) else panic("it's hex"))
    expect run_command(command) == refusal(1, "the font file is damaged")
    expect run_command("unpack font b") == CommandResult { stdout: "letter b\n3,4\n" }
  })
}

test "however names are spelled, just those that one letter has are given" (seed: u64)
    with scenarios {
  var rng = random.new(seed)
  choices = ["a", "aa", "a.", ".a", "a.a", "a.a.", "é", "é.è"]
  names = List<Text>.filled_by(rng.between(2, 5), _ => choices[rng.below(choices.size)])
  texts = List.filled_by(names.size, index => "letter {names[index]}\n{index},0\n")
  is_repeated = names.map(name => names.count(other => other == name) > 1)
  file = forgeries.font_named(edit rng, names)
  damaged = refusal(1, "the font file is damaged")
  with_tool(() => {
    write_file("font", file)
    if is_repeated.has(true) {
      expect run_command("unpack font") == damaged and run_command("list font") == damaged
    } else {
      expect run_command("unpack font") == CommandResult { stdout: texts.join("") }
      expect run_command("pack - -o other", input: texts.join("")) == CommandResult {}
      expect run_command("list font").stdout.lines().size == names.size
    }

    for at, name in names {
      expect run_command("unpack font {name}")
        == if is_repeated[at] { damaged } else { CommandResult { stdout: texts[at] } }
      expect run_command("unpack font {names[0]} {name}")
        == if is_repeated[0] or is_repeated[at] {
          damaged
        } else {
          CommandResult { stdout: texts[0] + texts[at] }
        }
    }
  })
}
