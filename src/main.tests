// These tests run the real main on a simulated machine.

import codec
import random
import server/scenarios {
  CommandResult, check_all_or_nothing, check_concurrent, read_file, read_file_bytes, run_command,
  write_file,
}
import ./forgeries
import ./metrics { Metrics }
import ./metrics_table
import ./model { Model }

const letter_a = "letter a\n0,0 (40,5) (80,30) 80,90\n5,5\n"
const letter_b = "letter b.swash\n(1,-2) 3,4\n"

fn with_tool(scene: fn()) {
  scenarios.run(
    main,
    autostart: false,
    files: [("in", letter_a + letter_b), ("other", letter_b)],
    scene,
  )
}

fn refusal(exit_code: u8, message: Str) -> CommandResult {
  CommandResult { exit_code, stderr: "outlinepack: {message}\n" }
}

test "a packed font unpacks whole, or by the letter" with scenarios {
  with_tool(() => {
    expect run_command("pack in -o font") == CommandResult {}
    expect run_command("unpack font") == CommandResult { stdout: letter_a + letter_b }
    expect run_command("unpack font b.swash a") == CommandResult { stdout: letter_b + letter_a }
    expect run_command("unpack font a -o out") == CommandResult {}
    expect read_file("out") == letter_a
  })
}

test "a dash stands for standard input, which may be empty" with scenarios {
  text = each("", letter_a)
  with_tool(() => {
    expect run_command("pack - -o font", input: text) == CommandResult {}
    file = read_file_bytes("font") else panic("it was just written")
    expect run_command("unpack -", input: file) == CommandResult { stdout: text }
  })
}

test "each failure has its message and exit code, and leaves the font alone" with scenarios {
  with_tool(() => {
    expect run_command("pack in -o font") == CommandResult {}
    file = read_file_bytes("font") else panic("it was just written")
    expect run_command("pack - -o font", input: "\n1,2")
      == refusal(1, "line 2: expected `letter NAME` before the first contour")
    expect run_command("unpack in") == refusal(1, "that isn't a packed font file")
    expect run_command("unpack -", input: file[..20]) == refusal(1, "the font file is damaged")
    expect run_command("unpack font a z") == refusal(1, "the font has no letter z")
    expect run_command("unpack x") == refusal(2, "\"x\": no such file or folder")
    expect run_command("pack in -o ./in") == refusal(2, "the output would overwrite the input")
    expect run_command("unpack font -o font") == refusal(2, "the output would overwrite the input")
    expect run_command("pack in").exit_code == 2
    expect read_file_bytes("font") == file
  })
}

test "lines that end in CR alone are refused, and don't run together" with scenarios {
  (text, line_number) = each(("# My font\rletter a\r1,2\r", 1), ("letter a\n1,2 3,4\r5,6\n", 2))
  with_tool(() => {
    expect run_command("pack - -o font", input: text)
      == refusal(1, "line {line_number}: expected lines to end in LF or CR LF, not in CR alone")
  })
}

test "whatever fails while packing, the font is the old one or the new one" with scenarios {
  with_tool(() => {
    expect run_command("pack other -o font") == CommandResult {}
    check_all_or_nothing("pack in -o font", reads: ["unpack font"])
  })
}

test "two commands at once act as if one ran after the other" with scenarios {
  second = each("pack other -o font", "unpack font")
  with_tool(() => {
    expect run_command("pack other -o font") == CommandResult {}
    check_concurrent("pack in -o font", second)
  })
}

const swashes: [u8] = embed "../samples/swashes.txt"
const packed_swashes: [u8] = embed "../samples/swashes.cop"

// A change to both the writer and the reader would pass every round trip, and spoil people's files.
test "a font that was packed earlier still unpacks and lists the same" with scenarios {
  with_tool(() => {
    expect run_command("unpack -", input: packed_swashes).stdout.bytes == swashes
    expect run_command("list -", input: packed_swashes).stdout.lines() == [
      "l: 47 bytes",
      "l.swash: 32 bytes, needs l",
      "c: 54 bytes",
      "c.swash: 9 bytes, needs l l.swash c",
    ]
  })
}

test "--max-needs limits what's listed for a letter" with scenarios {
  (limit, ending) = each((0, " bytes\n"), (1, ", needs c\n"), (8, ", needs l l.swash c\n"))
  with_tool(() => {
    expect run_command("pack - -o font --max-needs {limit}", input: swashes) == CommandResult {}
    expect run_command("list font").stdout.ends_with(ending)
  })
}

test "a font that the fast path can't hold packs and unpacks too" with scenarios {
  far = "letter far\n1,2\n3,4 (-70000,9000000000)\n5,6\n"
  text = letter_a + far + letter_b
  with_tool(() => {
    expect run_command("pack - -o font", input: text) == CommandResult {}
    expect run_command("unpack font") == CommandResult { stdout: text }
    expect run_command("unpack font far") == CommandResult { stdout: far }
    expect run_command("unpack font a") == CommandResult { stdout: letter_a }
  })
}

test "widths, characters and quadratic come back, even for one letter, on either path"
    with scenarios {
  a = "letter a\nwidth 65535\nchars U+0066 U+1F49E\n{each(0, 70_000)},0 1,2\n"
  space = "letter space\nchars U+0020\n"
  top = each("", "quadratic\n")
  with_tool(() => {
    expect run_command("pack - -o font", input: top + a + space + letter_b) == CommandResult {}
    expect run_command("unpack font") == CommandResult { stdout: top + a + space + letter_b }
    expect run_command("unpack font a") == CommandResult { stdout: top + a }
    expect run_command("unpack font b.swash space a")
      == CommandResult { stdout: top + letter_b + space + a }
    expect run_command("list font").stdout.lines()[1] == "space: 0 bytes"

    expect run_command("pack - -o font", input: top) == CommandResult {}
    expect run_command("unpack font") == CommandResult { stdout: top }
  })
}

const too_large = "the font is too large to unpack without a higher --max-size"

test "--max-size counts the points of a letter and those it needs, on either path" with scenarios {
  x = each(0, 70_000)
  points = List.filled_by(40, index => "{x + index * index},{index % 7}").join(" ")
  (first, second) = ("letter a\n{points}\n", "letter b\n{points}\n")
  with_tool(() => {
    expect run_command("pack - -o font", input: first + second) == CommandResult {}
    expect run_command("unpack font --max-size 80") == CommandResult { stdout: first + second }
    expect run_command("unpack font b --max-size 80") == CommandResult { stdout: second }
    expect run_command("unpack font a --max-size 40") == CommandResult { stdout: first }
    expect run_command("unpack font b --max-size 79") == refusal(1, too_large)
    expect run_command("unpack font a --max-size 39") == refusal(1, too_large)
    expect run_command("unpack font -o other --max-size 79") == refusal(1, too_large)
    expect read_file("other") == letter_b
  })
}

test "--max-size counts all the letters that are asked for, on either path" with scenarios {
  x = each(0, 70_000)
  (first, second) = ("letter a\n{x},0 1,2 3,4\n", "letter b\n{x},5 6,7\n")
  with_tool(() => {
    expect run_command("pack - -o font", input: first + second) == CommandResult {}
    expect run_command("unpack font b a --max-size 5") == CommandResult { stdout: second + first }
    expect run_command("unpack font b a --max-size 4") == refusal(1, too_large)
    expect run_command("unpack font a a --max-size 5") == refusal(1, too_large)
  })
}

test "--max-size counts the bytes of names too, on either path" with scenarios {
  stem = "n".repeat(each(20, 300))
  text = "letter {stem}.a\nletter {stem}.b\n"
  size = 2 * (stem.size + 2)
  with_tool(() => {
    expect run_command("pack - -o font", input: text) == CommandResult {}
    expect run_command("unpack font --max-size {size}") == CommandResult { stdout: text }
    expect run_command("list font --max-size {size}").exit_code == 0
    expect run_command("unpack font --max-size {size - 1}") == refusal(1, too_large)
    expect run_command("list font --max-size {size - 1}") == refusal(1, too_large)
  })
}

const too_many = "the font has more letters than --max-letters allows"

test "--max-letters counts the font's letters and not those asked for" with scenarios {
  a = "letter a\n0,0 (40,0) (80,30) 80,90 10,70\n"
  text = a + "letter space\nletter a.swash\n5,5 60,5 (70,40) 5,80\n"
  with_tool(() => {
    expect run_command("pack - -o font", input: text) == CommandResult {}
    expect run_command("unpack font --max-letters 3") == CommandResult { stdout: text }
    expect run_command("unpack font a a space a --max-letters 3")
      == CommandResult { stdout: a + a + "letter space\n" + a }
    expect run_command("list font --max-letters 3")
      == CommandResult { stdout: "a: 12 bytes\nspace: 0 bytes\na.swash: 11 bytes\n" }
    expect run_command("unpack font --max-letters 2") == refusal(1, too_many)
    expect run_command("unpack font a --max-letters 2") == refusal(1, too_many)
    expect run_command("unpack font z --max-letters 2 --max-size 1") == refusal(1, too_many)
    expect run_command("list font --max-letters 2") == refusal(1, too_many)
    expect run_command("pack in -o font --max-letters 3").exit_code == 2
  })
}

test "too many letters is reported after a bad checksum, and before all else" with scenarios {
  command = each("list font", "unpack font -o other", "unpack font a", "unpack font z a")
  options = "--max-letters 1 --max-size {each(0, 1000)}"
  with_tool(() => {
    expect run_command("pack in -o font") == CommandResult {}
    expect run_command("{command} {options}") == refusal(1, too_many)
    expect read_file("other") == letter_b

    var file = read_file_bytes("font") else panic("it was just written")
    file[file.size - 1] ^= 1
    write_file("font", file)
    expect run_command("{command} {options}") == refusal(1, "the font file is damaged")
  })
}

test "a file with a changed byte gives no letters, wherever that byte is" with scenarios {
  command = each("unpack font", "unpack font l", "unpack font c l", "list font")
  with_tool(() => {
    for at in 4..packed_swashes.size by 13 {
      var changed = copy packed_swashes
      changed[at] ^= 1
      write_file("font", changed)
      expect run_command(command) == refusal(1, "the font file is damaged")
    }
  })
}

// A forged font of the letters a, b and a.
const twins_hex = "434f5031083221780b0b800049e500000000000000000000000000000000"
  + "00000000000000000000000000000000000000606416a54e953400400088"
  + "8000400094600040009a381a704bc2"

test "a font with two letters of one name is damaged, but gives its others" with scenarios {
  command = each("unpack font", "list font", "unpack font a", "unpack font b a", "unpack font z a")
  with_tool(() => {
    write_file("font", codec.from_hex(twins_hex) else panic("it's hex"))
    expect run_command(command) == refusal(1, "the font file is damaged")
    expect run_command("unpack font b") == CommandResult { stdout: "letter b\n3,4\n" }
  })
}

test "however names are spelled, just those that one letter has are given" (seed: u64)
    with scenarios {
  var rng = random.new(seed)
  choices = ["a", "aa", "a.", ".a", "a.a", "a.a.", "é", "é.è"]
  names = List<Text>.filled_by(rng.between(2, 5), _ => choices[rng.below(choices.size)])
  texts = List.filled_by(names.size, index => "letter {names[index]}\n{index},0\n")
  is_repeated = names.map(name => names.count(other => other == name) > 1)
  file = forgeries.font_named(edit rng, names)
  damaged = refusal(1, "the font file is damaged")
  with_tool(() => {
    write_file("font", file)
    if is_repeated.has(true) {
      expect run_command("unpack font") == damaged and run_command("list font") == damaged
    } else {
      expect run_command("unpack font") == CommandResult { stdout: texts.join("") }
      expect run_command("pack - -o other", input: texts.join("")) == CommandResult {}
      expect run_command("list font").stdout.lines().size == names.size
    }

    for at, name in names {
      expect run_command("unpack font {name}")
        == if is_repeated[at] { damaged } else { CommandResult { stdout: texts[at] } }
      expect run_command("unpack font {names[0]} {name}")
        == if is_repeated[0] or is_repeated[at] {
          damaged
        } else {
          CommandResult { stdout: texts[0] + texts[at] }
        }
    }
  })
}

const script_text = """
  letter space
  width 25
  chars U+0020
  letter f
  chars U+0066
  width 40
  0,0 (40,0) (80,30) 80,90 10,70
  letter i
  width 30
  chars U+0069
  0,0 20,0 20,50
  10,60 (20,70) 10,80 (0,70)
  letter f_i
  width 61
  chars U+0066 U+0069
  (-10,40) (0,10) 5,0 60,0 60,95 -10,90
  letter i.swash
  width 30
  0,0 20,0 (90,-60) (150,-20) 140,10
  letter eacute
  chars U+0000e9
  width 50
  0,0 45,0 20,110
  letter heart
  chars U+1f49e

  """

fn with_font(text: Str, scene: fn()) {
  with_tool(() => {
    expect run_command("pack - -o font", input: text) == CommandResult {}
    scene()
  })
}

test "a script font's letters unpack with their metrics in one spelling" with scenarios {
  printed = """
    letter eacute
    width 50
    chars U+00E9
    0,0 45,0 20,110
    letter i.swash
    width 30
    0,0 20,0 (90,-60) (150,-20) 140,10
    letter f_i
    width 61
    chars U+0066 U+0069
    (-10,40) (0,10) 5,0 60,0 60,95 -10,90
    letter heart
    chars U+1F49E

    """
  with_font(script_text, () => {
    expect run_command("unpack font eacute i.swash f_i heart") == CommandResult { stdout: printed }
  })
}

const packed_script_hex = "434f503208561648526e26d40795d3e3b45000080e101400226d42d80937600000000000"
  + "00000000000000000000000000000000000000000000000000016f59cff930ab903435e7"
  + "2bcb8790c9c4c8fff50e463ae97b2b3fc8471e546419aa5ff9fcc03821c08fd0001a4c92"
  + "010350000f9db65618cf63b72279ad461603ba532bb77be4eeec47e151ddf8e6a65178cd"
  + "89b0cdeaa564ccd48bbb08d55619b4444a2f7bdfd451321429d434da4f86bffef27f2d"

test "a font with metrics that was packed earlier still unpacks the same" with scenarios {
  file = codec.from_hex(packed_script_hex) else panic("it's hex")
  with_tool(() => {
    text = run_command("unpack -", input: file).stdout
    expect outline_text.parse(text) == outline_text.parse(script_text)
  })
}

test "a line is drawn with a ligature and a flourished letter" with scenarios {
  svg = """
    <svg xmlns="http://www.w3.org/2000/svg" viewBox="0 -95 316 155">
    <defs>
    <path id="g1" d="M0,0C40,0 80,30 80,90L10,70Z"/>
    <path id="g3" d="M5,0L60,0L60,95L-10,90C-10,40 0,10 5,0Z"/>
    <path id="g4" d="M0,0L20,0C90,-60 150,-20 140,10Z"/>
    </defs>
    <g transform="scale(1,-1)">
    <use href="#g1" x="0" y="0"/>
    <use href="#g3" x="40" y="0"/>
    <use href="#g1" x="126" y="0"/>
    <use href="#g4" x="166" y="0"/>
    </g>
    </svg>

    """
  with_font(script_text, () => {
    expect run_command(`draw font 'ffi f{i.swash}'`) == CommandResult { stdout: svg }
    expect run_command(`draw font 'ffi f{i.swash}' -o out`) == CommandResult {}
    expect read_file("out") == svg
  })
}

test "lines may be centered, or empty" with scenarios {
  svg = """
    <svg xmlns="http://www.w3.org/2000/svg" viewBox="-65 -110 121 310">
    <defs>
    <path id="g3" d="M5,0L60,0L60,95L-10,90C-10,40 0,10 5,0Z"/>
    <path id="g5" d="M0,0L45,0L20,110Z"/>
    <path id="g2" d="M0,0L20,0L20,50ZM10,60Q20,70 10,80Q0,70 10,60Z"/>
    </defs>
    <g transform="scale(1,-1)">
    <use href="#g3" x="-55" y="0"/>
    <use href="#g5" x="6" y="0"/>
    <use href="#g2" x="-55" y="-200"/>
    <use href="#g2" x="0" y="-200"/>
    </g>
    </svg>

    """
  with_font(script_text, () => {
    expect run_command("draw font fié '' 'i i ' --align center --line-height 100")
      == CommandResult { stdout: svg }
  })
}

test "a quadratic font is drawn with its implied points" with scenarios {
  text = """
    quadratic
    letter o
    width 100
    chars U+006F
    (0,-1) (91,0) (91,80) (0,80)
    (30,20) 30,40 (30,61) (60,60) 60,40 60,20
    letter braceleft
    width 20
    chars U+007B
    0,0 (10,45) 0,90

    """
  svg = """
    <svg xmlns="http://www.w3.org/2000/svg" viewBox="-120 -90 120 1291">
    <defs>
    <path id="g1" d="M0,0Q10,45 0,90Z"/>
    <path id="g0" d="M0,39.5Q0,-1 45.5,-0.5Q91,0 91,40Q91,80 45.5,80Q0,80 0,39.5ZM30,40Q30,61 45,60.5Q60,60 60,40L60,20Q30,20 30,40Z"/>
    </defs>
    <g transform="scale(1,-1)">
    <use href="#g1" x="-120" y="0"/>
    <use href="#g0" x="-100" y="0"/>
    <use href="#g0" x="-100" y="-1200"/>
    </g>
    </svg>

    """
  with_font(text, () => {
    expect run_command(`draw font '{{o' o --align right`) == CommandResult { stdout: svg }
  })
}

const fine_text = """
  letter space
  width 30
  chars U+0020
  letter l
  width 60
  chars U+006C
  20,0 (30,40) (45,70) 40,90 24,0
  letter i
  width 50
  chars U+0069
  20,0 24,0 30,50
  28,60 (34,66) 28,72 (22,66)
  letter l.swash
  width 60
  20,0 (60,-30) (95,-40) 90,-10 (60,-25) 24,0

  """

test "thickening names a pen, and leaves the letters as they are" with scenarios {
  svg = """
    <svg xmlns="http://www.w3.org/2000/svg" viewBox="0 0 250 300">
    <defs>
    <path id="g1" d="M20,0C30,40 45,70 40,90L24,0Z"/>
    <path id="g2" d="M20,0L24,0L30,50ZM28,60Q34,66 28,72Q22,66 28,60Z"/>
    <path id="g3" d="M20,0C60,-30 95,-40 90,-10Q60,-25 24,0Z"/>
    </defs>
    <g transform="scale(1,-1)" stroke="black" stroke-width="12" stroke-linejoin="round">
    <use href="#g1" x="0" y="-150"/>
    <use href="#g2" x="60" y="-150"/>
    <use href="#g3" x="140" y="-150"/>
    <use href="#g2" x="200" y="-150"/>
    </g>
    </svg>

    """
  with_font(fine_text, () => {
    expect run_command(`draw font '' 'li {l.swash}i' '' --thicken 12 --line-height 150`)
      == CommandResult { stdout: svg }
  })
}

test "thickening by 0 changes nothing" with scenarios {
  svg = """
    <svg xmlns="http://www.w3.org/2000/svg" viewBox="0 -90 110 90">
    <defs>
    <path id="g2" d="M20,0L24,0L30,50ZM28,60Q34,66 28,72Q22,66 28,60Z"/>
    <path id="g1" d="M20,0C30,40 45,70 40,90L24,0Z"/>
    </defs>
    <g transform="scale(1,-1)">
    <use href="#g2" x="0" y="0"/>
    <use href="#g1" x="50" y="0"/>
    </g>
    </svg>

    """
  option = each("", "--thicken 0")
  with_font(fine_text, () => {
    expect run_command("draw font il {option}") == CommandResult { stdout: svg }
  })
}

test "the pen is named even if it has nothing to trace" with scenarios {
  svg = """
    <svg xmlns="http://www.w3.org/2000/svg" viewBox="-60 0 60 0">
    <defs>
    </defs>
    <g transform="scale(1,-1)" stroke="black" stroke-width="65535" stroke-linejoin="round">
    </g>
    </svg>

    """
  with_font(fine_text, () => {
    expect run_command("draw font '  ' --thicken 65535 --align right")
      == CommandResult { stdout: svg }
  })
}

test "a quadratic font is thickened too" with scenarios {
  svg = """
    <svg xmlns="http://www.w3.org/2000/svg" viewBox="-101 0 202 300">
    <defs>
    <path id="g0" d="M20,30.5Q20,0 50.5,0Q81,0 81,30.5Q81,61 50.5,61Q20,61 20,30.5Z"/>
    </defs>
    <g transform="scale(1,-1)" stroke="black" stroke-width="5" stroke-linejoin="round">
    <use href="#g0" x="-101" y="-100"/>
    <use href="#g0" x="0" y="-100"/>
    <use href="#g0" x="-50" y="-200"/>
    </g>
    </svg>

    """
  text = "quadratic\nletter o\nwidth 101\nchars U+006F\n(20,0) (81,0) (81,61) (20,61)\n"
  with_font(text, () => {
    expect run_command("draw font '' oo o '' --thicken 5 --align center --line-height 100")
      == CommandResult { stdout: svg }
  })
}

test "the edge doesn't cut off a thickened flourish" with scenarios {
  with_font(fine_text, () => {
    expect run_command(`draw font 'l{l.swash}' --thicken 11 -o out`) == CommandResult {}
    svg = read_file("out") else panic("it was just written")
    expect svg.contains(`viewBox="0 -96 161 142"`)
  })
}

test "a pen's width is a whole number up to 65,535, and only draw takes one" with scenarios {
  command = each(
    "draw font il --thicken 65536",
    "draw font il --thicken -1",
    "draw font il --thicken 1.5",
    "draw font il --thicken ''",
    "draw font il --thicken",
    "pack in -o out --thicken 1",
    "unpack font --thicken 1",
    "list font --thicken 1",
  )
  with_font(fine_text, () => {
    refused = run_command(command)
    expect refused.exit_code == 2 and refused.stdout == "" and refused.stderr.contains("--thicken")
  })
}

test "draw's help mentions thickening" with scenarios {
  with_tool(() => {
    expect run_command("draw --help").stdout.contains("--thicken N")
  })
}

test "a thickened line needs a letter for each character" with scenarios {
  with_font(fine_text, () => {
    expect run_command("draw font lit --thicken 12") == refusal(1, "no letter matches U+0074")
  })
}

test "two letters can't have the same characters" with scenarios {
  text = "letter a\nchars U+0061\nletter a.swash\nwidth 500\nchars U+000061\n"
  with_tool(() => {
    expect run_command("pack - -o font", input: text)
      == refusal(1, "line 5: an earlier letter has the same characters")
  })
}

test "what can't be drawn is reported, and nothing is printed or replaced" with scenarios {
  more = "letter knot\nwidth 1\n(1,2)\nletter far\nwidth 1\n{Int.max_value()},0\n"
  (line, message) = each(
    ("fiz", "no letter matches U+007A"),
    (`{z}`, "the font has no letter z"),
    (`{i`, `a line has a { that isn't closed`),
    ("💞", "letter heart has no width"),
    (`{knot}`, "letter knot has a contour that only a quadratic font can draw"),
    (`i{far}`, "the picture's viewBox doesn't fit 64 bits"),
  )
  option = each("", "--thicken 12")
  with_font(script_text + more, () => {
    expect run_command("draw font fi '{line}' {option}") == refusal(1, message)
    expect run_command("draw font fi '{line}' {option} -o other") == refusal(1, message)
    expect read_file("other") == letter_b
  })
}

test "draw needs a line, options in range, and an output that isn't its font" with scenarios {
  rest = each("", "f --line-height 65536", "f --line-height -1", "f --align top", "f -o ./font")
  with_font(script_text, () => { expect run_command("draw font {rest}").exit_code == 2 })
}

test "draw has unpack's limits, but counts a repeated letter once" with scenarios {
  points = List.filled_by(40, index => "{index * index},{index % 7}").join(" ")
  text = "letter a\nwidth 1\nchars U+0061\n{points}\nletter b\nwidth 1\nchars U+0062\n{points}\n"
  with_font(text + "letter c\nwidth 1\nchars U+0063\n1,2\n", () => {
    expect run_command(`draw font 'aca{a}' a --max-size 41 --max-letters 3`).exit_code == 0
    expect run_command("draw font ac --max-size 40") == refusal(1, too_large)
    expect run_command("draw font bb --max-size 80").exit_code == 0
    expect run_command("draw font b --max-size 79") == refusal(1, too_large)
    expect run_command("draw font z --max-letters 2 --max-size 1") == refusal(1, too_many)
  })
}

test "a damaged font isn't drawn from" with scenarios {
  damaged = refusal(1, "the font file is damaged")
  with_font(script_text, () => {
    file = read_file_bytes("font") else panic("it was just written")
    for at in 4..file.size by 5 {
      var changed = copy file
      changed[at] ^= 1
      expect run_command("draw - f", input: changed) == damaged
    }

    twins = codec.from_hex(twins_hex) else panic("it's hex")
    expect run_command(`draw - '{a}'`, input: twins) == damaged
  })
}

test "a font with two letters of the same characters is damaged, whatever is asked" with scenarios {
  command = each("unpack -", "unpack - a", "unpack - a b", "list -", "draw - x")
  table = metrics_table.encode(List.filled(2, Metrics { width: 1, chars: ['x'] }), false)
  file = font_file.assemble(["a", "b"], [0, 0], [], Model.even(), 0, table)
  with_tool(() => {
    expect run_command(command, input: file) == refusal(1, "the font file is damaged")
  })
}
