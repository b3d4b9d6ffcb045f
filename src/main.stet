// The outlinepack command. This is the only module that touches files.
//
// The program has no threads or tasks on purpose. Using one anywhere links Stet's full runtime,
// which takes longer to start than it takes to unpack a letter.

import cli
import io
import system
import ./fast/drawing { Unpacked }
import ./fast/flat { Unusual }
import ./fast/flat_packer
import ./fast/parser
import ./fast/printer
import ./fast/source { Source, is_read }
import ./fast/unpacker
import ./font_file { Font, NoSuchLetter, NotAFont }
import ./layout { Align, BoxTooLarge, NoWidth, Style, default_line_height }
import ./lettering { NoMatch, UnclosedBrace }
import ./needs { MaxNeeds }
import ./outline { has_repeat }
import ./outline_text { Mistake }
import ./packer
import ./picture { Picture }
import ./range_coder { Damaged }
import ./record
import ./size_limit { Limits, TooLarge, TooManyLetters, default_max_letters, default_max_size }
import ./svg_path { Undrawable }

// Packs letter outlines into a small font file, without changing a point.
type Command =
  | pack(outlines: cli.FileOrDash, PackOptions)  // pack outlines that are written as text
  | unpack(font: cli.FileOrDash, letters: List<Text>, UnpackOptions)  // print some letters, or all
  // print each letter's size, and the letters that it needs
  | list(font: cli.FileOrDash, ListOptions)
  // print an SVG picture of lines of text, in which {NAME} picks a letter and {{ is a brace
  | draw(font: cli.FileOrDash, lines: Lines, DrawOptions)

type Lines = List<Text> where it.size > 0

data PackOptions {
  out: cli.FileOrDash,      // the font file to write
  max_needs: MaxNeeds = 8,  // the most other letters that unpacking one letter may need
}

data UnpackOptions {
  out: cli.FileOrDash?,                     // write the outlines to this file
  max_size: Size = default_max_size,        // the most points, or bytes of names, to unpack
  max_letters: Size = default_max_letters,  // the most letters that the font may have
}

data ListOptions {
  max_size: Size = default_max_size,        // the most bytes of names to unpack
  max_letters: Size = default_max_letters,  // the most letters that the font may have
}

data DrawOptions {
  out: cli.FileOrDash?,                     // write the picture to this file
  align: Align = :left,                     // which part of each line is at x = 0
  line_height: u16 = default_line_height,   // how far each baseline is below the last
  thicken: u16 = 0,                         // trace each letter with a round pen N font units wide
  max_size: Size = default_max_size,        // the most points, or bytes of names, to unpack
  max_letters: Size = default_max_letters,  // the most letters that the font may have
}

Command is cli.Cli
PackOptions is cli.Cli { out as "-o --out FILE" }
UnpackOptions is cli.Cli { out as "-o --out FILE" }
ListOptions is cli.Cli
DrawOptions is cli.Cli { out as "-o --out FILE", align as "--align" }

data OutputIsInput {}
data LineNotUtf8 {}

fn pack(input: Path?, options: PackOptions) {
  refuse_to_overwrite(input, options.out.path())
  var text = io.reader_or_stdin(input)
  file = match parser.parse(() => text.next()).0 {
    :flat(font) => flat_packer.pack(font, options.max_needs) catch Unusual(_) {
      packer.pack(font.plain_letters(), options.max_needs, font.is_quadratic)
    }
    :plain(typeface) => packer.pack(typeface.letters, options.max_needs, typeface.is_quadratic)
  }

  io.save_or_print(options.out.path(), add => add(file))
}

fn unpack(input: Path?, names: [Text], limits: Limits, output: Path?) {
  refuse_to_overwrite(input, output)
  file = if input is some(path) {
    opened = io.open(path)
    if unpack_in_place(opened, names, limits) is some(font) { return print(font, output) }
    opened.into_reader().read_all()
  } else {
    read_all(none)
  }

  font = unpacker.unpack_bytes(file, names, limits) catch Unusual(_) {
    return unpack_plainly(file, names, limits, output)
  }

  print(font, output)
}

// Unpacks a regular file without holding all of it, or returns none.
fn unpack_in_place(file: io.File, names: [Text], limits: Limits) -> Unpacked? {
  stat = file.stat()
  if stat.kind is not :file { return none }
  var input = OpenFile { file }
  unpacker.unpack(edit input, stat.size, names, limits) catch Unusual(_) { none }
}

// Proofs go by what each read returned, since another program could change the file.
type OpenFile { file: read io.File, reads: ProofOnly<List<Read>> = proof_only([]) }
spec data Read { at: Int, buffer: List<u8>, count: Int }

OpenFile is Source {
  spec fn holds(self, contents: [u8]) -> Bool {
    every one in @reads { is_read(contents, one.at, one.buffer, one.count) }
  }

  fn read_at(edit self, at: Size, edit buffer: [u8]) -> Int fails io.Error {
    claim every contents: List<u8> {
      if succeeds and (old self).holds(contents) and io.holds(@file.name, contents) {
        @holds(contents)
      }
    }

    count = @file.read_at(at, edit buffer)
    @reads = proof_only(@reads + [Read { at, buffer, count }])
    count
  }
}

fn print(font: Unpacked, output: Path?) {
  io.save_or_print(output, add => { _ = printer.print(font, add) })
}

fn unpack_plainly(file: [u8], names: [Text], limits: Limits, output: Path?) {
  font = Font.open(file, limits)
  letters = if names.is_empty() { font.letters() } else { font.letters_named(names) }
  io.save_or_print(output, add => {
    if font.table.is_quadratic { add(outline_text.quadratic_line) }
    for letter in letters { add(outline_text.format(letter)) }
  })
}

fn list(input: Path?, limits: Limits) {
  claim before io.with_stdout(_) {
    any Font.open(_, _) returned listed {
      listed.names.size <= limits.max_letters and listed.names.all_distinct(name => name)
    }
  }

  // A record isn't read again for each letter that needs it.
  claim record.read_sources.calls.size <= limits.max_letters

  file = read_all(input)
  font = Font.open(file, limits)

  // A damaged font prints nothing. The listing isn't held, since it can repeat a long name any
  // number of times.
  if has_repeat(font.names, []) { fail Damaged {} }
  needs = font.all_needs()
  io.with_stdout(add => {
    for index, name in font.names {
      add("{name}: {font.records[index].size.with_noun("byte")}")
      needed = needs.of_letter(index).map(other => font.names[other])
      if not needed.is_empty() { add(", needs {needed.join(" ")}") }
      add("\n")
    }
  })
}

fn draw(input: Path?, lines: [Text], style: Style, thicken: u16, limits: Limits, output: Path?) {
  // Nothing is printed or replaced until the whole picture is made, from a font within the limits.
  claim before io.save_or_print(_, _) {
    any Picture.of(drawn_from, _, _, _) returned _ {
      drawn_from.names.size <= limits.max_letters and drawn_from.max_size == limits.max_size
    }
  }

  refuse_to_overwrite(input, output)
  file = read_all(input)
  font = Font.open(file, limits)

  // Arguments come with some bytes escaped, as private-use characters that a font may have too.
  typed = lines.map(line => system.raw_name_bytes(line).into_text() else fail LineNotUtf8 {})
  drawn = Picture.of(font, typed, style, thicken)
  io.save_or_print(output, add => drawn.print(add))
}

fn read_all(input: Path?) -> List<u8> { io.reader_or_stdin(input).read_all() }

fn refuse_to_overwrite(input: Path?, output: Path?) {
  if output is some(path) and is_input(path, input) { fail OutputIsInput {} }
}

// Standard input is a file too, after `< FILE`.
fn is_input(path: Path, input: Path?) -> Bool {
  if input is some(named) { return io.is_same_file(named, path) }
  :ok(redirected) = Stdin.stat_file() else return false
  io.stat(path) is some(stat) and stat.is_same_file(redirected)
}

fn run(command: Command) {
  match command {
    :pack(outlines, options) => pack(outlines.path(), options)
    :unpack(font, names, UnpackOptions { out, max_size, max_letters }) =>
      unpack(font.path(), names, Limits { max_size, max_letters }, out?.path())
    :list(font, ListOptions { max_size, max_letters }) =>
      list(font.path(), Limits { max_size, max_letters })
    :draw(font, lines, DrawOptions { out, align, line_height, thicken, max_size, max_letters }) =>
      draw(
        font.path(),
        lines,
        Style { align, line_height },
        thicken,
        Limits { max_size, max_letters },
        out?.path(),
      )
  }
}

fn main() -> u8 {
  command = cli.read<Command>("outlinepack") catch e { return cli.report(e) }
  run(command) catch e {
    return match e {
      Mistake(mistake) =>
        io.report(1, "outlinepack: line {mistake.line_number}: {mistake.problem.message}")
      NotAFont(_) => io.report(1, "outlinepack: that isn't a packed font file")
      Damaged(_) => io.report(1, "outlinepack: the font file is damaged")
      TooLarge(_) =>
        io.report(1, "outlinepack: the font is too large to unpack without a higher --max-size")
      TooManyLetters(_) =>
        io.report(1, "outlinepack: the font has more letters than --max-letters allows")
      NoSuchLetter(letter) => io.report(1, "outlinepack: the font has no letter {letter.name}")
      NoMatch(unmatched) => {
        var code = ""
        outline_text.add_code(edit code, unmatched.char)
        io.report(1, "outlinepack: no letter matches {system.unquoted_line(code)}")
      }
      UnclosedBrace(_) => io.report(1, "outlinepack: a line has a \{ that isn't closed")
      LineNotUtf8(_) => io.report(1, "outlinepack: a line isn't UTF-8")
      NoWidth(letter) => io.report(1, "outlinepack: letter {letter.name} has no width")
      Undrawable(letter) => io.report(
        1,
        "outlinepack: letter {letter.name} has a contour that only a quadratic font can draw",
      )
      BoxTooLarge(_) => io.report(1, "outlinepack: the picture's viewBox doesn't fit 64 bits")
      OutputIsInput(_) => io.report(2, "outlinepack: the output would overwrite the input")
      io.Error(reason) => io.report(2, "outlinepack: {reason}")
    }
  }

  0
}
