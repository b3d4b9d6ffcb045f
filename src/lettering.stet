// Chooses the letters for a line of text.

import ./font_file { NoSuchLetter }
import ./metrics { max_chars }
import ./metrics_table { MetricsTable }
import ./outline { Name }

pub data NoMatch { char: Char }
pub data UnclosedBrace {}

// Finds a letter's position in its font.
pub type Chooser { by_name: Map<Str, Size>, by_chars: Map<[Char], Size> }

pub fn Chooser.new(names: [Name], table: MetricsTable) -> Chooser {
  var chooser = Chooser { by_name: Map(), by_chars: Map() }
  for letter, name in names {
    chooser.by_name[name] = letter
    chars = table.chars_of(letter)
    if not chars.is_empty() { chooser.by_chars[chars] = letter }
  }

  chooser
}

// In a line, {NAME} is the letter of that name, and {{ is the character {.
pub fn Chooser.letters_of(self, line: Str) -> List<Size> {
  var letters = List<Size>(), chars = List<Char>(), rest = line
  loop {
    (plain, after_brace) = rest.cut('{')
    chars.append(plain.char_list())
    if after_brace?.strip_prefix("\{") is some(more) {
      chars.push('{')
      rest = more
      continue
    }

    @add_matches(chars, edit letters)
    chars.clear()
    braced = after_brace else return letters
    (name, some(after_name)) = braced.cut('}') else fail UnclosedBrace {}
    letters.push(@by_name.get(name) else fail NoSuchLetter { name })
    rest = after_name
  }
}

fn Chooser.add_matches(self, chars: [Char], edit letters: List<Size>) {
  var at = 0
  while at < chars.size {
    (letter, size) = @longest_match(chars[at..]) else fail NoMatch { char: chars[at] }
    letters.push(letter)
    at += size
  }
}

// Returns the letter, and how many of the first characters it stands for.
fn Chooser.longest_match(self, chars: [Char]) -> (Size, Size)? {
  claim if result is some((letter, size)) {
    0 < size <= chars.size and @by_chars.get(chars[..size]) == letter
  }

  claim every other in 1..min(chars.size, max_chars) + 1 {
    if @by_chars.has(chars[..other]) { result is some((_, size)) and size >= other }
  }

  for size in reverse 1..min(chars.size, max_chars) + 1 {
    if @by_chars.get(chars[..size]) is some(letter) { return (letter, size) }
  }

  none
}
