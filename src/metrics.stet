// What it takes to set a letter in a line, apart from its outline.

pub type Width = u16

pub const max_chars = 8
pub type Chars = List<Char> where it.size <= max_chars

// `width` is how far the letter moves the pen, and `chars` is what it stands for, if anything.
pub data Metrics { width: Width? = none, chars: Chars = [] }

// Whether no two letters stand for the same characters.
pub spec fn have_distinct_chars(letters: [Metrics]) -> Bool {
  every later, letter in letters {
    every earlier in 0..later {
      letter.chars.is_empty() or letters[earlier].chars != letter.chars
    }
  }
}

pub fn char_of(code: Int) -> Char? { Char.of(try u32.of(code)) }
