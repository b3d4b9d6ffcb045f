// The part of a font file that has its letters' metrics, in bits from the highest of each byte:
//
//   1 bit      whether the font is quadratic
//   5 bits     how many bits each width takes
//   for each letter, its width plus one, or 0 if it has none
//   a number   how many letters have characters, and for each, in the order of its characters:
//     a number   how far its first character is past the first of the one before
//     a number   how many more it has, and 21 bits for each
//     1 bit      whether the letter follows that one in the font, and if not, its position
//
// A number is an Elias gamma code. The table isn't range-coded, as all of it is read for even one
// letter. Thanks to its order, that reading also shows that no two letters have the same
// characters.

part metrics_table_proofs

import cursor
import cursor/bits
import ./metrics { Metrics, Width, char_of, max_chars }
import ./range_coder { Damaged }

const width_size_bits = 5
const code_bits = 21

// Returns no bytes if there's nothing to say.
pub fn encode(letters: [Metrics], is_quadratic: Bool) -> List<u8> {
  if not is_quadratic and letters.all(letter => letter == Metrics {}) { return [] }

  var output = bits.Writer.new()
  output.put(Int(is_quadratic), 1)
  widths = letters.map(letter => if letter.width is some(width) { Int(width) + 1 } else { 0 })
  width_bits = (widths.max() else 0).bit_width()
  output.put(width_bits, width_size_bits)
  for width in widths { output.put(width, width_bits) }

  var order = List<Size>(), previous_code = 0, next_letter = 0
  for index, letter in letters {
    if not letter.chars.is_empty() { order.push(index) }
  }

  order.sort_by(index => letters[index].chars[..])
  put_number(edit output, order.size)
  for index in order {
    chars = letters[index].chars
    put_number(edit output, Int(chars[0]) - previous_code)
    put_number(edit output, chars.size - 1)
    for char in chars[1..] { output.put(Int(char), code_bits) }
    output.put(Int(index == next_letter), 1)
    if index != next_letter { output.put(index, letters.size.bit_width()) }
    (previous_code, next_letter) = (Int(chars[0]), index + 1)
  }

  output.finish()
}

// Each letter's characters are a stretch of `chars`, which is far quicker than a list for each.
pub type MetricsTable { pub readonly is_quadratic: Bool, rows: List<Row>, chars: List<Char> }
  // No two letters have the same characters.
  claim are_distinct(@rows, @chars)

type Row { width: Width?, start: u32 = 0, size: u8 = 0 }

// A font that has no table gets no rows.
pub fn MetricsTable.read(bytes: [u8], letter_count: Size) -> MetricsTable {
  if bytes.is_empty() {
    return MetricsTable { is_quadratic: false, rows: [], chars: [] }
  }

  read_table(bits.reader(bytes), letter_count) catch cursor.Error(_) { fail Damaged {} }
}

pub fn MetricsTable.of_letter(self, letter: Size) -> Metrics {
  Metrics { width: @rows.get(letter)?.width, chars: @chars_of(letter) }
}

pub fn MetricsTable.chars_of(self, letter: Size) -> [Char] {
  row = @rows.get(letter) else return []
  @chars[row.start..Int(row.start) + row.size]
}

fn read_table(take input: bits.Reader, letter_count: Size) -> MetricsTable {
  is_quadratic = input.unsigned(1) == 1
  var rows = read_widths(edit input, letter_count), chars = List<Char>()
  var previous_start: Size = 0, next_letter = 0
  for _ in 0..read_number(edit input) {
    // Each letter's characters come after all those before, so they differ from all of them.
    invariant are_distinct(rows, chars) and are_in_order(rows, chars, previous_start)

    spec earlier_rows = rows
    spec earlier_chars = chars
    start = chars.size
    read_chars(edit input, chars.get(previous_start) else '\0', edit chars)
    if not (chars[previous_start..start] < chars[start..]) { fail Damaged {} }

    is_next = input.unsigned(1) == 1
    letter = if is_next { next_letter } else { input.unsigned(letter_count.bit_width()) }
    if letter >= rows.size or rows[letter].size > 0 { fail Damaged {} }
    rows[letter].start = u32.of(start) else fail Damaged {}
    rows[letter].size = u8(chars.size - start)
    proof row_is_added(earlier_rows, earlier_chars, previous_start, rows, chars, letter)
    (previous_start, next_letter) = (start, letter + 1)
  }

  if input.align() != 0 or input.remaining() > 0 { fail Damaged {} }
  MetricsTable { is_quadratic, rows, chars }
}

fn read_widths(edit input: bits.Reader, letter_count: Size) -> List<Row> {
  claim if succeeds {
    every row in result { row.start == 0 and row.size == 0 }
  }

  width_bits = input.unsigned(width_size_bits)
  var rows = List.filled(letter_count, Row { width: none })
  for edit row in rows {
    code = input.unsigned(width_bits)
    if code > 0 { row.width = Width.of(code - 1) else fail Damaged {} }
  }

  rows
}

// Adds one letter's characters to the list. `previous` is the first of the letter before.
inline fn read_chars(edit input: bits.Reader, previous: Char, edit chars: List<Char>) {
  claim (old chars).is_prefix_of(chars)

  chars.push(char_of(Int(previous) + read_number(edit input)) else fail Damaged {})
  more = read_number(edit input)
  if more >= max_chars { fail Damaged {} }
  for _ in 0..more {
    chars.push(char_of(input.unsigned(code_bits)) else fail Damaged {})
  }
}

fn put_number(edit output: bits.Writer, number: Size) {
  low_bits = (number + 1).bit_width() - 1
  output.unary(u32(low_bits))
  output.put(number + 1, low_bits)
}

inline fn read_number(edit input: bits.Reader) -> Size {
  low_bits = input.unary()
  if low_bits > 32 { fail Damaged {} }
  (1 << low_bits) + input.unsigned(low_bits) - 1
}
