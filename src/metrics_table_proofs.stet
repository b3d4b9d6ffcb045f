// The proof that no two letters in a table have the same characters.

part of metrics_table

spec fn Row.chars_in(self, chars: [Char]) -> [Char] { chars.slice(@start, @start + @size) else [] }

spec fn are_distinct(rows: [Row], chars: [Char]) -> Bool {
  every later, row in rows {
    every earlier in 0..later {
      row.size == 0 or rows[earlier].chars_in(chars) != row.chars_in(chars)
    }
  }
}

// Whether no row's characters come after those from `last` on.
spec fn are_in_order(rows: [Row], chars: [Char], last: Int) -> Bool {
  0 <= last <= chars.size and every row in rows {
    row.start + row.size <= chars.size and not (chars[last..] < row.chars_in(chars))
  }
}

proof fn row_is_added(
  was: [Row],
  had: [Char],
  last: Int,
  rows: [Row],
  chars: [Char],
  letter: Size,
) {
  require are_distinct(was, had), are_in_order(was, had, last), had.is_prefix_of(chars)
  require chars[last..had.size] < chars[had.size..]
  require letter < was.size, rows.size == was.size, rows == was.with_item_at(letter, rows[letter])
  require rows[letter].start == had.size, rows[letter].size == chars.size - had.size

  claim are_distinct(rows, chars) and are_in_order(rows, chars, had.size)
}
