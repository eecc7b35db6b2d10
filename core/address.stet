// Where a cell is on its sheet. Rows and columns are counted from 1, as a spreadsheet shows them.

pub const max_rows = 1_048_576
pub const max_columns = 16_384

pub type RowNumber = Int where 1 <= it <= max_rows
pub type ColumnNumber = Int where 1 <= it <= max_columns

pub data Address { row: RowNumber, column: ColumnNumber }

pub Address is Shown {
  fn text(self) -> Text { "{column_letters(@column)}{@row}" }
}

// Returns A for 1, Z for 26, AA for 27, and so on.
pub fn column_letters(column: ColumnNumber) -> Text {
  claim result.bytes.all(byte => byte is 'A'..='Z')
  claim column_named(result.bytes) == column

  var letters = ""
  if column > 26 + 26 * 26 { letters.push(letter((column - 27) / (26 * 26) - 1)) }
  if column > 26 { letters.push(letter(((column - 1) / 26 - 1) % 26)) }
  letters.push(letter((column - 1) % 26))
  letters
}

fn letter(index: Int) -> Ascii {
  require 0 <= index < 26

  u8(index) + 'A'
}

// The column that a spreadsheet takes these letters to mean.
pub spec fn column_named(letters: [u8]) -> Int {
  last = letters.last() else return 0
  column_named(letters[..letters.size - 1]) * 26 + Int(last) - Int('A') + 1
}
