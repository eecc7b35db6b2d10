// Writes the formulas that total the rows that meet some conditions.
//
// SUMIFS and the like would be shorter, but they ignore case, take "7" for 7, and find wildcards
// and operators in text. So each condition becomes an array with a 1 or a 0 for each row, and those
// are multiplied. SUMPRODUCT works through arrays with no array entry, but an IF or an IFERROR
// inside it doesn't, so neither may be given a range here.

import ./formula { Piece, close, comma }

pub type Form = sum_if | average_if | count_if | counta_if

// The longer ones come first, so that <= isn't read as <.
pub table Comparison | operator: Str {
  at_most            | "<="
  at_least           | ">="
  unequal            | "<>"
  less               | "<"
  greater            | ">"
  equal              | "="
}

// A condition whose names have been resolved. Its value has no comparison outside parentheses, so
// it needs none of its own.
pub data Test { cells: Piece, comparison: Comparison, value: List<Piece> }

const open: Piece = :symbol('(')
const times: Piece = :symbol('*')
const one_minus: List<Piece> = [open, :number("1"), :symbol('-')]

// Returns a single operand. `is_data` is an array that tells the data rows from the others, and has
// an item for each cell of `values` and of each test's range.
pub fn on_matching_rows(form: Form, values: Piece, is_data: [Piece], tests: [Test]) -> List<Piece> {
  matches = is_data + tests.flat_map(test => [times] + test.holds())

  // SUMPRODUCT skips the text in a range of its own, where * would fail on it.
  sum = call("SUMPRODUCT", matches + [comma, values])
  count = call("SUMPRODUCT", matches + [times] + call("ISNUMBER", [values]))
  match form {
    :sum_if => sum
    :average_if => [open] + sum + [Piece.symbol('/')] + count + [close]
    :count_if => count
    :counta_if =>
      call("SUMPRODUCT", matches + [times] + one_minus + call("ISBLANK", [values]) + [close])
  }
}

fn Test.holds(self) -> List<Piece> {
  match @comparison {
    :equal => @is_equal()
    :unequal => one_minus + @is_equal() + [close]

    // A spreadsheet would rank text above every number, and take a blank for 0.
    :less | :at_most | :greater | :at_least => @compared(@comparison)
      + [times]
      + call("ISNUMBER", [@cells])
      + [times]
      + call("ISNUMBER", @value)
  }
}

// = ignores case, and takes a blank for 0 or FALSE. EXACT does neither, but takes 7 for "7".
fn Test.is_equal(self) -> List<Piece> {
  @compared(:equal) + [times] + call("EXACT", [@cells, comma] + @value)
}

fn Test.compared(self, comparison: Comparison) -> List<Piece> {
  [open, @cells] + comparison.operator.bytes.map(symbol => Piece.symbol(symbol)) + @value + [close]
}

fn call(function: Str, arguments: [Piece]) -> List<Piece> {
  [Piece.call(function)] + arguments + [close]
}
