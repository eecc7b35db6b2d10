// Writes the formulas that total or look up the rows that meet some conditions.
//
// SUMIFS and the like would be shorter, but they ignore case, take "7" for 7, and find wildcards
// and operators in text. So each condition becomes an array with a 1 or a 0 for each row, and those
// are multiplied. SUMPRODUCT and INDEX work through arrays with no array entry, but an IF or an
// IFERROR inside them doesn't, so neither may be given a range here.

import ./formula { Numeral, Piece, Range, close, comma }
import ./layout { PlacedTable, extra_column, is_grouped }

pub table Form | can_run: Bool {
  sum_if       | true
  average_if   | true
  count_if     | true
  counta_if    | true
  lookup       | false
  lookup_last  | false
}

// The longer ones come first, so that <= isn't read as <.
pub table Comparison | operator: Str {
  at_most            | "<="
  at_least           | ">="
  unequal            | "<>"
  less               | "<"
  greater            | ">"
  equal              | "="
}

// The value has no comparison outside parentheses, so it needs none of its own.
pub data ResolvedCondition { cells: Piece, comparison: Comparison, value: List<Piece> }

const open: Piece = :symbol('(')
const times: Piece = :symbol('*')
const zero: Piece = :number("0")
const one_minus: List<Piece> = [open, :number("1"), :symbol('-')]

// Returns a single operand. `is_data` is an array that tells the data rows from the others, and has
// an item for each cell of `values` and of each condition's range.
pub fn on_matching_rows(
  form: Form,
  values: Piece,
  is_data: [Piece],
  conditions: [ResolvedCondition],
) -> List<Piece> {
  claim every piece in result {
    is_fixed(piece)
      or piece == values
      or is_data.has(piece)
      or any condition in conditions { condition.has(piece) }
  }

  matches = is_data + conditions.flat_map(condition => [times] + condition.holds())

  // SUMPRODUCT skips the text in a range of its own, where * would fail on it.
  sum = call("SUMPRODUCT", matches + [comma, values])
  count = call("SUMPRODUCT", matches + [times] + call("ISNUMBER", [values]))
  match form {
    :sum_if => sum
    :average_if => [open] + sum + [Piece.symbol('/')] + count + [close]
    :count_if => count
    :counta_if =>
      call("SUMPRODUCT", matches + [times] + one_minus + call("ISBLANK", [values]) + [close])
    :lookup => cell_at(values, "1", matches + unless_in_doubt(is_data, conditions), "0")

    // Division turns the other rows into errors. A search that isn't exact passes over those, and
    // ends at the last number when they're all below the 2 that it wants.
    :lookup_last => {
      ones =
        [Piece.number("1"), :symbol('/'), open] + matches + unless_in_doubt(is_data, conditions)
      cell_at(values, "2", ones + [close], "1")
    }
  }
}

// Returns an array that's true or 1 for just the data rows among some cells of a column, which
// start at its heading. Any column needs this, since the blank in a subtotal row can match too.
pub fn data_rows(table: PlacedTable, cells: Range) -> List<Piece> {
  if table.lines.is_empty() { return [zero] }
  if is_grouped(table.table) {
    return call("ISNUMBER", [:range(cells.in_column(extra_column))])
  }

  // As in (ROW(C$1:C9)>ROW(C$1)).
  heading = Piece.range(Range { ..cells, last: none })
  [open, :call("ROW"), :range(cells), close, :symbol('>'), :call("ROW"), heading, close, close]
}

// As in INDEX(values,MATCH(wanted,INDEX(array,0),mode)), which is #N/A if nothing is found.
fn cell_at(values: Piece, wanted: Numeral, array: [Piece], mode: Numeral) -> List<Piece> {
  claim every piece in result { is_fixed(piece) or piece == values or array.has(piece) }

  worked_out = call("INDEX", array + [comma, zero])
  position = call("MATCH", [Piece.number(wanted), comma] + worked_out + [comma, :number(mode)])
  call("INDEX", [values, comma] + position)
}

// MATCH passes over a row whose test is an error. That's right for the other comparisons, which an
// error doesn't meet, but it might be the row that <> should find. These factors then leave no
// match at all, and so no wrong one.
fn unless_in_doubt(is_data: [Piece], conditions: [ResolvedCondition]) -> List<Piece> {
  claim every piece in result {
    is_fixed(piece) or is_data.has(piece) or any condition in conditions { condition.has(piece) }
  }

  conditions.filter(condition => condition.comparison is :unequal).flat_map(condition => {
    errors = call("SUMPRODUCT", is_data + [times] + call("ISERROR", [condition.cells]))
    [times, open] + errors + [Piece.symbol('='), zero, close]
  })
}

fn ResolvedCondition.holds(self) -> List<Piece> {
  claim every piece in result { is_fixed(piece) or @has(piece) }

  match @comparison {
    :equal => @is_equal()
    :unequal => one_minus + @is_equal() + [close]

    // A spreadsheet would rank text above every number, and take a blank for 0.
    :less | :at_most | :greater | :at_least => @compared(@comparison)
      + [times]
      + call("ISNUMBER", [@cells])
      + [times]
      + call("ISNUMBER", @value)
  }
}

// = ignores case, and takes a blank for 0 or FALSE. EXACT does neither, but takes 7 for "7".
fn ResolvedCondition.is_equal(self) -> List<Piece> {
  @compared(:equal) + [times] + call("EXACT", [@cells, comma] + @value)
}

fn ResolvedCondition.compared(self, comparison: Comparison) -> List<Piece> {
  [open, @cells] + comparison.operator.bytes.map(symbol => Piece.symbol(symbol)) + @value + [close]
}

fn call(function: Str, arguments: [Piece]) -> List<Piece> {
  [Piece.call(function)] + arguments + [close]
}

// Whether a piece reads no cells, and can't hide its own from a total.
pub spec fn is_fixed(piece: Piece) -> Bool { piece is not :range(_) and piece.is_harmless() }

pub spec fn ResolvedCondition.has(self, piece: Piece) -> Bool {
  piece == @cells or @value.has(piece)
}
