// Writes the formula that reads the data row above.
//
// The first row, and a row below a subtotal, can't just read the cell above. They can't have
// formulas of their own either, or copying down would go wrong, so every row allows for both.

import ./address { ColumnNumber }
import ./formula { Piece, Range, Reference, close, comma }
import ./layout { PlacedTable, extra_column, is_grouped }

// Returns what goes before the value for the first row, and what goes after it.
pub fn on_row_above(table: PlacedTable, column: ColumnNumber) -> (List<Piece>, List<Piece>) {
  top = Reference { column, row: table.heading_row, anchor: :row }
  up_one = Reference { ..top, anchor: :relative }

  if is_grouped(table.table) {
    // As in IF($A2=1,start,LOOKUP($A2-1,$A$1:$A1,C$1:C1)), where column A numbers the data rows.
    extra = Reference { column: extra_column, row: table.heading_row, anchor: :column }
    number = Piece.range(Range { first: Reference { ..extra, row: table.first_row() } })
    numbers = Piece.range(Range { first: Reference { ..extra, anchor: :absolute }, last: extra })
    values = Piece.range(Range { first: top, last: up_one })
    (one, minus) = (Piece.number("1"), Piece.symbol('-'))
    (
      [:call("IF"), number, :symbol('='), one, comma],
      [comma, :call("LOOKUP"), number, minus, one, comma, numbers, comma, values, close, close],
    )
  } else {
    // As in IF(ROW(C1)=ROW(C$1),start,C1).
    above = Piece.range(Range { first: up_one })
    heading = Piece.range(Range { first: top })
    (
      [:call("IF"), :call("ROW"), above, close, :symbol('='), :call("ROW"), heading, close, comma],
      [comma, above, close],
    )
  }
}
