// The finished workbook, for the caller to write out.

import ./address { Address }
import ./cell { Cell }

pub data Workbook { sheets: List<Grid> }

// `rows[0].cells[0]` is A1. A row is only as wide as the block that it's in.
pub data Grid { name: Text, rows: List<Row> }

pub data Row { kind: RowKind, cells: List<Cell> }

// What a row is for, so that the caller can style it.
pub type RowKind =
  | empty
  | note
  | named_cell
  | headings
  | data(Size)      // An index into the rows that its table was given.
  | subtotal(Size)  // An index into its table's group_by.
  | total

// Returns the contents of any cell on the sheet. One that's outside every block is blank.
pub fn Grid.get(self, address: Address) -> Cell {
  row = @rows.get(address.row - 1) else return :blank
  row.cells.get(address.column - 1) else :blank
}
