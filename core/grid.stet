// The finished workbook, for the caller to write out.

import ./address { Address }
import ./cell { Cell }
import ./refusal { Place }

pub data Workbook {
  sheets: List<Grid>,

  // Where each named cell and each column ended up, for formats and charts. A column's area leaves
  // out its heading and its table's last total, but not the subtotals.
  areas: Map<Place, Area>,
}

// `sheet` is an index into the workbook's sheets.
pub data Area { sheet: Size, first: Address, last: Address }

// `rows[0].cells[0]` is A1. A row is only as wide as the block that it's in.
pub data Grid { name: Text, rows: List<Row> }

pub data Row { kind: RowKind, cells: List<Cell> }

// What a row is for, so that the caller can style it.
pub type RowKind =
  | empty
  | note
  | named_cell
  | headings
  | data(Size)      // An index into the rows that its table was given.
  | subtotal(Size)  // An index into its table's group_by.
  | total

// Returns the contents of any cell on the sheet. One that's outside every block is blank.
pub fn Grid.get(self, address: Address) -> Cell {
  row = @rows.get(address.row - 1) else return :blank
  row.cells.get(address.column - 1) else :blank
}
