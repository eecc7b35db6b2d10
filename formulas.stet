// Turns formulas written over named columns and cells into spreadsheet text.

pub module

import ./core/address
import ./core/cell
import ./core/cycles { refuse_cycles }
import ./core/design
import ./core/fill { fill }
import ./core/functions
import ./core/grid
import ./core/key
import ./core/layout { Layout }
import ./core/promises
import ./core/quoting
import ./core/refusal
import ./core/resolve { resolve_all }
import ./proofs/columns
import ./proofs/contents { Build }
import ./proofs/order

// What you describe.
pub type Sheet = design.Sheet
pub type Block = design.Block
pub type NamedCell = design.NamedCell
pub type Content = design.Content
pub type Table = design.Table
pub type Column = design.Column
pub type Aggregate = functions.Aggregate
pub type Dialect = functions.Dialect
pub type Value = cell.Value

// What you get back.
pub type Workbook = grid.Workbook
pub type Grid = grid.Grid
pub type Row = grid.Row
pub type RowKind = grid.RowKind
pub type Cell = cell.Cell
pub type Area = grid.Area
pub type Address = address.Address
pub type RowNumber = address.RowNumber
pub type ColumnNumber = address.ColumnNumber

// Why you didn't.
pub type Refusal = refusal.Refusal
pub type Place = refusal.Place
pub type Reason = refusal.Reason

// You won't need this. It has to be exported because Table's spec methods, such as `key_of`, use it
// to say which groups a row is in.
pub type Key = key.Key

// Places the blocks, and returns the contents of every cell. Pass :xlsx if the formulas will go
// straight into an .xlsx file.
pub fn build(sheets: [Sheet], dialect: Dialect = :typed) -> Workbook fails Refusal {
  // Plain text never becomes a formula.
  claim if succeeds { promises.has_no_stray_formula(result, sheets) }

  // Nothing is lost or cut to fit.
  claim if succeeds {
    promises.shows_everything(result, sheets) and promises.is_within_limits(result)
  }

  // Copying a column's formula down gives the formula of each later row.
  claim if succeeds { promises.every_column_has(result, sheets, :one_formula) }

  // A total that's a formula is the same one in every subtotal row and in the total row.
  claim if succeeds {
    promises.every_column_has(result, sheets, :one_total_formula)
  }

  // A total counts each of its rows once, and never a subtotal.
  claim if succeeds { promises.every_column_has(result, sheets, :right_totals) }

  // No cell depends on itself.
  claim if succeeds { promises.has_no_cycle(result) }

  layout = Layout.of(sheets)
  resolved = resolve_all(layout, dialect)
  refuse_cycles(resolved)
  book = fill(layout, resolved)

  spec done = Build { sheets, layout, formulas: resolved, book }
  proof {
    contents.no_formula_strays(done)
    contents.everything_is_shown(done)
    columns.promise_is_kept(done, :one_formula)
    columns.promise_is_kept(done, :one_total_formula)
    columns.promise_is_kept(done, :right_totals)
    order.no_cell_reads_itself(done)
  }

  book
}

// Returns text as a string that can go in a formula, whatever it holds.
pub fn quote_string(text: Str) -> Text {
  claim quoting.is_quoted(result.bytes, text.bytes, '"', '"')

  quoting.quote_string(text)
}

// Returns a column's or a cell's name as it can go in a formula, whatever it holds.
pub fn quote_name(name: Str) -> Text {
  claim quoting.is_quoted(result.bytes, name.bytes, '[', ']')

  quoting.quote_name(name)
}
