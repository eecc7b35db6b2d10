// Refuses a row that has a cell that a spreadsheet couldn't hold, and decides what's at fault.

import ./design { Table }
import ./grid { Row }
import ./layout { has_extra_column }
import ./limits
import ./refusal { Place, Refusal }

// What a row was made from. A note has no name of its own, so it comes with its sheet's.
pub type Origin = note(Str) | cell(Str) | table(read Table)

// The leftmost fault is the one that's reported, except that a total's label comes last.
pub fn check_row(row: Row, origin: Origin) {
  claim if succeeds {
    every cell in row.cells { limits.defect(cell) is none }
  }

  // A row is only blamed for a cell of its own that isn't a formula.
  claim if fails Refusal { place: :row(name, index), reason } {
    origin is :table(table)
      and name == table.name
      and row.kind == :data(index)
      and any cell in row.cells { cell is not :formula(_) and limits.defect(cell) == reason }
  }

  start = Int(row.kind is :subtotal(_) | :total)
  for at in start..row.cells.size { check_cell(row, at, origin) }
  if start > 0 { check_cell(row, 0, origin) }
}

fn check_cell(row: Row, at: Size, origin: Origin) {
  reason = limits.defect(row.cells[at]) else return
  place: Place = match origin {
    :note(sheet) => :sheet(sheet)
    :cell(name) => :cell(name)
    :table(table) => place_in(table, row, at)
  }

  fail Refusal { place, reason }
}

// A formula is at fault even if it fits in the rows above.
fn place_in(table: Table, row: Row, at: Size) -> Place {
  if row.cells[at] is :formula(_) {
    name = table.columns[at - Int(has_extra_column(table))].name
    if row.kind is :data(_) { :column(table.name, name) } else { :total(table.name, name) }
  } else if row.kind is :data(index) {
    :row(table.name, index)
  } else {
    :table(table.name)  // It's a heading or a label.
  }
}
