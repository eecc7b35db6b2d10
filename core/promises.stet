// What `build` promises, in terms of just the sheets that it was given and the workbook that it
// returns. Rows and columns are counted from 1.

import ./address { max_columns, max_rows }
import ./cell { Cell }
import ./design { Block, Column, NamedCell, Sheet, Table }
import ./functions { Aggregate }
import ./grid { Area, RowKind, Workbook }
import ./key { Key }
import ./limits
import ./reading { Cells, Part, parts_of, read_total }

pub spec data Location { sheet: Int, row: Int, column: Int }

pub spec fn cell_at(book: Workbook, at: Location) -> Cell {
  grid = book.sheets.get(at.sheet) else return :blank
  row = grid.rows.get(at.row - 1) else return :blank
  row.cells.get(at.column - 1) else :blank
}

// A cell that has no formula has no parts.
pub spec fn parts_at(book: Workbook, at: Location) -> [Part] {
  if cell_at(book, at) is :formula(text) { parts_of(text.bytes) } else { [] }
}

pub spec fn kind_at(book: Workbook, sheet: Int, row: Int) -> RowKind {
  grid = book.sheets.get(sheet) else return :empty
  grid.rows.get(row - 1)?.kind else :empty
}

// The cell that's in an area's column, in any row.
pub spec fn in_column(area: Area, row: Int) -> Location {
  Location { sheet: area.sheet, row, column: area.first.column }
}

// Plain text never becomes a formula: each one is where the design has a formula or a total.

pub spec fn has_no_stray_formula(book: Workbook, sheets: [Sheet]) -> Bool {
  every at: Location {
    if cell_at(book, at) is :formula(_) {
      sheets.get(at.sheet) is some(sheet)
        and any block in sheet.blocks { asks_for_formula(book, block, at) }
    }
  }
}

pub spec fn asks_for_formula(book: Workbook, block: Block, at: Location) -> Bool {
  match block {
    :note(_) => false
    :cells(cells) => any cell in cells {
      cell.content is :formula(_)
        and book.areas.get(:cell(cell.name)) is some(area)
        and at == in_column(area, area.first.row)
    }
    :table(table) => any column in table.columns {
      book.areas.get(:column(table.name, column.name)) is some(area)
        and at == in_column(area, at.row)
        and match kind_at(book, at.sheet, at.row) {
          :data(_) => column.formula is not none and area.first.row <= at.row <= area.last.row
          :subtotal(_) => asks_for_total(column) and area.first.row <= at.row <= area.last.row
          :total => asks_for_total(column) and at.row == area.last.row + 1
          else => false
        }
    }
  }
}

pub spec fn asks_for_total(column: Column) -> Bool {
  column.total is not none or column.total_formula is not none
}

// Nothing is lost or cut: each note, label, heading and value is on its sheet, as it was given.

pub spec fn shows_everything(book: Workbook, sheets: [Sheet]) -> Bool {
  book.sheets.size == sheets.size and every index, sheet in sheets {
    book.sheets[index].name == sheet.name
      and every block in sheet.blocks { shows_block(book, index, block) }
  }
}

pub spec fn shows_block(book: Workbook, sheet: Int, block: Block) -> Bool {
  match block {
    :note(text) => book.sheets.get(sheet) is some(grid) and any row in grid.rows {
      row.kind is :note and row.cells.size == 1 and row.cells[0] == :text(text)
    }
    :cells(cells) => every cell in cells { shows_cell(book, sheet, cell) }
    :table(table) => every index, column in table.columns {
      book.areas.get(:column(table.name, column.name)) is some(area)
        and area.sheet == sheet
        and shows_column(book, area, table, index)
    }
  }
}

pub spec fn shows_cell(book: Workbook, sheet: Int, cell: NamedCell) -> Bool {
  area = book.areas.get(:cell(cell.name)) else return false
  at = in_column(area, area.first.row)
  area.sheet == sheet
    and cell_at(book, Location { ..at, column: at.column - 1 }) == :text(cell.label else cell.name)
    and match cell.content {
      :value(value) => cell_at(book, at).holds(value)
      :formula(_) => cell_at(book, at) is :formula(_)
    }
}

pub spec fn shows_column(book: Workbook, area: Area, table: Table, index: Int) -> Bool {
  column = table.columns.get(index) else return false
  cell_at(book, in_column(area, area.first.row - 1)) == :text(column.heading else column.name)
    and every source: Size {
      times_shown(book, area.sheet, area.first.row, area.last.row, source)
        == Int(source < table.rows.size)
    }
    and every row in area.first.row..=area.last.row {
      cell = cell_at(book, in_column(area, row))
      if kind_at(book, area.sheet, row) is :data(source) {
        if column.formula is none {
          table.value_at(source, index) is some(value) and cell.holds(value)
        } else {
          cell is :formula(_)
        }
      }
    }
}

// How many of the rows from `first` to `last` show this one of their table's rows.
pub spec fn times_shown(book: Workbook, sheet: Int, first: Int, last: Int, source: Size) -> Int {
  range_list(first, last + 1).count(row => kind_at(book, sheet, row) == :data(source))
}

// A spreadsheet can hold it. What `limits.defect` looks for is only tested.

pub spec fn is_within_limits(book: Workbook) -> Bool {
  book.sheets.size > 0 and every grid in book.sheets {
    grid.rows.size <= max_rows and every row in grid.rows {
      row.cells.size <= max_columns and every cell in row.cells { limits.defect(cell) is none }
    }
  }
}

// The next three promises are each about every column of every table.

pub spec type ColumnPromise = one_formula | one_total_formula | right_totals

pub spec fn every_column_has(book: Workbook, sheets: [Sheet], promise: ColumnPromise) -> Bool {
  every sheet in sheets {
    every block in sheet.blocks { block_has(book, block, promise) }
  }
}

pub spec fn block_has(book: Workbook, block: Block, promise: ColumnPromise) -> Bool {
  :table(table) = block else return true
  every column in table.columns { column_has(book, table, column, promise) }
}

pub spec fn column_has(
  book: Workbook,
  table: Table,
  column: Column,
  promise: ColumnPromise,
) -> Bool {
  area = book.areas.get(:column(table.name, column.name)) else return false
  match promise {
    :one_formula => column.formula is none or is_one_formula(book, area)
    :one_total_formula => column.total_formula is none or is_one_total_formula(book, area)
    :right_totals => match column.total {
      some(aggregate) => has_right_totals(book, Totaled { table, area, aggregate })
      none => true
    }
  }
}

// Copying a column's formula from any data row to any other gives the formula that's there.

pub spec fn is_one_formula(book: Workbook, area: Area) -> Bool {
  every from in area.first.row..=area.last.row {
    every to in area.first.row..=area.last.row {
      if kind_at(book, area.sheet, from) is :data(_) and kind_at(book, area.sheet, to) is :data(_) {
        is_copied(book, area, from, to)
      }
    }
  }
}

// Whether copying the cell in one row of a column gives the cell in another.
pub spec fn is_copied(book: Workbook, area: Area, from: Int, to: Int) -> Bool {
  parts = parts_at(book, in_column(area, from))
  not parts.has(:unknown)
    and parts_at(book, in_column(area, to)) == parts.map(part => part.copied_down(to - from))
}

// A total that's a formula is in the total row and in every subtotal row, and each is a copy of the
// last. So a name in it leads to the same column in each, and to that copy's own row.

pub spec fn is_one_total_formula(book: Workbook, area: Area) -> Bool {
  last = area.last.row + 1
  kind_at(book, area.sheet, last) is :total and every row in area.first.row..=last {
    if kind_at(book, area.sheet, row) is :subtotal(_) | :total {
      cell_at(book, in_column(area, row)) is :formula(_) and is_copied(book, area, last, row)
    }
  }
}

// A total counts each of its rows once, and never a subtotal.

// A column that has a total.
pub spec data Totaled { table: Table, area: Area, aggregate: Aggregate }

// The last total is of every row. Each subtotal is of a group at its own level, and each row's
// groups all have one.
pub spec fn has_right_totals(book: Workbook, column: Totaled) -> Bool {
  area = column.area
  is_total_of(book, column, area.last.row + 1, [])
    and every row in area.first.row..=area.last.row {
      if kind_at(book, area.sheet, row) is :subtotal(level) {
        any group: List<Key> {
          group.size == level + 1 and is_total_of(book, column, row, group)
        }
      }
    }
    and every source in 0..column.table.rows.size {
      every level in 0..column.table.group_by.size {
        any row in area.first.row..=area.last.row {
          is_total_of(book, column, row, column.table.keys_of(source)[..=level])
        }
      }
    }
}

// Whether the cell in this row is the right function of a range just above it, in which that
// function finds each of the group's rows once, and nothing else.
pub spec fn is_total_of(book: Workbook, column: Totaled, row: Int, group: [Key]) -> Bool {
  opaque
  area = column.area
  total = read_total(parts_at(book, in_column(area, row)), column.aggregate) else return false
  total.column == area.first.column
    and area.first.row <= total.first <= total.last == row - 1
    and every source: Size {
      times_shown(book, area.sheet, total.first, total.last, source)
        == Int(source < column.table.rows.size and group.is_prefix_of(column.table.keys_of(source)))
    }
    and every each in total.first..=total.last {
      at = in_column(area, each)
      is_skipped = total.skips_subtotals and parts_at(book, at).any(part => part.is_subtotal())
      if kind_at(book, area.sheet, each) is :data(_) {
        not is_skipped
      } else {
        is_skipped or cell_at(book, at) is :blank
      }
    }
}

// No cell leads back to itself, even through a branch that isn't taken.

pub spec fn has_no_cycle(book: Workbook) -> Bool {
  every chain: Chain {
    if is_chain(book, chain.cells) { chain.cells[0] != chain.cells[chain.cells.size - 1] }
  }
}

pub spec data Chain { cells: List<Location> }

// Whether each of these cells reads the next.
pub spec fn is_chain(book: Workbook, cells: [Location]) -> Bool {
  cells.size >= 2 and every at in 1..cells.size { reads(book, cells[at - 1], cells[at]) }
}

pub spec fn reads(book: Workbook, reader: Location, source: Location) -> Bool {
  any part in parts_at(book, reader) {
    part.may_read_anything()
      or (part is :cells(cells) and covers(book, reader.sheet, cells, source))
  }
}

pub spec fn covers(book: Workbook, own_sheet: Int, cells: Cells, at: Location) -> Bool {
  is_on_sheet = match cells.sheet {
    some(name) => book.sheets.get(at.sheet) is some(grid) and grid.name.bytes == name
    none => at.sheet == own_sheet
  }

  first = cells.first
  last = cells.last else first
  is_on_sheet
    and min(first.row, last.row) <= at.row <= max(first.row, last.row)
    and min(first.column, last.column) <= at.column <= max(first.column, last.column)
}
