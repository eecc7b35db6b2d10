// What's proved of the rows that `fill` writes, in terms of their layout.

part of fill

import ./design { Column, value_index }
import ./layout { Extent, Owner }
import ./reading { Cells, Corner, Part, parts_of }

pub spec fn is_filled(book: Workbook, layout: Layout, formulas: Map<Place, Resolved>) -> Bool {
  fits(book.sheets, layout)
    and has_areas(book.areas, layout)
    and every owner: Owner { is_written(book.sheets, layout, formulas, owner) }
}

// Whether the sheets are the layout's, and hold nothing outside its blocks or beyond the limits.
pub spec fn fits(sheets: [Grid], layout: Layout) -> Bool {
  sheets.size == layout.sheets.size and every sheet, grid in sheets {
    grid.name == layout.sheets[sheet].name
      and grid.rows.size == layout.sheets[sheet].height
      and every at, row in grid.rows {
        is_within_limits(row)
          and (row.cells.is_empty() or any owner: Owner { layout.gives(owner, sheet, at + 1) })
      }
  }
}

pub spec fn is_within_limits(row: Row) -> Bool {
  row.cells.size <= max_columns and every cell in row.cells { limits.defect(cell) is none }
}

pub spec fn has_areas(areas: Map<Place, Area>, layout: Layout) -> Bool {
  has_cell_areas(areas, layout)
    and every name, placed in layout.tables { has_column_areas(areas, name, placed) }
}

pub spec fn has_cell_areas(areas: Map<Place, Area>, layout: Layout) -> Bool {
  every name, placed in layout.cells {
    areas.get(:cell(name))
      == Area { sheet: placed.sheet, first: placed.address, last: placed.address }
  }
}

pub spec fn has_column_areas(areas: Map<Place, Area>, name: Text, placed: PlacedTable) -> Bool {
  every index, column in placed.table.columns {
    areas.get(:column(name, column.name)) is some(area) and is_area_of(area, placed, index)
  }
}

pub spec fn is_area_of(area: Area, placed: PlacedTable, index: Int) -> Bool {
  area.sheet == placed.sheet
    and area.first.row == placed.heading_row + 1
    and area.last.row == placed.last_row
    and area.first.column == area.last.column == placed.extra_width() + index + 1
}

pub spec fn is_written(
  sheets: [Grid],
  layout: Layout,
  formulas: Map<Place, Resolved>,
  owner: Owner,
) -> Bool {
  extent = layout.extent(owner) else return true
  sheets.get(extent.sheet) is some(grid) and every number in extent.top..=extent.bottom {
    grid.rows.get(number - 1) is some(row) and match owner {
      :note(index) => is_note_row(row, layout.notes[index].text)
      :cell(name) => is_cell_row(row, layout.cells[name], formulas)
      :table(name) => is_table_row(row, number, layout.tables[name], formulas)
    }
  }
}

pub spec fn is_note_row(row: Row, text: Str) -> Bool {
  row.kind is :note and row.cells.size == 1 and row.cells[0] is :text(found) and found == text
}

pub spec fn is_cell_row(row: Row, placed: PlacedCell, formulas: Map<Place, Resolved>) -> Bool {
  row.kind is :named_cell
    and row.cells.size == 2
    and row.cells[0] == :text(placed.cell.label else placed.cell.name)
    and match placed.cell.content {
      :value(value) => row.cells[1].holds(value)
      :formula(_) => is_copy_of(row.cells[1], formulas.get(:cell(placed.cell.name)), 0)
    }
}

pub spec fn is_copy_of(cell: Cell, resolved: Resolved?, rows_down: Int) -> Bool {
  cell is :formula(text)
    and resolved is some(found)
    and parts_of(text.bytes) == found.formula.parts(rows_down)
}

pub spec fn is_table_row(
  row: Row,
  number: Int,
  placed: PlacedTable,
  formulas: Map<Place, Resolved>,
) -> Bool {
  top = placed.heading_row + 1
  if number < top { return is_heading_row(row, placed) }
  if number > placed.last_row {
    return row.kind is :total and is_total_row(row, placed, formulas, top, placed.last_row)
  }

  match placed.lines.get(number - top) {
    none => row.kind is :empty and row.cells.is_empty()
    some(:data(index)) => is_data_row(row, placed, formulas, index, number - top)
      and is_numbered(row, placed, number - top)
    some(:subtotal(subtotal)) => row.kind is :subtotal(level)
      and level == subtotal.path.size - 1
      and is_total_row(row, placed, formulas, top + subtotal.first_line, number - 1)
  }
}

pub spec fn is_heading_row(row: Row, placed: PlacedTable) -> Bool {
  opaque
  row.kind is :headings
    and spans(row, placed)
    and (placed.extra_width() == 0 or row.cells[0] is :blank)
    and every index, column in placed.table.columns {
      row.cells[placed.extra_width() + index] == :text(column.heading else column.name)
    }
}

pub spec fn is_data_row(
  row: Row,
  placed: PlacedTable,
  formulas: Map<Place, Resolved>,
  source: Size,
  rows_down: Int,
) -> Bool {
  opaque
  table = placed.table
  row.kind == :data(source) and spans(row, placed) and every index, column in table.columns {
    cell = row.cells[placed.extra_width() + index]
    if column.formula is none {
      table.value_at(source, index) is some(value) and cell.holds(value)
    } else {
      is_copy_of(cell, formulas.get(:column(table.name, column.name)), rows_down)
    }
  }
}

// The extra column counts the data rows from 1, which is how formulas tell them from subtotals.
pub spec fn is_numbered(row: Row, placed: PlacedTable, rows_down: Int) -> Bool {
  opaque
  placed.extra_width() == 0
    or (0 <= rows_down < placed.lines.size
      and row.cells.first() is some(:number(number))
      and identical(number, F64(placed.lines[..=rows_down].count(line => line is :data(_)))))
}

// Whether each column that has a total has one of these rows, or its formula for the row below
// them. The rest are blank, but for the label.
pub spec fn is_total_row(
  row: Row,
  placed: PlacedTable,
  formulas: Map<Place, Resolved>,
  first: Int,
  last: Int,
) -> Bool {
  opaque
  spans(row, placed) and row.cells[0] is :text(_) and every index in 0..placed.table.columns.size {
    is_total_cell(row.cells[placed.extra_width() + index], placed, formulas, index, first, last)
  }
}

pub spec fn is_total_cell(
  cell: Cell,
  placed: PlacedTable,
  formulas: Map<Place, Resolved>,
  index: Int,
  first: Int,
  last: Int,
) -> Bool {
  if placed.table.columns.get(index) is some(column) and column.total_formula is not none {
    resolved = formulas.get(:total(placed.table.name, column.name))
    return is_copy_of(cell, resolved, last - placed.heading_row)
  }

  aggregate = placed.table.columns.get(index)?.total
    else return cell is :blank or (cell is :text(_) and placed.extra_width() + index == 0)
  top = Corner {
    column: placed.extra_width() + index + 1,
    row: first,
    holds_column: false,
    holds_row: false,
  }

  range = Part.cells(Cells { sheet: none, first: top, last: Corner { ..top, row: last } })
  cell is :formula(text)
    and parts_of(text.bytes)
      == if is_grouped(placed.table) {
        [
          Part.call("SUBTOTAL"),
          :literal(aggregate.subtotal_code.bytes),
          :symbol(','),
          range,
          :symbol(')'),
        ]
      } else {
        [Part.call(aggregate.function.bytes), range, :symbol(')')]
      }
}

// Whether a row is as wide as its table, with no formula in the extra column.
pub spec fn spans(row: Row, placed: PlacedTable) -> Bool {
  row.cells.size == placed.extra_width() + placed.table.columns.size
    and (placed.extra_width() == 0 or row.cells[0] is not :formula(_))
}

spec fn has_rows_of(
  grid: Grid,
  placed: PlacedTable,
  formulas: Map<Place, Resolved>,
  bottom: Int,
) -> Bool {
  every number in placed.heading_row..=bottom {
    grid.rows.get(number - 1) is some(row) and is_table_row(row, number, placed, formulas)
  }
}

spec fn only_writes(before: Grid, after: Grid, top: Int, bottom: Int) -> Bool {
  after.name == before.name
    and after.rows.size == before.rows.size
    and every at, row in after.rows {
      if top <= at + 1 <= bottom { is_within_limits(row) } else { identical(row, before.rows[at]) }
    }
}

// Blocks don't overlap, so writing one leaves the others as they were.
proof fn keeps_the_others(
  before: [Grid],
  after: [Grid],
  layout: Layout,
  formulas: Map<Place, Resolved>,
  owner: Owner,
) {
  require layout.is_sound() and fits(before, layout) and after.size == before.size
  require layout.extent(owner) is some(extent) and every sheet, grid in after {
    if sheet == extent.sheet {
      only_writes(before[sheet], grid, extent.top, extent.bottom)
    } else {
      identical(grid, before[sheet])
    }
  }

  claim fits(after, layout)
  claim every other: Owner {
    if other != owner and is_written(before, layout, formulas, other) {
      is_written(after, layout, formulas, other)
    }
  }
}
