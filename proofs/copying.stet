// Proves that copying a column's formula gives the formulas of its other rows, and the same of a
// total's formula.

import ../core/fill { is_area_of, is_copy_of }
import ../core/grid { Area, Workbook }
import ../core/layout { PlacedTable }
import ../core/promises {
  cell_at, in_column, is_copied, is_one_formula, is_one_total_formula, kind_at,
}
import ../core/resolve { Resolved }
import ./contents { Build }

pub proof fn column_has_one_formula(build: Build, placed: PlacedTable, index: Int, area: Area) {
  require build.has_table(placed) and is_area_of(area, placed, index)
  require placed.table.columns.get(index) is some(column) and column.formula is not none

  claim is_one_formula(build.book, area)

  resolved = build.formulas.get(:column(placed.table.name, placed.table.columns[index].name))
  copies_agree(build.book, area, resolved)
  prove every row in area.first.row..=area.last.row {
    if kind_at(build.book, area.sheet, row) is :data(_) {
      has_copy(build.book, area, row, resolved)
    }
  }
}

pub proof fn column_has_one_total_formula(
  build: Build,
  placed: PlacedTable,
  index: Int,
  area: Area,
) {
  require build.has_table(placed) and is_area_of(area, placed, index)
  require placed.table.columns.get(index) is some(column) and column.total_formula is not none

  claim is_one_total_formula(build.book, area)

  resolved = build.formulas.get(:total(placed.table.name, placed.table.columns[index].name))
  copies_agree(build.book, area, resolved)
  prove every row in area.first.row..=area.last.row + 1 {
    if kind_at(build.book, area.sheet, row) is :subtotal(_) | :total {
      has_copy(build.book, area, row, resolved)
    }
  }
}

spec fn has_copy(book: Workbook, area: Area, row: Int, resolved: Resolved?) -> Bool {
  is_copy_of(cell_at(book, in_column(area, row)), resolved, row - area.first.row)
}

// Two copies of one formula are copies of each other.
proof fn copies_agree(book: Workbook, area: Area, resolved: Resolved?) {
  claim every from in area.first.row..=area.last.row + 1 {
    every to in area.first.row..=area.last.row + 1 {
      if has_copy(book, area, from, resolved) and has_copy(book, area, to, resolved) {
        is_copied(book, area, from, to)
      }
    }
  } by {
    if resolved is some(found) {
      prove found.formula.parts(to - area.first.row)
        == found.formula.parts(from - area.first.row).map(part => part.copied_down(to - from))
    }
  }
}
