// Proves that copying a column's formula gives the formulas of its other rows, and the same of a
// total's formula.

import ../core/fill { is_area_of, is_copy_of }
import ../core/grid { Area }
import ../core/layout { PlacedTable }
import ../core/promises {
  can_be_copied, cell_at, has_its_total_formulas, in_column, is_one_formula, is_one_total_formula,
  kind_at, table_has_its_total_formulas,
}
import ./contents {
  Build, data_cell_is_there, kinds_follow_lines, table_is_there, total_cell_is_there,
}

pub proof fn formulas_can_be_copied(build: Build) {
  require build.is_done()

  claim can_be_copied(build.book, build.sheets)

  prove every sheet in build.sheets {
    every block in sheet.blocks {
      if block is :table(table) {
        every column in table.columns {
          column.formula is none
            or (build.book.areas.get(:column(table.name, column.name)) is some(area)
              and is_one_formula(build.book, area))
        }
      }
    }
  } by {
    if block is :table(table) { table_can_be_copied(build, table.name) }
  }
}

proof fn table_can_be_copied(build: Build, name: Text) {
  require build.is_done() and build.layout.tables.has(name)

  spec placed = build.layout.tables[name]
  claim every column in placed.table.columns {
    column.formula is none
      or (build.book.areas.get(:column(name, column.name)) is some(area)
        and is_one_formula(build.book, area))
  }

  table_is_there(build, name)
  prove every index, column in placed.table.columns {
    column.formula is none
      or is_one_formula(build.book, build.book.areas[:column(name, column.name)])
  } by {
    column_can_be_copied(build, placed, index, build.book.areas[:column(name, column.name)])
  }
}

proof fn column_can_be_copied(build: Build, placed: PlacedTable, index: Int, area: Area) {
  require build.has_table(placed) and is_area_of(area, placed, index)
  require placed.table.columns.get(index) is some(column) and column.formula is not none

  claim is_one_formula(build.book, area)

  resolved = build.formulas.get(:column(placed.table.name, placed.table.columns[index].name))
  prove every row in area.first.row..=area.last.row {
    if kind_at(build.book, area.sheet, row) is :data(_) {
      is_copy_of(cell_at(build.book, in_column(area, row)), resolved, row - area.first.row)
    }
  } by {
    data_cell_is_there(build, placed, index, row)
  }

  if resolved is some(found) {
    prove every from in area.first.row..=area.last.row {
      every to in area.first.row..=area.last.row {
        found.formula.parts(to - area.first.row)
          == found.formula.parts(from - area.first.row).map(part => part.copied_down(to - from))
      }
    }
  }
}

pub proof fn total_formulas_are_copies(build: Build) {
  require build.is_done()

  claim has_its_total_formulas(build.book, build.sheets)

  prove every sheet in build.sheets {
    every block in sheet.blocks {
      if block is :table(table) { table_has_its_total_formulas(build.book, table) }
    }
  } by {
    if block is :table(table) { table_totals_are_copies(build, table.name) }
  }
}

proof fn table_totals_are_copies(build: Build, name: Text) {
  require build.is_done() and build.layout.tables.has(name)

  spec placed = build.layout.tables[name]
  claim table_has_its_total_formulas(build.book, placed.table)

  table_is_there(build, name)
  prove every index, column in placed.table.columns {
    column.total_formula is none
      or is_one_total_formula(build.book, build.book.areas[:column(name, column.name)])
  } by {
    if column.total_formula is not none {
      column_totals_are_copies(build, placed, index, build.book.areas[:column(name, column.name)])
    }
  }
}

proof fn column_totals_are_copies(build: Build, placed: PlacedTable, index: Int, area: Area) {
  require build.has_table(placed) and is_area_of(area, placed, index)
  require placed.table.columns.get(index) is some(column) and column.total_formula is not none

  claim is_one_total_formula(build.book, area)

  last = area.last.row + 1
  resolved = build.formulas.get(:total(placed.table.name, placed.table.columns[index].name))
  prove every row in area.first.row..=last {
    if kind_at(build.book, area.sheet, row) is :subtotal(_) | :total {
      is_copy_of(cell_at(build.book, in_column(area, row)), resolved, row - area.first.row)
    }
  } by {
    total_cell_is_there(build, placed, index, row)
  }

  if resolved is some(found) {
    prove every row in area.first.row..=last {
      found.formula.parts(row - area.first.row)
        == found.formula.parts(last - area.first.row).map(part => part.copied_down(row - last))
    }
  }
}
