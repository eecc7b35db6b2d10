// Proves that a workbook holds what it was given, and no other formulas.

import ../core/design { Block, Sheet }
import ../core/fill {
  is_copy_of, is_data_row, is_filled, is_heading_row, is_table_row, is_total_cell, is_total_row,
  is_written, is_area_of,
}
import ../core/grid { Area, RowKind, Workbook }
import ../core/grouping { times_in }
import ../core/layout { Layout, Owner, PlacedTable }
import ../core/promises {
  Location, asks_for_formula, asks_for_total, cell_at, has_no_stray_formula, is_within_limits,
  kind_at, shows_block, shows_cell, shows_column, shows_everything, times_shown,
}
import ../core/refusal { Place }
import ../core/resolve { Resolved }

// What `build` worked with.
pub spec data Build {
  sheets: List<Sheet>,
  layout: Layout,
  formulas: Map<Place, Resolved>,
  book: Workbook,
}

pub spec fn Build.is_done(self) -> Bool {
  @layout.is_sound() and @layout.is_of(@sheets) and is_filled(@book, @layout, @formulas)
}

// Whether every row of this table is in the workbook.
pub spec fn Build.has_table(self, placed: PlacedTable) -> Bool {
  @book.sheets.get(placed.sheet) is some(grid)
    and every number in placed.heading_row..=placed.bottom() {
      grid.rows.get(number - 1) is some(row) and is_table_row(row, number, placed, @formulas)
    }
}

pub proof fn table_is_there(build: Build, name: Text) {
  require build.is_done()

  claim if build.layout.tables.get(name) is some(placed) {
    placed.table.name == name and build.has_table(placed)
  }

  prove is_written(build.book.sheets, build.layout, build.formulas, :table(name))
}

// Whether this cell is where the formula or a total of that named cell or column goes.
pub spec fn is_place_of(layout: Layout, place: Place, at: Location) -> Bool {
  match place {
    :cell(name) => layout.cells.get(name) is some(placed)
      and at.sheet == placed.sheet
      and at.row == placed.address.row
      and at.column == placed.address.column
    :column(table, name) => layout.tables.get(table) is some(placed)
      and placed.column_indexes.get(name) is some(index)
      and at.sheet == placed.sheet
      and at.column == placed.extra_width() + index + 1
      and placed.heading_row < at.row <= placed.bottom()
    else => false
  }
}

pub proof fn formula_has_a_place(build: Build, at: Location) {
  require build.is_done() and cell_at(build.book, at) is :formula(_)

  claim any place: Place { is_place_of(build.layout, place, at) }

  prove every owner: Owner {
    if build.layout.gives(owner, at.sheet, at.row) {
      any place: Place { is_place_of(build.layout, place, at) }
    }
  } by {
    if owner is :table(name) {
      placed = build.layout.tables[name]
      formula_is_in_a_column(build, placed, at)
      column = placed.table.columns[at.column - 1 - placed.extra_width()]
      prove is_place_of(build.layout, :column(name, column.name), at)
    }
  }
}

pub proof fn formula_is_in_a_column(build: Build, placed: PlacedTable, at: Location) {
  require build.has_table(placed) and cell_at(build.book, at) is :formula(_)
  require at.sheet == placed.sheet and placed.heading_row <= at.row <= placed.bottom()

  claim placed.table.columns.get(at.column - 1 - placed.extra_width()) is some(column)
    and match kind_at(build.book, at.sheet, at.row) {
      :data(_) => column.formula is not none and placed.heading_row < at.row <= placed.last_row
      :subtotal(_) => asks_for_total(column) and placed.heading_row < at.row <= placed.last_row
      :total => asks_for_total(column) and at.row == placed.last_row + 1
      else => false
    }

  row = build.book.sheets[at.sheet].rows[at.row - 1]
  prove is_table_row(row, at.row, placed, build.formulas)
}

pub proof fn no_formula_strays(build: Build) {
  require build.is_done()

  claim has_no_stray_formula(build.book, build.sheets)

  prove every at: Location {
    if cell_at(build.book, at) is :formula(_) { is_asked_for(build, at) }
  } by {
    formula_has_a_place(build, at)
    prove every place: Place {
      if is_place_of(build.layout, place, at) { is_asked_for(build, at) }
    } by {
      formula_is_asked_for(build, place, at)
    }
  }
}

spec fn is_asked_for(build: Build, at: Location) -> Bool {
  build.sheets.get(at.sheet) is some(sheet)
    and any block in sheet.blocks { asks_for_formula(build.book, block, at) }
}

proof fn formula_is_asked_for(build: Build, place: Place, at: Location) {
  require build.is_done()
    and cell_at(build.book, at) is :formula(_)
    and is_place_of(build.layout, place, at)

  claim is_asked_for(build, at)

  if place is :cell(name) {
    prove is_written(build.book.sheets, build.layout, build.formulas, :cell(name))
  }

  if place is :column(name, _) {
    table_is_there(build, name)
    placed = build.layout.tables[name]
    formula_is_in_a_column(build, placed, at)
    prove every block in build.sheets[at.sheet].blocks {
      if placed.is_of(block, name) { asks_for_formula(build.book, block, at) }
    }
  }
}

pub proof fn everything_is_shown(build: Build) {
  require build.is_done()

  claim shows_everything(build.book, build.sheets) and is_within_limits(build.book)

  prove every index, sheet in build.sheets {
    every block in sheet.blocks { shows_block(build.book, index, block) }
  } by {
    block_is_shown(build, index, block)
  }
}

proof fn block_is_shown(build: Build, sheet: Int, block: Block) {
  require build.is_done() and build.layout.has(sheet, block)

  claim shows_block(build.book, sheet, block)

  if block is :note(text)
      and build.layout.notes.find_where(note => note.sheet == sheet and note.text == text)
        is some(index) {
    prove is_written(build.book.sheets, build.layout, build.formulas, :note(Size(index)))
  }

  if block is :cells(cells) {
    prove every cell in cells { shows_cell(build.book, sheet, cell) } by {
      prove is_written(build.book.sheets, build.layout, build.formulas, :cell(cell.name))
    }
  }

  if block is :table(table) {
    table_is_there(build, table.name)
    prove every index, column in table.columns {
      build.book.areas.get(:column(table.name, column.name)) is some(area)
        and area.sheet == sheet
        and shows_column(build.book, area, table, index)
    } by {
      column_is_shown(
        build,
        build.layout.tables[table.name],
        index,
        build.book.areas[:column(table.name, column.name)],
      )
    }
  }
}

proof fn column_is_shown(build: Build, placed: PlacedTable, index: Int, area: Area) {
  require build.has_table(placed)
    and 0 <= index < placed.table.columns.size
    and is_area_of(area, placed, index)

  claim shows_column(build.book, area, placed.table, index)

  rows = build.book.sheets[placed.sheet].rows
  top = placed.heading_row + 1
  prove is_table_row(rows[top - 2], top - 1, placed, build.formulas)
  prove every source: Size {
    times_shown(build.book, placed.sheet, top, placed.last_row, source)
      == Int(source < placed.table.rows.size)
  } by {
    rows_follow_lines(build, placed, 0, placed.lines.size, source)
  }

  prove every row in top..=placed.last_row {
    if kind_at(build.book, placed.sheet, row) is :data(source) {
      is_data_row(rows[row - 1], placed, build.formulas, source, row - top)
    }
  }
}

pub proof fn kinds_follow_lines(build: Build, placed: PlacedTable) {
  require build.has_table(placed)

  claim every row in placed.heading_row + 1..=placed.bottom() {
    has_kind(placed, row, kind_at(build.book, placed.sheet, row))
  }
}

pub spec fn has_kind(placed: PlacedTable, row: Int, kind: RowKind) -> Bool {
  match placed.lines.get(row - placed.heading_row - 1) {
    some(:data(source)) => kind == :data(source)
    some(:subtotal(subtotal)) => kind is :subtotal(level) and level == subtotal.path.size - 1
    none => kind == if row > placed.last_row { :total } else { :empty }
  }
}

pub proof fn rows_follow_lines(
  build: Build,
  placed: PlacedTable,
  from: Int,
  to: Int,
  source: Size,
) {
  require build.has_table(placed) and 0 <= from <= to <= placed.lines.size
  decreases to - from

  spec top = placed.heading_row + 1
  claim times_shown(build.book, placed.sheet, top + from, top + to - 1, source)
    == times_in(placed.lines[from..to], source)

  kinds_follow_lines(build, placed)
  if from < to { rows_follow_lines(build, placed, from, to - 1, source) }
}

pub proof fn data_cell_is_there(build: Build, placed: PlacedTable, index: Int, row: Int) {
  require build.has_table(placed) and placed.heading_row < row <= placed.bottom()
  require 0 <= index < placed.table.columns.size

  spec column = placed.table.columns[index]
  spec cell = cell_at(build.book, Location {
    sheet: placed.sheet,
    row,
    column: placed.extra_width() + index + 1,
  })

  spec rows_down = row - placed.heading_row - 1
  claim if kind_at(build.book, placed.sheet, row) is :data(_) {
    if column.formula is none {
      cell is not :formula(_)
    } else {
      is_copy_of(cell, build.formulas.get(:column(placed.table.name, column.name)), rows_down)
    }
  }
}

pub proof fn total_cell_is_there(build: Build, placed: PlacedTable, index: Int, row: Int) {
  require build.has_table(placed) and placed.heading_row < row <= placed.bottom()
  require 0 <= index < placed.table.columns.size

  spec cell = cell_at(build.book, Location {
    sheet: placed.sheet,
    row,
    column: placed.extra_width() + index + 1,
  })

  spec top = placed.heading_row + 1
  claim match placed.lines.get(row - top) {
    some(:data(_)) => true
    some(:subtotal(subtotal)) =>
      is_total_cell(cell, placed, build.formulas, index, top + subtotal.first_line, row - 1)
    none => if row > placed.last_row {
      is_total_cell(cell, placed, build.formulas, index, top, row - 1)
    } else {
      cell is :blank
    }
  }
}
