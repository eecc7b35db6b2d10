// Fills in the cells of a layout.

part fill_rules

import ./address { Address, ColumnNumber, RowNumber, max_columns }
import ./blame { Origin, check_row }
import ./cell { Cell, Value }
import ./design { Table, value_indexes }
import ./formula { Formula, Piece, Range, Reference, close, comma }
import ./functions { Aggregate }
import ./grid { Area, Grid, Row, RowKind, Workbook }
import ./layout { Layout, PlacedCell, PlacedTable, has_extra_column, is_grouped }
import ./limits
import ./refusal { Place, Refusal }
import ./resolve { Resolved }

const empty_row = Row { kind: :empty, cells: [] }

pub fn fill(layout: Layout, formulas: Map<Place, Resolved>) -> Workbook fails Refusal {
  proved require layout.is_sound()

  claim if succeeds { is_filled(result, layout, formulas) }

  var sheets = layout.sheets.map(sheet => Grid {
    name: sheet.name,
    rows: List.filled(sheet.height, empty_row),
  })

  for index, note in layout.notes {
    invariant fits(sheets, layout)
    invariant every done: Size {
      if done < index { is_written(sheets, layout, formulas, :note(done)) }
    }

    spec before = sheets
    row = Row { kind: :note, cells: [:text(note.text)] }
    put_row(edit sheets[note.sheet], note.row, row, :note(layout.sheets[note.sheet].name))
    proof keeps_the_others(before, sheets, layout, formulas, :note(index))
  }

  for name, placed in layout.cells {
    invariant fits(sheets, layout) and every owner: Owner {
      owner is :table(_)
        or (owner is :cell(key) and _rest.has(key))
        or is_written(sheets, layout, formulas, owner)
    }

    spec before = sheets
    fill_cell(edit sheets[placed.sheet], placed, formulas)
    proof keeps_the_others(before, sheets, layout, formulas, :cell(name))
  }

  for name, placed in layout.tables {
    invariant fits(sheets, layout) and every owner: Owner {
      (owner is :table(key) and _rest.has(key)) or is_written(sheets, layout, formulas, owner)
    }

    spec before = sheets
    fill_table(edit sheets[placed.sheet], placed, formulas)
    proof keeps_the_others(before, sheets, layout, formulas, :table(name))
  }

  Workbook { sheets, areas: areas(layout) }
}

fn areas(layout: Layout) -> Map<Place, Area> {
  claim has_areas(result, layout)

  var all = Map<Place, Area>()
  for name, placed in layout.cells {
    all[:cell(name)] = Area { sheet: placed.sheet, first: placed.address, last: placed.address }
  }

  for name, placed in layout.tables {
    // A table leaves the named cells' areas alone.
    invariant has_cell_areas(all, layout)
    invariant every key, table in layout.tables {
      _rest.has(key) or has_column_areas(all, key, table)
    }

    spec before = all
    for index, column in placed.table.columns {
      // Only this table's own areas change.
      invariant every place: Place {
        (place is :column(table, _) and table == name) or all.get(place) == before.get(place)
      }

      invariant every done in 0..index {
        all.get(:column(name, placed.table.columns[done].name)) is some(area)
          and is_area_of(area, placed, done)
      }

      first = Address { row: placed.first_row(), column: placed.column_number(index) }
      last = Address { ..first, row: placed.last_row }
      all[:column(name, column.name)] = Area { sheet: placed.sheet, first, last }
    }
  }

  all
}

// Every row of the workbook comes through here, and is checked nowhere else.
fn put_row(edit grid: Grid, number: RowNumber, take row: Row, origin: Origin) {
  proved require row.cells.size <= max_columns

  claim if succeeds { only_writes(old grid, grid, number, number) }
  claim if succeeds { identical(grid.rows.get(number - 1), some(row)) }

  check_row(row, origin)
  grid.rows[number - 1] = row
}

fn fill_cell(edit grid: Grid, placed: PlacedCell, formulas: Map<Place, Resolved>) {
  spec number = placed.address.row
  claim if succeeds { only_writes(old grid, grid, number, number) }
  claim if succeeds {
    grid.rows.get(number - 1) is some(row) and is_cell_row(row, placed, formulas)
  }

  label = placed.cell.label else placed.cell.name
  cell = match placed.cell.content {
    :value(value) => Cell.of(value)
    :formula(_) => Cell.formula(formula_at(formulas, :cell(placed.cell.name)).text())
  }

  row = Row { kind: :named_cell, cells: [:text(label), cell] }
  put_row(edit grid, placed.address.row, row, :cell(placed.cell.name))
}

// Where a column's cells come from.
type Source = value(Size) | formula(read Formula)

fn fill_table(edit grid: Grid, placed: PlacedTable, formulas: Map<Place, Resolved>) {
  claim if succeeds {
    only_writes(old grid, grid, placed.heading_row, placed.bottom())
  }

  claim if succeeds { has_rows_of(grid, placed, formulas, placed.bottom()) }

  // A row is only blamed for a value that it was given.
  claim if fails Refusal { place: :row(name, index), reason } {
    name == placed.table.name
      and placed.table.rows.get(index) is some(values)
      and any value in values { limits.defect(Cell.of(value)) == reason }
  }

  origin = Origin.table(placed.table)
  put_row(edit grid, placed.heading_row, heading_row(placed), origin)

  sources = sources_of(placed.table, formulas)
  var row_count = 0
  for rows_down, line in placed.lines {
    invariant only_writes(old grid, grid, placed.heading_row, placed.heading_row + rows_down)
    invariant has_rows_of(grid, placed, formulas, placed.heading_row + rows_down)
    invariant row_count == placed.lines[..rows_down].count(each => each is :data(_))

    number = placed.first_row() + rows_down
    row = match line {
      :data(index) => {
        row_count += 1
        cells = sources.map(source => source.cell(placed.table.rows[index], rows_down))

        // Apart from formulas, only the row's own values can be refused. Its number never is.
        proof limits.counts_are_valid(row_count)
        prove every cell in cells {
          cell is :formula(_)
            or any value in placed.table.rows[index] { identical(cell, Cell.of(value)) }
        }

        table_row(placed, :data(index), :number(F64(row_count)), cells)
      }
      :subtotal(subtotal) => {
        level = subtotal.path.size - 1
        label = "{subtotal.path[level].label()} {placed.table.total_label}"
        first = placed.first_row() + subtotal.first_line
        total_row(placed, formulas, :subtotal(level), label, first, number - 1)
      }
    }

    prove if line is :data(index) {
      is_data_row(row, placed, formulas, index, rows_down) and is_numbered(row, placed, rows_down)
    }

    put_row(edit grid, number, row, origin)
  }

  if placed.lines.is_empty() { put_row(edit grid, placed.last_row, empty_row, origin) }
  if placed.total_row is some(number) {
    label = placed.table.total_label
    row = total_row(placed, formulas, :total, label, placed.first_row(), placed.last_row)
    put_row(edit grid, number, row, origin)
  }
}

fn heading_row(placed: PlacedTable) -> Row {
  claim is_heading_row(result, placed) and spans(result, placed)

  headings = placed.table.columns.map(column => Cell.text(column.heading else column.name))
  table_row(placed, :headings, :blank, headings)
}

fn table_row(placed: PlacedTable, kind: RowKind, take extra: Cell, take cells: List<Cell>) -> Row {
  Row { kind, cells: if has_extra_column(placed.table) { [extra] + cells } else { cells } }
}

// Returns the row that goes just below those from `first` to `last`, and totals them.
fn total_row(
  placed: PlacedTable,
  formulas: Map<Place, Resolved>,
  kind: RowKind,
  label: Str,
  first: RowNumber,
  last: RowNumber,
) -> Row {
  claim result.kind == kind and spans(result, placed)
  claim is_total_row(result, placed, formulas, first, last)

  var cells = List.filled(placed.column_number(placed.table.columns.size - 1), Cell.blank)
  cells[0] = :text(label)
  for index, column in placed.table.columns {
    invariant spans(Row { kind, cells }, placed) and cells[0] is :text(_)
    invariant every at in 0..placed.table.columns.size {
      cell = cells[placed.extra_width() + at]
      if at < index {
        is_total_cell(cell, placed, formulas, at, first, last)
      } else {
        cell is :blank or placed.extra_width() + at == 0
      }
    }

    number = placed.column_number(index)
    if column.total is some(aggregate) {
      formula = aggregate_total(placed.table, aggregate, number, first, last)
      cells[number - 1] = :formula(formula.text())
    } else if column.total_formula is not none {
      formula = formula_at(formulas, :total(placed.table.name, column.name))
      cells[number - 1] = :formula(formula.text(last + 1 - placed.first_row()))
    }
  }

  Row { kind, cells }
}

// SUBTOTAL skips each cell that calls SUBTOTAL itself, so a total can span the groups inside it.
// That's exactly their subtotals, since no other formula is given that function.
fn aggregate_total(
  table: Table,
  aggregate: Aggregate,
  column: ColumnNumber,
  first: RowNumber,
  last: RowNumber,
) -> Formula {
  top = Reference { column, row: first, anchor: :relative }
  range = Piece.range(Range { first: top, last: Reference { ..top, row: last } })

  var formula = Formula()
  if is_grouped(table) {
    formula.add([:call("SUBTOTAL"), :number(aggregate.subtotal_code), comma, range, close])
  } else {
    formula.add([:call(aggregate.function), range, close])
  }

  formula
}

fn sources_of(table: Table, formulas: Map<Place, Resolved>) -> List<Source> {
  claim result.size == table.columns.size and every index, column in table.columns {
    match result[index] {
      :value(at) => column.formula is none and at == value_index(table.columns, index)
      :formula(formula) => column.formula is not none
        and formulas.get(:column(table.name, column.name)) is some(resolved)
        and resolved.formula == formula
    }
  }

  var sources = List<Source>()
  for index, position in value_indexes(table.columns) {
    sources.push(match position {
      some(at) => :value(at)
      none => :formula(formula_at(formulas, :column(table.name, table.columns[index].name)))
    })
  }

  sources
}

fn Source.cell(self, values: [Value], rows_down: Size) -> Cell {
  // Nothing in the caller's rows can make a formula.
  claim (result is :formula(_)) == (self is :formula(_))

  match self {
    :value(at) => Cell.of(values[at])
    :formula(formula) => :formula(formula.text(rows_down))
  }
}

fn formula_at(formulas: Map<Place, Resolved>, place: Place) -> read Formula {
  from formulas

  resolved = formulas.get(place) else panic("every formula has been resolved")
  resolved.formula
}
