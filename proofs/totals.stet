// Proves that each total counts its own rows once, and no subtotal.

import ../core/fill { is_area_of, is_total_cell }
import ../core/grouping { Line, is_group_inside, membership, subtotals_of, times_in }
import ../core/key { Key }
import ../core/layout { PlacedTable, is_grouped }
import ../core/promises {
  Totaled, cell_at, has_right_totals, in_column, is_total_of, kind_at, parts_at, times_shown,
}
import ../core/reading { Total, read_total }
import ./contents {
  Build, data_cell_is_there, kinds_follow_lines, rows_follow_lines, total_cell_is_there,
}

pub spec fn is_column(build: Build, placed: PlacedTable, index: Int, column: Totaled) -> Bool {
  build.has_table(placed)
    and is_area_of(column.area, placed, index)
    and identical(column.table, placed.table)
    and placed.table.columns.get(index)?.total == column.aggregate
}

pub proof fn column_has_right_totals(
  build: Build,
  placed: PlacedTable,
  index: Int,
  column: Totaled,
) {
  require is_column(build, placed, index, column)

  claim has_right_totals(build.book, column)

  top = placed.heading_row + 1
  total_is_of_its_lines(build, placed, index, column, top, placed.last_row + 1, [])
  prove every row in top..=placed.last_row {
    if kind_at(build.book, placed.sheet, row) is :subtotal(level) {
      any group: List<Key> {
        group.size == level + 1 and is_total_of(build.book, column, row, group)
      }
    }
  } by {
    subtotal_is_right(build, placed, index, column, row - top)
  }

  prove every source in 0..column.table.rows.size {
    every level in 0..column.table.group_by.size {
      any row in column.area.first.row..=column.area.last.row {
        is_total_of(build.book, column, row, column.table.keys_of(source)[..=level])
      }
    }
  } by {
    group = column.table.keys_of(source)[..=level]
    prove group.is_prefix_of(placed.table.paths()[source])
    if placed.lines.find_where(line => line is :subtotal(subtotal) and subtotal.path == group)
        is some(at) {
      subtotal_is_right(build, placed, index, column, at)
      prove is_total_of(build.book, column, top + at, group)
    }
  }
}

proof fn subtotal_is_right(
  build: Build,
  placed: PlacedTable,
  index: Int,
  column: Totaled,
  at: Int,
) {
  require is_column(build, placed, index, column)

  spec top = placed.heading_row + 1
  claim if placed.lines.get(at) is some(:subtotal(subtotal)) {
    is_total_of(build.book, column, top + at, subtotal.path)
  }

  if placed.lines.get(at) is some(:subtotal(subtotal)) {
    total_is_of_its_lines(
      build,
      placed,
      index,
      column,
      top + subtotal.first_line,
      top + at,
      subtotal.path,
    )
  }
}

proof fn total_is_of_its_lines(
  build: Build,
  placed: PlacedTable,
  index: Int,
  column: Totaled,
  first: Int,
  row: Int,
  group: [Key],
) {
  require is_column(build, placed, index, column)
  require placed.heading_row < first < row <= placed.last_row + 1
  require is_total_cell(
    cell_at(build.book, in_column(column.area, row)),
    placed,
    build.formulas,
    index,
    first,
    row - 1,
  )

  spec from = first - placed.heading_row - 1
  spec to = min(row - placed.heading_row - 1, placed.lines.size)

  require every source: Size {
    times_in(placed.lines[from..to], source) == membership(placed.table.paths(), group, source)
  }

  claim is_total_of(build.book, column, row, group)

  skips_subtotals = is_grouped(placed.table)

  // A spreadsheet reads the cell as this aggregate of just these rows.
  prove read_total(parts_at(build.book, in_column(column.area, row)), column.aggregate)
    == some(Total { column: column.area.first.column, first, last: row - 1, skips_subtotals })
  kinds_follow_lines(build, placed)
  prove every source: Size {
    times_shown(build.book, placed.sheet, first, row - 1, source)
      == membership(placed.table.paths(), group, source)
  } by {
    rows_follow_lines(build, placed, from, to, source)
  }

  prove every each in first..row { is_counted_if_data(build, placed, column, each) } by {
    only_data_is_counted(build, placed, index, column, each)
  }
}

spec fn is_counted_if_data(build: Build, placed: PlacedTable, column: Totaled, row: Int) -> Bool {
  at = in_column(column.area, row)
  is_skipped = is_grouped(placed.table) and parts_at(build.book, at).any(part => part.is_subtotal())
  if kind_at(build.book, placed.sheet, row) is :data(_) {
    not is_skipped
  } else {
    is_skipped or cell_at(build.book, at) is :blank
  }
}

proof fn only_data_is_counted(
  build: Build,
  placed: PlacedTable,
  index: Int,
  column: Totaled,
  row: Int,
) {
  require is_column(build, placed, index, column) and placed.heading_row < row <= placed.last_row

  claim is_counted_if_data(build, placed, column, row)

  kinds_follow_lines(build, placed)
  data_cell_is_there(build, placed, index, row)
  total_cell_is_there(build, placed, index, row)
  if placed.lines.get(row - placed.heading_row - 1) is some(:subtotal(subtotal)) {
    prove subtotals_of(placed.lines, subtotal.path) > 0
    prove is_grouped(placed.table)

    // It calls SUBTOTAL, so the totals around it skip it.
    prove parts_at(build.book, in_column(column.area, row))[0].is_subtotal()
  }
}
