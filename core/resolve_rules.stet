// What's proved of resolved formulas: wherever one is copied to, its ranges only cover what it's
// recorded to read, or an extra column, and each name leads to its own cells.

part of resolve

import ./formula { Reference }
import ./scope { Home, home_in, home_of }
import ./syntax { ColumnName }

pub spec fn are_recorded(layout: Layout, formulas: Map<Place, Resolved>) -> Bool {
  every place, resolved in formulas {
    home_of(layout, place) is some(home) and resolved.is_recorded(layout, home)
  }
}

pub spec fn Resolved.is_recorded(self, layout: Layout, home: Home) -> Bool {
  every piece in @formula.pieces {
    if piece is :range(range) {
      any (place, reach) in @reads { is_read_of(layout, home, range, place, reach) }
    }
  } and has_subtotals_too(layout, @reads)
}

// Whether each range that may take in subtotals that are formulas is recorded to read those too.
pub spec fn has_subtotals_too(layout: Layout, reads: [(Place, Reach)]) -> Bool {
  every (place, reach) in reads {
    if subtotals_read(layout, place, reach) is some(subtotals) { reads.has(subtotals) }
  }
}

pub spec fn subtotals_read(layout: Layout, place: Place, reach: Reach) -> (Place, Reach)? {
  :column(table, name) = place else return none
  if reach is :this_row
      or not has_total_formula(layout, table, name)
      or layout.tables[table].table.group_by.size == 0 {
    return none
  }

  (:total(table, name), if reach is :any_row { :any_row } else { :rows_above })
}

pub spec fn has_total_formula(layout: Layout, table: Text, name: Text) -> Bool {
  layout.tables.get(table) is some(placed)
    and placed.column_indexes.get(name) is some(index)
    and placed.table.columns[index].total_formula is not none
}

pub spec fn is_read_of(
  layout: Layout,
  home: Home,
  range: Range,
  place: Place,
  reach: Reach,
) -> Bool {
  opaque
  if reach is :this_row { return is_beside(layout, home, range, place) }

  (strip_of(layout, place) is some(strip)
      and is_inside(layout, home, range, strip)
      and keeps_to(home, range, reach))
    or (extra_strip_of(layout, place) is some(extra) and is_inside(layout, home, range, extra))
}

// Whether a range is just the cell in the formula's own row, of a column of its own table. `place`
// has to be the column's total if that's the formula that the cell has.
pub spec fn is_beside(layout: Layout, home: Home, range: Range, place: Place) -> Bool {
  place is :column(table, name) | :total(table, name)
    and layout.tables.get(table) is some(placed)
    and placed.column_indexes.get(name) is some(index)
    and home == home_in(placed, home.is_total)
    and range.sheet is none
    and range.last is none
    and range.first.column == placed.extra_width() + index + 1
    and range.first.row == home.row
    and range.first.anchor is :relative
    and (place is :total(_, _)) == (home.is_total and has_total_formula(layout, table, name))
}

// Some rows of one column.
pub spec data Strip { sheet: Int, column: Int, top: Int, bottom: Int }

// A column's strip has its heading, and not its last total.
pub spec fn strip_of(layout: Layout, place: Place) -> Strip? {
  match place {
    :cell(name) => {
      placed = try layout.cells.get(name)
      row = placed.address.row
      Strip { sheet: placed.sheet, column: placed.address.column, top: row, bottom: row }
    }
    :column(table, name) => {
      placed = try layout.tables.get(table)
      index = try placed.column_indexes.get(name)
      strip_in(placed, placed.extra_width() + index + 1)
    }
    else => none
  }
}

pub spec fn extra_strip_of(layout: Layout, place: Place) -> Strip? {
  :column(table, _) = place else return none
  placed = try layout.tables.get(table)
  if placed.extra_width() > 0 { strip_in(placed, 1) } else { none }
}

pub spec fn strip_in(placed: PlacedTable, column: Int) -> Strip {
  Strip { sheet: placed.sheet, column, top: placed.heading_row, bottom: placed.last_row }
}

pub spec fn is_inside(layout: Layout, home: Home, range: Range, strip: Strip) -> Bool {
  is_on_sheet = match range.sheet {
    some(name) => layout.sheets.get(strip.sheet) is some(sheet) and sheet.name == name
    none => strip.sheet == home.sheet
  }

  is_on_sheet
    and stays_in(home, range.first, strip)
    and stays_in(home, range.last else range.first, strip)
}

pub spec fn stays_in(home: Home, reference: Reference, strip: Strip) -> Bool {
  reference.column == strip.column
    and strip.top <= reference.row
    and reference.corner(home.copies).row <= strip.bottom
}

// Copying moves a reference down no faster than its formula, so the first row settles this.
pub spec fn keeps_to(home: Home, range: Range, reach: Reach) -> Bool {
  lowest = max(range.first.row, (range.last else range.first).row)
  match reach {
    :rows_above => lowest < home.row
    :this_row => false  // That's for is_beside to say.
    :this_row_and_above => lowest <= home.row and range.sheet is none and not home.is_total
    :any_row => true
  }
}

spec fn has_recorded(scope: Scope, resolved: Resolved) -> Bool {
  home_of(scope.layout, scope.place) is some(home) and resolved.is_recorded(scope.layout, home)
}

spec fn is_read(scope: Scope, piece: Piece, place: Place, reach: Reach) -> Bool {
  piece is :range(range)
    and home_of(scope.layout, scope.place) is some(home)
    and is_read_of(scope.layout, home, range, place, reach)
}

spec fn Resolved.added_to(self, earlier: Resolved) -> [Piece] {
  if earlier.formula.pieces.is_prefix_of(@formula.pieces) {
    @formula.pieces[earlier.formula.pieces.size..]
  } else {
    []
  }
}

spec fn leads_to(scope: Scope, range: Range, name: Text) -> Bool {
  home = home_of(scope.layout, scope.place) else return false
  if scope.table is some(table)
      and strip_of(scope.layout, :column(table.table.name, name)) is some(strip) {
    column = table.table.columns[table.column_indexes[name]]
    bottom = if home.is_total { table.bottom() } else { strip.bottom }
    return range.last is none
      and (not home.is_total or column.total is not none or column.total_formula is not none)
      and is_inside(scope.layout, home, range, Strip { ..strip, bottom })
      and every rows_down in 0..=home.copies {
        range.first.corner(rows_down).row == home.row + rows_down
      }
  }

  range.last is none
    and strip_of(scope.layout, :cell(name)) is some(cell)
    and is_inside(scope.layout, home, range, cell)
}

spec fn takes_in(scope: Scope, pieces: [Piece], name: ColumnName, span: Span) -> Bool {
  table = (if name.table is some(other) { scope.layout.tables.get(other) } else { scope.table })
    else return false
  index = table.column_indexes.get(name.column) else return false
  column = table.extra_width() + index + 1
  described = table.table.columns[index]
  has_subtotals = table.table.group_by.size > 0
    and (described.total is not none or described.total_formula is not none)

  every piece in pieces {
    piece is not :range(_)
      or is_span(scope, piece, table, column, span)
      or (has_subtotals and is_span(scope, piece, table, 1, span))
  }
    and any piece in pieces { is_span(scope, piece, table, column, span) }
    and (not has_subtotals or any piece in pieces { is_span(scope, piece, table, 1, span) })
}

spec fn is_span(scope: Scope, piece: Piece, table: PlacedTable, column: Int, span: Span) -> Bool {
  home = home_of(scope.layout, scope.place) else return false
  :range(range) = piece else return false
  last = range.last else return false
  is_inside(scope.layout, home, range, strip_in(table, column))
    and every rows_down in 0..=home.copies {
      range.first.corner(rows_down).row == table.heading_row + 1
        and last.corner(rows_down).row == match span {
          :all_rows => table.last_row
          :rows_so_far => home.row + rows_down
        }
    }
}

// Whether a formula could have this piece too, and still read only what it's recorded to.
spec fn may_add(scope: Scope, resolved: Resolved, piece: Piece) -> Bool {
  piece.is_harmless()
    and (piece is not :range(_)
      or any (place, reach) in resolved.reads { is_read(scope, piece, place, reach) })
}
