// What's proved of resolved formulas: wherever one is copied to, its ranges only cover what it's
// recorded to read, or a margin.

part of resolve

pub spec fn are_recorded(layout: Layout, formulas: Map<Place, Resolved>) -> Bool {
  every place, resolved in formulas {
    home_of(layout, place) is some(home) and resolved.is_recorded(layout, home)
  }
}

// Where a formula is first written, and how many rows it's copied down from there.
pub spec data Home { sheet: Int, row: Int, copies: Int }

pub spec fn home_of(layout: Layout, place: Place) -> Home? {
  match place {
    :cell(name) => {
      placed = try layout.cells.get(name)
      Home { sheet: placed.sheet, row: placed.address.row, copies: 0 }
    }
    :column(table, _) => home_in(try layout.tables.get(table))
    else => none
  }
}

pub spec fn home_in(placed: PlacedTable) -> Home {
  row = placed.heading_row + 1
  Home { sheet: placed.sheet, row, copies: placed.last_row - row }
}

pub spec fn Resolved.is_recorded(self, layout: Layout, home: Home) -> Bool {
  every piece in @formula.pieces {
    if piece is :range(range) {
      any (place, reach) in @reads { is_read_of(layout, home, range, place, reach) }
    }
  }
}

pub spec fn is_read_of(
  layout: Layout,
  home: Home,
  range: Range,
  place: Place,
  reach: Reach,
) -> Bool {
  opaque
  (strip_of(layout, place) is some(strip)
      and is_inside(layout, home, range, strip)
      and keeps_to(home, range, reach))
    or (margin_of(layout, place) is some(margin) and is_inside(layout, home, range, margin))
}

// Some rows of one column.
pub spec data Strip { sheet: Int, column: Int, top: Int, bottom: Int }

// A column's strip has its heading, and not its last total.
pub spec fn strip_of(layout: Layout, place: Place) -> Strip? {
  match place {
    :cell(name) => {
      placed = try layout.cells.get(name)
      row = placed.address.row
      Strip { sheet: placed.sheet, column: placed.address.column, top: row, bottom: row }
    }
    :column(table, name) => {
      placed = try layout.tables.get(table)
      index = try placed.column_indexes.get(name)
      strip_in(placed, placed.margin_width() + index + 1)
    }
    else => none
  }
}

pub spec fn margin_of(layout: Layout, place: Place) -> Strip? {
  :column(table, _) = place else return none
  placed = try layout.tables.get(table)
  if placed.margin_width() > 0 { strip_in(placed, 1) } else { none }
}

pub spec fn strip_in(placed: PlacedTable, column: Int) -> Strip {
  Strip { sheet: placed.sheet, column, top: placed.heading_row, bottom: placed.last_row }
}

pub spec fn is_inside(layout: Layout, home: Home, range: Range, strip: Strip) -> Bool {
  is_on_sheet = match range.sheet {
    some(name) => layout.sheets.get(strip.sheet) is some(sheet) and sheet.name == name
    none => strip.sheet == home.sheet
  }

  is_on_sheet
    and stays_in(home, range.first, strip)
    and stays_in(home, range.last else range.first, strip)
}

pub spec fn stays_in(home: Home, reference: Reference, strip: Strip) -> Bool {
  reference.column == strip.column
    and strip.top <= reference.row
    and reference.corner(home.copies).row <= strip.bottom
}

// Copying moves a reference down no faster than its formula, so the first row settles this.
pub spec fn keeps_to(home: Home, range: Range, reach: Reach) -> Bool {
  lowest = max(range.first.row, (range.last else range.first).row)
  match reach {
    :rows_above => lowest < home.row
    :this_row_and_above => lowest <= home.row
    :any_row => true
  }
}

spec fn Scope.has_recorded(self, resolved: Resolved) -> Bool {
  home_of(@layout, @place) is some(home) and resolved.is_recorded(@layout, home)
}

spec fn Scope.is_read(self, piece: Piece, place: Place, reach: Reach) -> Bool {
  piece is :range(range)
    and home_of(@layout, @place) is some(home)
    and is_read_of(@layout, home, range, place, reach)
}
