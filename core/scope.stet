// Finds what a formula's names mean, and where their cells are.

import ./address { ColumnNumber }
import ./formula { Range, Reference }
import ./layout { Layout, PlacedCell, PlacedTable }
import ./refusal { Place, Reason, Refusal }
import ./syntax { ColumnName, Condition, MatchingCall, Span }

// Where a formula stands, which decides what its names mean.
pub type Scope {
  pub readonly layout: read Layout,
  pub readonly place: read Place,
  pub readonly sheet: Size,
  pub readonly table: read PlacedTable?,
}
  claim @layout.has_tables_by_name()
  claim home_of(@layout, @place) is some(home)
    and home.sheet == @sheet
    and if @table is some(table) {
      home == home_in(table, @place is :total(_, _)) and @layout.has_table(table)
    }

pub fn Scope.of_cell(layout: Layout, place: Place, placed: PlacedCell) -> Scope {
  proved require layout.has_tables_by_name()
  proved require place is :cell(name) and identical(layout.cells.get(name), some(placed))

  Scope { layout, place, sheet: placed.sheet, table: none }
}

pub fn Scope.in_table(layout: Layout, place: Place, table: PlacedTable) -> Scope {
  proved require layout.has_tables_by_name()
  proved require place is :column(name, _) | :total(name, _)
    and identical(layout.tables.get(name), some(table))

  Scope { layout, place, sheet: table.sheet, table }
}

pub fn Scope.is_total(self) -> Bool { @place is :total(_, _) }

pub fn Scope.refusal(self, take reason: Reason) -> Refusal { Refusal { place: @place, reason } }

// Whether a column of the formula's own table, or a cell, has this name.
pub fn Scope.can_see(self, name: Str) -> Bool {
  @layout.cells.has(name) or (@table is some(table) and table.column_indexes.has(name))
}

// What a name by itself stands for. A column, or its total, comes with its index.
pub type Meaning =
  | column(read PlacedTable, Size)
  | total(read PlacedTable, Size)
  | cell(read PlacedCell)

pub fn Scope.meaning_of(self, name: Str) -> Meaning {
  if @table is some(table) and table.column_indexes.get(name) is some(index) {
    // Choosing either one could silently give the wrong figures.
    if @layout.cells.has(name) { fail @refusal(:ambiguous_name(name)) }

    if not @is_total() { return :column(table, index) }
    if not table.table.columns[index].has_total() { fail @refusal(:no_total(name)) }
    return :total(table, index)
  }

  :cell(@layout.cells.get(name) else fail @refusal(:unknown_name(name)))
}

pub fn Scope.find_table(self, name: ColumnName) -> read PlacedTable {
  table_name = name.table else return @table else fail @refusal(:unknown_column(name.column))
  @layout.tables.get(table_name) else fail @refusal(:unknown_table(table_name))
}

pub fn Scope.find_column(self, table: PlacedTable, name: Str) -> Size {
  table.column_indexes.get(name) else fail @refusal(:unknown_column(name))
}

// Returns the table whose rows are matched.
pub fn Scope.table_of(self, call: MatchingCall) -> read PlacedTable {
  table = @find_table(call.column)
  if call.span is :rows_so_far
      and not (@table is some(own) and own.table.name == table.table.name) {
    fail @refusal(:bad_formula(call.offset, "a running form can only read its own table"))
  }

  table
}

pub fn Scope.check_condition(self, condition: Condition, table: PlacedTable) {
  if @find_table(condition.column).table.name != table.table.name {
    message = "a condition has to test a column of {table.table.name}"
    fail @refusal(:bad_formula(condition.offset, message))
  }
}

// Returns a column's cell in whichever row of its table the formula is copied to.
pub fn in_this_row(table: PlacedTable, index: Size) -> Range {
  column = table.column_number(index)
  Range { first: Reference { column, row: table.first_row(), anchor: :relative } }
}

pub fn Scope.cell_range(self, placed: PlacedCell) -> Range {
  first = Reference { column: placed.address.column, row: placed.address.row, anchor: :absolute }
  Range { sheet: @sheet_name(placed.sheet), first }
}

// With the heading, a range always has two cells or more. Excel takes just one for a single value
// and not an array, and SUMPRODUCT then fails on text or a blank.
pub fn Scope.range_from_heading(
  self,
  table: PlacedTable,
  column: ColumnNumber,
  span: Span,
) -> Range {
  range = @range(table, column, span)
  Range { ..range, first: Reference { ..range.first, row: table.heading_row } }
}

pub fn Scope.range(self, table: PlacedTable, column: ColumnNumber, span: Span) -> Range {
  sheet = @sheet_name(table.sheet)
  top = Reference { column, row: table.first_row(), anchor: :absolute }
  match span {
    :all_rows => Range { sheet, first: top, last: Reference { ..top, row: table.last_row } }

    // Only the top is anchored, so the range grows as the formula is copied down.
    :rows_so_far => Range {
      sheet,
      first: Reference { ..top, anchor: :row },
      last: Reference { ..top, anchor: :relative },
    }
  }
}

// A range only names its sheet if the formula is on another.
fn Scope.sheet_name(self, sheet: Size) -> Text? {
  if sheet == @sheet { none } else { @layout.sheets[sheet].name }
}

// Where a formula is first written, and how many rows it's copied down from there. A total's
// copies are in the subtotal and total rows among those, and a column's are in the data rows.
pub spec data Home { sheet: Int, row: Int, copies: Int, is_total: Bool }

pub spec fn home_of(layout: Layout, place: Place) -> Home? {
  match place {
    :cell(name) => {
      placed = try layout.cells.get(name)
      Home { sheet: placed.sheet, row: placed.address.row, copies: 0, is_total: false }
    }
    :column(table, _) => home_in(try layout.tables.get(table), false)
    :total(table, _) => home_in(try layout.tables.get(table), true)
    else => none
  }
}

pub spec fn home_in(placed: PlacedTable, is_total: Bool) -> Home {
  row = placed.heading_row + 1
  bottom = if is_total { placed.bottom() } else { placed.last_row }
  Home { sheet: placed.sheet, row, copies: bottom - row, is_total }
}
