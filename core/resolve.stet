// Turns the names in each formula into references.

import ./address { ColumnNumber, RowNumber }
import ./formula { Anchor, Formula, Reference }
import ./functions { Aggregate }
import ./layout { Layout, PlacedCell, PlacedTable }
import ./quoting { quote_sheet_name }
import ./refusal { Place, Reason, Refusal }
import ./syntax { ColumnName, Term }

// A column's formula is the one for its first row.
pub data Resolved { formula: Formula = Formula {}, reads: List<Place> = [] }

// Returns the formula of every named cell and column that has one.
pub fn resolve_all(layout: Layout) -> Map<Place, Resolved> fails Refusal {
  var all = Map<Place, Resolved>()
  for name, placed in layout.cells {
    :formula(source) = placed.cell.content else continue
    scope = Scope { layout, place: :cell(name), sheet: placed.sheet, table: none }
    all[scope.place] = scope.resolve(source)
  }

  for name, placed in layout.tables {
    for column in placed.table.columns {
      source = column.formula else continue
      scope = Scope {
        layout,
        place: :column(name, column.name),
        sheet: placed.sheet,
        table: placed,
      }

      all[scope.place] = scope.resolve(source)
    }
  }

  all
}

// Where a formula stands, which decides what its names mean.
type Scope { layout: read Layout, place: Place, sheet: Size, table: read PlacedTable? }

fn Scope.refusal(self, take reason: Reason) -> Refusal { Refusal { place: @place, reason } }

fn Scope.resolve(self, source: Str) -> Resolved {
  terms = syntax.parse(source) catch error {
    fail @refusal(:bad_formula(error.offset, error.message))
  }

  var resolved = Resolved {}
  @add_terms(edit resolved, terms)
  resolved
}

fn Scope.add_terms(self, edit out: Resolved, terms: [Term]) {
  for term in terms {
    match term {
      :verbatim(text) => out.formula.add(text)
      :name(name) => @add_name(edit out, name)
      :aggregate(aggregate, name) => @add_whole_column(edit out, aggregate, name)
      :running(aggregate, column) => @add_running(edit out, aggregate, column)
    }
  }
}

fn Scope.add_name(self, edit out: Resolved, name: Str) {
  if @table is some(table) and table.column_indexes.has(name) {
    // Choosing either one could silently give the wrong figures.
    if @layout.cells.has(name) { fail @refusal(:ambiguous_name(name)) }

    column = @use_column(edit out, table, name)
    out.formula.add_reference(Reference { column, row: table.first_row(), anchor: :relative })
    return
  }

  placed = @layout.cells.get(name) else fail @refusal(:unknown_name(name))
  out.reads.push(:cell(name))
  @add_sheet(edit out, placed.sheet)
  out.formula.add_reference(Reference {
    column: placed.address.column,
    row: placed.address.row,
    anchor: :absolute,
  })
}

fn Scope.add_whole_column(self, edit out: Resolved, aggregate: Aggregate, name: ColumnName) {
  table = @find_table(name)
  column = @use_column(edit out, table, name.column)
  rows = Rows { last: table.last_row, first_anchor: :absolute, last_anchor: :absolute }
  @add_aggregate(edit out, aggregate, table, column, rows)
}

// The range's top is anchored and its bottom isn't, so it grows as the formula is copied down.
fn Scope.add_running(self, edit out: Resolved, aggregate: Aggregate, name: Str) {
  table = @table else fail @refusal(:unknown_column(name))
  column = @use_column(edit out, table, name)
  rows = Rows { last: table.first_row(), first_anchor: :row, last_anchor: :relative }
  @add_aggregate(edit out, aggregate, table, column, rows)
}

fn Scope.find_table(self, name: ColumnName) -> read PlacedTable {
  table_name = name.table else return @table else fail @refusal(:unknown_column(name.column))
  @layout.tables.get(table_name) else fail @refusal(:unknown_table(table_name))
}

// Finds a column, and records that the formula reads it.
fn Scope.use_column(self, edit out: Resolved, table: PlacedTable, name: Str) -> ColumnNumber {
  index = table.column_indexes.get(name) else fail @refusal(:unknown_column(name))
  out.reads.push(:column(table.table.name, name))
  table.column_number(index)
}

// Some rows of a table, starting with its first.
data Rows { last: RowNumber, first_anchor: Anchor, last_anchor: Anchor }

fn Scope.add_aggregate(
  self,
  edit out: Resolved,
  aggregate: Aggregate,
  table: PlacedTable,
  column: ColumnNumber,
  rows: Rows,
) {
  out.formula.add("{aggregate.name.upper_ascii()}(")
  @add_sheet(edit out, table.sheet)
  out.formula.add_range(
    Reference { column, row: table.first_row(), anchor: rows.first_anchor },
    Reference { column, row: rows.last, anchor: rows.last_anchor },
  )
  out.formula.add(")")
}

// Names the sheet that the next reference is to, unless the formula is on that sheet too.
fn Scope.add_sheet(self, edit out: Resolved, sheet: Size) {
  if sheet != @sheet {
    out.formula.add("{quote_sheet_name(@layout.sheets[sheet].name)}!")
  }
}
