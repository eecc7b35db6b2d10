// Turns the names in each formula into references.

import ./formula { Formula, Reference }
import ./layout { Layout, PlacedCell, PlacedTable }
import ./quoting { quote_sheet_name }
import ./refusal { Place, Reason, Refusal }
import ./syntax { Term }

// A column's formula is the one for its first row.
pub data Resolved { formula: Formula = Formula {}, reads: List<Place> = [] }

// Returns the formula of every named cell and column that has one.
pub fn resolve_all(layout: Layout) -> Map<Place, Resolved> fails Refusal {
  var all = Map<Place, Resolved>()
  for name, placed in layout.cells {
    :formula(source) = placed.cell.content else continue
    scope = Scope { layout, place: :cell(name), sheet: placed.sheet, table: none }
    all[scope.place] = scope.resolve(source)
  }

  for name, placed in layout.tables {
    for column in placed.table.columns {
      source = column.formula else continue
      scope = Scope {
        layout,
        place: :column(name, column.name),
        sheet: placed.sheet,
        table: placed,
      }

      all[scope.place] = scope.resolve(source)
    }
  }

  all
}

// Where a formula stands, which decides what its names mean.
type Scope { layout: read Layout, place: Place, sheet: Size, table: read PlacedTable? }

fn Scope.refusal(self, take reason: Reason) -> Refusal { Refusal { place: @place, reason } }

fn Scope.resolve(self, source: Str) -> Resolved {
  terms = syntax.parse(source) catch error {
    fail @refusal(:bad_formula(error.offset, error.message))
  }

  var resolved = Resolved {}
  @add_terms(edit resolved, terms)
  resolved
}

fn Scope.add_terms(self, edit out: Resolved, terms: [Term]) {
  for term in terms {
    match term {
      :verbatim(text) => out.formula.add(text)
      :name(name) => @add_name(edit out, name)
    }
  }
}

fn Scope.add_name(self, edit out: Resolved, name: Str) {
  if @table is some(table) and table.column_indexes.get(name) is some(index) {
    // Choosing either one could silently give the wrong figures.
    if @layout.cells.has(name) { fail @refusal(:ambiguous_name(name)) }

    out.reads.push(:column(table.table.name, name))
    column = table.column_number(index)
    out.formula.add_reference(Reference { column, row: table.first_row(), anchor: :relative })
    return
  }

  placed = @layout.cells.get(name) else fail @refusal(:unknown_name(name))
  out.reads.push(:cell(name))
  @add_sheet(edit out, placed.sheet)
  out.formula.add_reference(Reference {
    column: placed.address.column,
    row: placed.address.row,
    anchor: :absolute,
  })
}

// Names the sheet that the next reference is to, unless the formula is on that sheet too.
fn Scope.add_sheet(self, edit out: Resolved, sheet: Size) {
  if sheet != @sheet {
    out.formula.add("{quote_sheet_name(@layout.sheets[sheet].name)}!")
  }
}
