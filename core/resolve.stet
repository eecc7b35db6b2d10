// Turns the names in each formula into references.

part resolve_rules

import ./address { ColumnNumber }
import ./formula { Formula, Piece, Range, Reference, close }
import ./functions { Aggregate, Dialect, on_numbered_rows }
import ./layout { Layout, PlacedTable, extra_column }
import ./limits
import ./matching { ResolvedCondition, data_rows, on_matching_rows }
import ./previous { on_row_above }
import ./refusal { Place, Reason, Refusal }
import ./syntax { AggregateCall, ColumnName, MatchingCall, Span, Term }

// A column's formula, or its total's, is written for the table's first row, and copied from there.
pub type Resolved {
  pub readonly formula: Formula = Formula(),
  pub readonly reads: List<(Place, Reach)> = [],
}
  claim every piece in @formula.pieces { piece.is_harmless() }

// Which cells of a column one cell of a formula may read. Between a named cell and anything else,
// there are no rows to compare, so that's always `any_row`.
pub type Reach = this_row | rows_above | this_row_and_above | any_row

// Returns the formula of every named cell, column and total that has one.
pub fn resolve_all(layout: Layout, dialect: Dialect) -> Map<Place, Resolved> fails Refusal {
  proved require layout.has_tables_by_name()

  claim if succeeds { are_recorded(layout, result) }

  var all = Map<Place, Resolved>()
  for name, placed in layout.cells {
    :formula(source) = placed.cell.content else continue
    scope = Scope { layout, dialect, place: :cell(name), sheet: placed.sheet, table: none }
    all[scope.place] = scope.resolve(source)
  }

  for name, placed in layout.tables {
    for column in placed.table.columns {
      if column.formula is some(source) {
        scope = Scope.in_table(layout, dialect, :column(name, column.name), placed)
        all[scope.place] = scope.resolve(source)
      }

      if column.total_formula is some(source) {
        scope = Scope.in_table(layout, dialect, :total(name, column.name), placed)
        all[scope.place] = scope.resolve(source)
      }
    }
  }

  all
}

// Where a formula stands, which decides what its names mean.
type Scope {
  layout: read Layout,
  dialect: Dialect,
  place: Place,
  sheet: Size,
  table: read PlacedTable?,
}
  claim @layout.has_tables_by_name()
  claim home_of(@layout, @place) is some(home)
    and home.sheet == @sheet
    and if @table is some(table) {
      home == home_in(table, @place is :total(_, _))
        and identical(@layout.tables.get(table.table.name), some(table))
    }

fn Scope.in_table(
  layout: Layout,
  dialect: Dialect,
  take place: Place,
  table: PlacedTable,
) -> Scope {
  proved require layout.has_tables_by_name()
  proved require place is :column(name, _) | :total(name, _)
    and identical(layout.tables.get(name), some(table))

  Scope { layout, dialect, place, sheet: table.sheet, table }
}

fn Scope.is_total(self) -> Bool { @place is :total(_, _) }

fn Scope.refusal(self, take reason: Reason) -> Refusal { Refusal { place: @place, reason } }

fn Scope.resolve(self, source: Str) -> Resolved {
  claim if succeeds { @has_recorded(result) }

  terms = syntax.parse(source) catch error {
    fail @refusal(:bad_formula(error.offset, error.message))
  }

  var resolved = Resolved {}
  @add_terms(edit resolved, terms)
  limits.check_call_depth(resolved.formula.call_depth(), @place)
  resolved
}

fn Scope.add_terms(self, edit out: Resolved, terms: [Term]) {
  proved require @has_recorded(out)

  claim if succeeds {
    @has_recorded(out) and (old out).reads.is_prefix_of(out.reads)
  }

  for term in terms {
    if @is_total() and term.needs_data_row() { fail @refusal(:needs_data_row) }

    match term {
      :verbatim(piece) => {
        // The parser only lets listed functions through.
        proof if piece is :call(_) { functions.listed_functions_are_harmless(piece) }
        out.formula.push(piece)
      }
      :name(name) => @add_name(edit out, name)
      :truth(word, is_true) => {
        // Choosing either one could silently give the wrong figures.
        if @can_see(word) { fail @refusal(:ambiguous_truth(word)) }
        out.formula.push(:truth(is_true))
      }
      :aggregate(call) => @add_aggregate_call(edit out, call)
      :previous(column, start) => @add_previous(edit out, column, start)
      :matching(call) => @add_matching_call(edit out, call)
    }
  }
}

// Whether a column of the formula's own table, or a cell, has this name.
fn Scope.can_see(self, name: Str) -> Bool {
  @layout.cells.has(name) or (@table is some(table) and table.column_indexes.has(name))
}

fn Scope.add_name(self, edit out: Resolved, name: Str) {
  proved require @has_recorded(out)

  claim if succeeds {
    @has_recorded(out) and (old out).reads.is_prefix_of(out.reads)
  }

  // Every copy of the formula leads to the cell that has this name. In a total, that's the column's
  // total in the same row.
  claim if succeeds {
    out.added_to(old out) is [:range(range)] and @leads_to(range, name)
  }

  if @table is some(table) and table.column_indexes.has(name) {
    // Choosing either one could silently give the wrong figures.
    if @layout.cells.has(name) { fail @refusal(:ambiguous_name(name)) }

    index = if @is_total() {
      @use_total(edit out, table, name)
    } else {
      @use_column(edit out, table, name, :this_row)
    }

    column = table.column_number(index)
    first = Reference { column, row: table.first_row(), anchor: :relative }
    prove out.reads.last() is some((place, reach))
      and @is_read(:range(Range { first }), place, reach)
    out.formula.push(:range(Range { first }))
    return
  }

  placed = @layout.cells.get(name) else fail @refusal(:unknown_name(name))
  out.reads.push((:cell(name), :any_row))
  first = Reference { column: placed.address.column, row: placed.address.row, anchor: :absolute }
  cell = Piece.range(Range { sheet: @sheet_name(placed.sheet), first })
  out.formula.push(cell)
}

fn Scope.add_previous(self, edit out: Resolved, name: Str, start: [Term]) {
  proved require @has_recorded(out) and not @is_total()

  claim if succeeds {
    @has_recorded(out) and (old out).reads.is_prefix_of(out.reads)
  }

  table = @table else fail @refusal(:unknown_column(name))
  column = table.column_number(@use_column(edit out, table, name, :rows_above))
  (before, after) = on_row_above(table, column)
  out.formula.add(before)
  @add_terms(edit out, start)
  out.formula.add(after)
}

table reach_of(span: Span) -> Reach {
  :all_rows    => :any_row
  :rows_so_far => :this_row_and_above
}

fn Scope.add_aggregate_call(self, edit out: Resolved, call: AggregateCall) {
  proved require @has_recorded(out) and not (call.span is :rows_so_far and @is_total())

  claim if succeeds {
    @has_recorded(out) and (old out).reads.is_prefix_of(out.reads)
  }

  // It reads just the rows that were asked for. If they may have subtotals among them, it reads the
  // same rows of the extra column too.
  claim if succeeds { @takes_in(out.added_to(old out), call.column, call.span) }

  AggregateCall { aggregate, span, column: name } = call
  table = @find_table(name)
  index = @use_column(edit out, table, name.column, reach_of(span))
  values = Piece.range(@range(table, table.column_number(index), span))
  prove @is_read(values, :column(table.table.name, name.column), reach_of(span))
  pieces: List<Piece> = if table.has_subtotals_in(index) {
    numbers = Piece.range(@range(table, extra_column, span))
    prove @is_read(numbers, :column(table.table.name, name.column), reach_of(span))
    on_numbered_rows(aggregate, @dialect, values, numbers)
  } else {
    [:call(aggregate.function), values, close]
  }

  spec added = pieces
  out.formula.add(pieces)

  // Naming what was added keeps the proof short.
  prove out.added_to(old out) == added
}

fn Scope.add_matching_call(self, edit out: Resolved, call: MatchingCall) {
  proved require @has_recorded(out) and not (call.span is :rows_so_far and @is_total())

  claim if succeeds {
    @has_recorded(out) and (old out).reads.is_prefix_of(out.reads)
  }

  span = call.span
  table = @find_table(call.column)
  if span is :rows_so_far and not (@table is some(own) and own.table.name == table.table.name) {
    fail @refusal(:bad_formula(call.offset, "a running form can only read its own table"))
  }

  values = @use_from_heading(edit out, table, call.column.column, span)

  var conditions = List<ResolvedCondition>(), length_of_values = 0
  for condition in call.conditions {
    invariant @has_recorded(out) and (old out).reads.is_prefix_of(out.reads)
    invariant out.reads.has((:column(table.table.name, call.column.column), reach_of(span)))
    invariant every each in conditions {
      @may_add(out, each.cells) and every piece in each.value { @may_add(out, piece) }
    }

    if @find_table(condition.column).table.name != table.table.name {
      message = "a condition has to test a column of {table.table.name}"
      fail @refusal(:bad_formula(condition.offset, message))
    }

    cells = Piece.range(@use_from_heading(edit out, table, condition.column.column, span))
    var value = Resolved {}
    @add_terms(edit value, condition.value)
    length_of_values += value.formula.length()
    limits.check_length(length_of_values, @place)

    out.reads.extend(value.reads)
    conditions.push(ResolvedCondition {
      cells,
      comparison: condition.comparison,
      value: value.formula.pieces,
    })
  }

  is_data = data_rows(table, values)
  out.formula.add(on_matching_rows(call.form, :range(values), is_data, conditions))
  limits.check_length(out.formula.length(), @place)
}

// Returns a column's range, and records that the formula reads it.
fn Scope.use_from_heading(
  self,
  edit out: Resolved,
  table: PlacedTable,
  name: Str,
  span: Span,
) -> Range {
  index = @use_column(edit out, table, name, reach_of(span))
  @range_from_heading(table, table.column_number(index), span)
}

// With the heading, a range always has two cells or more. Excel takes just one for a single value
// and not an array, and SUMPRODUCT then fails on text or a blank.
fn Scope.range_from_heading(self, table: PlacedTable, column: ColumnNumber, span: Span) -> Range {
  range = @range(table, column, span)
  Range { ..range, first: Reference { ..range.first, row: table.heading_row } }
}

fn Scope.range(self, table: PlacedTable, column: ColumnNumber, span: Span) -> Range {
  sheet = @sheet_name(table.sheet)
  top = Reference { column, row: table.first_row(), anchor: :absolute }
  match span {
    :all_rows => Range { sheet, first: top, last: Reference { ..top, row: table.last_row } }

    // Only the top is anchored, so the range grows as the formula is copied down.
    :rows_so_far => Range {
      sheet,
      first: Reference { ..top, anchor: :row },
      last: Reference { ..top, anchor: :relative },
    }
  }
}

fn Scope.find_table(self, name: ColumnName) -> read PlacedTable {
  table_name = name.table else return @table else fail @refusal(:unknown_column(name.column))
  @layout.tables.get(table_name) else fail @refusal(:unknown_table(table_name))
}

// Returns a column's index, and records that the formula reads it.
fn Scope.use_column(self, edit out: Resolved, table: PlacedTable, name: Str, reach: Reach) -> Size {
  index = table.column_indexes.get(name) else fail @refusal(:unknown_column(name))
  out.reads.push((:column(table.table.name, name), reach))

  // To a spreadsheet, a range reads the subtotals in it, even though they aren't counted. Those
  // that are formulas may read anything. None is in a data row's own row.
  if reach is not :this_row and table.has_formula_subtotals_in(index) {
    out.reads.push(
      (:total(table.table.name, name), if reach is :any_row { reach } else { :rows_above })
    )
  }

  index
}

// Returns a column's index, and records that the formula reads its total in the same row. A total
// that's an aggregate only reads its own column, so the two count as one.
fn Scope.use_total(self, edit out: Resolved, table: PlacedTable, name: Str) -> Size {
  index = table.column_indexes[name]
  column = table.table.columns[index]
  if not column.has_total() { fail @refusal(:no_total(name)) }

  place: Place = if column.total_formula is none {
    :column(table.table.name, name)
  } else {
    :total(table.table.name, name)
  }

  out.reads.push((place, :this_row))
  index
}

// A range only names its sheet if the formula is on another.
fn Scope.sheet_name(self, sheet: Size) -> Text? {
  if sheet == @sheet { none } else { @layout.sheets[sheet].name }
}
