// Turns the names in each formula into references. scope.stet says what a name means, and
// recording.stet records it. functions.stet, previous.stet and matching.stet spell out the calls.

part resolve_rules

import ./formula { Formula, Piece, Range, close }
import ./functions { Dialect, on_numbered_rows }
import ./layout { Layout, PlacedTable, extra_column }
import ./limits
import ./matching { ResolvedCondition, data_rows, on_matching_rows }
import ./previous { on_row_above }
import ./recording { Reach, reach_of, record_cell, record_column, record_total }
import ./refusal { Place, Refusal }
import ./scope { Scope, in_this_row }
import ./syntax { AggregateCall, MatchingCall, Span, Term }

// A column's formula, or its total's, is written for the table's first row, and copied from there.
pub type Resolved {
  pub readonly formula: Formula = Formula(),
  pub readonly reads: List<(Place, Reach)> = [],
}
  claim every piece in @formula.pieces { piece.is_harmless() }

// Returns the formula of every named cell, column and total that has one.
pub fn resolve_all(layout: Layout, dialect: Dialect) -> Map<Place, Resolved> fails Refusal {
  proved require layout.has_tables_by_name()

  claim if succeeds { are_recorded(layout, result) }

  var all = Map<Place, Resolved>()
  for name, placed in layout.cells {
    :formula(source) = placed.cell.content else continue
    place = Place.cell(name)
    all[place] = resolve(Scope.of_cell(layout, place, placed), dialect, source)
  }

  for name, placed in layout.tables {
    for column in placed.table.columns {
      if column.formula is some(source) {
        place = Place.column(name, column.name)
        all[place] = resolve(Scope.in_table(layout, place, placed), dialect, source)
      }

      if column.total_formula is some(source) {
        place = Place.total(name, column.name)
        all[place] = resolve(Scope.in_table(layout, place, placed), dialect, source)
      }
    }
  }

  all
}

fn resolve(scope: Scope, dialect: Dialect, source: Str) -> Resolved {
  claim if succeeds { has_recorded(scope, result) }

  terms = syntax.parse(source) catch error {
    fail scope.refusal(:bad_formula(error.offset, error.message))
  }

  var resolver = Resolver { scope, dialect }
  resolver.add_terms(terms)
  limits.check_call_depth(resolver.out.formula.call_depth(), scope.place)
  resolver.out
}

// A formula that's partway through being resolved.
type Resolver { scope: read Scope, dialect: Dialect, out: Resolved = Resolved {} }
  // It only reads what it's recorded to, and no record is ever dropped.
  claim has_recorded(@scope, @out)
  claim every method {
    identical(@scope, old @scope) and (old @out).reads.is_prefix_of(@out.reads)
  }

fn Resolver.add_terms(edit self, terms: [Term]) {
  for term in terms {
    if @scope.is_total() and term.needs_data_row() { fail @scope.refusal(:needs_data_row) }

    match term {
      :verbatim(piece) => {
        // The parser only lets listed functions through.
        proof if piece is :call(_) { functions.listed_functions_are_harmless(piece) }
        @out.formula.push(piece)
      }
      :name(name) => @add_name(name)
      :truth(word, is_true) => {
        // Choosing either one could silently give the wrong figures.
        if @scope.can_see(word) { fail @scope.refusal(:ambiguous_truth(word)) }
        @out.formula.push(:truth(is_true))
      }
      :aggregate(call) => @add_aggregate_call(call)
      :previous(column, start) => @add_previous(column, start)
      :matching(call) => @add_matching_call(call)
    }
  }
}

fn Resolver.add_name(edit self, name: Str) {
  // Every copy of the formula leads to the cell that has this name. In a total, that's the column's
  // total in the same row.
  claim if succeeds {
    @out.added_to(old @out) is [:range(range)] and leads_to(@scope, range, name)
  }

  cell = match @scope.meaning_of(name) {
    :column(table, index) => {
      record_column(edit @out.reads, table, index, :this_row)
      in_this_row(table, index)
    }
    :total(table, index) => {
      record_total(edit @out.reads, table, index)
      in_this_row(table, index)
    }
    :cell(placed) => {
      record_cell(edit @out.reads, name)
      @scope.cell_range(placed)
    }
  }

  @out.formula.push(:range(cell))
}

fn Resolver.add_previous(edit self, name: Str, start: [Term]) {
  proved require not @scope.is_total()

  table = @scope.table else fail @scope.refusal(:unknown_column(name))
  (before, after) = on_row_above(table, table.column_number(@use_column(table, name, :rows_above)))
  prove every piece in before + after {
    piece.is_harmless()
      and (piece is not :range(_)
        or is_read(@scope, piece, :column(table.table.name, name), :rows_above))
  }

  @out.formula.add(before)
  @add_terms(start)
  @out.formula.add(after)
}

fn Resolver.add_aggregate_call(edit self, call: AggregateCall) {
  proved require not (call.span is :rows_so_far and @scope.is_total())

  // It reads just the rows that were asked for. If they may have subtotals among them, it reads the
  // same rows of the extra column too.
  claim if succeeds {
    takes_in(@scope, @out.added_to(old @out), call.column, call.span)
  }

  AggregateCall { aggregate, span, column: name } = call
  table = @scope.find_table(name)
  index = @use_column(table, name.column, reach_of(span))
  values = Piece.range(@scope.range(table, table.column_number(index), span))
  prove is_read(@scope, values, :column(table.table.name, name.column), reach_of(span))
  pieces: List<Piece> = if table.has_subtotals_in(index) {
    numbers = Piece.range(@scope.range(table, extra_column, span))
    prove is_read(@scope, numbers, :column(table.table.name, name.column), reach_of(span))
    on_numbered_rows(aggregate, @dialect, values, numbers)
  } else {
    [:call(aggregate.function), values, close]
  }

  // Naming what was added keeps the proof short.
  spec added = pieces
  @out.formula.add(pieces)
  prove @out.added_to(old @out) == added
}

fn Resolver.add_matching_call(edit self, call: MatchingCall) {
  proved require not (call.span is :rows_so_far and @scope.is_total())

  table = @scope.table_of(call)
  values = @use_from_heading(table, call.column.column, call.span)

  var conditions = List<ResolvedCondition>(), length_of_values = 0
  for condition in call.conditions {
    invariant (old @out).reads.is_prefix_of(@out.reads)
    invariant @out.reads.has((:column(table.table.name, call.column.column), reach_of(call.span)))
    invariant every each in conditions {
      may_add(@scope, @out, each.cells)
        and every piece in each.value { may_add(@scope, @out, piece) }
    }

    @scope.check_condition(condition, table)
    cells = Piece.range(@use_from_heading(table, condition.column.column, call.span))
    value = @resolve_apart(condition.value)
    length_of_values += value.length()
    limits.check_length(length_of_values, @scope.place)
    comparison = condition.comparison
    conditions.push(ResolvedCondition { cells, comparison, value: value.pieces })
  }

  is_data = data_rows(table, values)
  @out.formula.add(on_matching_rows(call.form, :range(values), is_data, conditions))
  limits.check_length(@out.formula.length(), @scope.place)
}

// Returns some terms as a formula of their own, and records that this one reads what they do.
fn Resolver.resolve_apart(edit self, terms: [Term]) -> Formula {
  claim if succeeds {
    every piece in result.pieces { may_add(@scope, @out, piece) }
  }

  var inner = Resolver { scope: @scope, dialect: @dialect }
  inner.add_terms(terms)
  @out.reads.extend(inner.out.reads)
  inner.out.formula
}

// Returns a column's range, and records that the formula reads it.
fn Resolver.use_from_heading(edit self, table: PlacedTable, name: Str, span: Span) -> Range {
  proved require @scope.layout.has_table(table)

  index = @use_column(table, name, reach_of(span))
  @scope.range_from_heading(table, table.column_number(index), span)
}

// Returns a column's index, and records that the formula reads it.
fn Resolver.use_column(edit self, table: PlacedTable, name: Str, reach: Reach) -> Size {
  proved require @scope.layout.has_table(table)

  index = @scope.find_column(table, name)
  record_column(edit @out.reads, table, index, reach)
  index
}
