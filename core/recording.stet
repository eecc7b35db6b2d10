// Records what a formula reads, for the check for circular references.

import ./layout { PlacedTable }
import ./refusal { Place }
import ./syntax { Span }

// Which cells of a column one cell of a formula may read. Between a named cell and anything else,
// there are no rows to compare, so that's always `any_row`.
pub type Reach = this_row | rows_above | this_row_and_above | any_row

pub table reach_of(span: Span) -> Reach {
  :all_rows    => :any_row
  :rows_so_far => :this_row_and_above
}

pub fn record_cell(edit reads: List<(Place, Reach)>, name: Str) {
  reads.push((:cell(name), :any_row))
}

pub fn record_column(
  edit reads: List<(Place, Reach)>,
  table: PlacedTable,
  index: Size,
  reach: Reach,
) {
  name = table.table.columns[index].name
  reads.push((:column(table.table.name, name), reach))

  // To a spreadsheet, a range reads the subtotals in it, even though they aren't counted. Those
  // that are formulas may read anything. None is in a data row's own row.
  if reach is not :this_row and table.has_formula_subtotals_in(index) {
    total = Place.total(table.table.name, name)
    reads.push((total, if reach is :any_row { reach } else { :rows_above }))
  }
}

// This is for a column's total in the formula's own row. A total that's an aggregate only reads its
// own column, so the two count as one.
pub fn record_total(edit reads: List<(Place, Reach)>, table: PlacedTable, index: Size) {
  column = table.table.columns[index]
  place: Place = if column.total_formula is none {
    :column(table.table.name, column.name)
  } else {
    :total(table.table.name, column.name)
  }

  reads.push((place, :this_row))
}
