// What the developer describes. Nothing here has an address yet.

import ./cell { Value }
import ./functions { Aggregate }
import ./key { Key }

// A sheet's blocks are placed one below another, with an empty row between them.
pub data Sheet { name: Text, blocks: List<Block> }

pub type Block = note(Text) | cells(List<NamedCell>) | table(Table)

// A single cell, with its label to its left. The label is its name unless another is given.
pub data NamedCell { name: Text, content: Content, label: Text? = none }

pub type Content = value(Value) | formula(Text)

pub fn NamedCell.input(name: Str, take value: Value, take label: Text? = none) -> NamedCell {
  NamedCell { name, content: :value(value), label }
}

pub fn NamedCell.computed(name: Str, formula: Str, take label: Text? = none) -> NamedCell {
  NamedCell { name, content: :formula(formula), label }
}

pub data Table {
  name: Text,
  columns: List<Column>,

  // Each row has a value for each column that has no formula, in the order of the columns.
  rows: List<List<Value>>,

  // Rows with the same values in these columns are gathered, and each group gets a subtotal row.
  // The outermost comes first.
  group_by: List<Text> = [],

  total_label: Text = "Total",
}

pub data Column {
  name: Text,
  formula: Text? = none,
  total: Aggregate? = none,  // What the table's total rows show for this column.
  heading: Text? = none,     // The default is the column's name.

  // What the total rows show, in place of a `total`. In it, a column's name stands for that
  // column's total in the same row.
  total_formula: Text? = none,
}

pub fn Column.has_total(self) -> Bool { @total is not none or @total_formula is not none }

// Returns, for each column, where its value is in a row, or none if it has a formula.
pub fn value_indexes(columns: [Column]) -> List<Size?> {
  claim result.size == columns.size and every index, column in columns {
    match result[index] {
      some(at) => column.formula is none and at == value_index(columns, index)
      none => column.formula is not none
    }
  }

  var indexes = List<Size?>(), next = 0
  for column in columns {
    if column.formula is none {
      indexes.push(next)
      next += 1
    } else {
      indexes.push(none)
    }
  }

  indexes
}

pub spec fn value_index(columns: [Column], index: Int) -> Int {
  columns[..max(0, min(index, columns.size))].count(column => column.formula is none)
}

// The value that a row was given for a column that has no formula.
pub spec fn Table.value_at(self, row: Int, column: Int) -> Value? {
  values = try @rows.get(row)
  values.get(value_index(@columns, column))
}

// The groups that a row is in, from the outermost inward.
pub spec fn Table.keys_of(self, row: Int) -> [Key] { @group_by.map(name => @key_of(row, name)) }

pub spec fn Table.key_of(self, row: Int, name: Str) -> Key {
  column = @columns.find_where(each => each.name == name) else return :blank
  Key.of(@value_at(row, column) else :blank)
}

pub spec fn Table.paths(self) -> [List<Key>] { range_list(0, @rows.size).map(row => @keys_of(row)) }
