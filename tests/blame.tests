// A refusal names the part of a table that has to be mended.

import formulas { Column, NamedCell, Place, Refusal, Sheet, Table, Value }
import time
import ./helpers { build_blocks, verdict }

const too_long = Refusal { place: :column("t", "x"), reason: :formula_too_long }

expect "{too_long}" == "column t.x: a formula has at most 8,192 characters"

test "a column's formula that's too long is refused at that column" {
  names = List.filled_by(600, at => "c{at}")
  columns: List<Column> = [Column { name: "a" }, Column { name: "x", formula: names.join("+") }]
  expect formulas.build([
    Sheet { name: "Inputs", blocks: [:cells(names.map(name => NamedCell.input(name, :blank)))] },
    Sheet { name: "Main", blocks: [:table(Table { name: "t", columns, rows: [[:blank]] })] },
  ]) fails too_long
}

test "a bad value is refused at its row, and not at a formula that reads it" {
  columns: List<Column> = [Column { name: "a" }, Column { name: "x", formula: "a" }]
  var table = Table { name: "t", columns, rows: List.filled(8, [Value.blank]) }
  table.rows[2][0] = :text("a".repeat(32_768))
  expect build_blocks([:table(table)]) fails Refusal { place: :row("t", 2), reason: :text_too_long }
}

// Which of several faults is reported.

fn long_formula() -> Text { "-".repeat(8_192) + "1" }

test "of several faults in data rows, the top row's leftmost is reported" {
  (a, x) = (Column { name: "a" }, Column { name: "x", formula: long_formula() })
  table = Table { name: "t", columns: [a, x], rows: [[:number(F64.nan())]] }
  expect build_blocks([:table(table)]) fails Refusal { place: :row("t", 0), reason: :bad_number }
  expect build_blocks([:table(Table { ..table, columns: [x, a] })]) fails too_long

  rows: List<List<Value>> = [[:number(1.0)], [:number(F64.nan())]]
  expect build_blocks([:table(Table { ..table, rows })]) fails too_long
}

test "of two bad rows, the one that would be shown first is reported" {
  table = Table {
    name: "t",
    columns: [Column { name: "region" }, Column { name: "a" }],
    rows: [
      [:text("E"), :number(1.0)],
      [:text("W"), :number(F64.nan())],
      [:text("E"), :date(time.Date { year: 1899, month: 12, day: 31 })],
    ],
  }

  expect build_blocks([:table(table)]) fails Refusal { place: :row("t", 1), reason: :bad_number }

  grouped = Table { ..table, group_by: ["region"] }
  expect build_blocks([:table(grouped)]) fails Refusal { place: :row("t", 2), reason: :bad_date }
}

test "a subtotal's label is blamed on its table, but a total's formula is reported first" {
  (total_formula, wording) = each(
    ("1", "table t: a cell holds at most 32,767 characters"),
    (long_formula(), "the total of column t.a: a formula has at most 8,192 characters"),
  )

  table = Table {
    name: "t",
    columns: [Column { name: "region" }, Column { name: "a", total_formula }],
    rows: [[:text("a".repeat(32_767)), :number(1.0)]],
    group_by: ["region"],
  }

  expect verdict([:table(table)]) == wording
}

// Planting one fault in a sound table.

// Each comes with where it's put.
type Fault = formula(BadFormula, Index) | total_formula(BadFormula, Index) | value(BadValue, Index)

type BadFormula = unfinished | unknown_name | long | long_from_row_10 | long_condition
type BadValue = number | date | text
type Index = Int where 0 <= it < 9

fn BadFormula.source(self) -> Text {
  match self {
    :unfinished => "a +"
    :unknown_name => "nothing"
    :long => "-".repeat(8_192) + "a"
    :long_from_row_10 => "-".repeat(8_192 - "=K9".size) + "a"
    :long_condition => "sum_if(a, a = {"-".repeat(4_096)}1)"
  }
}

fn BadValue.value(self) -> Value {
  match self {
    :number => :number(F64.nan())
    :date => :date(time.Date { year: 1899, month: 12, day: 31 })
    :text => :text("a".repeat(32_768))
  }
}

// Returns a table with nine rows, and nine columns before the column a. Grouping reorders the rows.
fn sound_table(has_formula: [Bool; 9], is_grouped: Bool) -> Table {
  var columns = List.filled_by(9, at => Column {
    name: "c{at}",
    formula: if has_formula[at] { "a" } else { none },
  })

  columns.push(Column { name: "a", total: :sum })
  width = columns.count(column => column.formula is none)
  rows = List.filled_by(9, at => List.filled(width, Value.number(F64(at % 2))))
  Table { name: "t", columns, rows, group_by: if is_grouped { ["a"] } else { [] } }
}

test "a fault is refused just where it was put" (
  has_formula: [Bool; 9],
  is_grouped: Bool,
  fault: Fault,
) {
  var table = sound_table(has_formula, is_grouped)
  expect build_blocks([:table(table)]) succeeds

  place: Place = match fault {
    :formula(bad, at) => {
      if not has_formula[at] {
        for edit row in table.rows { _ = row.pop() }
      }

      table.columns[at].formula = bad.source()
      :column("t", "c{at}")
    }
    :total_formula(bad, at) => {
      table.columns[at].total_formula = bad.source()
      :total("t", "c{at}")
    }
    :value(bad, at) => {
      table.rows[at][each(0..table.rows[at].size)] = bad.value()
      :row("t", at)
    }
  }

  expect build_blocks([:table(table)]) fails Refusal { place: blamed, .. } and blamed == place
}
