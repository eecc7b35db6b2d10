// Generates tables of awkward values, and compares what a spreadsheet makes of each form with what
// README.md says that it gives, worked out here row by row.

import formulas { Cell, Column, Table, Value }
import time
import ./helpers { beside, figures, open }
import ./spreadsheet { Reading, aggregate, as_shown, not_available, reading_of }

// Many of these are alike to a spreadsheet's =, to EXACT or to SUMIFS.
const samples: List<Value> = [
  :blank,
  :text(""),
  :number(0.0),
  :number(-0.0),
  :text("0"),
  :bool(false),
  :text("FALSE"),
  :number(1.0),
  :bool(true),
  :number(7.0),
  :text("7"),
  :text("007"),
  :number(-2.5),
  :text("east"),
  :text("East"),
  :text("East "),
  :text("E*"),
  :text("Eas?"),
  :text("E~*"),
  :text(">0"),
  :text("<>"),
  :text(`"'`),
  :text("=A1"),
  :text("key"),
  :text("East Total"),
  :text("#N/A"),
  :number(46_392.0),
  :date(time.Date { year: 2027, month: 1, day: 5 }),
]

const operators: List<Text> = ["=", "<>", "<", "<=", ">", ">="]

type Sample = Int where 0 <= it < 28
type Operator = Int where 0 <= it < 6
type Field = key | other | amount

// The value is a field of the formula's own row.
data Condition { tested: Field, operator: Operator, value: Field }

data Design {
  records: List<[Sample; 3]>,
  levels: Levels,
  has_total: [Bool; 3],
  first: Condition,
  second: Condition?,
}

type Levels = Int where 0 <= it <= 2

fn holds(cell: Reading, operator: Str, value: Reading) -> Bool {
  is_equal = cell == value or [cell, value].all(side => side is :blank | :text(""))
  if operator == "=" { return is_equal }
  if operator == "<>" { return not is_equal }

  (:number(a), :number(b)) = (cell, value) else return false
  match operator {
    "<" => a < b
    "<=" => a <= b
    ">" => a > b
    else => a >= b
  }
}

fn read(sample: Sample) -> Reading { reading_of(Cell.of(samples[sample])) }

fn outcome(form: Str, found: [Reading]) -> Reading {
  match form {
    "lookup" => as_shown(found.first() else not_available)
    "lookup_last" => as_shown(found.last() else not_available)
    else => aggregate(form.trim_prefix("running_").trim_suffix("_if").upper_ascii(), found)
  }
}

fn Design.conditions(self) -> List<Condition> {
  if @second is some(second) { [@first, second] } else { [@first] }
}

fn Design.table(self, form: Str) -> Table {
  conditions =
    @conditions().map(each => "{each.tested.name} {operators[each.operator]} {each.value.name}")

  var columns = Field.all.map(field => Column {
    name: field.name,
    total: if @has_total[Int(field)] { :sum } else { none },
  })

  columns.push(Column { name: "x", formula: "{form}(amount, {conditions.join(", ")})" })
  keys: List<Text> = ["key", "other"]
  Table {
    name: "t",
    columns,
    rows: @records.map(record => record.map(sample => samples[sample])),
    group_by: keys[..@levels],
  }
}

test "each form takes just the data rows that meet every condition" (design: Design) {
  for form in [
    "sum_if", "average_if", "count_if", "counta_if", "lookup", "lookup_last", "running_sum_if",
    "running_average_if", "running_count_if", "running_counta_if",
  ] {
    sheet = open(design.table(form))
    rows = sheet.book.sheets[0].rows.filter_map(row => if row.kind is :data(index) {
      some(design.records[index].map(read))
    } else {
      none
    })

    var expected = List<Reading>()
    for at, own in rows {
      tested = if form.starts_with("running_") { rows[..=at] } else { rows[..] }
      found = tested.filter(
        row => design.conditions()
          .all(each => holds(row[Int(each.tested)], operators[each.operator], own[Int(each.value)]))
      )

      expected.push(outcome(form, found.map(row => row[Int(Field.amount)])))
    }

    expect figures(sheet, "t", "x") == expected
  }
}

test "every sample is compared rightly with every other" {
  operator = each(operators)

  // Each row has its own power of two, so a sum says just which rows matched.
  table = Table {
    name: "t",
    columns: [Column { name: "key" }, Column { name: "bit", total: :sum }],
    rows: List.filled_by(samples.size, at => [samples[at], :number(F64(1 << at))]),
    group_by: each([], ["key"]),
  }

  summary = beside("wanted", samples, "sum_if(t.bit, t.key {operator} wanted)")
  sheet = open(table, [:table(summary)])
  for wanted, sum in figures(sheet, "summary", "x") {
    var bits = 0
    for at in 0..samples.size {
      if holds(read(at), operator, read(wanted)) { bits += 1 << at }
    }

    expect sum == :number(F64(bits))
  }
}
