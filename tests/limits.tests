import formulas { Aggregate, Block, Column, NamedCell, Refusal, Table, Value, quote_string }
import time
import ./helpers { build_blocks, verdict }

fn holding(value: Value) -> Block {
  :table(Table { name: "t", columns: [Column { name: "a" }], rows: [[:blank], [value]] })
}

fn computing(formula: Str) -> Block { :cells([NamedCell.computed("x", formula)]) }

test "a number that a spreadsheet can't hold is refused" {
  number = each(F64.nan(), F64.infinity(), -F64.infinity(), 1e308, -1e308)
  expect build_blocks([holding(:number(number))]) fails Refusal {
    place: :row("t", 1),
    reason: :bad_number,
  }

  expect build_blocks([:cells([NamedCell.input("x", :number(number))])]) fails Refusal {
    place: :cell("x"),
    reason: :bad_number,
  }
}

expect build_blocks([holding(:number(9.99999999999999e307))]) succeeds
expect build_blocks([holding(:number(-9.99999999999999e307))]) succeeds

test "dates start in 1900" {
  _ = build_blocks([holding(:date(time.Date { year: 1900, month: 1, day: 1 }))])
  _ = build_blocks([holding(:date(time.Date { year: 9999, month: 12, day: 31 }))])
  expect build_blocks([
    holding(:date(time.Date { year: 1899, month: 12, day: 31 })),
  ]) fails Refusal { reason: :bad_date, .. }
}

test "text is refused rather than cut short, wherever it is" {
  longest = "é".repeat(32_767)
  _ = build_blocks([:note(longest), holding(:text(longest))])

  plain = Table { name: "t", columns: [Column { name: "a" }], rows: [[:text(longest)]] }
  block: Block = each(
    :note(longest + "e"),
    :cells([NamedCell.input("x", :blank, label: longest + "e")]),
    holding(:text(longest + "e")),
    :table(Table { ..plain, columns: [Column { name: longest + "e" }] }),
    :table(Table { ..plain, group_by: ["a"] }),  // The subtotal's label adds a word.
  )

  expect build_blocks([block]) fails Refusal { reason: :text_too_long, .. }
}

test "text, strings and formulas are measured in UTF-16 units" {
  (char, units) = each(("a", 1), ("€", 1), ("🙂", 2))
  text = char.repeat(32_766 / units) + "a"
  _ = build_blocks([:note(text)])
  expect build_blocks([:note(text + "a")]) fails Refusal { reason: :text_too_long, .. }

  string = char.repeat(254 / units)
  _ = build_blocks([computing(quote_string(string + "a"))])
  expect build_blocks([computing(quote_string(string + "aa"))]) fails Refusal {
    reason: :bad_formula(0, "a string can have at most 255 characters"),
    ..,
  }

  // With the =, the strings and their quotes take 1 + 31 * 257 units, which leaves 224.
  strings = (quote_string(string) + "&").repeat(31)
  _ = build_blocks([computing(strings + "1".repeat(224))])
  expect build_blocks([computing(strings + "1".repeat(225))]) fails Refusal {
    place: :cell("x"),
    reason: :formula_too_long,
  }
}

test "a function takes at most 255 values" {
  function = each("and", "or", "sum", "choose")
  _ = build_blocks([computing("{function}({"1,".repeat(254)}1)")])
  expect build_blocks([computing("{function}({"1,".repeat(255)}1)")]) fails Refusal {
    reason: :bad_formula(0, "{function.upper_ascii()} can't take 256 values"),
    ..,
  }
}

test "a column's formula is measured in each row, once its names are addresses" {
  // With its =, this is 8,192 characters long until its references reach row 10.
  columns = [
    Column { name: "amount" },
    Column { name: "a", formula: "amount" },
    Column { name: "b", formula: "1" + "+amount".repeat(2730) },
  ]

  table = Table { name: "t", columns, rows: List.filled(8, [Value.blank]) }
  _ = build_blocks([:table(table)])
  expect build_blocks([
    :table(Table { ..table, rows: List.filled(9, [Value.blank]) }),
  ]) fails Refusal { place: :column("t", "b"), reason: :formula_too_long }
}

test "a table can reach column XFD, and its extra column counts" {
  columns = List.filled_by(16_384, at => Column { name: "c{at}", formula: "c16383" })
  var table = Table { name: "t", columns, rows: [[:blank]] }
  table.columns[16_383].formula = none
  expect build_blocks([:table(table)]).sheets[0].rows[1].cells[0] == :formula("=XFD2")

  table.columns[0].total = :sum
  expect build_blocks([:table(table)]) fails Refusal {
    place: :table("t"),
    reason: :too_many_columns,
  }
}

// Returns how deep a formula's parentheses go. It mustn't have any in quotes.
fn depth_of(formula: Str) -> Int {
  var depth = 0, deepest = 0
  for byte in formula.bytes {
    depth += Int(byte == '(') - Int(byte == ')')
    deepest = max(deepest, depth)
  }

  deepest
}

test "parentheses go 63 deep, so that calls go at most 64 deep once names are resolved" {
  function = each(Aggregate.all).name
  operand = each(
    "a",
    "pi()",
    "previous(a)",
    "previous(a, previous(a))",
    "previous(a, {function}(a))",
    "{function}(t.a)",
    "running_{function}(a)",
  )

  group_by: List<Text> = each([], ["a"])
  levels = 63 - depth_of(operand)
  deepest = "abs(".repeat(levels) + operand + ")".repeat(levels)
  var table = Table {
    name: "t",
    columns: [Column { name: "a", total: :sum }, Column { name: "b", formula: deepest }],
    rows: [[:blank]],
    group_by,
  }

  expect 63 <= depth_of(build_blocks([:table(table)]).sheets[0].rows[1].cells[2].entry()) <= 64

  table.columns[1].formula = "abs({deepest})"
  expect build_blocks([:table(table)]) fails Refusal {
    reason: :bad_formula(_, "parentheses can be at most 63 deep"),
    ..,
  }
}

// A table whose column b has this formula.
fn testing(formula: Str, group_by: [Text] = []) -> Block {
  columns: List<Column> = [Column { name: "a" }, Column { name: "b", formula }]
  :table(Table { name: "t", columns, rows: [[:blank]], group_by })
}

test "calls go 64 deep once conditions are written out" {
  // Each comes with how many calls deep it's written.
  (operand, depth) = each(
    ("sum_if(a, a = 1)", 2),
    ("running_average_if(a, a <> 1)", 2),
    ("counta_if(a, a < abs(abs(1)))", 4),
    ("lookup(a, a = 1)", 4),
    ("lookup_last(a, a <> 1)", 5),
    ("lookup(a, a = lookup(a, a > previous(a)))", 10),
  )

  group_by: List<Text> = each([], ["a"])
  deepest = "abs(".repeat(64 - depth) + operand + ")".repeat(64 - depth)
  expect build_blocks([testing(deepest, group_by)]) succeeds
  expect build_blocks([testing("abs({deepest})", group_by)]) fails Refusal {
    place: :column("t", "b"),
    reason: :bad_formula(_, _),
  }
}

test "parentheses that only group don't count as calls" {
  expect build_blocks([testing("(".repeat(62) + "lookup(a, a = 1)" + ")".repeat(62))]) succeeds
}

test "a formula's length is measured once its conditions are written out" {
  call = "sum_if(a, a = 1)"
  room = 8_192 - build_blocks([testing(call)]).sheets[0].rows[1].cells[1].entry().size
  expect build_blocks([testing("-".repeat(room) + call)]) succeeds

  longer = each("-".repeat(room + 1) + call, call + "%".repeat(room + 1))
  expect build_blocks([testing(longer)]) fails Refusal { reason: :formula_too_long, .. }
}

test "conditions whose values are too long together are refused before a later mistake is seen" {
  // Each value is measured as a formula, with an =, so these two come to 8,192 units.
  first = "-".repeat(4_091) + `"🙂"`
  second = "-".repeat(4_094) + "1"
  expect verdict([testing("sum_if(a, a = {first}, a = {second}, a = nothing)")])
    == "column t.b: nothing that its formula can see is named nothing"
  expect verdict([testing("sum_if(a, a = {first}, a = -{second}, a = nothing)")])
    == "column t.b: a formula has at most 8,192 characters"
}

test "a formula that multiplies as it's written out is refused before it fills memory" {
  nested = "average_if(a, a = ".repeat(3) + "1" + ")".repeat(3)
  formula = each(
    "average_if(a, a = ".repeat(63) + "1" + ")".repeat(63),
    "average_if(a" + ", a = {nested}".repeat(20_000) + ")",
    "1" + " + {nested}".repeat(20_000),
  )

  expect build_blocks([testing(nested)]) succeeds
  expect build_blocks([testing(formula)]) fails Refusal {
    place: :column("t", "b"),
    reason: :formula_too_long,
  }
}
