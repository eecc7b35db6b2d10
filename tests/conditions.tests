import formulas { Block, Column, NamedCell, Refusal, Table, Value }
import ./helpers { answer, beside, figures, numbers, open, type_over }
import ./orders { orders, prices }
import ./spreadsheet { Reading, Spreadsheet, divided_by_zero }

fn regional_summary(form: Str) -> Spreadsheet {
  regions: List<Value> = [
    :text("East"),
    :text("east"),
    :text("E*"),
    :text("West"),
    :blank,
    :text("North"),
  ]
  summary = beside("region", regions, "{form}(orders.amount, orders.region = region)")
  open(orders(), [:table(summary)])
}

test "a summary made with sum_if agrees with the subtotals" {
  sheet = regional_summary("sum_if")
  expect figures(sheet, "summary", "x") == numbers([16, 4, 100, 25, 3, 0])
  expect figures(sheet, "summary", "x", :total_rows) == numbers([148])
}

test "average_if and the counts treat the matching cells as their plain forms would" {
  (form, expected) = each(
    ("average_if", numbers([8, 4, 100, 25, 3]) + [divided_by_zero]),
    ("count_if", numbers([2, 1, 1, 1, 1, 0])),
    ("counta_if", numbers([3, 1, 1, 1, 1, 0])),
  )

  sheet = regional_summary(form)
  expect figures(sheet, "summary", "x") == expected
}

test "editing a key or an amount changes a sum_if, and filtering doesn't" {
  var sheet = regional_summary("sum_if")
  for row in 2..=6 { sheet.filtered_out.add((0, row)) }
  expect figures(sheet, "summary", "x") == numbers([16, 4, 100, 25, 3, 0])

  type_over(edit sheet, :column("orders", "region"), 4, :text("East"))
  expect figures(sheet, "summary", "x") == numbers([41, 4, 100, 0, 3, 0])

  type_over(edit sheet, :column("orders", "amount"), 2, :number(1.0))
  expect figures(sheet, "summary", "x") == numbers([42, 4, 100, 0, 3, 0])
}

test "sum_if counts no subtotal, and only puts numbers in order" {
  (conditions, sum) = each(
    (`orders.region <> "West"`, 123.0),
    ("orders.amount > 10", 125.0),
    ("orders.sold < date(2027, 2, 1)", 38.0),
    ("orders.sold < date(2027, 2, 1), orders.sold >= date(2027, 1, 20)", 28.0),
  )

  expect answer("sum_if(orders.amount, {conditions})", orders()) == :number(sum)
}

test "a heading never meets a condition, even if it's changed to a number" {
  table = Table { ..orders(), group_by: each([], ["region"]) }
  formula = "counta_if(orders.sku, orders.sku <> 0) & sum_if(orders.amount, orders.sku <> 0)"
  var sheet = open(table, [:table(beside("a", [:blank], formula))])
  type_over(edit sheet, :column("orders", "amount"), -1, :number(2027.0))
  expect figures(sheet, "summary", "x") == [:text("7148")]
}

fn ledger(formula: Str, group_by: [Text]) -> Spreadsheet {
  open(Table {
    name: "ledger",
    columns: [
      Column { name: "account" },
      Column { name: "amount" },
      Column { name: "x", formula, total: :sum },
    ],
    rows: [
      [:text("Cash"), :number(5.0)],
      [:text("Bank"), :number(100.0)],
      [:text("Cash"), :number(7.0)],
    ],
    group_by,
  })
}

test "a column can be a share of its group, and counts once in its own totals" {
  sheet = ledger("amount / sum_if(amount, account = account)", ["account"])
  expect figures(sheet, "ledger", "x", :total_rows) == numbers([1, 1, 2])
}

test "a running form takes the rows down to this one, as they're shown" {
  (form, plain, grouped) = each(
    ("running_sum_if", [5, 100, 12], [5, 12, 100]),
    ("running_average_if", [5, 100, 6], [5, 6, 100]),
    ("running_count_if", [1, 1, 2], [1, 2, 1]),
    ("running_counta_if", [1, 1, 2], [1, 2, 1]),
  )

  formula = "{form}({each("amount", "ledger.amount")}, account = account)"
  var sheet = ledger(formula, [])
  expect figures(sheet, "ledger", "x") == numbers(plain)

  sheet = ledger(formula, ["account"])
  expect figures(sheet, "ledger", "x") == numbers(grouped)
}

test "a running form reads only its own table" {
  source = "1 + running_sum_if(orders.amount, orders.amount > 0)"
  expect answer(source, orders()) fails Refusal {
    place: :cell("x"),
    reason: :bad_formula(4, "a running form can only read its own table"),
  }

  expect open(orders(), [:table(beside("amount", [], source))]) fails Refusal {
    place: :column("summary", "x"),
    reason: :bad_formula(4, _),
  }
}

// An average is written as a division.
expect answer(`16 / average_if(orders.amount, orders.region = "East")`, orders()) == :number(2.0)

test "a table with no rows, or just one that isn't a number, sums to 0" {
  rows: List<List<Value>> = each([], [[:blank, :blank, :blank, :text("n/a")]])
  table = Table { ..orders(), rows, group_by: each([], ["region"]) }
  arguments = `(orders.amount, orders.sku <> "x")`
  expect answer("sum_if{arguments}", table) == :number(0.0)
  expect answer("count_if{arguments}", table) == :number(0.0)
  expect answer("counta_if{arguments}", table) == :number(F64(rows.size))
  expect answer("average_if{arguments}", table) == divided_by_zero
}

test "an error in a condition's value gives an error, even with no rows to test" {
  form = each("sum_if", "average_if", "count_if", "counta_if")
  operator = each("=", "<>", "<", "<=", ">", ">=")
  table = each(orders(), Table { ..orders(), rows: [] })
  expect answer("{form}(orders.amount, orders.sku {operator} 1 / 0)", table) == divided_by_zero
}

test "a condition has to test the table whose column is totaled" {
  formula = `sum_if(orders.amount, prices.sku = "A-1")`
  expect answer(formula, orders(), [:table(prices())]) fails Refusal {
    place: :cell("x"),
    reason: :bad_formula(22, "a condition has to test a column of orders"),
  }

  // A bare name is a column of the formula's own table.
  summary = beside("region", [], "sum_if(orders.amount, region = region)")
  expect open(orders(), [:table(summary)]) fails Refusal { reason: :bad_formula(22, _), .. }
  expect answer("sum_if(orders.amount, sku = 1)", orders()) fails Refusal {
    reason: :unknown_column("sku"),
    ..,
  }

  expect open(orders("sum_if(orders.amount, sku = 1) + sum_if(amount, orders.sku = 1)")) succeeds
}

test "sum_if is refused unless it has conditions, each a column, a comparison and a value" {
  (source, offset) = each(
    ("sum_if(orders.amount)", 20),
    (`sum_if(orders.amount, "East" = orders.region)`, 22),
    ("sum_if(orders.amount, orders.amount > 1 = true)", 40),
  )

  expect answer(source, orders()) fails Refusal { place: :cell("x"), reason: :bad_formula(at, _) }
    and at == offset
}

test "a name that a column and a cell share is the column on the left, and refused on the right" {
  cell = Block.cells([NamedCell.input("sku", :blank)])
  expect open(orders("sum_if(amount, sku = 7)"), [cell]) succeeds
  expect open(orders("sum_if(amount, sku = sku)"), [cell]) fails Refusal {
    reason: :ambiguous_name("sku"),
    ..,
  }
}

test "a cycle through the totaled column, a tested column or a value is refused" {
  formula = each("sum_if(amount, x > 0)", "sum_if(x, sku = 0)", "sum_if(amount, sku = 0, sku = x)")
  expect open(orders(formula)) fails Refusal { reason: :circular([:column("orders", "x")]), .. }

  limit = NamedCell.computed("limit", "count_if(orders.amount, orders.amount > limit)")
  expect open(orders(), [:cells([limit])]) fails Refusal { reason: :circular([:cell("limit")]), .. }
}

// A value is read in this row alone.
expect open(orders("sum_if(amount, amount > previous(x))")) succeeds

test "a running form reads this row and those above, and no others" {
  formula = each("running_sum_if(x, amount > 0)", "running_count_if(amount, x > 0)")
  expect open(orders(formula)) fails Refusal { reason: :circular([:column("orders", "x")]), .. }

  var table = orders("previous(y)")
  table.columns.push(Column { name: "y", formula })
  expect open(table) succeeds

  table.columns[5].formula = formula.trim_prefix("running_")
  expect open(table) fails Refusal { reason: :circular(_), .. }
}

test "an error in a row that's tested spoils a sum, but a count only if a condition reads it" {
  table = orders("100 / (amount - 10)")
  form = each("sum_if", "average_if", "count_if", "counta_if")
  expect answer("{form}(orders.amount, orders.x < 0)", table) is :error(_)
  expect answer(`sum_if(orders.x, orders.sku = "7")`, table) is :error(_)
  expect answer(`average_if(orders.x, orders.sku = "7")`, table) is :error(_)
  expect answer(`count_if(orders.x, orders.region = "East")`, table) == :number(1.0)
  expect answer(`counta_if(orders.x, orders.region = "East")`, table) == :number(3.0)
}
