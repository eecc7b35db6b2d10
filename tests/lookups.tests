import formulas { Column, Refusal, Table, Value }
import ./helpers { answer, beside, figures, numbers, open, type_over }
import ./orders { orders, prices }
import ./spreadsheet { Reading, divided_by_zero, not_available }

test "an order reads the first price that matches, or the last" {
  var sheet = open(orders("lookup(prices.price, prices.sku = sku)"), [:table(prices())])
  expect figures(sheet, "orders", "x")
    == numbers([2, 4]) + [not_available, :number(3.0), not_available] + numbers([2, 5])

  sheet =
    open(orders("iferror(lookup_last(prices.price, prices.sku = sku), 0)"), [:table(prices())])
  expect figures(sheet, "orders", "x") == numbers([9, 4, 0, 3, 0, 9, 5])

  type_over(edit sheet, :column("prices", "sku"), 4, :text("B"))
  expect figures(sheet, "orders", "x") == numbers([2, 4, 9, 3, 0, 2, 5])
}

test "lookup_last finds the last tier that a number has reached" {
  tiers = Table {
    name: "tiers",
    columns: [Column { name: "from" }, Column { name: "rate" }],
    rows: [
      [:number(0.0), :number(0.0)],
      [:number(10.0), :number(0.05)],
      [:number(100.0), :number(0.1)],
    ],
  }

  spent: List<Value> = [:number(9.99), :number(10.0), :number(250.0), :number(-1.0), :text("250")]
  formula = "lookup_last(tiers.rate, tiers.from <= spent)"
  sheet = open(tiers, [:table(beside("spent", spent, formula))])
  expect figures(sheet, "summary", "x")
    == [:number(0.0), :number(0.05), :number(0.1), not_available, not_available]
}

test "a lookup's first and last are among the data rows, as they're shown" {
  expect answer("lookup(orders.sku, orders.amount < 10)", orders()) == :text("7")
  expect answer(`lookup(orders.amount, orders.region = "")`, orders()) == :number(3.0)
  expect answer(`lookup(orders.sku, orders.sku <> "x")`, orders()) == :text("A-1")
  expect answer(`lookup_last(orders.sku, orders.sku <> "x")`, orders()) == :number(7.0)
}

test "grouping a table can change which row lookup_last finds" {
  table = Table {
    name: "t",
    columns: [Column { name: "region" }, Column { name: "amount" }],
    rows: [[:text("E"), :number(10.0)], [:text("W"), :number(20.0)], [:text("E"), :number(30.0)]],
  }

  formula = "lookup_last(t.amount, t.amount > 0)"
  expect answer(formula, table) == :number(30.0)
  expect answer(formula, Table { ..table, group_by: ["region"] }) == :number(20.0)
}

test "a lookup can be a condition's value" {
  formula = "sum_if(orders.amount, orders.amount > lookup(prices.price, prices.sku = @))"
  expect answer(formula.replace("@", `"7"`), orders(), [:table(prices())]) == :number(141.0)
  expect answer(formula.replace("@", `"B"`), orders(), [:table(prices())]) == not_available
}

test "a blank that's looked up is still a blank" {
  blank = each("lookup", "lookup_last") + "(orders.region, orders.sku = 7)"
  expect answer("sum_if(orders.amount, orders.region = {blank})", orders()) == :number(3.0)
}

test "nothing is found in a table with no rows" {
  columns: List<Column> = [Column { name: "k" }, Column { name: "v" }]
  table = Table { name: "t", columns, rows: [], group_by: each([], ["k"]) }
  expect answer(each("lookup", "lookup_last") + `(t.v, t.k <> "x")`, table) == not_available
}

test "an error in a condition's value finds nothing" {
  form = each("lookup", "lookup_last")
  operator = each("=", "<>", "<", "<=", ">", ">=")
  expect answer("{form}(orders.amount, orders.sku {operator} 1 / 0)", orders()) == not_available
}

test "a lookup passes over an error, unless that might be the row that it should find" {
  table = orders("100 / (amount - 10)")
  expect answer("lookup(orders.sku, orders.x < 0)", table) == :text("7")
  expect answer(`lookup(orders.x, orders.sku = "7")`, table) == :number(-25.0)
  expect answer(`lookup(orders.x, orders.sku = "A-1")`, table) == divided_by_zero
  expect answer(each("lookup", "lookup_last") + "(orders.sku, orders.x <> 0)", table)
    == not_available
}

test "an average subtotal of no numbers spoils a sum, but not a lookup" {
  var table = Table { ..orders(), group_by: ["sku"] }
  table.columns[3].total = :average
  expect answer(`sum_if(orders.amount, orders.sku = "7")`, table) == divided_by_zero
  expect answer(`count_if(orders.amount, orders.sku = "7")`, table) == :number(1.0)
  expect answer("lookup_last(orders.sku, orders.amount <> 0)", table) == :text("B")
}

test "a lookup reads every row, whether or not it matches" {
  formula = each("lookup", "lookup_last") + each(`(x, sku = "none")`, "(sku, x = 1)")
  expect open(orders(formula)) fails Refusal { reason: :circular([:column("orders", "x")]), .. }
}
