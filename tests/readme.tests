// Follows README.md's examples and advice as they're written, and checks what they give.

import formulas { Address, Aggregate, Cell, Column, Refusal, Sheet, Table, Value }
import time
import ./helpers { beside, build_blocks, figures, lines, numbers, open }
import ./orders { price_list }
import ./spreadsheet { Reading, Spreadsheet, not_available, reading_of }

test "README.md's summary shows sales of 21 and 4" {
  prices = Table {
    name: "prices",
    columns: [Column { name: "sku" }, Column { name: "price" }],
    rows: [[:text("bolt"), :number(2.0)], [:text("nut"), :number(0.5)]],
  }

  orders = Table {
    name: "orders",
    columns: [
      Column { name: "region" },
      Column { name: "sku" },
      Column { name: "units" },
      Column { name: "amount", formula: "units * lookup(prices.price, prices.sku = sku)" },
    ],
    rows: [
      [:text("East"), :text("bolt"), :number(10.0)],
      [:text("West"), :text("nut"), :number(8.0)],
      [:text("East"), :text("nut"), :number(2.0)],
    ],
  }

  summary = Table {
    name: "summary",
    columns: [
      Column { name: "region" },
      Column { name: "sales", formula: "sum_if(orders.amount, orders.region = region)" },
    ],
    rows: [[:text("East")], [:text("West")]],
  }

  book = formulas.build([
    Sheet { name: "Summary", blocks: [:table(summary)] },
    Sheet { name: "Orders", blocks: [:table(orders), :table(prices)] },
  ])

  var sheet = Spreadsheet { book }
  expect sheet.value(0, Address { row: 2, column: 2 }) == :number(21.0)
  expect sheet.value(0, Address { row: 3, column: 2 }) == :number(4.0)
}

test "README.md's total shows the true margin" {
  margin = "(revenue - cost) / revenue"
  sales = Table {
    name: "sales",
    columns: [
      Column { name: "item" },
      Column { name: "revenue", total: :sum },
      Column { name: "cost", total: :sum },
      Column { name: "margin", formula: margin, total_formula: margin },
    ],
    rows: [
      [:text("Bolts"), :number(1000.0), :number(900.0)],
      [:text("Nuts"), :number(10.0), :number(1.0)],
    ],
  }

  var sheet = Spreadsheet { book: build_blocks([:table(sales)]) }
  expect lines(sheet.book.sheets[0]) == [
    "item|revenue|cost|margin",
    "Bolts|1000|900|=(B2-C2)/B2",
    "Nuts|10|1|=(B3-C3)/B3",
    "Total|=SUM(B2:B3)|=SUM(C2:C3)|=(B4-C4)/B4",
  ]

  expect sheet.value(0, Address { row: 4, column: 4 }) == :number(109.0 / 1010.0)
}

const readme: [u8] = embed "../README.md"

// Returns a formula that README.md has to show, so that the advice can't change without its tests.
fn advised(formula: Str) -> Text {
  expect readme.contains("`{formula}`")
  formula
}

// Every kind of value that a column can hold, and the texts that are easily taken for another.
type Price = blank | number(i8) | empty_text | word | digits | bool(Bool) | date

fn Price.value(self) -> Value {
  match self {
    :blank => :blank
    :number(number) => :number(F64(number))
    :empty_text => :text("")
    :word => :text("n/a")
    :digits => :text("7")
    :bool(is_true) => :bool(is_true)
    :date => :date(time.Date { year: 2027, month: 1, day: 7 })
  }
}

// A grouped total of its own column's rows.

// Each row has a region and a price.
fn grouped_prices(rows: [List<Value>], total_formula: Str) -> Table {
  columns: List<Column> = [Column { name: "region" }, Column { name: "price", total_formula }]
  Table { name: "t", columns, rows, group_by: ["region"] }
}

fn by_advice(rows: [List<Value>], aggregate: Aggregate) -> Table {
  (formula, total_formula) = if aggregate is :counta {
    (advised("if(isblank(price), 0, 1)"), advised("sum(p)"))
  } else {
    (advised(`if(isblank(price), "", price)`), "{aggregate.name}(p)")
  }

  var table = grouped_prices(rows, total_formula)
  table.columns.push(Column { name: "p", formula })
  table
}

fn with_blank_and_text(east: F64, west: F64) -> List<List<Value>> {
  [
    [:text("E"), :number(east)],
    [:text("E"), :blank],
    [:text("W"), :number(west)],
    [:text("W"), :text("n/a")],
  ]
}

test "the way round a circular total doesn't take a blank for 0" {
  (aggregate, sign, figure) = each(
    (Aggregate.min, 1.0, 3.0),
    (Aggregate.max, 1.0, 6.0),
    (Aggregate.sum, 1.0, 9.0),
    (Aggregate.average, 1.0, 4.5),
    (Aggregate.count, 1.0, 2.0),
    (Aggregate.counta, 1.0, 3.0),
    (Aggregate.max, -1.0, -3.0),
  )

  // A table may even be grouped by the column that has the total.
  (key, groups) = each(("region", 2), ("price", 4))
  rows = with_blank_and_text(sign * 6.0, sign * 3.0)
  sheet = open(Table { ..by_advice(rows, aggregate), group_by: [key] })
  expect figures(sheet, "t", "price", :total_rows)
    == List.filled(groups + 1, Reading.number(figure))
}

test "the way round a circular total gives an ungrouped table's figure, for any values" (
  records: List<(Bool, Price)>,
) {
  rows: List<List<Value>> = records.map(((region, price)) => [:bool(region), price.value()])
  for aggregate in Aggregate.all {
    ungrouped = Table { ..grouped_prices(rows, "{aggregate.name}(price)"), group_by: [] }
    figure = figures(open(ungrouped), "t", "price", :total_rows)[0]
    table = by_advice(rows, aggregate)
    for total in figures(open(table), "t", "price", :total_rows) { expect total == figure }
  }
}

test "a grouped total that's an aggregate of its own column is circular" {
  table = grouped_prices(with_blank_and_text(6.0, 3.0), "{each(Aggregate.all).name}(price)")
  expect open(table) fails Refusal { reason: :circular([:total("t", "price")]), .. }
}

test "the way round a circular total is still circular if the column's own formula reads a range of it" {
  var table = by_advice([[:text("E")]], each(Aggregate.all))
  table.columns[1].formula = "previous(price) + 1"
  expect open(table) fails Refusal { reason: :circular(_), .. }
}

// A lookup that finds a blank.

const plain_lookup = "lookup(prices.price, prices.sku = sku)"

fn careful_lookup() -> Text { advised("if({plain_lookup} = \"\", na(), {plain_lookup})") }

// Returns what the formula gives for each sku.
fn priced(skus: [Value], formula: Str, prices: Table) -> List<Reading> {
  book = build_blocks([:table(beside("sku", skus, formula)), :table(prices)])
  figures(Spreadsheet { book }, "summary", "x")
}

test "a plain lookup takes a blank price for 0, and a careful one gives #N/A" {
  prices = price_list([
    [:text("bolt"), :number(2.0)],
    [:text("nut"), :blank],
    [:text("sample"), :number(0.0)],
  ])

  skus = prices.rows.map(row => row[0])
  expect priced(skus, "5 * {plain_lookup}", prices) == numbers([10, 0, 0])
  expect priced(skus, "5 * {careful_lookup()}", prices)
    == [:number(10.0), not_available, :number(0.0)]
}

test "a careful lookup gives the price that's listed, or else #N/A" (
  listed: List<Price>,
  is_grouped: Bool,
) {
  set_time_limit(120s)

  // The last sku has no row.
  skus = List.filled_by(listed.size + 1, at => Value.text("sku {at}"))
  var prices = price_list(List.filled_by(listed.size, at => [skus[at], listed[at].value()]))
  if is_grouped { prices.group_by = ["sku"] }

  formula = careful_lookup().replace("lookup", each("lookup", "lookup_last"))
  for at, found in priced(skus, formula, prices) {
    expect found == match listed.get(at) {
      none | some(:blank | :empty_text) => not_available
      some(price) => reading_of(Cell.of(price.value()))
    }
  }
}
