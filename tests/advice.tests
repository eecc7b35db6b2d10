// Follows README.md's advice as it's written, and checks the figures that it gives.

import formulas { Aggregate, Cell, Column, Refusal, Table, Value }
import time
import ./helpers { beside, build_blocks, figures, numbers, open }
import ./orders { price_list }
import ./spreadsheet { Reading, Spreadsheet, not_available, reading_of }

const readme: [u8] = embed "../README.md"

// Returns a formula that README.md has to show, so that the advice can't change without its tests.
fn advised(formula: Str) -> Text {
  expect readme.contains("`{formula}`")
  formula
}

// Every kind of value that a column can hold, and the texts that are easily taken for another.
type Price = blank | number(i8) | empty_text | word | digits | bool(Bool) | date

fn Price.value(self) -> Value {
  match self {
    :blank => :blank
    :number(number) => :number(F64(number))
    :empty_text => :text("")
    :word => :text("n/a")
    :digits => :text("7")
    :bool(is_true) => :bool(is_true)
    :date => :date(time.Date { year: 2027, month: 1, day: 7 })
  }
}

// A grouped total of its own column's rows.

// Each row has a region and a price.
fn grouped_prices(rows: [List<Value>], total_formula: Str) -> Table {
  columns: List<Column> = [Column { name: "region" }, Column { name: "price", total_formula }]
  Table { name: "t", columns, rows, group_by: ["region"] }
}

fn by_advice(rows: [List<Value>], aggregate: Aggregate) -> Table {
  (formula, total_formula) = if aggregate is :counta {
    (advised("if(isblank(price), 0, 1)"), advised("sum(p)"))
  } else {
    (advised(`if(isblank(price), "", price)`), "{aggregate.name}(p)")
  }

  var table = grouped_prices(rows, total_formula)
  table.columns.push(Column { name: "p", formula })
  table
}

fn with_blank_and_text(east: F64, west: F64) -> List<List<Value>> {
  [
    [:text("E"), :number(east)],
    [:text("E"), :blank],
    [:text("W"), :number(west)],
    [:text("W"), :text("n/a")],
  ]
}

test "the way round a circular total doesn't take a blank for 0" {
  (aggregate, sign, figure) = each(
    (Aggregate.min, 1.0, 3.0),
    (Aggregate.max, 1.0, 6.0),
    (Aggregate.sum, 1.0, 9.0),
    (Aggregate.average, 1.0, 4.5),
    (Aggregate.count, 1.0, 2.0),
    (Aggregate.counta, 1.0, 3.0),
    (Aggregate.max, -1.0, -3.0),
  )

  table = by_advice(with_blank_and_text(sign * 6.0, sign * 3.0), aggregate)
  expect figures(open(table), "t", "price", :total_rows) == List.filled(3, Reading.number(figure))
}

test "it gives the figure of a table with no groups, whatever the column holds" (
  records: List<(Bool, Price)>,
) {
  rows: List<List<Value>> = records.map(((region, price)) => [:bool(region), price.value()])
  for aggregate in Aggregate.all {
    ungrouped = Table { ..grouped_prices(rows, "{aggregate.name}(price)"), group_by: [] }
    figure = figures(open(ungrouped), "t", "price", :total_rows)[0]
    for total in figures(open(by_advice(rows, aggregate)), "t", "price", :total_rows) {
      expect total == figure
    }
  }
}

test "without it, an aggregate of the total's own column is circular" {
  table = grouped_prices(with_blank_and_text(6.0, 3.0), "{each(Aggregate.all).name}(price)")
  expect open(table) fails Refusal { reason: :circular([:total("t", "price")]), .. }
}

test "it's still circular if the column's own formula reads a range of it" {
  var table = by_advice([[:text("E")]], each(Aggregate.all))
  table.columns[1].formula = "previous(price) + 1"
  expect open(table) fails Refusal { reason: :circular(_), .. }
}

// A lookup that finds a blank.

const plain_lookup = "lookup(prices.price, prices.sku = sku)"

fn careful_lookup() -> Text { advised("if({plain_lookup} = \"\", na(), {plain_lookup})") }

// Returns what the formula gives for each sku.
fn priced(skus: [Value], formula: Str, prices: Table) -> List<Reading> {
  book = build_blocks([:table(beside("sku", skus, formula)), :table(prices)])
  figures(Spreadsheet { book }, "summary", "x")
}

test "a plain lookup takes a blank price for 0, and a careful one gives #N/A" {
  prices = price_list([
    [:text("bolt"), :number(2.0)],
    [:text("nut"), :blank],
    [:text("sample"), :number(0.0)],
  ])

  skus = prices.rows.map(row => row[0])
  expect priced(skus, "5 * {plain_lookup}", prices) == numbers([10, 0, 0])
  expect priced(skus, "5 * {careful_lookup()}", prices)
    == [:number(10.0), not_available, :number(0.0)]
}

test "a careful lookup gives the price that's listed, or else #N/A" (
  listed: List<Price>,
  is_grouped: Bool,
) {
  // The last sku has no row.
  skus = List.filled_by(listed.size + 1, at => Value.text("sku {at}"))
  var prices = price_list(List.filled_by(listed.size, at => [skus[at], listed[at].value()]))
  if is_grouped { prices.group_by = ["sku"] }

  formula = careful_lookup().replace("lookup", each("lookup", "lookup_last"))
  for at, found in priced(skus, formula, prices) {
    expect found == match listed.get(at) {
      none | some(:blank | :empty_text) => not_available
      some(price) => reading_of(Cell.of(price.value()))
    }
  }
}
