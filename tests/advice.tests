// Follows README.md's advice as it's written, and checks the figures that it gives.

import formulas { Address, Aggregate, Column, Refusal, Table, Value }
import ./helpers { build_blocks }
import ./spreadsheet { Reading, Spreadsheet }

const readme: [u8] = embed "../README.md"

// Returns a formula that README.md has to show, so that the advice can't change without its tests.
fn advised(formula: Str) -> Text {
  expect readme.contains("`{formula}`")
  formula
}

// A grouped total of its own column's rows.

// Each row has a region and a price.
fn by_region(rows: [List<Value>], total_formula: Str) -> Table {
  columns: List<Column> = [Column { name: "region" }, Column { name: "price", total_formula }]
  Table { name: "t", columns, rows, group_by: ["region"] }
}

fn by_advice(rows: [List<Value>], aggregate: Aggregate) -> Table {
  var table = by_region(rows, "{aggregate.name}(p)")
  table.columns.push(Column { name: "p", formula: advised("price") })
  table
}

// Returns the subtotals of price, and then its total.
fn price_totals(table: Table) -> List<Reading> {
  book = build_blocks([:table(table)])
  column = book.areas[:column("t", "price")].first.column
  var sheet = Spreadsheet { book }, totals = List<Reading>()
  for at, row in book.sheets[0].rows {
    if row.kind is :subtotal(_) | :total {
      totals.push(sheet.value(0, Address { row: at + 1, column }))
    }
  }

  totals
}

fn with_blank_and_text(east: F64, west: F64) -> List<List<Value>> {
  [
    [:text("E"), :number(east)],
    [:text("E"), :blank],
    [:text("W"), :number(west)],
    [:text("W"), :text("n/a")],
  ]
}

test "the way round a circular total doesn't take a blank for 0" {
  (aggregate, sign, figure) = each(
    (Aggregate.min, 1.0, 3.0),
    (Aggregate.max, 1.0, 6.0),
    (Aggregate.sum, 1.0, 9.0),
    (Aggregate.average, 1.0, 4.5),
    (Aggregate.count, 1.0, 2.0),
    (Aggregate.counta, 1.0, 3.0),
    (Aggregate.max, -1.0, -3.0),
  )

  table = by_advice(with_blank_and_text(sign * 6.0, sign * 3.0), aggregate)
  expect price_totals(table) == List.filled(3, Reading.number(figure))
}

test "without it, an aggregate of the total's own column is circular" {
  table = by_region(with_blank_and_text(6.0, 3.0), "{each(Aggregate.all).name}(price)")
  expect price_totals(table) fails Refusal { reason: :circular([:total("t", "price")]), .. }
}
