// The orders and the price list that the tests of conditions and lookups share.

import formulas { Column, Table, Value }
import time

fn day(month: time.Month, day_of_month: Int) -> Value {
  :date(time.Date.of(2027, month, day_of_month) else panic("no such date"))
}

// Any formula goes in a column named x.
pub fn orders(formula: Text? = none) -> Table {
  var columns: List<Column> = [
    Column { name: "region" },
    Column { name: "sku" },
    Column { name: "sold" },
    Column { name: "amount", total: :sum },
  ]

  if formula is not none { columns.push(Column { name: "x", formula }) }
  Table {
    name: "orders",
    columns,
    rows: [
      [:text("East"), :text("A-1"), day(1, 5), :number(10.0)],
      [:text("West"), :text("A*"), day(1, 31), :number(25.0)],
      [:text("east"), :text("007"), day(2, 1), :number(4.0)],
      [:text("East"), :text("7"), day(2, 10), :number(6.0)],
      [:text("E*"), :text("A-1"), :blank, :number(100.0)],
      [:blank, :number(7.0), day(1, 20), :number(3.0)],
      [:text("East"), :text("B"), day(1, 6), :text("n/a")],
    ],
    group_by: ["region"],
  }
}

// Each row has a sku and a price.
pub fn price_list(rows: [List<Value>]) -> Table {
  Table { name: "prices", columns: [Column { name: "sku" }, Column { name: "price" }], rows }
}

pub fn prices() -> Table {
  price_list([
    [:text("A-1"), :number(2.0)],
    [:text("A*"), :number(3.0)],
    [:text("7"), :number(4.0)],
    [:number(7.0), :number(5.0)],
    [:text("A-1"), :number(9.0)],
  ])
}
