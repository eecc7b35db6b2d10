import formulas { Address, Column, Sheet, Table }
import ./spreadsheet { Spreadsheet }

test "README.md's summary and price list" {
  prices = Table {
    name: "prices",
    columns: [Column { name: "sku" }, Column { name: "price" }],
    rows: [[:text("bolt"), :number(2.0)], [:text("nut"), :number(0.5)]],
  }

  orders = Table {
    name: "orders",
    columns: [
      Column { name: "region" },
      Column { name: "sku" },
      Column { name: "units" },
      Column { name: "amount", formula: "units * lookup(prices.price, prices.sku = sku)" },
    ],
    rows: [
      [:text("East"), :text("bolt"), :number(10.0)],
      [:text("West"), :text("nut"), :number(8.0)],
      [:text("East"), :text("nut"), :number(2.0)],
    ],
  }

  summary = Table {
    name: "summary",
    columns: [
      Column { name: "region" },
      Column { name: "sales", formula: "sum_if(orders.amount, orders.region = region)" },
    ],
    rows: [[:text("East")], [:text("West")]],
  }

  book = formulas.build([
    Sheet { name: "Summary", blocks: [:table(summary)] },
    Sheet { name: "Orders", blocks: [:table(orders), :table(prices)] },
  ])

  var sheet = Spreadsheet { book }
  expect sheet.value(0, Address { row: 2, column: 2 }) == :number(21.0)
  expect sheet.value(0, Address { row: 3, column: 2 }) == :number(4.0)
}
