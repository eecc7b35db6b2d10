import formulas { Address, Column, Sheet, Table }
import ./helpers { build_blocks, lines }
import ./spreadsheet { Spreadsheet }

test "README.md's summary and price list" {
  prices = Table {
    name: "prices",
    columns: [Column { name: "sku" }, Column { name: "price" }],
    rows: [[:text("bolt"), :number(2.0)], [:text("nut"), :number(0.5)]],
  }

  orders = Table {
    name: "orders",
    columns: [
      Column { name: "region" },
      Column { name: "sku" },
      Column { name: "units" },
      Column { name: "amount", formula: "units * lookup(prices.price, prices.sku = sku)" },
    ],
    rows: [
      [:text("East"), :text("bolt"), :number(10.0)],
      [:text("West"), :text("nut"), :number(8.0)],
      [:text("East"), :text("nut"), :number(2.0)],
    ],
  }

  summary = Table {
    name: "summary",
    columns: [
      Column { name: "region" },
      Column { name: "sales", formula: "sum_if(orders.amount, orders.region = region)" },
    ],
    rows: [[:text("East")], [:text("West")]],
  }

  book = formulas.build([
    Sheet { name: "Summary", blocks: [:table(summary)] },
    Sheet { name: "Orders", blocks: [:table(orders), :table(prices)] },
  ])

  var sheet = Spreadsheet { book }
  expect sheet.value(0, Address { row: 2, column: 2 }) == :number(21.0)
  expect sheet.value(0, Address { row: 3, column: 2 }) == :number(4.0)
}

test "README.md's true margin" {
  margin = "(revenue - cost) / revenue"
  sales = Table {
    name: "sales",
    columns: [
      Column { name: "item" },
      Column { name: "revenue", total: :sum },
      Column { name: "cost", total: :sum },
      Column { name: "margin", formula: margin, total_formula: margin },
    ],
    rows: [
      [:text("Bolts"), :number(1000.0), :number(900.0)],
      [:text("Nuts"), :number(10.0), :number(1.0)],
    ],
  }

  var sheet = Spreadsheet { book: build_blocks([:table(sales)]) }
  expect lines(sheet.book.sheets[0]) == [
    "item|revenue|cost|margin",
    "Bolts|1000|900|=(B2-C2)/B2",
    "Nuts|10|1|=(B3-C3)/B3",
    "Total|=SUM(B2:B3)|=SUM(C2:C3)|=(B4-C4)/B4",
  ]

  expect sheet.value(0, Address { row: 4, column: 4 }) == :number(109.0 / 1010.0)
}

test "README.md's way for a grouped total to read its own column's rows" {
  table = Table {
    name: "t",
    columns: [
      Column { name: "price", total_formula: "max(same)" },
      Column { name: "same", formula: `if(isblank(price), "", price)` },
    ],
    rows: [[:number(2.0)], [:number(5.0)]],
    group_by: ["price"],
  }

  var sheet = Spreadsheet { book: build_blocks([:table(table)]) }
  expect sheet.value(0, Address { row: each(3, 5, 6), column: 2 }) == :number(5.0)
}
