import formulas { Column, NamedCell, Table }
import ./helpers { build_blocks, lines }

test "a total row follows the data, and no range takes it in" {
  book = build_blocks([
    :table(Table {
      name: "sales",
      columns: [
        Column { name: "item" },
        Column { name: "price", total: :average },
        Column { name: "share", formula: "price / sum(price)", total: :sum },
      ],
      rows: [[:text("Bolt"), :number(1.0)], [:text("Nut"), :number(3.0)]],
    }),
    :cells([NamedCell.computed("all", "sum(sales.price)")]),
  ])

  expect lines(book.sheets[0]) == [
    "item|price|share",
    "Bolt|1|=B2/SUM($B$2:$B$3)",
    "Nut|3|=B3/SUM($B$2:$B$3)",
    "Total|=AVERAGE(B2:B3)|=SUM(C2:C3)",
    "",
    "all|=SUM($B$2:$B$3)",
  ]

  expect book.sheets[0].rows[3].kind == :total
}

test "if the first column has a total, a margin makes room for the label" {
  columns = [Column { name: "a", total: :sum }, Column { name: "b", formula: "a" }]
  table = Table { name: "t", columns, rows: [[:number(7.0)]], total_label: "=Summe" }
  expect lines(build_blocks([:table(table)]).sheets[0])
    == ["|a|b", "1|7|=B2", "'=Summe|=SUM(B2:B2)|"]
  expect lines(build_blocks([:table(Table { ..table, rows: [] })]).sheets[0])
    == ["|a|b", "", "'=Summe|=SUM(B2:B2)|"]
}
