import formulas { Column, NamedCell, Refusal, Sheet, Table }
import ./helpers { build_blocks, figures, lines, numbers, open }

fn sales(formula: Str) -> Table {
  Table {
    name: "sales",
    columns: [Column { name: "amount" }, Column { name: "result", formula }],
    rows: [[:number(1.0)], [:number(2.0)], [:number(3.0)]],
  }
}

test "a running sum's range grows, and a whole column's stays put" {
  book = build_blocks([:table(sales("running_sum(amount) / sum(amount)"))])
  expect lines(book.sheets[0]) == [
    "amount|result",
    "1|=SUM(A$2:A2)/SUM($A$2:$A$4)",
    "2|=SUM(A$2:A3)/SUM($A$2:$A$4)",
    "3|=SUM(A$2:A4)/SUM($A$2:$A$4)",
  ]
}

test "a running form may only name its table if it has conditions" {
  formula = each("running_sum(amount)", "running_sum_if(t.amount, t.amount > 0)")
  var table = Table {
    name: "t",
    columns: [Column { name: "amount" }, Column { name: "x", formula }],
    rows: [[:number(5.0)], [:number(7.0)]],
  }

  expect figures(open(table), "t", "x") == numbers([5, 12])

  table.columns[1].formula = "running_sum(t.amount)"
  expect open(table) fails Refusal { place: :column("t", "x"), reason: :bad_formula(13, _) }
}

test "a column can be summed up from another sheet" {
  function = each("SUM", "AVERAGE", "MIN", "MAX", "COUNT", "COUNTA")
  book = formulas.build([
    Sheet {
      name: "Summary",
      blocks: [:cells([NamedCell.computed("x", "{function}(sales.result)")])],
    },
    Sheet { name: "Q1", blocks: [:note("Sales"), :table(sales("amount"))] },
  ])

  expect lines(book.sheets[0]) == ["x|={function}('Q1'!$B$4:$B$6)"]
}

test "a table with no rows keeps an empty one for ranges to cover" {
  book = build_blocks([
    :table(Table { ..sales("amount"), rows: [] }),
    :cells([NamedCell.computed("x", "sum(sales.amount)")]),
  ])

  expect lines(book.sheets[0]) == ["amount|result", "", "", "x|=SUM($A$2:$A$2)"]
}

test "an aggregate's table and column have to exist" {
  expect build_blocks([:table(sales("sum(costs.amount)"))]) fails Refusal {
    reason: :unknown_table("costs"),
    ..,
  }

  expect build_blocks([
    :table(sales(each("sum(cost)", "sum(sales.cost)", "running_max(cost)"))),
  ]) fails Refusal { reason: :unknown_column("cost"), .. }

  outside = NamedCell.computed("x", each("sum(amount)", "running_sum(amount)"))
  expect build_blocks([:table(sales("1")), :cells([outside])]) fails Refusal {
    place: :cell("x"),
    reason: :unknown_column("amount"),
  }
}
