import formulas { Block, Column, NamedCell, Reason, Refusal, Sheet, Table }
import ./helpers { answer, build_blocks, figures, lines, numbers, open, type_over, verdict }
import ./orders { prices }
import ./spreadsheet { Reading, Spreadsheet, divided_by_zero }

const true_margin = "round((revenue - cost) / revenue, 3)"

fn sales(total_formula: Str = true_margin) -> Table {
  Table {
    name: "sales",
    columns: [
      Column { name: "region" },
      Column { name: "revenue", total: :sum },
      Column { name: "cost", total: :sum },
      Column { name: "margin", formula: "(revenue - cost) / revenue", total_formula },
    ],
    rows: [
      [:text("East"), :number(1000.0), :number(900.0)],
      [:text("West"), :number(200.0), :number(100.0)],
      [:text("East"), :number(10.0), :number(1.0)],
    ],
    group_by: ["region"],
  }
}

// Writes figures on one line. Numbers have the 15 digits that a spreadsheet shows, if they're below
// 1000.
fn as_line(readings: [Reading]) -> Text {
  words: List<Text> = readings.map(reading => match reading {
    :number(number) => "{(number * 1e12).round() / 1e12}"
    :text(text) | :error(text) => text
    :bool(is_true) => "{is_true}"
    :blank => "-"
  })

  words.join(" ")
}

test "each group and the whole table get their true margin, which follows an edit" {
  var sheet = open(sales())
  expect as_line(figures(sheet, "sales", "margin", :all_rows)) == "0.1 0.9 0.108 0.5 0.5 0.173"

  type_over(edit sheet, :column("sales", "cost"), 0, :number(496.0))
  expect as_line(figures(sheet, "sales", "margin", :all_rows)) == "0.504 0.9 0.508 0.5 0.5 0.507"

  sheet = open(Table { ..sales(), group_by: [] })
  expect as_line(figures(sheet, "sales", "margin", :all_rows)) == "0.1 0.5 0.9 0.173"
}

test "a total may name another that's a formula, even one to its right" {
  var table = sales()
  formula = "margin * 100"
  table.columns.insert(3, Column { name: "percent", formula, total_formula: formula })
  sheet = open(table)
  expect as_line(figures(sheet, "sales", "percent", :all_rows)) == "10 90 10.8 50 50 17.3"
}

test "an aggregate in a total still covers every data row" {
  var table = sales()
  formula = "round(revenue / sum(revenue), 3)"
  table.columns.push(Column { name: "share", formula, total_formula: formula })
  sheet = open(table)
  expect as_line(figures(sheet, "sales", "share", :all_rows)) == "0.826 0.008 0.835 0.165 0.165 1"
}

fn buys() -> Table {
  Table {
    name: "buys",
    columns: [
      Column { name: "shop" },
      Column { name: "item" },
      Column { name: "price", total_formula: "amount / units" },
      Column { name: "units", total: :sum },
      Column { name: "amount", formula: "price * units", total: :sum },
    ],
    rows: [
      [:text("A"), :text("bolt"), :number(2.0), :number(30.0)],
      [:text("A"), :text("bolt"), :number(6.0), :number(10.0)],
      [:text("A"), :text("nut"), :number(1.0), :number(60.0)],
      [:text("B"), :text("nut"), :number(5.0), :number(100.0)],
    ],
    group_by: ["shop", "item"],
  }
}

test "a column of values has its total's formula at every level" {
  sheet = open(buys())
  expect as_line(figures(sheet, "buys", "price", :all_rows)) == "2 6 3 1 1 1.8 5 5 5 3.4"
}

test "aggregates, conditions and lookups never count a subtotal that's a formula" {
  (formula, value) = each(
    ("sum(buys.price)", 14.0),
    ("average(buys.price)", 3.5),
    ("count(buys.price)", 4.0),
    ("counta(buys.price)", 4.0),
    ("sum_if(buys.price, buys.price < 4)", 3.0),
    ("lookup_last(buys.units, buys.price < 4)", 60.0),
  )

  expect answer(formula, buys()) == :number(value)
}

test "a total's formula gives a table its total row, and room for the label" {
  columns = [Column { name: "a", total_formula: "rate * 100" }]
  table = Table { name: "t", columns, rows: [[:number(1.0)], [:number(2.0)]] }
  book = formulas.build([
    Sheet { name: "Main", blocks: [:table(table)] },
    Sheet { name: "Ann's inputs", blocks: [:cells([NamedCell.input("rate", :number(0.2))])] },
  ])

  expect lines(book.sheets[0]) == ["|a", "1|1", "2|2", "Total|='Ann''s inputs'!$B$1*100"]
  sheet = Spreadsheet { book }
  expect as_line(figures(sheet, "t", "a", :all_rows)) == "1 2 20"
}

test "a total's formula needs no extra column, unless it's in the first" {
  columns: List<Column> = [Column { name: "a" }, Column { name: "b", total_formula: "=7" }]
  table = Table { name: "t", columns, rows: [[:blank, :number(1.0)]] }
  expect lines(build_blocks([:table(table)]).sheets[0]) == ["a|b", "|1", "Total|=7"]
}

test "a table with no rows still has its total's formula" {
  (formula, shown) = each((true_margin, "- #DIV/0!"), ("iferror({true_margin}, 0)", "- 0"))
  sheet = open(Table { ..sales(formula), rows: [], group_by: each([], ["region"]) })
  expect as_line(figures(sheet, "sales", "margin", :all_rows)) == shown
}

test "a condition tests the data rows, and a name in its value is a total" {
  (formula, shown) = each(
    ("count_if(revenue, revenue < cost)", "0.1 0.9 2 0.5 1 3"),
    ("lookup_last(prices.price, prices.price < cost / 20)", "0.1 0.9 9 0.5 4 9"),
    (`lookup(region, region <> "East")`, "0.1 0.9 West 0.5 West West"),
  )

  sheet = open(sales(formula), [:table(prices())])
  expect as_line(figures(sheet, "sales", "margin", :all_rows)) == shown
}

test "a mistake in a total's formula is refused at that total" {
  (formula, reason) = each(
    ("region", Reason.no_total("region")),
    ("sum_if(cost, region = region)", Reason.no_total("region")),
    ("revenu", Reason.unknown_name("revenu")),
    ("revenue +", Reason.bad_formula(9, "expected a value")),
    ("", Reason.bad_formula(0, "expected a value")),
    ("previous(revenue)", Reason.needs_data_row),
    ("running_sum(revenue)", Reason.needs_data_row),
    ("running_sum_if(revenue, cost > 0)", Reason.needs_data_row),
    ("sum_if(revenue, cost > previous(cost))", Reason.needs_data_row),
  )

  table = Table { ..sales(formula), group_by: each([], ["region"]) }
  expect open(table) fails Refusal { place: :total("sales", "margin"), reason }
}

expect verdict([:table(sales("region"))])
  == "the total of column sales.margin: region stands for that column's total here, and it has none"

test "a name that a column and a cell share is refused in a total's formula" {
  name = each("cost", "region")
  var table = sales(name)
  table.columns[3].formula = "1"
  expect open(table, [:cells([NamedCell.input(name, :blank)])]) fails Refusal {
    place: :total("sales", "margin"),
    reason: :ambiguous_name(name),
  }
}

test "a column can't have both kinds of total" {
  var table = sales()
  table.columns[3].total = :average
  expect open(table) fails Refusal { place: :total("sales", "margin"), reason: :two_totals }
}

test "totals that name themselves or each other are circular" {
  margin = formulas.Place.total("sales", "margin")
  var table = Table { ..sales("margin + 1"), group_by: each([], ["region"]) }
  expect open(table) fails Refusal { place: margin, reason: :circular([margin]) }

  table.columns[3].total_formula = "percent / 100"
  table.columns.push(Column { name: "percent", formula: "1", total_formula: "margin * 100" })
  expect open(table) fails Refusal {
    place: margin,
    reason: :circular([margin, :total("sales", "percent")]),
  }
}

test "a subtotal can't read a range that it's in, but the last total is outside that range" {
  formula = each("max(margin)", "sum_if(cost, margin > 0)", "lookup(margin, cost > 0)")
  expect open(sales(formula)) fails Refusal { reason: :circular([:total("sales", "margin")]), .. }

  expect open(Table { ..sales(formula), group_by: [] }) succeeds
}

test "a subtotal can't lead back to a range that it's in through a named cell" {
  best = Block.cells([NamedCell.computed("best", "max(sales.margin)")])
  expect open(sales("best"), [best]) fails Refusal {
    place: :cell("best"),
    reason: :circular([:cell("best"), :total("sales", "margin")]),
  }

  expect verdict([:table(sales("best")), best])
    == "cell best: it's circular: cell best -> the total of column sales.margin -> cell best"

  sheet = open(Table { ..sales("best"), group_by: [] }, [best])
  expect as_line(figures(sheet, "sales", "margin", :all_rows)) == "0.1 0.5 0.9 0.9"
}

test "a data row reads the subtotals in its ranges, and no others" {
  // Every subtotal of price reads all the amounts, or else just those of its own group.
  (amount, reads_all, reads_group) = each(
    ("price * units", true, true),
    ("previous(price)", false, true),
    ("running_sum(price)", false, true),
    ("running_sum_if(units, price > 0)", false, true),
    ("sum(price)", false, false),
  )

  (total, is_accepted) = each(("sum(amount)", reads_all), ("amount / units", reads_group))
  var table = buys()
  table.columns[2].total_formula = total
  table.columns[4].formula = amount
  if is_accepted {
    sheet = open(table)
    expect figures(sheet, "buys", "price", :all_rows) succeeds
  } else {
    expect open(table) fails Refusal { reason: :circular(cycle), .. }
      and cycle.has(:total("buys", "price"))
  }

  expect open(Table { ..table, group_by: [] }) succeeds
}

test "a total's formula is measured in its own row, and named if it's too long" {
  // The data ends in row 9 or above, so only a total's reference has two digits, as in =D10.
  table = Table { ..sales(), rows: List.filled(8, sales().rows[0]), group_by: each([], ["region"]) }
  longest = "-".repeat(8_192 - 4) + "cost"
  expect open(Table { ..table, columns: sales(longest).columns }) succeeds
  expect open(Table { ..table, columns: sales("-" + longest).columns }) fails Refusal {
    place: :total("sales", "margin"),
    reason: :formula_too_long,
  }
}

test "in an .xlsx file, MAXIFS has a prefix in a total's formula" {
  book =
    formulas.build([Sheet { name: "Main", blocks: [:table(sales("cost / max(cost)"))] }], :xlsx)
  expect book.sheets[0].rows[3].cells[4] == :formula(`=D4/_xlfn.MAXIFS($D$2:$D$6,$A$2:$A$6,">0")`)
}

test "a filter changes the totals that a formula names, and not its aggregates" {
  var sheet = open(sales("revenue & sum(revenue)"))
  sheet.filtered_out.add((0, 2))
  expect as_line(figures(sheet, "sales", "margin", :all_rows))
    == "0.1 0.9 101210 0.5 2001210 2101210"
}

test "a filter changes a total only if its table is grouped, and never changes count(revenue)" {
  (group_by, revenue, count) = each<(List<Text>, List<Reading>, List<Reading>)>(
    (["region"], numbers([50, 50]), numbers([3, 3])),
    ([], numbers([60]), numbers([3])),
  )

  var sheet = open(Table {
    name: "t",
    columns: [
      Column { name: "region" },
      Column { name: "revenue", total: :sum },
      Column { name: "n", formula: "1", total_formula: "count(revenue)" },
    ],
    rows: [[:text("E"), :number(10.0)], [:text("E"), :number(20.0)], [:text("E"), :number(30.0)]],
    group_by,
  })

  sheet.filtered_out.add((0, 2))
  expect figures(sheet, "t", "revenue", :total_rows) == revenue
  expect figures(sheet, "t", "n", :total_rows) == count
}

test "an error in a subtotal's formula spoils a conditional sum, but no aggregate or lookup" {
  var table = buys()
  table.rows[3][3] = :number(0.0)
  expect answer(`sum_if(buys.price, buys.shop = "A")`, table) == divided_by_zero
  expect answer("sum(buys.price)", table) == :number(14.0)
  expect answer("lookup_last(buys.units, buys.price <> 5)", table) == :number(60.0)
}
