import formulas { Cell, Column, NamedCell, Refusal, Sheet, Table, Value }
import time
import ./helpers { build_blocks, figures, lines, numbers }
import ./spreadsheet { Spreadsheet }

test "a total row follows the data, and no range takes it in" {
  book = build_blocks([
    :table(Table {
      name: "sales",
      columns: [
        Column { name: "item" },
        Column { name: "price", total: :average },
        Column { name: "share", formula: "price / sum(price)", total: :sum },
      ],
      rows: [[:text("Bolt"), :number(1.0)], [:text("Nut"), :number(3.0)]],
    }),
    :cells([NamedCell.computed("all", "sum(sales.price)")]),
  ])

  expect lines(book.sheets[0]) == [
    "item|price|share",
    "Bolt|1|=B2/SUM($B$2:$B$3)",
    "Nut|3|=B3/SUM($B$2:$B$3)",
    "Total|=AVERAGE(B2:B3)|=SUM(C2:C3)",
    "",
    "all|=SUM($B$2:$B$3)",
  ]

  expect book.sheets[0].rows[3].kind == :total
}

test "if the first column has a total, an extra column makes room for the label" {
  columns = [Column { name: "a", total: :sum }, Column { name: "b", formula: "a" }]
  table = Table { name: "t", columns, rows: [[:number(7.0)]], total_label: "=Summe" }
  expect lines(build_blocks([:table(table)]).sheets[0])
    == ["|a|b", "1|7|=B2", "'=Summe|=SUM(B2:B2)|"]
  expect lines(build_blocks([:table(Table { ..table, rows: [] })]).sheets[0])
    == ["|a|b", "", "'=Summe|=SUM(B2:B2)|"]
}

fn grouped_sales(formula: Str) -> Table {
  Table {
    name: "sales",
    columns: [
      Column { name: "region" },
      Column { name: "amount", total: :sum },
      Column { name: "result", formula, total: :max },
    ],
    rows: [
      [:text("East"), :number(1.0)],
      [:text("West"), :number(2.0)],
      [:text("East"), :number(4.0)],
    ],
    group_by: ["region"],
  }
}

test "each group gets a subtotal, which a running sum and the grand total both skip" {
  grid = build_blocks([:table(grouped_sales("running_sum(amount)"))]).sheets[0]
  expect lines(grid) == [
    "|region|amount|result",
    `1|East|1|=SUMIFS(C$2:C2,A$2:A2,">0")`,
    `2|East|4|=SUMIFS(C$2:C3,A$2:A3,">0")`,
    "East Total||=SUBTOTAL(9,C2:C3)|=SUBTOTAL(4,D2:D3)",
    `3|West|2|=SUMIFS(C$2:C5,A$2:A5,">0")`,
    "West Total||=SUBTOTAL(9,C5:C5)|=SUBTOTAL(4,D5:D5)",
    "Total||=SUBTOTAL(9,C2:C6)|=SUBTOTAL(4,D2:D6)",
  ]

  expect grid.rows.map(row => row.kind)
    == [:headings, :data(0), :data(2), :subtotal(0), :data(1), :subtotal(0), :total]
}

test "every aggregate skips subtotals, in the columns that have them" {
  (source, formula) = each(
    ("average(amount)", `=AVERAGEIFS($C$2:$C$6,$A$2:$A$6,">0")`),
    ("min(amount)", `=MINIFS($C$2:$C$6,$A$2:$A$6,">0")`),
    ("max(amount)", `=MAXIFS($C$2:$C$6,$A$2:$A$6,">0")`),
    ("count(amount)", "=SUMPRODUCT(ISNUMBER($C$2:$C$6)*ISNUMBER($A$2:$A$6))"),
    ("counta(amount)", `=COUNTIFS($C$2:$C$6,"<>",$A$2:$A$6,">0")`),
    ("counta(region)", "=COUNTA($B$2:$B$6)"),
  )

  expect build_blocks([:table(grouped_sales(source))]).sheets[0].rows[1].cells[3]
    == :formula(formula)
}

test "in an .xlsx file, MINIFS and MAXIFS have a prefix" {
  table =
    grouped_sales(`running_min(amount) & running_max(amount) & running_sum(amount) & "MAXIFS("`)
  book = formulas.build([Sheet { name: "Main", blocks: [:table(table)] }], :xlsx)
  ranges = `(C$2:C2,A$2:A2,">0")`
  expect book.sheets[0].rows[1].cells[3] == :formula(
    `=_xlfn.MINIFS` + ranges + "&_xlfn.MAXIFS" + ranges + "&SUMIFS" + ranges + `&"MAXIFS("`
  )
}

test "in an .xlsx file, MAXIFS has a prefix in a named cell's formula" {
  cells = [NamedCell.computed("x", "max(sales.amount)")]
  sheet = Sheet { name: "Main", blocks: [:cells(cells), :table(grouped_sales("1"))] }
  expect formulas.build([sheet], :xlsx).sheets[0].rows[0].cells[1]
    == :formula(`=_xlfn.MAXIFS($C$4:$C$8,$A$4:$A$8,">0")`)
}

test "only equal values share a group, and its label is always text" {
  keys: List<Value> = [
    :number(1.0),
    :text("1"),
    :blank,
    :text("=A1"),
    :text("a"),
    :text("A"),
    :number(1.0),
  ]
  rows: List<List<Value>> = keys.map(key => [key, :blank])
  grid = build_blocks([:table(Table { ..grouped_sales("1"), rows })]).sheets[0]
  expect grid.rows.filter(row => row.kind is :subtotal(_)).map(row => row.cells[0])
    == ["1", "1", "(blank)", "=A1", "a", "A"].map(name => Cell.text("{name} Total"))
}

test "dates, truth values and numbers are grouped apart, and apart from text that looks like them" {
  keys: List<Value> = [
    :date(time.Date { year: 2027, month: 1, day: 7 }),
    :date(time.Date { year: 2027, month: 1, day: 8 }),
    :text("2027-01-07"),
    :bool(true),
    :bool(false),
    :text("TRUE"),
    :number(0.0),
    :number(0.1 + 0.2),
    :number(0.3),
    :blank,
    :text(""),
    :text("(blank)"),
  ]

  names = [
    "2027-01-07", "2027-01-08", "2027-01-07", "TRUE", "FALSE", "TRUE", "0", "0.30000000000000004",
    "0.3", "(blank)", "(blank)", "(blank)",
  ]

  var rows: List<List<Value>> = (keys + keys).map(key => [key, :blank])
  rows[keys.size + 6][0] = :number(-0.0)
  grid = build_blocks([:table(Table { ..grouped_sales("1"), rows })]).sheets[0]
  for at, name in names {
    group = grid.rows[1 + 3 * at..4 + 3 * at]
    expect group.map(row => row.kind) == [:data(at), :data(keys.size + at), :subtotal(0)]
    expect group[2].cells[0] == :text("{name} Total")
  }
}

test "a group of empty text or spaces is labeled as a blank one is, and keeps its own rows" {
  rows: List<List<Value>> = [
    [:text(""), :number(1.0)],
    [:blank, :number(2.0)],
    [:text("A"), :number(4.0)],
    [:text(" "), :number(8.0)],
    [:text(""), :number(16.0)],
    [:text(" B"), :number(32.0)],
  ]

  total_label = each("Total", "Sum")
  book = build_blocks([:table(Table { ..grouped_sales("1"), rows, total_label })])
  grid = book.sheets[0]
  regions = grid.rows.filter(row => row.kind is :data(_)).map(row => row.cells[1])
  expect regions == [:text(""), :text(""), :blank, :text("A"), :text(" "), :text(" B")]

  labels = grid.rows.filter(row => row.kind is :subtotal(_) | :total).map(row => row.cells[0])
  expect labels == [
    :text("(blank) {total_label}"),
    :text("(blank) {total_label}"),
    :text("A {total_label}"),
    :text("(blank) {total_label}"),
    :text(" B {total_label}"),
    :text(total_label),
  ]

  expect figures(Spreadsheet { book }, "sales", "amount", :total_rows)
    == numbers([17, 2, 4, 8, 32, 63])
}

table Spacing     | character: Str {
  space           | " "
  tab             | "\t"
  line_feed       | "\n"
  carriage_return | "\r"
}

test "at every level, a label calls mere spacing blank, and keeps any other text whole" (
  spacing: List<Spacing>,
) {
  padding = spacing.map(kind => kind.character).join("")
  middle = each("", "x", "\u{c}", "\u{a0}")
  text = padding + middle + padding
  table = Table {
    ..grouped_sales("1"),
    rows: [[:text(text), :text(text)]],
    group_by: ["region", "amount"],
  }

  rows = build_blocks([:table(table)]).sheets[0].rows
  label = Cell.text(if middle.is_empty() { "(blank) Total" } else { "{text} Total" })
  expect rows[1].cells[1] == :text(text)
  expect rows[2..].map(row => row.cells[0]) == [label, label, :text("Total")]
}

test "groups nest in the order of group_by, and each subtotal is named for its own group" {
  columns: List<Column> = [
    Column { name: "one", formula: "1", total: :sum },
    Column { name: "shop" },
    Column { name: "year" },
    Column { name: "city" },
  ]

  rows: List<List<Value>> = [
    [:text("Mall"), :number(2026.0), :text("Oslo")],
    [:text("Mall"), :number(2026.0), :text("Bern")],
    [:text("Pier"), :number(2026.0), :text("Oslo")],
  ]

  table = Table { name: "t", columns, rows, group_by: ["year", "city", "shop"] }
  expect lines(build_blocks([:table(table)]).sheets[0]) == [
    "|one|shop|year|city",
    "1|=1|Mall|2026|Oslo",
    "Mall Total|=SUBTOTAL(9,B2:B2)|||",
    "2|=1|Pier|2026|Oslo",
    "Pier Total|=SUBTOTAL(9,B4:B4)|||",
    "Oslo Total|=SUBTOTAL(9,B2:B5)|||",
    "3|=1|Mall|2026|Bern",
    "Mall Total|=SUBTOTAL(9,B7:B7)|||",
    "Bern Total|=SUBTOTAL(9,B7:B8)|||",
    "'2026 Total|=SUBTOTAL(9,B2:B9)|||",
    "Total|=SUBTOTAL(9,B2:B10)|||",
  ]
}

test "rows can only be grouped by a column of values" {
  name = each("result", "city")
  expect build_blocks([:table(Table { ..grouped_sales("1"), group_by: [name] })]) fails Refusal {
    place: :table("sales"),
    reason: :bad_group(name),
  }
}

test "rows can't be grouped by the same column twice" {
  expect build_blocks([
    :table(Table { ..grouped_sales("1"), group_by: ["region", "amount", "region"] }),
  ]) fails Refusal { place: :table("sales"), reason: :repeated_group("region") }
}
