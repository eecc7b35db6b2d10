import formulas { Address, Column, NamedCell, Refusal, Sheet, Table }
import ./helpers { build_blocks, lines }

fn stock() -> Table {
  Table {
    name: "stock",
    columns: [Column { name: "item" }, Column { name: "count", heading: "In stock" }],
    rows: [[:text("Bolt"), :number(40.0)], [:text("=Nut"), :blank]],
  }
}

test "blocks go one below another, with an empty row between them" {
  book = build_blocks([
    :note("Stock report"),
    :cells([]),
    :cells([
      NamedCell.input("rate", :number(0.2), label: "Tax rate"),
      NamedCell.input("audited", :bool(true)),
    ]),
    :table(stock()),
  ])

  grid = book.sheets[0]
  expect lines(grid) == [
    "Stock report", "", "Tax rate|0.2", "audited|TRUE", "", "item|In stock", "Bolt|40", "'=Nut|",
  ]
  expect grid.rows.map(row => row.kind)
    == [:note, :empty, :named_cell, :named_cell, :empty, :headings, :data(0), :data(1)]
  expect grid.get(Address { row: 8, column: 1 }) == :text("=Nut")
  expect grid.get(Address { row: 8, column: 3 }) == :blank
  expect grid.get(Address { row: 9, column: 1 }) == :blank
}

test "the workbook says where each name ended up" {
  book = formulas.build([
    Sheet { name: "Inputs", blocks: [:note("Rates"), :cells([NamedCell.input("rate", :blank)])] },
    Sheet { name: "Stock", blocks: [:table(Table { ..stock(), group_by: ["item"] })] },
  ])

  expect book.areas.map((place, area) => "{place} {area.sheet} {area.first}:{area.last}")
    == ["cell rate 0 B3:B3", "column stock.item 1 B2:B5", "column stock.count 1 C2:C5"]
}

test "a table's, a cell's or a column's name can't be used twice" {
  expect build_blocks([:table(stock()), :table(stock())]) fails Refusal {
    place: :table("stock"),
    reason: :duplicate_name,
  }

  rate = NamedCell.input("rate", :blank)
  expect build_blocks([:cells([rate]), :cells([rate])]) fails Refusal {
    place: :cell("rate"),
    reason: :duplicate_name,
  }

  item = Column { name: "item" }
  expect build_blocks([:table(Table { ..stock(), columns: [item, item] })]) fails Refusal {
    place: :column("stock", "item"),
    reason: :duplicate_name,
  }
}

test "a table needs columns, and rows that fit them" {
  expect build_blocks([:table(Table { ..stock(), columns: [] })]) fails Refusal {
    place: :table("stock"),
    reason: :no_columns,
  }

  expect build_blocks([
    :table(Table { ..stock(), rows: [[:blank, :blank], [:blank]] }),
  ]) fails Refusal { place: :row("stock", 1), reason: :wrong_row_size(2) }
}

test "a note that's given twice is there twice" {
  book = build_blocks([:note("Draft"), :note("Draft")])
  expect lines(book.sheets[0]) == ["Draft", "", "Draft"]
}
