import formulas { Address, Column, NamedCell, Refusal, Sheet, Table }
import unicode
import ./helpers { build_blocks, lines }

fn stock() -> Table {
  Table {
    name: "stock",
    columns: [Column { name: "item" }, Column { name: "count", heading: "In stock" }],
    rows: [[:text("Bolt"), :number(40.0)], [:text("=Nut"), :blank]],
  }
}

test "blocks go one below another, with an empty row between them" {
  book = build_blocks([
    :note("Stock report"),
    :cells([]),
    :cells([
      NamedCell.input("rate", :number(0.2), label: "Tax rate"),
      NamedCell.input("audited", :bool(true)),
    ]),
    :table(stock()),
  ])

  grid = book.sheets[0]
  expect lines(grid) == [
    "Stock report", "", "Tax rate|0.2", "audited|TRUE", "", "item|In stock", "Bolt|40", "'=Nut|",
  ]
  expect grid.rows.map(row => row.kind)
    == [:note, :empty, :named_cell, :named_cell, :empty, :headings, :data(0), :data(1)]
  expect grid.get(Address { row: 8, column: 1 }) == :text("=Nut")
  expect grid.get(Address { row: 8, column: 3 }) == :blank
  expect grid.get(Address { row: 9, column: 1 }) == :blank
}

test "the workbook says where each name ended up" {
  book = formulas.build([
    Sheet { name: "Inputs", blocks: [:note("Rates"), :cells([NamedCell.input("rate", :blank)])] },
    Sheet { name: "Stock", blocks: [:table(Table { ..stock(), group_by: ["item"] })] },
  ])

  expect book.areas.map((place, area) => "{place} {area.sheet} {area.first}:{area.last}")
    == ["cell rate 0 B3:B3", "column stock.item 1 B2:B5", "column stock.count 1 C2:C5"]
}

fn empty_sheet(name: Str) -> Sheet { Sheet { name, blocks: [] } }

test "a workbook needs a sheet, though that may be empty" {
  expect formulas.build([]) fails Refusal { place: :workbook, reason: :no_sheets }
  expect "{Refusal { place: :workbook, reason: :no_sheets }}" == "the workbook: it has no sheets"
  expect formulas.build([empty_sheet("Main")]).sheets.map(grid => grid.rows.size) == [0]
}

test "a sheet's name has to be one that a spreadsheet accepts" {
  name = each("", "a/b", `a\b`, "a?", "a*", "[a", "a]", "a:b", "'a", "a'", "a\nb", "HISTORY")
  expect formulas.build([empty_sheet(name)]) fails Refusal {
    place: :sheet(name),
    reason: :bad_sheet_name,
  }
}

test "a sheet's name can't have any control character" {
  expect formulas.build([empty_sheet("a{Char(u8(each(0..32)))}b")]) fails Refusal {
    reason: :bad_sheet_name,
    ..,
  }
}

test "nor one from U+007F to U+009F, or one that XML can't hold, though it may have others" {
  name = "a" + each("\u{7f}", "\u{85}", "\u{9f}", "\u{fffe}", "\u{ffff}")
  expect formulas.build([empty_sheet(name)]) fails Refusal {
    place: :sheet(name),
    reason: :bad_sheet_name,
  }

  for other in ["~", "\u{a0}", "\u{c5}", "\u{fffd}", "\u{1f600}"] {
    expect formulas.build([empty_sheet("a" + other)]) succeeds
  }
}

expect "{formulas.Reason.bad_sheet_name}".contains("no control character, U+FFFE or U+FFFF")

// This is the production Char of XML 1.0.
fn is_in_xml(code: Int) -> Bool {
  code is 0x9 | 0xa | 0xd | 0x20..=0xd7ff | 0xe000..=0xfffd | 0x10000..=0x10ffff
}

test "a sheet's name may have just the characters of XML that aren't controls or Excel's own" {
  // The first two planes have characters of every size and kind.
  for code in 0..0x20000 {
    char = Char.of(u32(code)) else continue
    sheets = [empty_sheet("a{char}b")]
    if is_in_xml(code)
        and unicode.category(char) is not :control
        and not `\/?*[]:`.contains("{char}") {
      expect formulas.build(sheets) succeeds
    } else {
      expect formulas.build(sheets) fails Refusal { reason: :bad_sheet_name, .. }
    }
  }
}

test "a sheet's name has up to 31 characters, and an emoji counts as two" {
  expect formulas.build([empty_sheet("é".repeat(31))]).sheets.size == 1
  expect formulas.build([empty_sheet("é".repeat(30) + "🙂")]) fails Refusal {
    reason: :bad_sheet_name,
    ..,
  }
}

test "a name can't be used twice" {
  expect formulas.build([empty_sheet("Été"), empty_sheet("éTÉ")]) fails Refusal {
    place: :sheet("éTÉ"),
    reason: :duplicate_name,
  }

  expect build_blocks([:table(stock()), :table(stock())]) fails Refusal {
    place: :table("stock"),
    reason: :duplicate_name,
  }

  rate = NamedCell.input("rate", :blank)
  expect build_blocks([:cells([rate]), :cells([rate])]) fails Refusal {
    place: :cell("rate"),
    reason: :duplicate_name,
  }

  item = Column { name: "item" }
  expect build_blocks([:table(Table { ..stock(), columns: [item, item] })]) fails Refusal {
    place: :column("stock", "item"),
    reason: :duplicate_name,
  }
}

test "a table needs columns, and rows that fit them" {
  expect build_blocks([:table(Table { ..stock(), columns: [] })]) fails Refusal {
    place: :table("stock"),
    reason: :no_columns,
  }

  expect build_blocks([
    :table(Table { ..stock(), rows: [[:blank, :blank], [:blank]] }),
  ]) fails Refusal { place: :row("stock", 1), reason: :wrong_row_size(2) }
}

test "a note that's given twice is there twice" {
  book = build_blocks([:note("Draft"), :note("Draft")])
  expect lines(book.sheets[0]) == ["Draft", "", "Draft"]
}
