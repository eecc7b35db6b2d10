// A refusal names the part of a table that has to be mended.

import formulas { Column, NamedCell, Refusal, Sheet, Table, Value }
import ./helpers { build_blocks }

const too_long = Refusal { place: :column("t", "x"), reason: :formula_too_long }

expect "{too_long}" == "column t.x: a formula has at most 8,192 characters"

test "a column's formula that's too long is refused at that column" {
  names = List.filled_by(600, at => "c{at}")
  columns: List<Column> = [Column { name: "a" }, Column { name: "x", formula: names.join("+") }]
  expect formulas.build([
    Sheet { name: "Inputs", blocks: [:cells(names.map(name => NamedCell.input(name, :blank)))] },
    Sheet { name: "Main", blocks: [:table(Table { name: "t", columns, rows: [[:blank]] })] },
  ]) fails too_long
}

test "so is one that only gets too long in a later row, but a bad value is refused at its row" {
  columns: List<Column> = [
    Column { name: "a" },
    Column { name: "w", formula: "a" },
    Column { name: "x", formula: "a" + "+a".repeat(2_499) },
  ]

  var table = Table { name: "t", columns, rows: List.filled(8, [Value.blank]) }
  expect build_blocks([:table(table)]) succeeds

  longer = Table { ..table, rows: List.filled(9, [Value.blank]) }
  expect build_blocks([:table(longer)]) fails too_long

  table.rows[2][0] = :text("a".repeat(32_768))
  expect build_blocks([:table(table)]) fails Refusal { place: :row("t", 2), reason: :text_too_long }
}
