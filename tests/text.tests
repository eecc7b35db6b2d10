// Outside text stays text, wherever it's put.

import formulas { Cell, Column, NamedCell, Table }
import ./helpers { build_blocks }

// Puts the text everywhere but in a formula, and expects to find it unchanged.
fn check_stays_text(text: Str) {
  book = build_blocks([
    :note(text),
    :cells([NamedCell.input(text, :text(text)), NamedCell.computed(text + "2", "1", label: text)]),
    :table(Table {
      name: text,
      columns: [Column { name: text }, Column { name: text + "2", heading: text, formula: "2" }],
      rows: [[:text(text)]],
      group_by: [text],
      total_label: text,
    }),
  ])

  same = Cell.text(text)
  expected: List<List<Cell>> = [
    [same],
    [],
    [same, same],
    [same, :formula("=1")],
    [],
    [:blank, same, same],
    [:number(1.0), same, :formula("=2")],
    [:text("{text} {text}"), :blank, :blank],
    [same, :blank, :blank],
  ]

  expect book.sheets[0].rows.map(row => row.cells) == expected
}

test "text that looks like a formula stays text" {
  check_stays_text(each("=1+1", "=A1", "=", "+1", "-A1", "@SUM(A1)", " =1", "'=1", "''", "\{=1}"))
}

test "any text stays text" (text: Text) { check_stays_text(each("", "=") + text) }
