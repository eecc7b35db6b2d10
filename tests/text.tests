// Outside text stays text, wherever it's put.

import formulas { Cell, Column, NamedCell, Table }
import ./helpers { build_blocks }

const spacing = ascii_set(" \t\n\r")

// Puts the text everywhere but in a formula, and expects to find it unchanged.
fn check_stays_text(text: Str) {
  book = build_blocks([
    :note(text),
    :cells([NamedCell.input(text, :text(text)), NamedCell.computed(text + "2", "1", label: text)]),
    :table(Table {
      name: text,
      columns: [Column { name: text }, Column { name: text + "2", heading: text, formula: "2" }],
      rows: [[:text(text)]],
      group_by: [text],
      total_label: text,
    }),
  ])

  same = Cell.text(text)
  group: Str = if text.trim_chars(spacing).is_empty() { "(blank)" } else { text }
  expected: List<List<Cell>> = [
    [same],
    [],
    [same, same],
    [same, :formula("=1")],
    [],
    [:blank, same, same],
    [:number(1.0), same, :formula("=2")],
    [:text("{group} {text}"), :blank, :blank],
    [same, :blank, :blank],
  ]

  expect book.sheets[0].rows.map(row => row.cells) == expected
}

test "text that looks like a formula stays text" {
  check_stays_text(each("=1+1", "=A1", "=", "+1", "-A1", "@SUM(A1)", " =1", "'=1", "''", "\{=1}"))
}

test "any text stays text" (text: Text) { check_stays_text(each("", "=") + text) }

fn formula_for(source: Str) -> Cell {
  cells: List<NamedCell> = [NamedCell.input("secret", :blank), NamedCell.computed("x", source)]
  build_blocks([:cells(cells)]).sheets[0].rows[1].cells[1]
}

expect formulas.quote_name("[a]]b") == "[[a]]]]b]"

test "a quoted string can't end early and read a cell" {
  expect formula_for(formulas.quote_string(`"&secret&"`)) == :formula(`="""&secret&"""`)
}

test "any text that's short enough can go in a formula as a string" (text: Text) {
  short = text.first_bytes(250) + each("", `"`)
  expect formula_for(formulas.quote_string(short) + "&secret")
    == :formula(`="` + short.replace(`"`, `""`) + `"&$B$1`)
}
