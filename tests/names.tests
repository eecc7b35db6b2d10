import formulas { Column, NamedCell, Refusal, Sheet, Table }
import ./helpers { build_blocks, figures, lines, numbers, open, verdict }

fn orders(formula: Str) -> Table {
  Table {
    name: "orders",
    columns: [
      Column { name: "price" },
      Column { name: "tax", formula },
      Column { name: "Item no." },
    ],
    rows: [[:number(10.0), :text("007")], [:number(4.5), :text("=A1")]],
  }
}

test "a column is relative, a named cell is absolute, and another sheet is named" {
  book = formulas.build([
    Sheet {
      name: "Orders",
      blocks: [
        :table(orders("price * tax_rate + fee")),
        :cells([NamedCell.computed("fee", "tax_rate * 2")]),
      ],
    },
    Sheet { name: "Ann's inputs", blocks: [:cells([NamedCell.input("tax_rate", :number(0.2))])] },
  ])

  expect lines(book.sheets[0]) == [
    "price|tax|Item no.",
    "10|=A2*'Ann''s inputs'!$B$1+$B$5|'007",
    "4.5|=A3*'Ann''s inputs'!$B$1+$B$5|'=A1",
    "",
    "fee|='Ann''s inputs'!$B$1*2",
  ]
}

test "a string is left alone, even if it looks like a name or a reference" {
  book = build_blocks([:table(orders(`[Item no.] & " price ""A2"""`))])
  expect book.sheets[0].rows[2].cells[1] == :formula(`=C3&" price ""A2"""`)
}

test "a quoted name finds its cell, whatever it holds" (name: Text) {
  reader = NamedCell.computed("not " + name, formulas.quote_name(name), label: "")
  book = build_blocks([:cells([NamedCell.input(name, :blank, label: ""), reader])])
  expect book.sheets[0].rows[1].cells[1] == :formula("=$B$1")
}

fn check_column_is_found(name: Str) {
  quoted = formulas.quote_name(name)
  formula = "{quoted}+sum({quoted}.{quoted})+running_sum({quoted})+previous({quoted})"
  columns: List<Column> = [
    Column { name, heading: "" },
    Column { name: "not " + name, heading: "", formula },
  ]
  book = build_blocks([:table(Table { name, columns, rows: [[:blank]] })])
  expect book.sheets[0].rows[1].cells[1]
    == :formula("=A2+SUM($A$2:$A$2)+SUM(A$2:A2)+IF(ROW(A1)=ROW(A$1),0,A1)")
}

test "a quoted name finds its table and its column, whatever it holds" (name: Text) {
  check_column_is_found(name)
  check_column_is_found(" {name}] ")
}

test "a name has to mean exactly one thing" {
  expect build_blocks([:table(orders("Price"))]) fails Refusal {
    place: :column("orders", "tax"),
    reason: :unknown_name("Price"),
  }

  expect build_blocks([
    :table(orders("1")),
    :cells([NamedCell.computed("x", "price")]),
  ]) fails Refusal { place: :cell("x"), reason: :unknown_name("price") }
  expect build_blocks([
    :table(orders("price")),
    :cells([NamedCell.input("price", :blank)]),
  ]) fails Refusal { place: :column("orders", "tax"), reason: :ambiguous_name("price") }
}

test "a name that a column and a cell share means the column, where only a column can go" {
  cell = formulas.Block.cells([NamedCell.input("price", :blank)])
  (source, formula) = each(
    ("sum(price)", "=SUM($A$2:$A$3)"),
    ("running_sum(price)", "=SUM(A$2:A2)"),
    ("previous(price)", "=IF(ROW(A1)=ROW(A$1),0,A1)"),
  )

  expect build_blocks([:table(orders(source)), cell]).sheets[0].rows[1].cells[1]
    == :formula(formula)
  expect build_blocks([
    :table(orders(each("sum(price, 1)", "previous(tax, price)"))),
    cell,
  ]) fails Refusal { reason: :ambiguous_name("price"), .. }
}

test "True is refused where it could be a column or a truth value" {
  var answers = Table {
    name: "answers",
    columns: [
      Column { name: "True" },
      Column { name: "False" },
      Column { name: "share", formula: "True / (True + False)" },
    ],
    rows: [[:number(1.0), :number(3.0)]],
  }

  expect build_blocks([:table(answers)]) fails Refusal {
    place: :column("answers", "share"),
    reason: :ambiguous_truth("True"),
  }

  // Brackets mean the column, and another case means the value.
  answers.columns[2].formula = "if(TRUE, [True] / sum(True), false)"
  expect lines(build_blocks([:table(answers)]).sheets[0])[1]
    == "1|3|=IF(TRUE,A2/SUM($A$2:$A$2),FALSE)"
}

test "True is refused in a named cell's formula if a cell has that name, but not if a column does" {
  reader = NamedCell.computed("x", "True")
  expect build_blocks([:cells([reader, NamedCell.input("True", :blank)])]) fails Refusal {
    place: :cell("x"),
    reason: :ambiguous_truth("True"),
  }

  table = Table { name: "t", columns: [Column { name: "True" }], rows: [] }
  expect lines(build_blocks([:cells([reader]), :table(table)]).sheets[0])[0] == "x|=TRUE"
}

test "a number is a number even if a column has it for a name, unless it's in brackets" {
  (formula, figure) = each(("2025 - 2024", 1), ("[2025] - [2024]", 5))
  table = Table {
    name: "t",
    columns: [Column { name: "2024" }, Column { name: "2025" }, Column { name: "x", formula }],
    rows: [[:number(10.0), :number(15.0)]],
  }

  expect figures(open(table), "t", "x") == numbers([figure])
}

// Words that mean something else to the parser, to a spreadsheet or to a reader of numbers.
const loaded_words: List<Text> = [
  "true", "false", "sum", "count", "running_sum", "previous", "if", "and", "not", "pi", "today",
  "na", "n", "log10", "a1", "r1c1", "e", "e5", "inf", "nan", "null", "blank", "_", "sum_if",
  "lookup",
]

// Returns what the source becomes, or none if it's refused, where a column or a cell has the name.
fn formula_beside(name: Str, is_column: Bool, source: Str) -> formulas.Cell? {
  columns: List<Column> = [
    Column { name: if is_column { name } else { "some other" } },
    Column { name: "the reader", formula: source },
  ]

  book = build_blocks([
    :table(Table { name: "t", columns, rows: [[:blank]] }),
    :cells([NamedCell.input(if is_column { "some other" } else { name }, :blank)]),
  ]) catch _ {
    return none
  }

  book.sheets[0].rows[1].cells[1]
}

test "a word that names a column or a cell is never taken for anything else" (capitals: u16) {
  for word in loaded_words {
    var name = ""
    for at, byte in word.bytes {
      name.push_char(Char(if (capitals >> at) & 1 == 1 { byte.upper_ascii() } else { byte }))
    }

    for is_column in [true, false] {
      for source in [
        "@",
        "1+@",
        "-@%",
        "(@)",
        "max(@, 1)",
        "if(1, 2, @)",
        "previous([the reader], @)",
      ] {
        bracketed = formula_beside(name, is_column, source.replace("@", formulas.quote_name(name)))
        bare = formula_beside(name, is_column, source.replace("@", name))
        expect bracketed is not none

        // A word may only be refused if it would also make sense without the name.
        has_other_meaning = formula_beside("no name", is_column, name) is not none
        expect bare == if has_other_meaning { none } else { bracketed }
      }
    }
  }
}

test "a mistake in a formula is refused, even in a table with no rows" {
  expect verdict([:table(Table { ..orders("price *"), rows: [] })])
    == "column orders.tax: at offset 7 of its formula, expected a value"
}

const words: List<Text> = [
  "price",
  "[Item no.]",
  "orders.price",
  "1",
  "1e5",
  "2E-1",
  ".",
  "e",
  "true",
  `"a"`,
  "log10(",
  "pi(",
  "if(",
  "sum(",
  "running_count(",
  "previous(",
  "(",
  ")",
  ",",
  "-",
  "%",
  "<",
  "=",
  "&",
  " ",
]

// Random text hardly ever gets past its first word.
test "any three words are a formula or are refused, and nothing in one runs together" {
  for first in words {
    for second in words {
      for third in words {
        for end in ["", ")"] {
          _ = build_blocks([:table(orders(first + second + third + end))]) catch refusal {
            expect refusal.place == :column("orders", "tax")
          }
        }
      }
    }
  }
}
