import formulas { Column, NamedCell, Refusal, Table }
import ./helpers { build_blocks, lines }

fn account(formula: Str) -> Table {
  Table {
    name: "account",
    columns: [Column { name: "paid" }, Column { name: "balance", formula }],
    rows: [[:number(5.0)], [:number(7.0)]],
  }
}

test "with previous, the first row has the same formula as the rest, and takes the starting value" {
  book = build_blocks([
    :cells([NamedCell.input("opening", :number(100.0))]),
    :table(account("previous(balance, opening) - paid")),
  ])

  expect lines(book.sheets[0])[3..] == [
    "5|=IF(ROW(B3)=ROW(B$3),$B$1,B3)-A4",
    "7|=IF(ROW(B4)=ROW(B$3),$B$1,B4)-A5",
  ]
}

test "in a grouped table, the previous row is found by its number" {
  book = build_blocks([:table(Table { ..account("previous(balance)"), group_by: ["paid"] })])
  expect lines(book.sheets[0])[1..4] == [
    "1|5|=IF($A2=1,0,LOOKUP($A2-1,$A$1:$A1,C$1:C1))",
    "'5 Total||",
    "2|7|=IF($A4=1,0,LOOKUP($A4-1,$A$1:$A3,C$1:C3))",
  ]
}

test "the starting value of previous can be any formula, even one that looks up a row itself" {
  table = account("previous(balance, 2 * previous(paid, paid + 1))")
  expect lines(build_blocks([:table(table)]).sheets[0])[2]
    == "7|=IF(ROW(B2)=ROW(B$1),2*IF(ROW(A2)=ROW(A$1),A3+1,A2),B2)"
  expect lines(build_blocks([:table(Table { ..table, group_by: ["paid"] })]).sheets[0])[3]
    == "2|7|=IF($A4=1,2*IF($A4=1,B4+1,LOOKUP($A4-1,$A$1:$A3,B$1:B3)),LOOKUP($A4-1,$A$1:$A3,C$1:C3))"
}

test "a named cell has no previous row" {
  expect build_blocks([
    :table(account("1")),
    :cells([NamedCell.computed("x", "previous(paid)")]),
  ]) fails Refusal { place: :cell("x"), reason: :unknown_column("paid") }
}
