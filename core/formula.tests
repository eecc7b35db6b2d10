test "copying down moves only the rows that have no $" {
  var formula = Formula()
  for anchor in Anchor.all {
    formula.add([:range(Range { first: Reference { column: 2, row: 9, anchor } }), :symbol('&')])
  }

  formula.add([:string("B9")])
  expect formula.text() == `=B9&$B9&B$9&$B$9&"B9"`
  expect formula.text(rows_down: 1) == `=B10&$B10&B$9&$B$9&"B9"`
}

test "a range that's anchored at its top grows as it's copied" {
  var formula = Formula()
  top = Reference { column: 27, row: 2, anchor: :row }
  formula.add([:range(Range { first: top, last: Reference { ..top, anchor: :relative } })])
  expect formula.text(rows_down: max_rows - 2) == "=AA$2:AA1048576"
}
