import time

test "text that looks like a formula is marked as text" {
  text = each("=1+1", "+1", "-A1", "@SUM(A1)", "\t=1", "\r=1", " =1", "＝1", "'=1", "\{=1}")
  expect Cell.of(:text(text)).entry() == "'" + text
}

test "text that looks like another value is marked as text" {
  text = each(
    "007",
    "1e5",
    "MAR12",
    "2027-01-07",
    "true",
    "False ",
    "#N/A",
    "[x]",
    "^x",
    "(5)",
    "$5",
    "",
  )
  expect Cell.of(:text(text)).entry() == "'" + text
}

expect Cell.of(:text("Unit price (net)")).entry() == "Unit price (net)"

test "blanks, numbers, truth values and dates are typed as they are" {
  expect Cell.of(:blank).entry() == ""
  expect Cell.of(:number(-2.5)).entry() == "-2.5"
  expect Cell.of(:number(-0.0)).entry() == "0"
  expect Cell.of(:bool(true)).entry() == "TRUE" and Cell.of(:bool(false)).entry() == "FALSE"
  expect Cell.of(:date(time.Date { year: 2027, month: 1, day: 7 })).entry() == "2027-01-07"
}

test "a number is typed without losing a digit" (number: F64) {
  if number.is_finite() { expect Cell.number(number).entry().to_float() == number }
}
