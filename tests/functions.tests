// A spreadsheet won't open a file in which a function has the wrong number of values.

import formulas { NamedCell, Refusal }
import ./helpers { build_blocks }

// These are written as Excel's help gives them, with brackets around what can be left out.
const signatures = """
  ABS(number)
  ACOS(number)
  ASIN(number)
  ATAN(number)
  ATAN2(x, y)
  CEILING(number, significance)
  COS(number)
  DATE(year, month, day)
  DAY(date)
  DEGREES(angle)
  EDATE(start, months)
  EOMONTH(start, months)
  EXACT(text1, text2)
  EXP(number)
  FIND(find_text, within_text, [start])
  FLOOR(number, significance)
  FV(rate, nper, pmt, [pv], [type])
  HOUR(time)
  IF(test, if_true, [if_false])
  IFERROR(value, if_error)
  INT(number)
  IPMT(rate, per, nper, pv, [fv], [type])
  ISBLANK(value)
  ISERROR(value)
  ISNUMBER(value)
  ISTEXT(value)
  LEFT(text, [count])
  LEN(text)
  LN(number)
  LOG(number, [base])
  LOG10(number)
  LOWER(text)
  MID(text, start, count)
  MINUTE(time)
  MOD(number, divisor)
  MONTH(date)
  MROUND(number, multiple)
  N(value)
  NA()
  NETWORKDAYS(start, end, [holidays])
  NOT(logical)
  NOW()
  NPER(rate, pmt, pv, [fv], [type])
  PI()
  PMT(rate, nper, pv, [fv], [type])
  POWER(number, power)
  PPMT(rate, per, nper, pv, [fv], [type])
  PROPER(text)
  PV(rate, nper, pmt, [fv], [type])
  QUOTIENT(numerator, denominator)
  RADIANS(angle)
  RATE(nper, pmt, pv, [fv], [type], [guess])
  REPT(text, times)
  RIGHT(text, [count])
  ROUND(number, digits)
  ROUNDDOWN(number, digits)
  ROUNDUP(number, digits)
  SEARCH(find_text, within_text, [start])
  SECOND(time)
  SIGN(number)
  SIN(number)
  SLN(cost, salvage, life)
  SQRT(number)
  SUBSTITUTE(text, old_text, new_text, [instance])
  TAN(number)
  TEXT(value, format)
  TIME(hour, minute, second)
  TODAY()
  TRIM(text)
  TRUNC(number, [digits])
  UPPER(text)
  VALUE(text)
  WEEKDAY(date, [return_type])
  WEEKNUM(date, [return_type])
  WORKDAY(start, days, [holidays])
  YEAR(date)
  YEARFRAC(start, end, [basis])
  """

fn accepts(function: Str, count: Size) -> Bool {
  call = "{function}({List.filled(count, "1").join(",")})"
  book = build_blocks([:cells([NamedCell.computed("x", call.lower_ascii())])]) catch Refusal {
    reason: :bad_formula(_, _),
    ..,
  } {
    return false
  }

  expect book.sheets[0].rows[0].cells[1] == :formula("={call}")
  true
}

test "a function takes just the values in its signature" {
  signature = each(signatures.lines())
  (function, _) = signature.cut('(')
  most = if signature.ends_with("()") { 0 } else { signature.count(",") + 1 }
  least = most - signature.count("[")
  for count in 0..=most + 1 { expect accepts(function, count) == (least <= count <= most) }
}

// An aggregate needs two values here, since with one it takes the name of a column.
test "a function of a list takes up to 255 values" {
  (function, least) = each(
    ("AND", 1),
    ("OR", 1),
    ("CHOOSE", 2),
    ("AVERAGE", 2),
    ("COUNT", 2),
    ("COUNTA", 2),
    ("MAX", 2),
    ("MIN", 2),
    ("SUM", 2),
  )

  for count in [0, 1, 2, 255, 256] { expect accepts(function, count) == (least <= count <= 255) }
}
