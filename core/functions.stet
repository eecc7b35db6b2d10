// The spreadsheet functions that a formula may call.
//
// They're listed so that a misspelling is refused here and not found by whoever opens the workbook.
// Some must never be added. INDIRECT and OFFSET reach cells that the check for circular references
// can't see, and SUBTOTAL or AGGREGATE would hide a row from its column's total.

import ./formula { Piece, close, comma }

// The functions that can be applied to a column. As in a spreadsheet, `count` counts numbers, and
// `counta` counts cells that aren't blank. The code tells SUBTOTAL which one to apply.
pub table Aggregate | function: Str | subtotal_code: Str {
  sum               | "SUM"         | "9"
  average           | "AVERAGE"     | "1"
  min               | "MIN"         | "5"
  max               | "MAX"         | "4"
  count             | "COUNT"       | "2"
  counta            | "COUNTA"      | "3"
}

// Returns a call that applies an aggregate to just those cells of one range that have a row number
// beside them in another.
//
// SUBTOTAL would be shorter, but a spreadsheet takes any cell that calls it for a subtotal, and
// would leave that cell out of its own column's totals.
pub fn on_numbered_rows(
  aggregate: Aggregate,
  dialect: Dialect,
  values: Piece,
  numbers: Piece,
) -> List<Piece> {
  claim result.has(values) and result.has(numbers)
  claim every piece in result {
    piece == values or piece == numbers or (piece is not :range(_) and piece.is_harmless())
  }

  if_numbered: List<Piece> = [comma, numbers, comma, :string(">0"), close]
  prefix = if dialect is :xlsx { "_xlfn." } else { "" }
  match aggregate {
    :sum => [Piece.call("SUMIFS"), values] + if_numbered
    :average => [Piece.call("AVERAGEIFS"), values] + if_numbered
    :min => [Piece.call(prefix + "MINIFS"), values] + if_numbered
    :max => [Piece.call(prefix + "MAXIFS"), values] + if_numbered
    :counta => [Piece.call("COUNTIFS"), values, comma, :string("<>")] + if_numbered
    :count => [Piece.call("SUMPRODUCT"), :call("ISNUMBER"), values, close]
      + [Piece.symbol('*'), :call("ISNUMBER"), numbers, close, close]
  }
}

// An .xlsx file spells the functions that Excel added after 2007 with a prefix, which nobody types.
pub type Dialect = typed | xlsx

pub data Arity { least: Int, most: Int }

// Returns how many single values a function takes. The name has to be in upper case.
pub fn arity(name: Str) -> Arity? {
  (least, most) = match name {
    "NA" | "NOW" | "PI" | "TODAY" => (0, 0)
    "ABS" | "EXP" | "INT" | "LN" | "LOG10" | "SIGN" | "SQRT" => (1, 1)
    "ACOS" | "ASIN" | "ATAN" | "COS" | "DEGREES" | "RADIANS" | "SIN" | "TAN" => (1, 1)
    "ISBLANK" | "ISERROR" | "ISNUMBER" | "ISTEXT" | "N" | "NOT" => (1, 1)
    "LEN" | "LOWER" | "PROPER" | "TRIM" | "UPPER" | "VALUE" => (1, 1)
    "DAY" | "HOUR" | "MINUTE" | "MONTH" | "SECOND" | "YEAR" => (1, 1)
    "LEFT" | "LOG" | "RIGHT" | "TRUNC" | "WEEKDAY" | "WEEKNUM" => (1, 2)
    "AND" | "OR" => (1, 255)
    "ATAN2" | "CEILING" | "FLOOR" | "MOD" | "MROUND" | "POWER" | "QUOTIENT" => (2, 2)
    "ROUND" | "ROUNDDOWN" | "ROUNDUP" => (2, 2)
    "EDATE" | "EOMONTH" | "EXACT" | "IFERROR" | "REPT" | "TEXT" => (2, 2)
    "FIND" | "IF" | "NETWORKDAYS" | "SEARCH" | "WORKDAY" | "YEARFRAC" => (2, 3)
    "AVERAGE" | "CHOOSE" | "COUNT" | "COUNTA" | "MAX" | "MIN" | "SUM" => (2, 255)
    "DATE" | "MID" | "SLN" | "TIME" => (3, 3)
    "SUBSTITUTE" => (3, 4)
    "FV" | "NPER" | "PMT" | "PV" => (3, 5)
    "RATE" => (3, 6)
    "IPMT" | "PPMT" => (4, 6)
    else => return none
  }

  Arity { least, most }
}

pub proof fn listed_functions_are_harmless(piece: Piece) {
  require piece is :call(name) and arity(name) is not none

  claim piece.is_harmless()
}
