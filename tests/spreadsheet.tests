// A small spreadsheet, which knows nothing but the text of each cell. It follows Excel's documented
// behavior, for just the formulas that the tests make.

import formulas { Address, Cell, Workbook }
import scan { Scanner }
import time

pub type Reading = blank | number(F64) | text(Text) | bool(Bool) | error(Text)

pub const not_available: Reading = :error("#N/A")
pub const divided_by_zero: Reading = :error("#DIV/0!")
pub const wrong_type: Reading = :error("#VALUE!")

pub data Circular {}

// This is for a formula that Excel 2019 only works out rightly if it's entered as an array.
data NeedsArrayEntry {}

// One cell of a range, or a single value, whose row is 0.
data Item { value: Reading, row: Int = 0, is_left_out_of_subtotals: Bool = false }

// Where an expression stands. Only some functions work through a range that's in an expression.
data Context { sheet: Int, takes_arrays: Bool = false }

// A cell is none in `known` while it's being worked out.
pub data Spreadsheet {
  book: Workbook,
  known: Map<(Int, Address), Reading?> = Map(),
  filtered_out: Set<(Int, Int)> = Set(),  // Each is a sheet and a row.
}

// Every reference is followed, even in a branch that isn't taken, so this finds any cycle.
pub fn Spreadsheet.value(edit self, sheet: Int, address: Address) -> Reading {
  cell = @book.sheets[sheet].get(address)
  :formula(source) = copy cell else return reading_of(cell)

  if @known.get((sheet, address)) is some(known) { return known else fail Circular {} }
  @known[(sheet, address)] = none

  var input = scan.new(source)
  input.expect_token("=")
  [item] = @expression(edit input, Context { sheet }) else fail NeedsArrayEntry {}
  input.expect_end()
  value = as_shown(item.value)
  @known[(sheet, address)] = value
  value
}

// A formula that gives a blank shows 0.
pub fn as_shown(value: Reading) -> Reading {
  if value is :blank { :number(0.0) } else { value }
}

pub fn reading_of(cell: Cell) -> Reading {
  match cell {
    :blank => :blank
    :number(number) => :number(number)
    :text(text) => :text(text)
    :bool(is_true) => :bool(is_true)
    :date(date) => :number(F64(date.day_number() + 25_569))  // This is right from March 1900.
    :formula(_) => panic("a formula has to be worked out")
  }
}

// These go from the loosest to the tightest.
const operators: List<List<Text>> = [
  ["<=", ">=", "<>", "<", ">", "="],
  ["&"],
  ["+", "-"],
  ["*", "/"],
]

fn Spreadsheet.expression(
  edit self,
  edit input: Scanner,
  context: Context,
  level: Size = 0,
) -> List<Item> {
  if level == operators.size { return @operand(edit input, context) }

  var left = @expression(edit input, context, level + 1)
  while operators[level].first_where(operator => input.eat(operator)) is some(operator) {
    right = @expression(edit input, context, level + 1)
    left = pairwise(left, right, context, (a, b) => operate(a, operator, b))
  }

  left
}

// A single value is paired with each item of a range.
fn pairwise(
  left: [Item],
  right: [Item],
  context: Context,
  combine: fn(Reading, Reading) -> Reading,
) -> List<Item> {
  size = max(left.size, right.size)
  if size > 1 and not context.takes_arrays { fail NeedsArrayEntry {} }
  expect left.size == right.size or min(left.size, right.size) == 1

  List.filled_by(size, at => Item {
    value: combine(left[at % left.size].value, right[at % right.size].value),
  })
}

pub fn operate(left: Reading, operator: Str, right: Reading) -> Reading {
  if left is :error(_) { return left }
  if right is :error(_) { return right }
  if operator == "&" { return :text(as_text(left) + as_text(right)) }
  if operators[0].has(operator) { return :bool(compares(left, operator, right)) }

  a = as_number(left) else return wrong_type
  b = as_number(right) else return wrong_type
  match operator {
    "+" => :number(a + b)
    "-" => :number(a - b)
    "*" => :number(a * b)
    else => if b == 0.0 { divided_by_zero } else { :number(a / b) }
  }
}

fn compares(left: Reading, operator: Str, right: Reading) -> Bool {
  a = rank(left, right)
  b = rank(right, left)
  operator.has(if a < b { '<' } else if a > b { '>' } else { '=' })
}

// Numbers come before text, and text before truth values. Case is ignored, and a blank is the 0,
// the "" or the FALSE that suits the other side.
fn rank(value: Reading, other: Reading) -> (Int, F64, Text) {
  kind = match if value is :blank { other } else { value } {
    :text(_) => 1
    :bool(_) => 2
    else => 0
  }

  if value is :text(text) { return (kind, 0.0, text.lower_ascii()) }
  (kind, as_number(value) else panic("errors aren't compared"), "")
}

fn as_number(value: Reading) -> F64? {
  match value {
    :blank => 0.0
    :number(number) => number
    :bool(is_true) => F64(Int(is_true))
    :text(text) => text.to_float()
    :error(_) => none
  }
}

fn as_text(value: Reading) -> Text {
  match value {
    :blank => ""
    :number(number) => Cell.number(number).entry()
    :bool(is_true) => Cell.bool(is_true).entry()
    :text(text) | :error(text) => text
  }
}

const letters = ascii_set_where(byte => byte is 'A'..='Z')
const digits = ascii_set("0123456789")
const numeral = ascii_set("0123456789.")

fn Spreadsheet.operand(edit self, edit input: Scanner, context: Context) -> List<Item> {
  if input.eat(`"`) { return [Item { value: :text(read_quoted(edit input, '"')) }] }
  if input.eat("TRUE") { return [Item { value: :bool(true) }] }
  if input.eat("FALSE") { return [Item { value: :bool(false) }] }
  if input.eat_while(numeral).to_float() is some(number) {
    return [Item { value: :number(number) }]
  }

  if input.eat("-") {
    zero = [Item { value: :blank }]
    return pairwise(zero, @operand(edit input, context), context, (a, b) => operate(a, "-", b))
  }

  var ahead = input
  function = ahead.eat_while(letters)
  if ahead.eat("(") {
    input = ahead
    var arguments = List<List<Item>>()
    while not input.eat(")") {
      if not arguments.is_empty() { input.expect_token(",") }
      takes_arrays = match (function, arguments.size) {
        ("SUMPRODUCT", _) | ("INDEX", 0) => true
        ("IF" | "IFERROR", _) => false
        else => context.takes_arrays
      }

      arguments.push(@expression(edit input, Context { ..context, takes_arrays }))
    }

    return call(function, arguments, context)
  }

  if not input.eat("'") { return @range(edit input, context.sheet) }
  name = read_quoted(edit input, '\'')
  input.expect_token("!")
  @range(edit input, @book.sheets.find_where(grid => grid.name == name) else panic("no sheet"))
}

// Reads on from just after the opening mark.
fn read_quoted(edit input: Scanner, mark: Ascii) -> Text {
  quote = "{Char(mark)}"
  var text: Text = input.eat_until(mark)
  while input.eat(quote + quote) { text += quote + input.eat_until(mark) }
  input.expect_token(quote)
  text
}

fn Spreadsheet.range(edit self, edit input: Scanner, sheet: Int) -> List<Item> {
  first = read_address(edit input)
  last = if input.eat(":") { read_address(edit input) } else { first }
  expect first.column == last.column and first.row <= last.row

  var items = List<Item>()
  for row in first.row..=last.row {
    address = Address { ..first, row }
    is_subtotal = @book.sheets[sheet].get(address) is :formula(text) and text.contains("SUBTOTAL(")
    is_left_out_of_subtotals = is_subtotal or @filtered_out.has((sheet, row))
    items.push(Item { value: @value(sheet, address), row, is_left_out_of_subtotals })
  }

  items
}

fn read_address(edit input: Scanner) -> Address {
  _ = input.eat("$")
  var column = 0
  for letter in input.eat_while(letters).bytes { column = column * 26 + Int(letter - 'A') + 1 }
  _ = input.eat("$")
  Address { column, row: input.eat_while(digits).to_int() else panic("no row") }
}

fn call(function: Str, arguments: [List<Item>], context: Context) -> List<Item> {
  if function == "NA" { return [Item { value: not_available }] }

  first = arguments[0]
  match function {
    "" => first
    "ROW" | "ISNUMBER" | "ISBLANK" | "ISERROR" => {
      if first.size > 1 and not context.takes_arrays { fail NeedsArrayEntry {} }
      first.map(item => Item { value: inspect(function, item) })
    }
    "EXACT" => pairwise(first, arguments[1], context, exact)
    "IF" | "IFERROR" if arguments.any(items => items.size > 1) => fail NeedsArrayEntry {}
    "INDEX" => match arguments[1][0].value {
      :number(at) => if at == 0.0 { first } else { [first[at.to_int_clamped() - 1]] }
      else => arguments[1]
    }
    else => [Item { value: single_value(function, arguments) }]
  }
}

fn inspect(function: Str, item: Item) -> Reading {
  match function {
    "ROW" => :number(F64(item.row))
    "ISNUMBER" => :bool(item.value is :number(_))
    "ISBLANK" => :bool(item.value is :blank)
    else => :bool(item.value is :error(_))
  }
}

fn exact(left: Reading, right: Reading) -> Reading {
  if left is :error(_) { return left }
  if right is :error(_) { right } else { :bool(as_text(left) == as_text(right)) }
}

fn single_value(function: Str, arguments: [List<Item>]) -> Reading {
  first = arguments[0]
  match function {
    "IF" if first[0].value is :error(_) => first[0].value
    "IF" => arguments[if as_number(first[0].value) == 0.0 { 2 } else { 1 }][0].value
    "IFERROR" => arguments[Int(first[0].value is :error(_))][0].value
    "ROUND" => {
      scale = 10.0.pow(as_number(arguments[1][0].value) else panic("no number of digits"))
      scaled = operate(first[0].value, "*", :number(scale))
      if scaled is :number(number) { :number(number.round() / scale) } else { scaled }
    }
    "DATE" => {
      parts = arguments.map(items => (as_number(items[0].value) else 0.0).to_int_clamped())
      reading_of(:date(time.Date.of(parts[0], parts[1], parts[2]) else panic("no such date")))
    }
    "MATCH" => {
      is_exact = arguments[2][0].value == :number(0.0)
      at = position(first[0].value, arguments[1], is_exact) else return not_available
      :number(F64(at + 1))
    }
    "LOOKUP" => {
      expect arguments[1].size == arguments[2].size
      at = position(first[0].value, arguments[1], false) else return not_available
      arguments[2][at].value
    }
    "SUMPRODUCT" => sum_of_products(arguments)
    "COUNTIFS" => aggregate("COUNTA", matching(first, arguments))
    "SUMIFS" | "AVERAGEIFS" | "MINIFS" | "MAXIFS" =>
      aggregate(function.trim_suffix("IFS"), matching(first, arguments[1..]))
    "SUBTOTAL" => {
      names = ["", "AVERAGE", "COUNT", "COUNTA", "MAX", "MIN", "", "", "", "SUM"]
      code = (as_number(first[0].value) else 0.0).to_int_clamped()
      aggregate(
        names[code],
        arguments[1].filter(item => not item.is_left_out_of_subtotals).map(item => item.value),
      )
    }
    else => aggregate(function, first.map(item => item.value))
  }
}

// Finds the first number that equals the key, or else the last that isn't above it, which takes the
// numbers to be in order.
fn position(key: Reading, keys: [Item], is_exact: Bool) -> Size? {
  :number(wanted) = key else return none
  if is_exact { return keys.find_where(item => item.value == key) }

  expect numbers_in(keys.map(item => item.value)).is_sorted()
  keys.find_last_where(item => item.value is :number(number) and number <= wanted)
}

// What isn't a number counts as 0, except that Excel rejects it where there's only one cell.
fn sum_of_products(arrays: [List<Item>]) -> Reading {
  expect arrays.all(items => items.size == arrays[0].size)

  var products = List.filled(arrays[0].size, 1.0)
  for items in arrays {
    for at, item in items {
      products[at] *= match item.value {
        :number(number) => number
        :error(_) => return item.value
        _ if items.size == 1 => return wrong_type
        else => 0.0
      }
    }
  }

  :number(products.sum())
}

// `tests` has pairs of a range and a criterion.
fn matching(items: [Item], tests: [List<Item>]) -> List<Reading> {
  expect tests.chunks(2).all(pair => pair[0].size == items.size)

  var values = List<Reading>()
  for at, item in items {
    if tests.chunks(2).all(pair => meets(pair[0][at].value, pair[1][0].value)) {
      values.push(item.value)
    }
  }

  values
}

// The only criteria are "<>" and ">0".
fn meets(value: Reading, criterion: Reading) -> Bool {
  if criterion == :text("<>") { return value is not :blank }
  expect criterion == :text(">0")
  value is :number(number) and number > 0.0
}

fn numbers_in(values: [Reading]) -> List<F64> {
  values.filter_map(value => if value is :number(number) { some(number) } else { none })
}

pub fn aggregate(function: Str, values: [Reading]) -> Reading {
  numbers = numbers_in(values)
  if function == "COUNT" { return :number(F64(numbers.size)) }
  if function == "COUNTA" {
    return :number(F64(values.count(value => value is not :blank)))
  }

  if values.first_where(value => value is :error(_)) is some(error) { return error }

  match function {
    "SUM" => :number(numbers.sum())
    "AVERAGE" => if numbers.is_empty() {
      divided_by_zero
    } else {
      :number(numbers.sum() / F64(numbers.size))
    }
    "MIN" => :number(numbers.min_by(number => number) else 0.0)
    "MAX" => :number(numbers.max_by(number => number) else 0.0)
    else => panic("no such function")
  }
}

// Returns what a formula becomes when it's copied down: each row number that has no $ goes up.
pub fn copy_down(formula: Str, rows: Int) -> Text {
  var input = scan.new(formula), copied = ""
  while not input.is_at_end() {
    start = input.offset()
    column = input.eat_while(letters)
    if column.is_empty() {
      mark = input.next()
      if mark == '"' {
        _ = input.eat_until('"')
        _ = input.next()
      }

      if mark == '\'' {
        _ = input.eat_until('\'')
        _ = input.next()
      }
    } else if input.eat_while(digits).to_int() is some(row) {
      copied.add("{column}{row + rows}")
      continue
    }

    copied.add(input.text_since(start))
  }

  copied
}

expect copy_down(`=A9+$B9*C$9-$D$9&'E9''s'!F9&"G9""H9"+9`, 2)
  == `=A11+$B11*C$9-$D$9&'E9''s'!F11&"G9""H9"+9`

fn column_of(entries: [Str]) -> Spreadsheet {
  rows = entries.map(entry => {
    cell: formulas.Cell = if entry.to_float() is some(number) {
      :number(number)
    } else {
      :formula(entry)
    }

    formulas.Row { kind: :note, cells: [cell] }
  })

  Spreadsheet { book: Workbook { sheets: [formulas.Grid { name: "Main", rows }], areas: Map() } }
}

test "this spreadsheet would notice a row that's counted twice, or left out" {
  var sheet = column_of(["1", "2", "=SUBTOTAL(9,A1:A2)+4", "=SUM(A1:A3)", "=SUBTOTAL(9,A1:A3)"])
  expect sheet.value(0, Address { row: 4, column: 1 }) == :number(10.0)
  expect sheet.value(0, Address { row: 5, column: 1 }) == :number(3.0)
}

test "this spreadsheet would notice a cycle" {
  var sheet = column_of(["=IF(1,1,A2)", "=SUM(A1:A1)"])
  expect sheet.value(0, Address { row: 1, column: 1 }) fails Circular {}
}

test "this spreadsheet compares as loosely as Excel does" {
  (formula, is_true) = each(
    (`="east"="East"`, true),
    (`=EXACT("east","East")`, false),
    (`=7="7"`, false),
    (`=EXACT(7,"7")`, true),
    (`=1=TRUE`, false),
    (`=A9=0`, true),
    (`=A9=""`, true),
    (`=A9=FALSE`, true),
    (`=A9<1`, true),
    (`="1">1+2*3`, true),
  )

  var sheet = column_of([formula])
  expect sheet.value(0, Address { row: 1, column: 1 }) == :bool(is_true)
}

test "this spreadsheet would notice a formula that needs array entry" {
  formula = each("=A1:A2", "=SUM(A1:A2*2)", "=SUMPRODUCT(IF(A1:A2,1,0))", "=MATCH(2,A1:A2*2,0)")
  var sheet = column_of(["1", "2", formula, "=SUMPRODUCT(A1:A2*2)+MATCH(2,INDEX(A1:A2*2,0),0)"])
  expect sheet.value(0, Address { row: 3, column: 1 }) fails NeedsArrayEntry {}
  expect sheet.value(0, Address { row: 4, column: 1 }) == :number(7.0)
}

test "this spreadsheet would notice a formula that a filter changes" {
  var sheet = column_of(["1", "2", "=SUBTOTAL(9,A1:A2)*10+SUM(A1:A2)"])
  sheet.filtered_out.add((0, 1))
  expect sheet.value(0, Address { row: 3, column: 1 }) == :number(23.0)
}
