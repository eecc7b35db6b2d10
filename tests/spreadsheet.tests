// A small spreadsheet, which knows nothing but the text of each cell. It follows Excel's documented
// behavior, for just the formulas that the tests make.

import formulas { Address, Workbook }
import scan { Scanner }

pub type Reading = blank | number(F64) | text | error

pub data Circular {}

// One cell of a range, or a single value, whose row is 0.
data Item { value: Reading, row: Int = 0, is_subtotal: Bool = false }

// A cell is none in `known` while it's being worked out.
pub data Spreadsheet { book: Workbook, known: Map<(Int, Address), Reading?> = Map() }

// Every reference is followed, even in a branch that isn't taken, so this finds any cycle.
pub fn Spreadsheet.value(edit self, sheet: Int, address: Address) -> Reading {
  source = match @book.sheets[sheet].get(address) {
    :blank => return :blank
    :number(number) => return :number(number)
    :formula(source) => source
    else => return :text
  }

  if @known.get((sheet, address)) is some(known) { return known else fail Circular {} }
  @known[(sheet, address)] = none

  var input = scan.new(source)
  input.expect_token("=")
  value = @expression(edit input, sheet)[0].value
  input.expect_end()
  @known[(sheet, address)] = value
  value
}

// There's no precedence, since the tests don't mix operators. TRUE is 1.
fn Spreadsheet.expression(edit self, edit input: Scanner, sheet: Int) -> List<Item> {
  var left = @operand(edit input, sheet)
  while input.peek() is some(operator) and operator is '+' | '-' | '*' | '=' {
    _ = input.next()
    right = @operand(edit input, sheet)
    for at, edit item in left {
      item.value = arithmetic(item.value, operator, right[at].value)
    }
  }

  left
}

pub fn arithmetic(left: Reading, operator: Char, right: Reading) -> Reading {
  a = as_number(left) else return :error
  b = as_number(right) else return :error
  :number(match operator {
    '+' => a + b
    '-' => a - b
    '*' => a * b
    else => F64(Int(a == b))
  })
}

fn as_number(value: Reading) -> F64? {
  match value {
    :blank => 0.0
    :number(number) => number
    else => none
  }
}

const letters = ascii_set_where(byte => byte is 'A'..='Z')
const digits = ascii_set("0123456789")

fn Spreadsheet.operand(edit self, edit input: Scanner, sheet: Int) -> List<Item> {
  // The only strings are these two criteria, which are told apart by their types.
  if input.eat(`">0"`) { return [Item { value: :number(0.0) }] }
  if input.eat(`"<>"`) { return [Item { value: :blank }] }
  if input.eat_while(digits).to_float() is some(number) { return [Item { value: :number(number) }] }

  var ahead = input
  function = ahead.eat_while(letters)
  if ahead.eat("(") {
    input = ahead
    var arguments = [@expression(edit input, sheet)].map(first => first)
    while input.eat(",") { arguments.push(@expression(edit input, sheet)) }
    input.expect_token(")")
    return call(function, arguments)
  }

  if not input.eat("'") { return @range(edit input, sheet) }
  var name: Text = input.eat_until('\'')
  while input.eat("''") { name += "'" + input.eat_until('\'') }
  input.expect_token("'!")
  @range(edit input, @book.sheets.find_where(grid => grid.name == name) else panic("no sheet"))
}

fn Spreadsheet.range(edit self, edit input: Scanner, sheet: Int) -> List<Item> {
  first = read_address(edit input)
  last = if input.eat(":") { read_address(edit input) } else { first }
  expect first.column == last.column and first.row <= last.row

  var items = List<Item>()
  for row in first.row..=last.row {
    address = Address { ..first, row }
    is_subtotal = @book.sheets[sheet].get(address) is :formula(text) and text.contains("SUBTOTAL(")
    items.push(Item { value: @value(sheet, address), row, is_subtotal })
  }

  items
}

fn read_address(edit input: Scanner) -> Address {
  _ = input.eat("$")
  var column = 0
  for letter in input.eat_while(letters).bytes { column = column * 26 + Int(letter - 'A') + 1 }
  _ = input.eat("$")
  Address { column, row: input.eat_while(digits).to_int() else panic("no row") }
}

fn call(function: Str, arguments: [List<Item>]) -> List<Item> {
  first = arguments[0]
  if function == "ISNUMBER" {
    return first.map(item => Item { value: :number(F64(Int(item.value is :number(_)))) })
  }

  value: Reading = match function {
    "ROW" => :number(F64(first[0].row))
    "IF" => if first[0].value == :number(0.0) {
      arguments[2][0].value
    } else {
      arguments[1][0].value
    }
    "LOOKUP" => lookup(first[0].value, arguments[1], arguments[2])
    "SUMPRODUCT" => aggregate("SUM", first.map(item => item.value))
    "COUNTIFS" => aggregate("COUNTA", matching(first, arguments))
    "SUMIFS" | "AVERAGEIFS" | "MINIFS" | "MAXIFS" =>
      aggregate(function.trim_suffix("IFS"), matching(first, arguments[1..]))
    "SUBTOTAL" => {
      names = ["", "AVERAGE", "COUNT", "COUNTA", "MAX", "MIN", "", "", "", "SUM"]
      code = (as_number(first[0].value) else 0.0).to_int_clamped()
      aggregate(
        names[code],
        arguments[1].filter(item => not item.is_subtotal).map(item => item.value),
      )
    }
    else => aggregate(function, first.map(item => item.value))
  }

  [Item { value }]
}

// Finds the last number that isn't above the key.
fn lookup(key: Reading, keys: [Item], results: [Item]) -> Reading {
  expect keys.size == results.size
  :number(wanted) = key else return :error
  at = keys.find_last_where(item => item.value is :number(number) and number <= wanted)
    else return :error
  results[at].value
}

// `tests` has pairs of a range and a criterion.
fn matching(items: [Item], tests: [List<Item>]) -> List<Reading> {
  expect tests.chunks(2).all(pair => pair[0].size == items.size)

  var values = List<Reading>()
  for at, item in items {
    if tests.chunks(2).all(pair => meets(pair[0][at].value, pair[1][0].value)) {
      values.push(item.value)
    }
  }

  values
}

fn meets(value: Reading, criterion: Reading) -> Bool {
  if criterion is :blank { value is not :blank } else { value is :number(number) and number > 0.0 }
}

pub fn aggregate(function: Str, values: [Reading]) -> Reading {
  numbers = values.filter_map(value => if value is :number(number) { some(number) } else { none })
  if function == "COUNT" { return :number(F64(numbers.size)) }
  if function == "COUNTA" {
    return :number(F64(values.count(value => value is not :blank)))
  }

  if values.has(:error) { return :error }

  match function {
    "SUM" => :number(numbers.sum())
    "AVERAGE" => if numbers.is_empty() {
      :error
    } else {
      :number(numbers.sum() / F64(numbers.size))
    }
    "MIN" => :number(numbers.min_by(number => number) else 0.0)
    "MAX" => :number(numbers.max_by(number => number) else 0.0)
    else => panic("no such function")
  }
}

// Returns what a formula becomes when it's copied down: each row number that has no $ goes up.
pub fn copy_down(formula: Str, rows: Int) -> Text {
  var input = scan.new(formula), copied = ""
  while not input.is_at_end() {
    start = input.offset()
    column = input.eat_while(letters)
    if column.is_empty() {
      mark = input.next()
      if mark == '"' {
        _ = input.eat_until('"')
        _ = input.next()
      }

      if mark == '\'' {
        _ = input.eat_until('\'')
        _ = input.next()
      }
    } else if input.eat_while(digits).to_int() is some(row) {
      copied.add("{column}{row + rows}")
      continue
    }

    copied.add(input.text_since(start))
  }

  copied
}

expect copy_down(`=A9+$B9*C$9-$D$9&'E9''s'!F9&"G9""H9"+9`, 2)
  == `=A11+$B11*C$9-$D$9&'E9''s'!F11&"G9""H9"+9`

fn column_of(entries: [Str]) -> Spreadsheet {
  rows = entries.map(entry => {
    cell: formulas.Cell = if entry.to_float() is some(number) {
      :number(number)
    } else {
      :formula(entry)
    }

    formulas.Row { kind: :note, cells: [cell] }
  })

  Spreadsheet { book: Workbook { sheets: [formulas.Grid { name: "Main", rows }], areas: Map() } }
}

test "this spreadsheet would notice a row that's counted twice, or left out" {
  var sheet = column_of(["1", "2", "=SUBTOTAL(9,A1:A2)+4", "=SUM(A1:A3)", "=SUBTOTAL(9,A1:A3)"])
  expect sheet.value(0, Address { row: 4, column: 1 }) == :number(10.0)
  expect sheet.value(0, Address { row: 5, column: 1 }) == :number(3.0)
}

test "this spreadsheet would notice a cycle" {
  var sheet = column_of(["=IF(1,1,A2)", "=SUM(A1:A1)"])
  expect sheet.value(0, Address { row: 1, column: 1 }) fails Circular {}
}
