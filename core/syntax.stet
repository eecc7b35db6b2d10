// Reads a formula that's written with names.
//
//     expression = operand { operator operand }
//     operand    = { "+" | "-" } primary { "%" }
//     primary    = number | string | "true" | "false" | name | call | "(" expression ")"
//     call       = word "(" [ expression { "," expression } ] ")"
//                | aggregate "(" column ")"
//                | "running_" aggregate "(" name ")"
//                | "previous" "(" name [ "," expression ] ")"
//                | [ "running_" ] form "(" column "," condition { "," condition } ")"
//     condition  = column comparison operand { operator operand }, with no other comparison
//     column     = [ name "." ] name
//     name       = word | "[" any text, with ] doubled "]"
//
// The result is flat. Operators and parentheses are kept as they were written, and a name is only
// ever replaced by a reference or a call, so precedence is left to the spreadsheet.

import scan { Scanner }
import unicode
import ./formula { Numeral, Piece, Symbol, close }
import ./functions { Aggregate }
import ./limits
import ./matching { Comparison, Form }

pub type Term =
  | verbatim(Verbatim)
  | name(Text)
  | truth(Text, Bool)  // With the word as it was written, since something may have that name.
  | aggregate(AggregateCall)
  | previous(Text, List<Term>)  // A column, and what to use in the first row.
  | matching(MatchingCall)

// Whether this means something only in a data row, since it depends on the rows above that one.
pub fn Term.needs_data_row(self) -> Bool {
  match self {
    :previous(_, _) => true
    :aggregate(call) => call.span is :rows_so_far
    :matching(call) => call.span is :rows_so_far
    :verbatim(_) | :name(_) | :truth(_, _) => false
  }
}

// A formula's author can't write a range, or call a function that isn't listed.
pub type Verbatim = Piece
  where match it {
    :range(_) => false
    :call(function) => functions.arity(function) is not none
    else => true
  }

// With no table, it's a column of the table that the formula is in.
pub data ColumnName { table: Text?, column: Text }

// Which of a table's rows a call takes in. A running form stops at the formula's own row.
pub type Span = all_rows | rows_so_far

// A call such as sum(amount). A running one can't name a table.
pub data AggregateCall { aggregate: Aggregate, span: Span, column: ColumnName }
  where span is :all_rows or column.table is none

// A call such as sum_if(amount, region = "East"). Here and below, the offset is where it starts in
// the formula.
pub data MatchingCall {
  offset: Size,
  form: Form,
  span: Span,
  column: ColumnName,
  conditions: List<Condition>,
}

pub data Condition { offset: Size, column: ColumnName, comparison: Comparison, value: List<Term> }

const digits = ascii_set("0123456789")

// These all bind more tightly than a comparison.
const calculations: List<Symbol> = ['+', '-', '*', '/', '^', '&']

pub fn parse(source: Str) -> List<Term> fails scan.ParseError {
  var input = scan.new(source), terms = List<Term>()
  _ = input.eat_token("=")
  read_expression(edit input, edit terms) catch TooDeep(_) {
    fail input.error("parentheses can be at most {limits.max_nesting} deep")
  }

  if input.skip_to_token() is not none { fail input.error("expected an operator") }
  terms
}

fn read_expression(edit input: Scanner, edit terms: List<Term>) {
  read_calculation(edit input, edit terms)
  while eat_comparison(edit input) is some(comparison) {
    for symbol in comparison.operator.bytes { terms.push(:verbatim(:symbol(symbol))) }
    read_calculation(edit input, edit terms)
  }
}

// Reads an expression as far as its first comparison that's outside parentheses.
fn read_calculation(edit input: Scanner, edit terms: List<Term>) {
  read_operand(edit input, edit terms)
  while calculations.any(symbol => keep(edit input, edit terms, symbol)) {
    read_operand(edit input, edit terms)
  }
}

fn eat_comparison(edit input: Scanner) -> Comparison? {
  for comparison in Comparison.all {
    if input.eat_token(comparison.operator) { return comparison }
  }

  none
}

fn read_operand(edit input: Scanner, edit terms: List<Term>) {
  while keep(edit input, edit terms, '-') or keep(edit input, edit terms, '+') {}
  read_primary(edit input, edit terms)
  while keep(edit input, edit terms, '%') {}
}

// If the symbol comes next, this moves it from the input to the terms and returns true.
fn keep(edit input: Scanner, edit terms: List<Term>, symbol: Symbol) -> Bool {
  if input.skip_to_token() != symbol { return false }
  _ = input.next()
  terms.push(:verbatim(:symbol(symbol)))
  true
}

fn read_primary(edit input: Scanner, edit terms: List<Term>) {
  if input.eat_token("(") {
    read_parentheses(edit input, edit terms, "", input.offset())
    return
  }

  match input.skip_to_token() {
    some('0'..='9' | '.') => terms.push(:verbatim(:number(read_number(edit input))))
    some('"') => terms.push(:verbatim(:string(read_string(edit input))))
    some('[') => terms.push(:name(read_enclosed(edit input, ']')))
    else => read_word(edit input, edit terms)
  }

  if input.skip_to_token() == '.' and terms.last() is some(:name(_)) {
    fail input.error("a whole column can only be used as in sum(table.column)")
  }
}

fn read_number(edit input: Scanner) -> Numeral {
  start = input.offset()
  input.skip_while(digits)
  if input.eat(".") { input.skip_while(digits) }
  if input.eat("e") or input.eat("E") {
    _ = input.eat("+") or input.eat("-")
    input.skip_while(digits)
  }

  text = input.text_since(start)
  (some(written), some(number)) = (Numeral.of(text.upper_ascii()), text.to_float())
    else fail input.error_at(start, "expected a number")

  if not limits.is_valid_number(number) { fail input.error_at(start, "the number is too large") }
  written
}

fn read_string(edit input: Scanner) -> Text {
  start = input.offset()
  text = read_enclosed(edit input, '"')
  if limits.is_longer(text, limits.max_string_length) {
    fail input.error_at(start, "a string can have at most {limits.max_string_length} characters")
  }

  text
}

// Reads from the opening mark, which comes next, to the first closing mark that isn't doubled.
fn read_enclosed(edit input: Scanner, closing: Ascii) -> Text {
  start = input.offset()
  mark = "{Char(closing)}"
  _ = input.next()

  var text = ""
  loop {
    text.add(input.eat_until(closing))
    if not input.eat(mark) { fail input.error_at(start, "this has no closing {mark}") }
    if not input.eat(mark) { return text }
    text.add(mark)
  }
}

// Reads what starts with a word: a call, a truth value or a name.
fn read_word(edit input: Scanner, edit terms: List<Term>) {
  start = input.offset()
  word = input.eat_chars_while(is_word_char)
  if word.is_empty() { fail input.error("expected a value") }

  upper = word.upper_ascii()
  if input.eat_token("(") {
    read_parentheses(edit input, edit terms, upper, start)
  } else if upper == "TRUE" or upper == "FALSE" {
    terms.push(:truth(word, upper == "TRUE"))
  } else {
    terms.push(:name(word))
  }
}

// Reads on from just after an opening parenthesis. `function` is the word before it, if any, which
// began at `start`. Every pair comes through here, so that each counts toward the limit.
fn read_parentheses(edit input: Scanner, edit terms: List<Term>, function: Str, start: Size) {
  max_depth limits.max_nesting

  lower = function.lower_ascii()
  (span, stem) = split_span(lower)
  if function.is_empty() {
    terms.push(:verbatim(:symbol('(')))
    read_expression(edit input, edit terms)
    input.expect_token(")")
    terms.push(:verbatim(close))
  } else if function == "PREVIOUS" {
    terms.push(read_previous(edit input))
  } else if read_matching_call(edit input, stem, span, start) is some(call) {
    terms.push(:matching(call))
  } else if read_aggregate_call(edit input, stem, span) is some(call) {
    terms.push(:aggregate(call))
  } else {
    read_call(edit input, edit terms, function, start)
  }
}

// Returns the rows that a function's name asks for, and the rest of that name.
fn split_span(function: Str) -> (Span, Str) {
  stem = function.strip_prefix("running_") else return (:all_rows, function)
  (:rows_so_far, stem)
}

fn is_word_char(char: Char) -> Bool { char == '_' or char.is_digit() or unicode.is_letter(char) }

// Returns none, and reads nothing, if no name comes next.
fn eat_name(edit input: Scanner) -> Text? {
  match input.skip_to_token() {
    some('[') => read_enclosed(edit input, ']')
    some('0'..='9') => none
    else => {
      word = input.eat_chars_while(is_word_char)
      if word.is_empty() { none } else { word }
    }
  }
}

fn read_column_name(edit input: Scanner) -> Text {
  eat_name(edit input) else fail input.error("expected the name of a column")
}

// Reads the rest of a column's name, which may have begun with its table's.
fn finish_column(edit input: Scanner, take first: Text) -> ColumnName {
  if not input.eat_token(".") { return ColumnName { table: none, column: first } }
  ColumnName { table: first, column: read_column_name(edit input) }
}

// Reads the rest of a call that takes conditions, whose name began at `start`, from just after its
// opening parenthesis. It returns none, and reads nothing, if this is some other function.
fn read_matching_call(edit input: Scanner, stem: Str, span: Span, start: Size) -> MatchingCall? {
  form = try Form.from_name(stem)
  if span is :rows_so_far and not form.can_run { return none }

  column = finish_column(edit input, read_column_name(edit input))

  var conditions = List<Condition>()
  while input.eat_token(",") { conditions.push(read_condition(edit input)) }
  if conditions.is_empty() { fail input.error("expected a comma, and then a condition") }

  input.expect_token(")")
  MatchingCall { offset: start, form, span, column, conditions }
}

fn read_condition(edit input: Scanner) -> Condition {
  _ = input.skip_to_token()
  offset = input.offset()
  column = finish_column(edit input, read_column_name(edit input))
  comparison = eat_comparison(edit input) else fail input.error("expected =, <>, <, <=, > or >=")

  var value = List<Term>()
  read_calculation(edit input, edit value)
  if input.skip_to_token() is some('=' | '<' | '>') {
    fail input.error("a comparison in a condition's value needs parentheses")
  }

  Condition { offset, column, comparison, value }
}

fn read_previous(edit input: Scanner) -> Term {
  column = read_column_name(edit input)

  var start = List<Term>()
  if input.eat_token(",") {
    read_expression(edit input, edit start)
  } else {
    start.push(:verbatim(:number("0")))
  }

  input.expect_token(")")
  :previous(column, start)
}

// Reads the rest of a call that takes a column, from just after its opening parenthesis. It returns
// none, and reads nothing, if this is a call on single values, as max(a, b) is.
fn read_aggregate_call(edit input: Scanner, stem: Str, span: Span) -> AggregateCall? {
  aggregate = try Aggregate.from_name(stem)
  if span is :rows_so_far {
    column = ColumnName { table: none, column: read_column_name(edit input) }
    input.expect_token(")")
    return AggregateCall { aggregate, span, column }
  }

  var ahead = input
  column = finish_column(edit ahead, try eat_name(edit ahead))
  if not ahead.eat_token(")") { return none }
  input = ahead
  AggregateCall { aggregate, span, column }
}

// Reads the rest of a call, whose name began at `start`, from just after its opening parenthesis.
fn read_call(edit input: Scanner, edit terms: List<Term>, function: Str, start: Size) {
  arity = functions.arity(function)
    else fail input.error_at(start, "{function} isn't a function that can be used here")
  terms.push(:verbatim(:call(function)))

  var count = 0
  while not keep(edit input, edit terms, ')') {
    if count > 0 and not keep(edit input, edit terms, ',') {
      fail input.error("expected a comma or a closing parenthesis")
    }

    read_expression(edit input, edit terms)
    count += 1
  }

  if count < arity.least and Aggregate.from_name(function.lower_ascii()) is not none {
    fail input.error_at(start, "{function} takes the name of a column, or several values")
  }

  if not arity.least <= count <= arity.most {
    fail input.error_at(start, "{function} can't take {count.with_noun("value", "values")}")
  }
}
