import ./formula { Formula }
import ./quoting { quote_string }

fn written(piece: Piece) -> Text {
  var formula = Formula()
  formula.add([piece])
  formula.text()[1..]
}

// Returns the terms as one text, with each name in angle brackets.
fn parsed(source: Str) -> Text {
  parse(source)
    .map(term => match term {
      :verbatim(piece) => written(piece)
      :name(name) => "<{name}>"
      :truth(_, is_true) => written(:truth(is_true))
      :aggregate(AggregateCall { aggregate, span: :all_rows, column: name }) =>
        "<{aggregate.name} of {name.column} in {name.table else "it"}>"
      :aggregate(call) => "<running {call.aggregate.name} of {call.column.column}>"
      :previous(column, start) => "<previous {column} or {start.size} terms>"
      :matching(call) => "<{call.form.name} with {call.conditions.size} conditions>"
    })
    .join("")
}

fn complaint(source: Str) -> Text {
  _ = parse(source) catch error { return "{error.column}: {error.message}" }
  "accepted"
}

expect parsed("price * (1 + tax_rate)") == "<price>*(1+<tax_rate>)"
expect parsed("= - -a ^ 2 >= 5% & b <> .5e-3") == "--<a>^2>=5%&<b><>.5E-3"
expect parsed(`if(Größe, "say ""hi"" to b", False)`) == `IF(<Größe>,"say ""hi"" to b",FALSE)`
expect parsed("true & FALSE") == "TRUE&FALSE"

test "each operator is kept as it was written" {
  operator = each("+", "-", "*", "/", "^", "&", "=", "<>", "<", "<=", ">", ">=")
  expect parsed("a {operator} b") == "<a>{operator}<b>"
}

expect parsed("today() - round (a, 2)") == "TODAY()-ROUND(<a>,2)"
expect parsed("[Unit price] + [a]]b] + [true]") == "<Unit price>+<a]b>+<true>"

expect parsed("a / SUM(a) + max([b c].d)") == "<a>/<sum of a in it>+<max of d in b c>"
expect parsed("max(a, min(b)) - running_sum(a)") == "MAX(<a>,<min of b in it>)-<running sum of a>"
expect parsed("previous(a, b + 1) * 2") == "<previous a or 3 terms>*2"
expect complaint("sum(a * b)") == "1: SUM takes the name of a column, or several values"
expect complaint("running_sum(1)") == "13: expected the name of a column"
expect complaint("t.a + 1") == "2: a whole column can only be used as in sum(table.column)"

// An address is only a name, so nothing can refer to a cell behind the layout's back.
expect parsed("A1") == "<A1>"
expect complaint("$A$1") == "1: expected a value"
expect complaint("A1:A9") == "3: expected an operator"
expect complaint("Main!A1") == "5: expected an operator"

test "a function that could break a guarantee is refused" {
  name = each("INDIRECT", "OFFSET", "SUBTOTAL", "AGGREGATE", "HYPERLINK", "ROUNDD")
  expect complaint("1 + {name}(a, b)") == "5: {name} isn't a function that can be used here"
}

test "a mistake is reported where it is" {
  expect complaint("") == "1: expected a value"
  expect complaint("a +") == "4: expected a value"
  expect complaint("a b") == "3: expected an operator"
  expect complaint("a == b") == "4: expected a value"
  expect complaint("(a").starts_with("3: expected")
  expect complaint("abs(a") == "6: expected a comma or a closing parenthesis"
  expect complaint("if(a, b,)") == "9: expected a value"
  expect complaint("round(a)") == "1: ROUND can't take 1 value"
  expect complaint("abs(a, b)") == "1: ABS can't take 2 values"
  expect complaint(`a & "b""`) == `5: this has no closing "`
  expect complaint("[a") == "1: this has no closing ]"
  expect complaint("1e") == "1: expected a number"
  expect complaint(".") == "1: expected a number"
  expect complaint("1e308") == "1: the number is too large"
}

expect parsed("1 + Sum_If(t.a, t . b<=-c & 1, [d e] <> (f = g))") == "1+<sum_if with 2 conditions>"

test "a condition is a column, a comparison and a value, and nothing else" {
  expect complaint("sum_if(a)") == "9: expected a comma, and then a condition"
  expect complaint("sum_if(a * 2, b = 1)") == "10: expected a comma, and then a condition"
  expect complaint("sum_if(1, b = 1)") == "8: expected the name of a column"
  expect complaint("sum_if(a, 1 = b)") == "11: expected the name of a column"
  expect complaint("sum_if(a, (b = 1))") == "11: expected the name of a column"
  expect complaint("sum_if(a, b = 1,)") == "17: expected the name of a column"
  expect complaint("sum_if(a, b)") == "12: expected =, <>, <, <=, > or >="
  expect complaint("sum_if(a, b + 1 > 2)") == "13: expected =, <>, <, <=, > or >="
  expect complaint("sum_if(a, len(b) > 2)") == "14: expected =, <>, <, <=, > or >="
  expect complaint("sum_if(a, b => 1)") == "14: expected a value"
  expect complaint("sum_if(a, b = t.c)").starts_with("16: a whole column can only be used")
  expect complaint("sum_if(a, b = 1").starts_with("16: expected")
  expect complaint("sum_if(a, b > 1 {each(Comparison.all).operator} c)")
    == "17: a comparison in a condition's value needs parentheses"
}

test "min and max take no conditions, and a lookup has no running form" {
  name = each(
    "MIN_IF",
    "MAX_IF",
    "RUNNING_MIN_IF",
    "RUNNING_MAX_IF",
    "RUNNING_LOOKUP",
    "RUNNING_LOOKUP_LAST",
  )
  expect complaint("{name}(a, b = 1)") == "1: {name} isn't a function that can be used here"
}

test "strings and nesting stop at a spreadsheet's limits" {
  expect complaint(quote_string(`"`.repeat(255))) == "accepted"
  expect complaint(quote_string("a".repeat(256))) == "1: a string can have at most 255 characters"
  expect complaint("abs(".repeat(63) + "1" + ")".repeat(63)) == "accepted"
  expect complaint("(".repeat(64) + "1" + ")".repeat(64))
    == "65: parentheses can be at most 63 deep"
}

test "a quoted string is read as one string, whatever it holds" (text: Text) {
  if not limits.is_longer(text, 255) {
    expect parse(quote_string(text)) == [:verbatim(:string(text))]
  }
}

test "any text is either read or refused" (source: Text) { _ = complaint(source) }
