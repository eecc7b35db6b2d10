// A formula whose names have been resolved to cells.

part formula_proofs

import ./address { ColumnNumber, RowNumber, column_letters, max_rows }
import ./quoting { quote_sheet_name, quote_string }
import ./reading { Cells, Corner, Part, parts_of }

// Says which parts of a reference are written with a $, and so stay put when it's copied.
pub table Anchor | holds_column: Bool | holds_row: Bool {
  relative       | false              | false
  column         | true               | false
  row            | false              | true
  absolute       | true               | true
}

pub data Reference { column: ColumnNumber, row: RowNumber, anchor: Anchor }

// One cell, or all those from `first` to `last`. With no sheet, they're on the formula's own.
pub data Range { sheet: Text? = none, first: Reference, last: Reference? = none }

// Returns the same rows of another column.
pub fn Range.in_column(self, column: ColumnNumber) -> Range {
  last = @last.map(corner => Reference { ..corner, column })
  Range { sheet: @sheet, first: Reference { ..@first, column }, last }
}

// Only a range names any cells, so copying leaves the other pieces alone.
pub type Piece =
  | symbol(Symbol)
  | number(Numeral)
  | string(Text)  // It's put in quotes when it's written.
  | truth(Bool)
  | call(FunctionName)  // This includes the opening parenthesis.
  | range(Range)

// An operator such as <= is two of these.
pub type Symbol = Ascii
  where it is '+' | '-' | '*' | '/' | '^' | '%' | '&' | '=' | '<' | '>' | '(' | ')' | ','

pub type Numeral = Text where is_numeral(it)

pub type FunctionName = Text where is_function_name(it)

fn is_numeral(text: Str) -> Bool {
  text.size > 0
    and text[0] is '0'..='9' | '.'
    and text[text.size - 1] != 'E'
    and every at in 1..text.size {
      text[at] is '0'..='9' | '.' | 'E' or (text[at] is '+' | '-' and text[at - 1] == 'E')
    }
}

fn is_function_name(text: Str) -> Bool {
  text.size > 0
    and text[0] is 'A'..='Z' | '_'
    and text.bytes.all(byte => byte is 'A'..='Z' | 'a'..='z' | '0'..='9' | '_' | '.')
}

pub const comma: Piece = :symbol(',')
pub const close: Piece = :symbol(')')

pub type Formula { pub readonly pieces: List<Piece> = [] }
  claim are_apart(@pieces)

pub fn Formula.new() -> Formula { Formula {} }

pub fn Formula.push(edit self, take piece: Piece) {
  claim @pieces == old @pieces + [old piece]

  if @pieces.last() is some(last) and would_merge(last, piece) {
    panic("an operator, a comma or a closing parenthesis follows each operand")
  }

  @pieces.push(piece)
}

pub fn Formula.add(edit self, take pieces: List<Piece>) {
  claim @pieces == old @pieces + old pieces

  for piece in take pieces { @push(piece) }
}

// Whether two pieces might be read as one, as 1 and E5 would, or LOG10 and a parenthesis.
fn would_merge(first: Piece, second: Piece) -> Bool {
  first is not :symbol(_) | :call(_) and not (second is :symbol(symbol) and symbol != '(')
}

// Returns how deep its calls go. Parentheses that only group don't count.
pub fn Formula.call_depth(self) -> Int {
  var outer_depths = List<Int>(), depth = 0, deepest = 0
  for piece in @pieces {
    if piece is :call(_) | :symbol('(') { outer_depths.push(depth) }
    if piece is :call(_) { depth += 1 }
    if piece is :symbol(')') {
      depth = outer_depths.pop() else panic("parentheses come in pairs")
    }

    deepest = max(deepest, depth)
  }

  deepest
}

// Returns the length of its text as Excel measures it, in UTF-16 units.
pub fn Formula.length(self) -> Size {
  text = @text()
  if text.is_ascii() { text.size } else { text.utf16_size() }  // The first is much quicker.
}

// Returns the text of this formula after it has been copied down by some rows. A column's formula
// is only ever resolved for its first row, and every other row gets a copy from here.
pub fn Formula.text(self, rows_down: Size = 0) -> Text {
  claim parts_of(result.bytes) == @parts(rows_down) by { pieces_read_back(@pieces, rows_down) }

  var text = "="
  for at, piece in @pieces {
    invariant text.bytes == ['='] + spelled(@pieces[..at], rows_down)

    piece.write(edit text, rows_down)
  }

  text
}

fn Piece.write(self, edit text: Text, rows_down: Size) {
  claim text.bytes == (old text).bytes + @spelling(rows_down)

  match self {
    :symbol(symbol) => text.push(symbol)
    :number(numeral) => text.add(numeral)
    :string(string) => text.add(quote_string(string))
    :truth(is_true) => text.add(if is_true { "TRUE" } else { "FALSE" })
    :call(function) => {
      text.add(function)
      text.push('(')
    }
    :range(range) => range.write(edit text, rows_down)
  }
}

fn Range.write(self, edit text: Text, rows_down: Size) {
  claim text.bytes == (old text).bytes + @spelling(rows_down)

  if @sheet is some(name) {
    text.add(quote_sheet_name(name))
    text.push('!')
  }

  @first.write(edit text, rows_down)
  if @last is some(last) {
    text.push(':')
    last.write(edit text, rows_down)
  }
}

fn Reference.write(self, edit text: Text, rows_down: Size) {
  require @anchor.holds_row or @row + rows_down <= max_rows

  claim text.bytes == (old text).bytes + @spelling(rows_down)

  if @anchor.holds_column { text.push('$') }
  text.add(column_letters(@column))
  if @anchor.holds_row { text.push('$') }
  text.add_int(if @anchor.holds_row { @row } else { @row + rows_down })
}

spec fn are_apart(pieces: [Piece]) -> Bool {
  every at in 1..pieces.size { not would_merge(pieces[at - 1], pieces[at]) }
}

// Whether this neither hides its cell from a total nor reads cells that it doesn't name.
pub spec fn Piece.is_harmless(self) -> Bool {
  opaque

  claim self is :call(_) or result

  not @part(0).is_subtotal() and not @part(0).may_read_anything()
}

// What a spreadsheet should find in this formula, once it has been copied down by some rows.
pub spec fn Formula.parts(self, rows_down: Int) -> [Part] {
  @pieces.map(piece => piece.part(rows_down))
}

pub spec fn Piece.part(self, rows_down: Int) -> Part {
  match self {
    :symbol(symbol) => :symbol(symbol)
    :number(numeral) => :literal(numeral.bytes)
    :string(string) => :string(string.bytes)
    :truth(is_true) => :literal(if is_true { "TRUE" } else { "FALSE" })
    :call(function) => :call(function.bytes)
    :range(range) => :cells(range.cells(rows_down))
  }
}

pub spec fn Range.cells(self, rows_down: Int) -> Cells {
  Cells {
    sheet: if @sheet is some(name) { some(name.bytes) } else { none },
    first: @first.corner(rows_down),
    last: if @last is some(last) { some(last.corner(rows_down)) } else { none },
  }
}

pub spec fn Reference.corner(self, rows_down: Int) -> Corner {
  Corner {
    column: @column,
    row: if @anchor.holds_row { @row } else { @row + rows_down },
    holds_column: @anchor.holds_column,
    holds_row: @anchor.holds_row,
  }
}
