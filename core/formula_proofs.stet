// Proves that a spreadsheet reads a formula's text as the pieces that it was written from.

part of formula

import ./quoting { quoted, reads_back }
import ./reading {
  Run, number_end, continues_number, parts_in, read_cells, read_corner, read_part, read_quoted,
  read_run,
}

spec fn spelled(pieces: [Piece], rows_down: Int) -> [u8] {
  pieces.flat_map(piece => piece.spelling(rows_down))
}

spec fn Piece.spelling(self, rows_down: Int) -> [u8] {
  match self {
    :symbol(symbol) => [symbol]
    :number(numeral) => numeral.bytes
    :string(string) => quoted(string.bytes, '"', '"')
    :truth(is_true) => if is_true { "TRUE" } else { "FALSE" }
    :call(function) => function.bytes + ['(']
    :range(range) => range.spelling(rows_down)
  }
}

spec fn Range.spelling(self, rows_down: Int) -> [u8] {
  name = @sheet else return @corners(rows_down)
  quoted(name.bytes, '\'', '\'') + ['!'] + @corners(rows_down)
}

spec fn Range.corners(self, rows_down: Int) -> [u8] {
  last = @last else return @first.spelling(rows_down)
  @first.spelling(rows_down) + [':'] + last.spelling(rows_down)
}

spec fn Reference.spelling(self, rows_down: Int) -> [u8] {
  dollar_if(@anchor.holds_column)
    + column_letters(@column).bytes
    + dollar_if(@anchor.holds_row)
    + signed_decimal(@corner(rows_down).row)
}

spec fn dollar_if(is_held: Bool) -> [u8] {
  if is_held { ['$'] } else { [] }
}

// Whether an operand that comes just before this text ends there.
spec fn ends_operand(rest: [u8]) -> Bool {
  rest.size == 0 or rest[0] is '+' | '-' | '*' | '/' | '^' | '%' | '&' | '=' | '<' | '>' | ')' | ','
}

proof fn pieces_read_back(pieces: [Piece], rows_down: Int) {
  require rows_down >= 0 and are_apart(pieces)
  decreases pieces.size

  claim parts_in(spelled(pieces, rows_down)) == pieces.map(piece => piece.part(rows_down))

  if pieces.size > 0 {
    rest = spelled(pieces[1..], rows_down)
    pieces_read_back(pieces[1..], rows_down)
    piece_reads_back(pieces[0], rows_down, rest)
  }
}

proof fn piece_reads_back(piece: Piece, rows_down: Int, rest: [u8]) {
  require rows_down >= 0 and (piece is :symbol(_) | :call(_) or ends_operand(rest))

  claim read_part(piece.spelling(rows_down) + rest) == some((piece.part(rows_down), rest))

  if piece is :number(numeral) { number_reads(numeral, rest) }
  if piece is :string(string) { quoted_reads_back(string.bytes, '"', rest) }
  if piece is :truth(_) { run_reads_back(piece.spelling(rows_down), :name, rest) }
  if piece is :call(function) { run_reads_back(function.bytes, :name, ['('] + rest) }
  if piece is :range(range) { range_reads_back(range, rows_down, rest) }
}

proof fn number_reads(numeral: Numeral, rest: [u8]) {
  require ends_operand(rest)

  claim number_end(numeral.bytes + rest, 1) == numeral.size
}

proof fn range_reads_back(range: Range, rows_down: Int, rest: [u8]) {
  require rows_down >= 0 and ends_operand(rest)

  claim read_part(range.spelling(rows_down) + rest)
    == some((Piece.range(range).part(rows_down), rest))

  corners = range.corners(rows_down)
  corners_read_back(range, rows_down, rest)
  unfold read_part(range.spelling(rows_down) + rest)
  if range.sheet is some(name) {
    quoted_reads_back(name.bytes, '\'', ['!'] + corners + rest)
  } else {
    (word, after) = read_run(corners + rest, :name)
    prove word.size <= corners.size
    prove not after.starts_with("(")
  }
}

proof fn corners_read_back(range: Range, rows_down: Int, rest: [u8]) {
  require rows_down >= 0 and ends_operand(rest)

  spec corners = range.corners(rows_down)
  claim read_cells(range.cells(rows_down).sheet, corners + rest)
    == some((Part.cells(range.cells(rows_down)), rest))
  claim corners.size >= 2 and corners[0] is '$' | 'A'..='Z' and not corners.has('(')
  claim any at in 1..min(corners.size, 4) { corners[at] is '$' | '0'..='9' } or corners[0] == '$'

  if range.last is some(last) {
    reference_reads_back(range.first, rows_down, [':'] + last.spelling(rows_down) + rest)
    reference_reads_back(last, rows_down, rest)
  } else {
    reference_reads_back(range.first, rows_down, rest)
  }
}

proof fn reference_reads_back(reference: Reference, rows_down: Int, rest: [u8]) {
  require rows_down >= 0 and (rest.size == 0 or rest[0] is not '0'..='9')

  spec written = reference.spelling(rows_down)
  claim read_corner(written + rest) == some((reference.corner(rows_down), rest))
  claim written.size >= 2 and written[0] is '$' | 'A'..='Z' and not written.has('(')
  claim any at in 1..min(written.size, 4) { written[at] is '$' | '0'..='9' } or written[0] == '$'

  row = reference.corner(rows_down).row
  digits = signed_decimal(row)
  letters = column_letters(reference.column).bytes
  decimal_back(row)
  prove digits.size > 0 and every digit in digits { digit is '0'..='9' }
  prove 1 <= letters.size <= 3
  prove if not reference.anchor.holds_column { written[letters.size] is '$' | '0'..='9' }
  run_reads_back(digits, :digits, rest)
  run_reads_back(letters, :letters, dollar_if(reference.anchor.holds_row) + digits + rest)
  unfold read_corner(written + rest)
}

proof fn quoted_reads_back(text: [u8], mark: u8, rest: [u8]) {
  require rest.size == 0 or rest[0] != mark

  claim read_quoted(quoted(text, mark, mark) + rest, mark) == some((text, rest))

  reads_back(text, mark, [mark] + rest)
}

proof fn run_reads_back(text: [u8], run: Run, rest: [u8]) {
  require every byte in text { run.has(byte) }
  require rest.size == 0 or not run.has(rest[0])

  claim read_run(text + rest, run) == (text, rest)
}
