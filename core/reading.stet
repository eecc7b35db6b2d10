// How a spreadsheet reads a formula's text. Claims use this to say what a cell means, so it knows
// nothing of how the text was written.

import ./address { column_named }
import ./functions { Aggregate }
import ./quoting { contents, unread }

pub spec type Part =
  | symbol(u8)
  | literal(List<u8>)  // A number or a truth value.
  | string(List<u8>)
  | call(List<u8>)
  | cells(Cells)
  | unknown  // Anything else, such as A:A or a defined name. It ends the reading.

// With no sheet, they're on the formula's own. With no last corner, there's only one.
pub spec data Cells { sheet: List<u8>?, first: Corner, last: Corner? }

// A column or a row is held if it has a $.
pub spec data Corner { column: Int, row: Int, holds_column: Bool, holds_row: Bool }

// SUBTOTAL leaves out each cell whose formula has such a call anywhere in it.
pub spec fn Part.is_subtotal(self) -> Bool {
  @calls("SUBTOTAL") or @calls("AGGREGATE") or @calls("_xlfn.AGGREGATE")
}

// Whether this can reach cells that its formula doesn't name. SUMIF and AVERAGEIF stretch a range
// that's too short.
pub spec fn Part.may_read_anything(self) -> Bool {
  self is :unknown
    or @calls("INDIRECT")
    or @calls("OFFSET")
    or @calls("SUMIF")
    or @calls("AVERAGEIF")
}

pub spec fn Part.calls(self, function: [u8]) -> Bool {
  self is :call(name)
    and name.size == function.size
    and every at in 0..name.size { name[at].upper_ascii() == function[at].upper_ascii() }
}

// What a part becomes when its formula is copied down, or up if `rows` is negative.
pub spec fn Part.copied_down(self, rows: Int) -> Part {
  :cells(cells) = self else return self
  last = if cells.last is some(corner) { some(corner.copied_down(rows)) } else { none }
  :cells(Cells { ..cells, first: cells.first.copied_down(rows), last })
}

pub spec fn Corner.copied_down(self, rows: Int) -> Corner {
  if @holds_row { self } else { Corner { ..self, row: @row + rows } }
}

// A function of some rows of one column, on the formula's own sheet.
pub spec data Total { column: Int, first: Int, last: Int, skips_subtotals: Bool }

// Returns none unless the whole formula is that aggregate of one range. The names and codes are
// repeated here so that a slip in the package's own table is caught.
pub spec fn read_total(parts: [Part], aggregate: Aggregate) -> Total? {
  (function, code) = match aggregate {
    :average => ("AVERAGE", "1")
    :count => ("COUNT", "2")
    :counta => ("COUNTA", "3")
    :max => ("MAX", "4")
    :min => ("MIN", "5")
    :sum => ("SUM", "9")
  }

  [.., :cells(Cells { sheet: none, first, last: some(last) }), :symbol(')')] =
    parts else return none
  opening = parts[..parts.size - 2]
  skips_subtotals = opening == [Part.call("SUBTOTAL"), :literal(code.bytes), :symbol(',')]
  if first.column != last.column
      or not (skips_subtotals or opening == [Part.call(function.bytes)]) {
    return none
  }

  Total { column: first.column, first: first.row, last: last.row, skips_subtotals }
}

pub spec fn parts_of(formula: [u8]) -> [Part] {
  if formula.starts_with("=") { parts_in(formula[1..]) } else { [:unknown] }
}

pub spec fn parts_in(text: [u8]) -> [Part] {
  decreases text.size

  if text.size == 0 { return [] }
  (part, rest) = read_part(text) else return [:unknown]
  [part] + parts_in(rest)
}

// Each of these readers returns what the text starts with, and what's left after that.
pub spec fn read_part(text: [u8]) -> (Part, [u8])? {
  opaque

  claim if result is some((_, rest)) { rest.size < text.size }

  first = try text.first()
  if first is '+' | '-' | '*' | '/' | '^' | '%' | '&' | '=' | '<' | '>' | '(' | ')' | ',' {
    return (:symbol(first), text[1..])
  }

  if first is '0'..='9' | '.' {
    end = number_end(text, 1)
    return (:literal(text[..end]), text[end..])
  }

  if first == '"' {
    (string, rest) = try read_quoted(text, '"')
    return (:string(string), rest)
  }

  if first == '\'' {
    (sheet, rest) = try read_quoted(text, '\'')
    return if rest.starts_with("!") { read_cells(sheet, rest[1..]) } else { none }
  }

  // LOG10 is a cell, unless a parenthesis follows.
  (word, rest) = read_run(text, :name)
  if rest.starts_with("(") { return (:call(word), rest[1..]) }
  if word == "TRUE" or word == "FALSE" { (:literal(word), rest) } else { read_cells(none, text) }
}

pub spec fn read_cells(sheet: List<u8>?, text: [u8]) -> (Part, [u8])? {
  claim if result is some((_, rest)) { rest.size < text.size }

  (first, after_first) = try read_corner(text)
  if not after_first.starts_with(":") {
    return (:cells(Cells { sheet, first, last: none }), after_first)
  }

  (last, rest) = try read_corner(after_first[1..])
  (:cells(Cells { sheet, first, last }), rest)
}

pub spec fn read_corner(text: [u8]) -> (Corner, [u8])? {
  opaque

  claim if result is some((_, rest)) { rest.size < text.size }

  holds_column = text.starts_with("$")
  (letters, after_letters) = read_run(text[Int(holds_column)..], :letters)
  holds_row = after_letters.starts_with("$")
  (digits, rest) = read_run(after_letters[Int(holds_row)..], :digits)
  if letters.size == 0 or digits.size == 0 { return none }
  row = value_of_digits(digits, 10)
  (Corner { column: column_named(letters), row, holds_column, holds_row }, rest)
}

pub spec fn read_quoted(text: [u8], mark: u8) -> ([u8], [u8])? {
  claim if result is some((_, rest)) { rest.size < text.size }

  if text.size == 0 { return none }
  closing = unread(text[1..], mark)
  if closing.size == 0 { none } else { (contents(text[1..], mark), closing[1..]) }
}

pub type Run = letters | digits | name

pub spec fn Run.has(self, byte: u8) -> Bool {
  match self {
    :letters => byte is 'A'..='Z'
    :digits => byte is '0'..='9'
    :name => byte is 'A'..='Z' | 'a'..='z' | '0'..='9' | '_' | '.'
  }
}

pub spec fn read_run(text: [u8], run: Run) -> ([u8], [u8]) {
  end = text.find_where(byte => not run.has(byte)) else text.size
  (text[..end], text[end..])
}

pub spec fn number_end(text: [u8], from: Int) -> Int {
  require 1 <= from <= text.size
  decreases text.size - from

  claim from <= result <= text.size and not continues_number(text, result)
  claim every at in from..result { continues_number(text, at) }

  if continues_number(text, from) { number_end(text, from + 1) } else { from }
}

pub spec fn continues_number(text: [u8], at: Int) -> Bool {
  1 <= at < text.size
    and (text[at] is '0'..='9' | '.' | 'E' or (text[at] is '+' | '-' and text[at - 1] == 'E'))
}
