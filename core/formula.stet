// A formula whose names have been resolved to cells.

import ./address { ColumnNumber, RowNumber, column_letters, max_rows }

// Says which parts of a reference are written with a $, and so stay put when it's copied.
pub table Anchor | holds_column: Bool | holds_row: Bool {
  relative       | false              | false
  column         | true               | false
  row            | false              | true
  absolute       | true               | true
}

pub data Reference { column: ColumnNumber, row: RowNumber, anchor: Anchor }

// Verbatim text is everything that copying leaves alone, including a sheet's name and a string.
pub type Piece = verbatim(Text) | reference(Reference)

pub data Formula { pieces: List<Piece> = [] }

pub fn Formula.add(edit self, text: Str) { @pieces.push(:verbatim(text)) }

pub fn Formula.add_reference(edit self, reference: Reference) {
  @pieces.push(:reference(reference))
}

pub fn Formula.add_between(edit self, before: Str, reference: Reference, after: Str) {
  @add(before)
  @add_reference(reference)
  @add(after)
}

pub fn Formula.add_range(edit self, first: Reference, last: Reference) {
  @add_reference(first)
  @add(":")
  @add_reference(last)
}

// Returns the text of this formula after it has been copied down by some rows. A column's formula
// is only ever resolved for its first row, and every other row gets a copy from here.
pub fn Formula.text(self, rows_down: Size = 0) -> Text {
  var text = "="
  for piece in @pieces {
    match piece {
      :verbatim(verbatim) => text.add(verbatim)
      :reference(reference) => text.add(reference.copied_down(rows_down).text())
    }
  }

  text
}

fn Reference.copied_down(self, rows: Size) -> Reference {
  require @anchor.holds_row or @row + rows <= max_rows

  if @anchor.holds_row { self } else { Reference { ..self, row: @row + rows } }
}

pub fn Reference.text(self) -> Text {
  column_mark = if @anchor.holds_column { "$" } else { "" }
  row_mark = if @anchor.holds_row { "$" } else { "" }
  "{column_mark}{column_letters(@column)}{row_mark}{@row}"
}
