// What a cell holds, and how that's typed into a spreadsheet.

import time

// The caller's data. It has no case for a formula, so data can't be mistaken for one.
pub type Value = blank | number(F64) | text(Text) | bool(Bool) | date(time.Date)

// A cell's contents. A formula includes its leading =.
pub type Cell = blank | number(F64) | text(Text) | bool(Bool) | date(time.Date) | formula(Text)

pub fn Cell.of(value: Value) -> Cell {
  claim result is not :formula(_)
  claim result.holds(value)

  match value {
    :blank => :blank
    :number(number) => :number(number)
    :text(text) => :text(text)
    :bool(is_true) => :bool(is_true)
    :date(date) => :date(date)
  }
}

// Whether this is exactly that value, and so isn't a formula.
pub spec fn Cell.holds(self, value: Value) -> Bool {
  match value {
    :blank => self is :blank
    :number(number) => identical(self, Cell.number(number))
    :text(text) => self == :text(text)
    :bool(is_true) => self == :bool(is_true)
    :date(date) => self == :date(date)
  }
}

// Returns what to type into the cell, for an API that reads its input as if a person had typed it.
// Text that could be taken for anything else begins with a ', which the spreadsheet drops.
pub fn Cell.entry(self) -> Text {
  claim if self is :text(text) {
    result.size > 0 and not starts_formula(result[0]) and stored_text(result.bytes) == text.bytes
  }

  match self {
    :blank => ""
    :number(number) => if number == 0.0 { "0" } else { "{number}" }  // A spreadsheet has no -0.
    :text(text) => if is_only_words(text) { text } else { "'{text}" }
    :bool(is_true) => if is_true { "TRUE" } else { "FALSE" }
    :date(date) => "{date}"
    :formula(formula) => formula
  }
}

// A needless ' does no harm, so this is strict. Any digit could make a date, as in "MAR12".
fn is_only_words(text: Str) -> Bool {
  text.size > 0
    and text[0].is_letter()
    and text.bytes.all(byte => byte is ' '..='~' and not byte.is_digit())
    and not text.trim().equals_no_case_ascii("true")
    and not text.trim().equals_no_case_ascii("false")
}

// Some spreadsheets skip spaces and control characters before they look for the sign.
spec fn starts_formula(first: u8) -> Bool { first is '=' | '+' | '-' | '@' or first <= ' ' }

spec fn stored_text(entry: [u8]) -> [u8] {
  if entry.size > 0 and entry[0] == '\'' { entry[1..] } else { entry }
}
