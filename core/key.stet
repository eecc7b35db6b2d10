// What a row is grouped by.

import time
import ./cell { Cell, Value }

// A value that can be a Map's key, as one that holds a float can't.
pub type Key = blank | number(u64) | text(Text) | bool(Bool) | date(time.Date)

pub fn Key.of(value: Value) -> Key {
  match value {
    :blank => :blank
    :number(number) => :number(if number == 0.0 { 0 } else { number.bits() })  // -0 is 0 too.
    :text(text) => :text(text)
    :bool(is_true) => :bool(is_true)
    :date(date) => :date(date)
  }
}

// Two values share a key if they're equal, and only then. NaN isn't equal even to itself, but no
// workbook may hold one.
pub proof fn keys_are_exact(a: Value, b: Value) {
  require a == a

  claim (Key.of(a) == Key.of(b)) == (a == b)
}

// Returns what a subtotal's label calls the group.
pub fn Key.label(self) -> Text {
  // With only spacing before its "Total", a subtotal would pass for the whole table's.
  claim any byte in result.bytes { byte is not ' ' | '\t' | '\n' | '\r' }

  match self {
    :blank => "(blank)"
    :text(text) if text.bytes.all(byte => byte is ' ' | '\t' | '\n' | '\r') => "(blank)"
    :number(bits) => Cell.number(F64.from_bits(bits)).entry()
    :text(text) => text
    :bool(is_true) => Cell.bool(is_true).entry()
    :date(date) => Cell.date(date).entry()
  }
}
