// What a spreadsheet can hold. These are Excel's limits.

import unicode
import ./cell { Cell }
import ./refusal { Place, Reason, Refusal }

const max_sheet_name_length = 31
pub const max_text_length = 32_767
pub const max_formula_length = 8_192

// This is for a string that's written in a formula.
pub const max_string_length = 255

// This counts only calls, once a formula's names are resolved.
const max_call_depth = 64

// This counts every pair of parentheses in a formula as it's written. The innermost may become two
// calls, as previous(a) and count(a) can. Only a call that takes conditions becomes more.
pub const max_nesting = 63

// Says why a spreadsheet couldn't hold a cell, if it couldn't.
pub fn defect(cell: Cell) -> Reason? {
  match cell {
    :number(number) if not is_valid_number(number) => :bad_number
    :date(date) if not 1900 <= date.year <= 9999 => :bad_date
    :text(text) if is_longer(text, max_text_length) => :text_too_long
    :formula(formula) if is_longer(formula, max_formula_length) => :formula_too_long
    else => none
  }
}

// This is for a formula that's still being written. A condition's value is written more than once,
// so nested calls could make a short formula too large for memory before `defect` saw it.
pub fn check_length(length: Int, place: Place) {
  if length > max_formula_length { fail Refusal { place, reason: :formula_too_long } }
}

pub fn check_call_depth(depth: Int, place: Place) {
  if depth > max_call_depth {
    message = "calls can be at most {max_call_depth} deep once conditions are written out"
    fail Refusal { place, reason: :bad_formula(0, message) }
  }
}

// This is false for NaN too.
pub fn is_valid_number(number: F64) -> Bool { number.abs() < 1e308 }

pub proof fn counts_are_valid(count: Size) {
  claim is_valid_number(F64(count))

  // The prover only does arithmetic on floats that are under 1e60.
  prove F64(count).abs() < 1e18
}

pub fn is_valid_sheet_name(name: Str) -> Bool {
  not name.is_empty()
    and not is_longer(name, max_sheet_name_length)
    and not name.has_controls()
    and not (name.contains("\u{fffe}") or name.contains("\u{ffff}"))  // XML can't hold these.
    and not name.bytes.any(byte => `\/?*[]:`.has(byte))
    and not name.starts_with("'")
    and not name.ends_with("'")
    and not unicode.equals_no_case(name, "History")  // Excel keeps this name for itself.
}

// Excel measures text in UTF-16 units, so most emoji count twice.
pub fn is_longer(text: Str, limit: Size) -> Bool {
  if text.size <= limit { return false }

  var units = 0
  for char in text.chars {
    units += if Int(char) > 0xffff { 2 } else { 1 }
  }

  units > limit
}
