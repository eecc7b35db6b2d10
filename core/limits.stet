// What a spreadsheet can hold. These are Excel's limits.

import unicode

const max_sheet_name_length = 31

// This is for a string that's written in a formula.
pub const max_string_length = 255

// Excel nests calls 64 deep, and we may put one more around a reference.
pub const max_nesting = 63

// This is false for NaN too.
pub fn is_valid_number(number: F64) -> Bool { number.abs() < 1e308 }

pub fn is_valid_sheet_name(name: Str) -> Bool {
  1 <= length(name) <= max_sheet_name_length
    and not name.bytes.any(byte => byte < ' ' or `\/?*[]:`.has(byte))
    and not name.starts_with("'")
    and not name.ends_with("'")
    and not unicode.equals_no_case(name, "History")  // Excel keeps this name for itself.
}

// Excel measures text in UTF-16 units, so most emoji count twice.
pub fn length(text: Str) -> Int {
  var units = 0
  for char in text.chars {
    units += if Int(char) > 0xffff { 2 } else { 1 }
  }

  units
}
