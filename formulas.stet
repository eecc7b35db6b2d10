// Turns formulas written over named columns and cells into spreadsheet text.

pub module

import ./core/cell
import ./core/quoting

pub type Value = cell.Value
pub type Cell = cell.Cell

// Returns text as a string that can go in a formula, whatever it holds.
pub fn quote_string(text: Str) -> Text { quoting.quote_string(text) }
