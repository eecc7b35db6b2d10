// Why a workbook can't be built, and which part of its description is at fault.

import ./address { max_columns, max_rows }
import ./limits { max_formula_length, max_text_length }

pub data Refusal { place: Place, reason: Reason }

pub type Place =
  | workbook
  | sheet(Text)
  | cell(Text)
  | table(Text)
  | column(Text, Text)  // The table's name, and then the column's.
  | total(Text, Text)   // That column's total, as opposed to its formula.
  | row(Text, Size)     // The table's name, and an index into the rows that it was given.

pub type Reason =
  | no_sheets
  | bad_sheet_name
  | duplicate_name
  | no_columns
  | wrong_row_size(Size)  // How many values the row should have.
  | bad_group(Text)
  | repeated_group(Text)
  | two_totals
  | bad_formula(Size, Text)  // A byte offset into the formula, and what's wrong there.
  | unknown_name(Text)
  | unknown_table(Text)
  | unknown_column(Text)
  | ambiguous_name(Text)
  | ambiguous_truth(Text)
  | no_total(Text)
  | needs_data_row
  | circular(List<Place>)  // Each reads the next, and the last reads the first.
  | bad_number
  | bad_date
  | text_too_long
  | formula_too_long
  | too_many_rows
  | too_many_columns

pub Refusal is Shown {
  fn text(self) -> Text { "{@place}: {@reason}" }
}

pub Place is Shown {
  fn text(self) -> Text {
    match self {
      :workbook => "the workbook"
      :sheet(name) => "sheet {name}"
      :cell(name) => "cell {name}"
      :table(name) => "table {name}"
      :column(table, name) => "column {table}.{name}"
      :total(table, name) => "the total of column {table}.{name}"
      :row(table, index) => "rows[{index}] of table {table}"
    }
  }
}

pub Reason is Shown {
  fn text(self) -> Text {
    match self {
      :no_sheets => "it has no sheets"
      :bad_sheet_name =>
        "a sheet's name needs 1 to 31 characters, with no control character, U+FFFE or U+FFFF, "
          + `none of \ / ? * [ ] : and no ' at either end, and can't be History`
      :duplicate_name => "its name is already in use"
      :no_columns => "it has no columns"
      :wrong_row_size(size) => "it should have {size.with_noun("value", "values")}"
      :bad_group(name) => "it can't be grouped by {name}, which isn't a column of its values"
      :repeated_group(name) => "it's grouped by {name} twice"
      :two_totals => "it can have a total or a total_formula, but not both"
      :bad_formula(offset, message) => "at offset {offset} of its formula, {message}"
      :unknown_name(name) => "nothing that its formula can see is named {name}"
      :unknown_table(name) => "there's no table named {name}"
      :unknown_column(name) => "there's no column named {name} there"
      :ambiguous_name(name) => "{name} is both a column and a named cell"
      :ambiguous_truth(word) =>
        "{word} is both a name and a truth value, so write [{word}] for the name, or change its "
          + "case for the value"
      :no_total(name) => "{name} stands for that column's total here, and it has none"
      :needs_data_row => "previous and the running forms can only be used in a data row"
      :circular(cycle) =>
        "it's circular: " + (cycle + cycle.first_items(1)).map(place => "{place}").join(" -> ")
      :bad_number => "a number has to be finite, and between -1e308 and 1e308"
      :bad_date => "a date has to be in the years 1900 to 9999"
      :text_too_long => "a cell holds at most {max_text_length.with_commas()} characters"
      :formula_too_long => "a formula has at most {max_formula_length.with_commas()} characters"
      :too_many_rows => "a sheet has only {max_rows.with_commas()} rows"
      :too_many_columns => "a sheet has only {max_columns.with_commas()} columns"
    }
  }
}
