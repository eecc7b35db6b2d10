expect quote_string("") == `""`
expect quote_string(`6" nail`) == `"6"" nail"`
expect quote_string(`"&A1&"`) == `"""&A1&"""`
expect quote_string("Zoë's") == `"Zoë's"`

expect quote_sheet_name("Q1") == "'Q1'"
expect quote_sheet_name(`Zoë's "plan"`) == `'Zoë''s "plan"'`

test "any text can be quoted" (text: Text) {
  expect quote_string(text) == `"` + text.replace(`"`, `""`) + `"`
  expect quote_sheet_name(text) == "'" + text.replace("'", "''") + "'"
}
