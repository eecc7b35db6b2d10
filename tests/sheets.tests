import formulas { Refusal, Sheet }
import unicode

fn empty_sheet(name: Str) -> Sheet { Sheet { name, blocks: [] } }

test "a workbook needs a sheet, though that may be empty" {
  expect formulas.build([]) fails Refusal { place: :workbook, reason: :no_sheets }
  expect "{Refusal { place: :workbook, reason: :no_sheets }}" == "the workbook: it has no sheets"
  expect formulas.build([empty_sheet("Main")]).sheets.map(grid => grid.rows.size) == [0]
}

test "a sheet's name has to be one that a spreadsheet accepts" {
  name = each("", "a/b", `a\b`, "a?", "a*", "[a", "a]", "a:b", "'a", "a'", "a\nb", "HISTORY")
  expect formulas.build([empty_sheet(name)]) fails Refusal {
    place: :sheet(name),
    reason: :bad_sheet_name,
  }
}

test "a sheet's name can't have U+0000 to U+001F" {
  expect formulas.build([empty_sheet("a{Char(u8(each(0..32)))}b")]) fails Refusal {
    reason: :bad_sheet_name,
    ..,
  }
}

test "a sheet's name can't have U+007F to U+009F, U+FFFE or U+FFFF, but may have their neighbors" {
  name = "a" + each("\u{7f}", "\u{85}", "\u{9f}", "\u{fffe}", "\u{ffff}")
  expect formulas.build([empty_sheet(name)]) fails Refusal {
    place: :sheet(name),
    reason: :bad_sheet_name,
  }

  for other in ["~", "\u{a0}", "\u{c5}", "\u{fffd}", "\u{1f600}"] {
    expect formulas.build([empty_sheet("a" + other)]) succeeds
  }
}

expect "{formulas.Reason.bad_sheet_name}".contains("no control character, U+FFFE or U+FFFF")

// This is the production Char of XML 1.0.
fn is_in_xml(code: Int) -> Bool {
  code is 0x9 | 0xa | 0xd | 0x20..=0xd7ff | 0xe000..=0xfffd | 0x10000..=0x10ffff
}

test "a sheet's name may have just the characters of XML that aren't controls or Excel's own" {
  // The first two planes have characters of every size and kind.
  for code in 0..0x20000 {
    char = Char.of(u32(code)) else continue
    sheets = [empty_sheet("a{char}b")]
    if is_in_xml(code)
        and unicode.category(char) is not :control
        and not `\/?*[]:`.contains("{char}") {
      expect formulas.build(sheets) succeeds
    } else {
      expect formulas.build(sheets) fails Refusal { reason: :bad_sheet_name, .. }
    }
  }
}

test "a sheet's name has up to 31 characters, and an emoji counts as two" {
  expect formulas.build([empty_sheet("é".repeat(31))]).sheets.size == 1
  expect formulas.build([empty_sheet("é".repeat(30) + "🙂")]) fails Refusal {
    reason: :bad_sheet_name,
    ..,
  }
}

test "a sheet's name can't be used twice, even in another case" {
  expect formulas.build([empty_sheet("Été"), empty_sheet("éTÉ")]) fails Refusal {
    place: :sheet("éTÉ"),
    reason: :duplicate_name,
  }
}
