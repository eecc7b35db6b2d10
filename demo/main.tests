import system { FakeLog, FakeStdout }

test "the demo prints live formulas, and its data as text" {
  var stdout = FakeStdout.new()
  code = with Console = edit stdout, Log = FakeLog.new() { main() }
  expect code == 0

  printed = stdout.out.utf8_lossy()
  expect printed.contains(`=SUMIFS('Q1 orders'!$E$2:$E$6,'Q1 orders'!$A$2:$A$6,">0")`)
  expect printed.contains(`=IF($B$3>='Ann''s inputs'!$B$2,"Met","Missed")`)
  expect printed.contains("=SUBTOTAL(9,E2:E6)") and printed.contains("'=Washers")
}
