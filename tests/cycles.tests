import formulas { Block, Column, NamedCell, Refusal, Sheet, Table }
import ./helpers { build_blocks, verdict }

// A table named t that has no rows, whose columns a, b and so on have these formulas.
fn table_of(sources: [Str]) -> Block {
  columns =
    List.filled_by(sources.size, at => Column { name: "abc"[at..at + 1], formula: sources[at] })
  :table(Table { name: "t", columns, rows: [] })
}

expect verdict([table_of(["a + 1"])]) == "column t.a: it's circular: column t.a -> column t.a"

expect verdict([table_of(["b", "c", "b"])])
  == "column t.b: it's circular: column t.b -> column t.c -> column t.b"

expect verdict([table_of(["b + c", "c * c", "1"])]) == "accepted"

expect verdict([table_of(["running_sum(a)"])])
  == "column t.a: it's circular: column t.a -> column t.a"

expect verdict([table_of(["1 / x"]), :cells([NamedCell.computed("x", "sum(t.a)")])])
  == "cell x: it's circular: cell x -> column t.a -> cell x"

// Reading the row above isn't circular, unless something leads back down again.
expect verdict([table_of(["previous(b) + 1", "running_sum(a)", "sum(b)"])]) == "accepted"

expect verdict([table_of(["previous(a, a)"])])
  == "column t.a: it's circular: column t.a -> column t.a"

expect verdict([table_of(["sum(a)"])]) == "column t.a: it's circular: column t.a -> column t.a"

expect verdict([table_of(["previous(b)", "previous(c)", "sum(a)"])])
  == "column t.c: it's circular: column t.c -> column t.a -> column t.b -> column t.c"

// A spreadsheet may only notice this one when the condition changes.
expect verdict([table_of(["if(true, 1, a)"])])
  == "column t.a: it's circular: column t.a -> column t.a"

test "a cycle through several sheets is refused" {
  expect formulas.build([
    Sheet { name: "One", blocks: [:cells([NamedCell.computed("x", "y + 1")])] },
    Sheet { name: "Two", blocks: [:cells([NamedCell.computed("y", "x * 2")])] },
  ]) fails Refusal { place: :cell("x"), reason: :circular([:cell("x"), :cell("y")]) }
}

test "a very long chain of cells is followed to its end" {
  var cells = List.filled_by(20_000, at => NamedCell.computed("c{at}", "c{at + 1}"))
  cells.push(NamedCell.computed("c20000", "1"))
  expect verdict([:cells(cells)]) == "accepted"

  cells[20_000] = NamedCell.computed("c20000", "c0")
  expect build_blocks([:cells(cells)]) fails Refusal { reason: :circular(_), .. }
}
