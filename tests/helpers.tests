import formulas { Block, Grid, Sheet, Workbook }

// Builds a workbook with one sheet.
pub fn build_blocks(blocks: [Block]) -> Workbook {
  formulas.build([Sheet { name: "Main", blocks }])
}

// Returns a line for each row, with a | between its cells.
pub fn lines(grid: Grid) -> List<Text> {
  grid.rows.map(row => row.cells.map(cell => cell.entry()).join("|"))
}
