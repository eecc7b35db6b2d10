// Decides where every block goes, so that names can then be turned into addresses.

part layout_rules

import unicode
import ./address { Address, ColumnNumber, RowNumber, max_columns, max_rows }
import ./design { Block, Column, NamedCell, Sheet, Table, value_indexes }
import ./grouping { Line, arrange, is_arranged }
import ./key { Key }
import ./limits
import ./refusal { Refusal }

pub const extra_column = 1

// Tables and named cells are each found by a name that's unique in the workbook.
pub data Layout {
  sheets: List<PlacedSheet> = [],
  notes: List<PlacedNote> = [],
  cells: Map<Text, PlacedCell> = Map(),
  tables: Map<Text, PlacedTable> = Map(),
}

pub data PlacedSheet { name: Text, height: Size = 0 }

// Here and below, `sheet` is an index into the layout's sheets.
pub data PlacedNote { text: Str, sheet: Size, row: RowNumber }

pub data PlacedCell { cell: read NamedCell, sheet: Size, address: Address }

pub type PlacedTable {
  pub readonly table: read Table,
  pub readonly sheet: Size,
  pub readonly heading_row: RowNumber,
  pub readonly lines: List<Line>,    // These start just below the headings.
  pub readonly last_row: RowNumber,  // The last one above the total row.
  pub readonly total_row: RowNumber?,
  pub readonly column_indexes: Map<Text, Size>,
}
  claim 0 < @table.columns.size
    and @table.columns.size + Int(has_extra_column(@table)) <= max_columns
  claim @last_row == @heading_row + max(@lines.size, 1)
  claim match @total_row {
    some(row) => row == @last_row + 1
    none => not is_grouped(@table) and every column in @table.columns { not column.has_total() }
  }
  claim every column in @table.columns { column.total is none or column.total_formula is none }
  claim indexes_columns(@column_indexes, @table.columns)
  claim is_arranged(@lines, @table.paths())

pub fn Layout.of(sheets: [Sheet]) -> Layout fails Refusal {
  claim if succeeds { result.is_sound() and result.is_of(sheets) }

  if sheets.is_empty() { fail Refusal { place: :workbook, reason: :no_sheets } }
  check_sheet_names(sheets)

  var layout = Layout { sheets: sheets.map(sheet => PlacedSheet { name: sheet.name }) }
  for index, sheet in sheets {
    invariant layout.is_sound() and layout.has_only(sheets)
    invariant every done in 0..index {
      every block in sheets[done].blocks { layout.has(done, block) }
    }

    spec start = layout
    for at, block in sheet.blocks {
      invariant layout.is_sound() and layout.has_only(sheets) and layout.extends(start)
      invariant every done in 0..at { layout.has(index, sheet.blocks[done]) }

      spec before = layout
      layout.add(index, block)
      proof adds_only_its_own(before, layout, sheets, index, at)
    }
  }

  layout
}

fn Layout.add(edit self, sheet: Size, block: Block) {
  from block
  proved require @is_sound()

  claim if succeeds { @is_sound() and @extends(old self) }
  claim if succeeds { @has(sheet, block) and @adds_only(old self, sheet, block) }

  spec before = self
  match block {
    :note(text) => {
      row = @sheets[sheet].add_block(1)
      @notes.push(PlacedNote { text, sheet, row })
      proof stays_sound(before, self, :note(before.notes.size))
    }
    :cells(cells) => if not cells.is_empty() { @add_cells(sheet, cells) }
    :table(table) => {
      if @tables.has(table.name) {
        fail Refusal { place: :table(table.name), reason: :duplicate_name }
      }

      @tables[table.name] = place_table(table, sheet, edit @sheets[sheet])
    }
  }
}

fn Layout.add_cells(edit self, sheet: Size, cells: [NamedCell]) {
  from cells
  proved require @is_sound()

  claim if succeeds {
    @is_sound() and @extends(old self) and identical(@tables, old @tables)
  }

  claim if succeeds {
    @has_cells(sheet, cells) and @adds_only_cells(old self, sheet, cells)
  }

  top = @sheets[sheet].add_block(cells.size)
  for offset, cell in cells {
    // All else on the sheet is above this cell.
    invariant every owner: Owner {
      if @extent(owner) is some(extent) and extent.sheet == sheet { extent.bottom < top + offset }
    }

    if @cells.has(cell.name) {
      fail Refusal { place: :cell(cell.name), reason: :duplicate_name }
    }

    spec before = self
    address = Address { row: top + offset, column: 2 }
    @cells[cell.name] = PlacedCell { cell, sheet, address }
    proof stays_sound(before, self, :cell(cell.name))
  }
}

fn check_sheet_names(sheets: [Sheet]) {
  claim if succeeds { have_distinct_names(sheets) }

  var seen = Set<Text>()
  for index, sheet in sheets {
    invariant every done in sheets[..index] { seen.has(unicode.fold_simple(done.name)) }

    if not limits.is_valid_sheet_name(sheet.name) {
      fail Refusal { place: :sheet(sheet.name), reason: :bad_sheet_name }
    }

    // A spreadsheet ignores case when it looks for a sheet.
    key = unicode.fold_simple(sheet.name)
    if seen.has(key) {
      fail Refusal { place: :sheet(sheet.name), reason: :duplicate_name }
    }

    seen.add(key)
  }
}

// Sets aside the rows for one more block, and returns the first of them.
fn PlacedSheet.add_block(edit self, height: Size) -> RowNumber {
  require height > 0

  // A block never overlaps an earlier one.
  claim if succeeds { result > old @height and @height == result + height - 1 }

  top = if @height == 0 { 1 } else { @height + 2 }
  @height = RowNumber.of(top + height - 1)
    else fail Refusal { place: :sheet(@name), reason: :too_many_rows }
  top
}

fn place_table(table: Table, sheet: Size, edit placed: PlacedSheet) -> PlacedTable {
  if table.columns.is_empty() {
    fail Refusal { place: :table(table.name), reason: :no_columns }
  }

  if table.columns.size + Int(has_extra_column(table)) > max_columns {
    fail Refusal { place: :table(table.name), reason: :too_many_columns }
  }

  column_indexes = index_columns(table)
  check_totals(table)
  check_row_sizes(table)
  lines = arrange(group_keys(table, column_indexes), table.group_by.size)

  // A table with no rows gets an empty one, since a range has to cover something.
  body_height = max(lines.size, 1)
  has_total_row = is_grouped(table) or table.columns.any(column => column.has_total())
  heading_row = placed.add_block(1 + body_height + Int(has_total_row))
  last_row = heading_row + body_height
  total_row: RowNumber? = if has_total_row { last_row + 1 } else { none }
  PlacedTable { table, sheet, heading_row, lines, last_row, total_row, column_indexes }
}

// The extra column is on the left. It numbers the data rows and labels the totals. A table has one
// if its first column has no room for a label, or if it's grouped, since formulas then use those
// numbers to tell data rows from subtotals.
pub fn has_extra_column(table: Table) -> Bool {
  is_grouped(table) or (table.columns.first() is some(first) and first.has_total())
}

pub fn is_grouped(table: Table) -> Bool { not table.group_by.is_empty() }

// Returns each row's keys, from the outermost group inward.
fn group_keys(table: Table, column_indexes: Map<Text, Size>) -> List<List<Key>> {
  proved require indexes_columns(column_indexes, table.columns)

  claim if succeeds { result == table.paths() }

  var seen = Set<Text>()
  for name in table.group_by {
    if seen.has(name) {
      fail Refusal { place: :table(table.name), reason: :repeated_group(name) }
    }

    seen.add(name)
  }

  indexes = value_indexes(table.columns)
  key_indexes = table.group_by.map(name => {
    refusal = Refusal { place: :table(table.name), reason: :bad_group(name) }
    column = column_indexes.get(name) else fail refusal
    indexes[column] else fail refusal
  })

  table.rows.map(row => key_indexes.map(at => Key.of(row[at])))
}

fn index_columns(table: Table) -> Map<Text, Size> {
  claim if succeeds { indexes_columns(result, table.columns) }

  var indexes = Map<Text, Size>()
  for index, column in table.columns {
    if indexes.has(column.name) {
      fail Refusal { place: :column(table.name, column.name), reason: :duplicate_name }
    }

    indexes[column.name] = index
  }

  indexes
}

fn check_totals(table: Table) {
  for column in table.columns {
    if column.total is not none and column.total_formula is not none {
      fail Refusal { place: :total(table.name, column.name), reason: :two_totals }
    }
  }
}

fn check_row_sizes(table: Table) {
  size = table.columns.count(column => column.formula is none)
  if table.rows.find_where(row => row.size != size) is some(index) {
    fail Refusal { place: :row(table.name, index), reason: :wrong_row_size(size) }
  }
}

pub fn PlacedTable.first_row(self) -> RowNumber { @heading_row + 1 }

pub fn PlacedTable.column_number(self, index: Size) -> ColumnNumber {
  index + 1 + Int(has_extra_column(@table))
}

// Whether a range down this column could take in a subtotal. In other columns, those rows are
// blank.
pub fn PlacedTable.has_subtotals_in(self, index: Size) -> Bool {
  is_grouped(@table) and @table.columns[index].has_total()
}

pub fn PlacedTable.has_formula_subtotals_in(self, index: Size) -> Bool {
  is_grouped(@table) and @table.columns[index].total_formula is not none
}
