// What's proved of every layout.

part of layout

// A note, a named cell or a table. Each has some whole rows of a sheet.
pub type Owner = note(Size) | cell(Text) | table(Text)

pub spec data Extent { sheet: Int, top: Int, bottom: Int }

pub spec fn Layout.extent(self, owner: Owner) -> Extent? {
  match owner {
    :note(index) => {
      note = try @notes.get(index)
      Extent { sheet: note.sheet, top: note.row, bottom: note.row }
    }
    :cell(name) => {
      placed = try @cells.get(name)
      Extent { sheet: placed.sheet, top: placed.address.row, bottom: placed.address.row }
    }
    :table(name) => {
      placed = try @tables.get(name)
      Extent { sheet: placed.sheet, top: placed.heading_row, bottom: placed.bottom() }
    }
  }
}

pub spec fn Layout.has_tables_by_name(self) -> Bool {
  every name, placed in @tables { placed.table.name == name }
}

pub spec fn Layout.has_table(self, placed: PlacedTable) -> Bool {
  identical(@tables.get(placed.table.name), some(placed))
}

pub spec fn Layout.gives(self, owner: Owner, sheet: Int, row: Int) -> Bool {
  @extent(owner) is some(extent) and extent.sheet == sheet and extent.top <= row <= extent.bottom
}

pub spec fn PlacedTable.extra_width(self) -> Int { Int(has_extra_column(@table)) }

pub spec fn PlacedTable.bottom(self) -> Int { @total_row else @last_row }

// Whether everything is inside its sheet, and no two things share a row.
pub spec fn Layout.is_sound(self) -> Bool {
  every owner: Owner {
    if @extent(owner) is some(extent) { @has_room_for(extent) }
  }
    and every a: Owner {
      every b: Owner {
        if a != b and @extent(a) is some(first) and @extent(b) is some(second) {
          first.sheet != second.sheet or first.bottom < second.top or second.bottom < first.top
        }
      }
    }
}

pub spec fn Layout.has_room_for(self, extent: Extent) -> Bool {
  @sheets.get(extent.sheet) is some(sheet) and 1 <= extent.top <= extent.bottom <= sheet.height
}

// Whether this has every block of these sheets, each on its own sheet, and nothing else.
pub spec fn Layout.is_of(self, sheets: [Sheet]) -> Bool {
  sheets.size > 0
    and have_distinct_names(sheets)
    and @has_only(sheets)
    and every index, sheet in sheets {
      every block in sheet.blocks { @has(index, block) }
    }
}

pub spec fn have_distinct_names(sheets: [Sheet]) -> Bool {
  every later, sheet in sheets {
    every earlier in 0..later { sheets[earlier].name != sheet.name }
  }
}

pub spec fn Layout.has(self, sheet: Int, block: Block) -> Bool {
  match block {
    :note(text) => any note in @notes { note.sheet == sheet and note.text == text }
    :cells(cells) => @has_cells(sheet, cells)
    :table(table) => @tables.get(table.name) is some(placed)
      and placed.sheet == sheet
      and identical(placed.table, table)
  }
}

pub spec fn Layout.has_cells(self, sheet: Int, cells: [NamedCell]) -> Bool {
  every cell in cells {
    @cells.get(cell.name) is some(placed) and placed.sheet == sheet and identical(placed.cell, cell)
  }
}

pub spec fn Layout.has_only(self, sheets: [Sheet]) -> Bool {
  @sheets.size == sheets.size
    and every index, sheet in @sheets {
      sheet.name == sheets[index].name and sheet.height <= max_rows
    }
    and every name, placed in @cells {
      sheets.get(placed.sheet) is some(sheet)
        and any block in sheet.blocks { block is :cells(cells) and placed.is_one_of(cells, name) }
    }
    and every name, placed in @tables {
      sheets.get(placed.sheet) is some(sheet)
        and any block in sheet.blocks { placed.is_of(block, name) }
    }
}

pub spec fn PlacedCell.is_one_of(self, cells: [NamedCell], name: Str) -> Bool {
  @cell.name == name and @address.column == 2 and any cell in cells { identical(cell, @cell) }
}

pub spec fn PlacedTable.is_of(self, block: Block, name: Str) -> Bool {
  @table.name == name and block is :table(table) and identical(table, @table)
}

// Whether all that was in the earlier layout is still where it was.
spec fn Layout.extends(self, earlier: Layout) -> Bool {
  @sheets.size == earlier.sheets.size
    and every index, sheet in earlier.sheets {
      @sheets[index].name == sheet.name and @sheets[index].height <= max(sheet.height, max_rows)
    }
    and @notes.size >= earlier.notes.size
    and every index, note in earlier.notes { identical(@notes[index], note) }
    and every name, placed in earlier.cells { identical(@cells.get(name), some(placed)) }
    and every name, placed in earlier.tables { identical(@tables.get(name), some(placed)) }
}

spec fn Layout.adds_only(self, earlier: Layout, sheet: Int, block: Block) -> Bool {
  every name, placed in @tables {
    earlier.tables.has(name) or (placed.sheet == sheet and placed.is_of(block, name))
  }
    and every name, placed in @cells {
      earlier.cells.has(name)
        or (placed.sheet == sheet and block is :cells(cells) and placed.is_one_of(cells, name))
    }
}

spec fn Layout.adds_only_cells(self, earlier: Layout, sheet: Int, cells: [NamedCell]) -> Bool {
  every name, placed in @cells {
    earlier.cells.has(name) or (placed.sheet == sheet and placed.is_one_of(cells, name))
  }
}

proof fn adds_only_its_own(before: Layout, after: Layout, sheets: [Sheet], index: Int, at: Int) {
  require 0 <= index < sheets.size and 0 <= at < sheets[index].blocks.size
  require before.has_only(sheets) and after.extends(before)
  require after.adds_only(before, index, sheets[index].blocks[at])

  claim after.has_only(sheets)
}

spec fn indexes_columns(indexes: Map<Text, Size>, columns: [Column]) -> Bool {
  every index, column in columns { indexes.get(column.name) == index }
    and every name, index in indexes { columns.get(index) is some(column) and column.name == name }
}

// Adding something below all else on its sheet keeps a layout sound.
proof fn stays_sound(before: Layout, after: Layout, added: Owner) {
  require before.is_sound()
  require before.sheets.size == after.sheets.size
    and every index, sheet in before.sheets { sheet.height <= after.sheets[index].height }

  require every owner: Owner {
    owner == added or after.extent(owner) == before.extent(owner)
  }

  require after.extent(added) is some(new) and after.has_room_for(new) and every owner: Owner {
    if before.extent(owner) is some(extent) and extent.sheet == new.sheet {
      extent.bottom < new.top
    }
  }

  claim after.is_sound()
}
