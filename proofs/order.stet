// Proves that no cell depends on itself, since each only reads cells that come earlier in the order
// that the check for cycles found.

import ../core/cycles { Rank, comes_first, is_order_of, rank_of }
import ../core/fill { is_copy_of, is_total_cell, is_written }
import ../core/formula { Range }
import ../core/layout { Owner, PlacedTable }
import ../core/promises {
  Chain, Location, cell_at, covers, has_no_cycle, is_chain, kind_at, parts_at, reads,
}
import ../core/recording { Reach }
import ../core/refusal { Place }
import ../core/resolve {
  Strip, are_recorded, has_total_formula, is_inside, is_read_of, keeps_to, extra_strip_of, strip_of,
  subtotals_read,
}
import ../core/scope { Home, home_of }
import ./contents {
  Build, data_cell_is_there, formula_has_a_place, formula_is_in_a_column, is_place_of,
  kinds_follow_lines, table_is_there, total_cell_is_there,
}

pub proof fn no_cell_reads_itself(build: Build) {
  require build.is_done() and are_recorded(build.layout, build.formulas)
  require any ranks: List<Rank> { is_order_of(build.formulas, ranks) }

  claim has_no_cycle(build.book)

  prove every ranks: List<Rank> {
    if is_order_of(build.formulas, ranks) { has_no_cycle(build.book) }
  } by {
    prove every chain: Chain {
      if is_chain(build.book, chain.cells) { chain.cells[0] != chain.cells[chain.cells.size - 1] }
    } by {
      formula_has_a_place(build, chain.cells[0])
      chain_descends(build, ranks, chain.cells)
    }
  }
}

spec fn is_ordered(build: Build, ranks: [Rank]) -> Bool {
  build.is_done()
    and are_recorded(build.layout, build.formulas)
    and is_order_of(build.formulas, ranks)
}

spec fn is_in_total_row(build: Build, at: Location) -> Bool {
  kind_at(build.book, at.sheet, at.row) is :subtotal(_) | :total
}

// A subtotal or a total has its column's rank, unless it has a formula of its own.
spec fn ranked_as(build: Build, place: Place, at: Location) -> Place {
  if place is :column(table, name)
      and has_total_formula(build.layout, table, name)
      and is_in_total_row(build, at) {
    :total(table, name)
  } else {
    place
  }
}

// A cell's turn: stage by stage, then row by row, and then step by step.
spec fn is_earlier(a: Rank?, a_row: Int, b: Rank?, b_row: Int) -> Bool {
  first = a else return b is not none or a_row < b_row
  second = b else return false
  if first.stage != second.stage { return first.stage < second.stage }
  if a_row != b_row { a_row < b_row } else { first.step < second.step }
}

spec fn precedes(build: Build, ranks: [Rank], source: Location, reader: Location) -> Bool {
  every first: Place {
    every second: Place {
      if is_place_of(build.layout, first, source) and is_place_of(build.layout, second, reader) {
        is_earlier(
          rank_of(build.formulas, ranks, ranked_as(build, first, source)),
          source.row,
          rank_of(build.formulas, ranks, ranked_as(build, second, reader)),
          reader.row,
        )
      }
    }
  }
}

proof fn chain_descends(build: Build, ranks: [Rank], cells: [Location]) {
  require is_ordered(build, ranks) and is_chain(build.book, cells)
  require cell_at(build.book, cells[cells.size - 1]) is :formula(_)
  decreases cells.size

  claim precedes(build, ranks, cells[cells.size - 1], cells[0])

  last = cells.size - 1
  read_descends(build, ranks, cells[last - 1], cells[last])
  if last > 1 {
    formula_has_a_place(build, cells[last - 1])
    chain_descends(build, ranks, cells[..last])
  }
}

proof fn read_descends(build: Build, ranks: [Rank], reader: Location, source: Location) {
  require is_ordered(build, ranks) and reads(build.book, reader, source)
  require cell_at(build.book, source) is :formula(_)

  claim precedes(build, ranks, source, reader)

  prove every first: Place {
    every second: Place {
      if is_place_of(build.layout, first, source) and is_place_of(build.layout, second, reader) {
        is_earlier(
          rank_of(build.formulas, ranks, ranked_as(build, first, source)),
          source.row,
          rank_of(build.formulas, ranks, ranked_as(build, second, reader)),
          reader.row,
        )
      }
    }
  } by {
    formula_or_total(build, second, reader, source)
    if is_place_of(build.layout, second, source) { has_one_place(build, first, second, source) }
    if is_own_formula(build, ranked_as(build, second, reader), reader) {
      read_is_recorded(build, ranked_as(build, second, reader), reader, first, source)
    }
  }
}

// Whether a cell has a copy of the formula that was resolved for this place.
spec fn is_own_formula(build: Build, place: Place, at: Location) -> Bool {
  home_of(build.layout, place) is some(home)
    and is_copy_at(build, home, at)
    and is_copy_of(cell_at(build.book, at), build.formulas.get(place), at.row - home.row)
}

// Any other formula is an aggregate's total, which only reads its own column, further up.
proof fn formula_or_total(build: Build, place: Place, reader: Location, source: Location) {
  require build.is_done()
    and is_place_of(build.layout, place, reader)
    and reads(build.book, reader, source)

  claim is_own_formula(build, ranked_as(build, place, reader), reader)
    or (is_place_of(build.layout, place, source)
      and source.row < reader.row
      and ranked_as(build, place, reader) == place
      and ranked_as(build, place, source) == place)

  if place is :cell(name) {
    prove is_written(build.book.sheets, build.layout, build.formulas, :cell(name))
  }

  if place is :column(table, name) {
    table_is_there(build, table)
    placed = build.layout.tables[table]
    index = placed.column_indexes[name]
    kinds_follow_lines(build, placed)
    data_cell_is_there(build, placed, index, reader.row)
    total_cell_is_there(build, placed, index, reader.row)
  }
}

spec fn allows(reach: Reach, reader: Location, source: Location) -> Bool {
  match reach {
    :rows_above => source.row < reader.row
    :this_row => source.row == reader.row
    :this_row_and_above => source.row <= reader.row
    :any_row => true
  }
}

// The check for cycles sees every formula that a cell reads.
proof fn read_is_recorded(
  build: Build,
  place: Place,
  reader: Location,
  holder: Place,
  source: Location,
) {
  require build.is_done() and are_recorded(build.layout, build.formulas)
  require is_own_formula(build, place, reader) and reads(build.book, reader, source)
  require cell_at(build.book, source) is :formula(_) and is_place_of(build.layout, holder, source)

  claim build.formulas.get(place) is some(resolved) and any (target, reach) in resolved.reads {
    target == ranked_as(build, holder, source) and allows(reach, reader, source)
  }

  if build.formulas.get(place) is some(resolved) and home_of(build.layout, place) is some(home) {
    rows_down = reader.row - home.row

    // Nothing like INDIRECT is called, so the read has to come from one of the formula's ranges.
    prove every piece in resolved.formula.pieces { not piece.part(rows_down).may_read_anything() }

    if resolved.formula.pieces.first_where(
      piece => piece is :range(range)
        and covers(build.book, home.sheet, range.cells(rows_down), source)
    ) is some(:range(found)) {
      prove every (target, reach) in resolved.reads {
        if is_read_of(build.layout, home, found, target, reach) {
          accounts_for(build, target, reach, reader, holder, source)
        }
      } by {
        if reach is :this_row {
          name_is_accounted_for(build, home, found, target, reader, holder, source)
        } else {
          range_reads_its_place(build, home, found, target, reach, reader, source)
          has_one_place(build, target, holder, source)
          if target is :column(table, _) {
            table_is_there(build, table)
            subtotal_has_a_group(build, build.layout.tables[table], source)
          }
        }
      }
    }
  }
}

// Whether a recorded read, or the read of subtotals that goes with it, is of this source.
spec fn accounts_for(
  build: Build,
  place: Place,
  reach: Reach,
  reader: Location,
  holder: Place,
  source: Location,
) -> Bool {
  ranked = ranked_as(build, holder, source)
  (place == ranked and allows(reach, reader, source))
    or (subtotals_read(build.layout, place, reach) is some((total, total_reach))
      and total == ranked
      and allows(total_reach, reader, source))
}

proof fn subtotal_has_a_group(build: Build, placed: PlacedTable, at: Location) {
  require build.has_table(placed)
  require at.sheet == placed.sheet and placed.heading_row < at.row <= placed.last_row

  claim if is_in_total_row(build, at) { placed.table.group_by.size > 0 }

  kinds_follow_lines(build, placed)
}

spec fn is_copy_at(build: Build, home: Home, at: Location) -> Bool {
  at.sheet == home.sheet
    and 0 <= at.row - home.row <= home.copies
    and home.is_total == is_in_total_row(build, at)
}

// A bare name reads a data row's cell from a data row, and a total from a total.
proof fn name_is_accounted_for(
  build: Build,
  home: Home,
  range: Range,
  place: Place,
  reader: Location,
  holder: Place,
  source: Location,
) {
  require build.is_done() and is_read_of(build.layout, home, range, place, :this_row)
  require is_copy_at(build, home, reader) and is_place_of(build.layout, holder, source)
  require covers(build.book, home.sheet, range.cells(reader.row - home.row), source)

  claim place == ranked_as(build, holder, source) and source.row == reader.row

  if place is :column(table, name) | :total(table, name) {
    has_one_place(build, :column(table, name), holder, source)
  }
}

proof fn range_reads_its_place(
  build: Build,
  home: Home,
  range: Range,
  place: Place,
  reach: Reach,
  reader: Location,
  source: Location,
) {
  require build.is_done() and is_read_of(build.layout, home, range, place, reach)
  require is_copy_at(build, home, reader) and reach is not :this_row
  require covers(build.book, home.sheet, range.cells(reader.row - home.row), source)
  require cell_at(build.book, source) is :formula(_)

  claim is_place_of(build.layout, place, source) and allows(reach, reader, source)

  // A range never takes in the last total, nor a subtotal in the row that a running form is in.
  claim if place is :column(table, _) { source.row <= build.layout.tables[table].last_row }
  claim if is_in_total_row(build, source) { reach is :any_row or source.row < reader.row }

  if strip_of(build.layout, place) is some(strip) and is_inside(build.layout, home, range, strip) {
    covers_only_its_strip(build, home, range, strip, reader.row - home.row, source)
  }

  if extra_strip_of(build.layout, place) is some(extra)
      and is_inside(build.layout, home, range, extra) {
    covers_only_its_strip(build, home, range, extra, reader.row - home.row, source)
  }

  // A heading or an extra column has no formula.
  if place is :column(table, _) {
    table_is_there(build, table)
    formula_is_in_a_column(build, build.layout.tables[table], source)
  }
}

proof fn covers_only_its_strip(
  build: Build,
  home: Home,
  range: Range,
  strip: Strip,
  rows_down: Int,
  at: Location,
) {
  require build.is_done() and is_inside(build.layout, home, range, strip)
  require 0 <= rows_down <= home.copies
    and covers(build.book, home.sheet, range.cells(rows_down), at)

  claim at.sheet == strip.sheet
    and at.column == strip.column
    and strip.top <= at.row <= strip.bottom
}

proof fn has_one_place(build: Build, a: Place, b: Place, at: Location) {
  require build.is_done() and is_place_of(build.layout, a, at) and is_place_of(build.layout, b, at)

  claim a == b

  prove build.layout.gives(owner_of(a), at.sheet, at.row)
    and build.layout.gives(owner_of(b), at.sheet, at.row)
}

spec fn owner_of(place: Place) -> Owner {
  match place {
    :cell(name) => :cell(name)
    :column(table, _) => :table(table)
    else => :note(0)
  }
}
