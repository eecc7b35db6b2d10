// Generates workbooks, and compares what a spreadsheet makes of their text with what their
// formulas mean, worked out here by name and with no layout.

import formulas {
  Address, Aggregate, Block, Column, NamedCell, Place, Refusal, Sheet, Table, Value, Workbook,
}
import ./spreadsheet { Circular, Reading, Spreadsheet, aggregate, copy_down, operate }

// There are two tables, t0 and t1, and two named cells, x0 and x1. Each table has two columns of
// keys, then c0 with values, and then c1 to c3 with formulas. Any of those four may have a total.
type Which = Int where 0 <= it <= 1
type ColumnIndex = Int where 0 <= it <= 3
type UpToTwo = Int where 0 <= it <= 2

type Operand =
  | constant(u8)
  | cell(Which)
  | whole(Aggregate, Which, ColumnIndex)
  | column(ColumnIndex)
  | running(Aggregate, ColumnIndex)
  | previous(ColumnIndex, ColumnIndex)
  | matching(MatchingCall, Which)
  | running_matching(MatchingCall)

// Sums or counts a column where another is at most some value. That's this row's cell in a third,
// or in a named cell it's 1. tests/matching_model.tests has the other forms and comparisons.
data MatchingCall { is_sum: Bool, column: ColumnIndex, tested: ColumnIndex, value: ColumnIndex }

data Difference { left: Operand, right: Operand }

type Total = aggregate(Aggregate) | formula(Difference)

type Amount = blank | word | small(i8) | positive(u8)

data Record { outer: UpToTwo, inner: Which, amount: Amount }

data TableDesign {
  sheet: Which,
  levels: UpToTwo,
  differences: [Difference; 3],
  totals: [Total?; 4],
  counts_keys: Bool,
  records: List<Record>,
}

data Design { tables: [TableDesign; 2], cells: [Difference; 2], cell_sheets: [Which; 2] }

// Writing a design for the package.

// Where a formula goes. For a total, it says which of the table's columns have one.
type Setting = cell | row | total(List<Bool>)

// An operand stands for 1 where it would be refused: in a named cell if it needs a row, and in a
// total if it needs a data row or a total that isn't there.
fn source(operand: Operand, setting: Setting) -> Text {
  match operand {
    :constant(number) => "{number}"
    :cell(which) => "x{which}"
    :whole(function, which, column) => "{function.name}(t{which}.c{column})"
    :matching(call, which) => call.source("t{which}.", setting)
    :column(column) if setting is :total(has_total) and has_total[column] => "c{column}"
    :column(_) | :running(_, _) | :previous(_, _) | :running_matching(_) if setting is not :row =>
      "1"
    :column(column) => "c{column}"
    :running(function, column) => "running_{function.name}(c{column})"
    :previous(column, start) => "previous(c{column}, c{start})"
    :running_matching(call) => "running_" + call.source("", :row)
  }
}

fn MatchingCall.source(self, prefix: Str, setting: Setting) -> Text {
  form = if @is_sum { "sum_if" } else { "count_if" }
  "{form}({prefix}c{@column}, {prefix}c{@tested} <= {source(:column(@value), setting)})"
}

fn Difference.source(self, setting: Setting) -> Text {
  "{source(@left, setting)} - {source(@right, setting)}"
}

fn Record.values(self) -> List<Value> {
  amount: Value = match @amount {
    :blank => :blank
    :word => :text("=A1")
    :small(number) => :number(F64(number))
    :positive(number) => :number(F64(number))
  }

  [:text("Shop {@outer}"), :number(F64(@inner)), amount]
}

fn TableDesign.column(self, index: Int, take formula: Text?) -> Column {
  var column = Column { name: "c{index}", formula }
  match @totals[index] {
    some(:aggregate(function)) => column.total = function
    some(:formula(difference)) =>
      column.total_formula = difference.source(:total(@totals.map(total => total is not none)))
    none => {}
  }

  column
}

fn TableDesign.block(self, name: Str) -> Block {
  var columns: List<Column> = [
    Column { name: "outer", total: if @counts_keys { :counta } else { none } },
    Column { name: "inner" },
    @column(0, none),
  ]

  for at, difference in @differences { columns.push(@column(at + 1, difference.source(:row))) }

  keys: List<Text> = ["outer", "inner"]
  :table(Table {
    name,
    columns,
    rows: @records.map(record => record.values()),
    group_by: keys[..@levels],
  })
}

fn Design.build(self) -> Workbook {
  var sheets: List<Sheet> = [
    Sheet { name: "A1", blocks: [] },
    Sheet { name: `B2's "C3"!`, blocks: [] },
  ]
  for which in 0..2 {
    sheets[@tables[which].sheet].blocks.push(@tables[which].block("t{which}"))
    cell = NamedCell.computed("x{which}", @cells[which].source(:cell))
    sheets[@cell_sheets[which]].blocks.push(:cells([cell]))
  }

  formulas.build(sheets)
}

// What a design means.

// A position counts a table's data rows, in the order that they're shown.
type Spot =
  | cell(Int)
  | row(Int, Int, Int)          // A table, a column and a position.
  | total(Int, Int, List<Int>)  // A table, a column and the positions of a group's rows.

data Model { design: Design, known: Map<Spot, Reading?> = Map() }

fn TableDesign.same_group(self, a: Int, b: Int, levels: Int) -> Bool {
  (levels < 1 or @records[a].outer == @records[b].outer)
    and (levels < 2 or @records[a].inner == @records[b].inner)
}

// Returns the index of the record at each position.
fn TableDesign.order(self) -> List<Int> {
  all = List.filled_by(@records.size, at => Int(at))
  all.sorted_by(
    a => (
      all.find_where(b => @same_group(a, b, min(@levels, 1))) else 0,
      all.find_where(b => @same_group(a, b, @levels)) else 0,
    )
  )
}

fn Model.value(edit self, spot: Spot) -> Reading {
  if @known.get(spot) is some(known) { return known else fail Circular {} }
  @known[spot] = none

  value: Reading = match spot {
    :cell(which) => @difference(@design.cells[which], spot)
    :row(which, 0, position) => {
      table = @design.tables[which]
      match table.records[table.order()[position]].amount {
        :blank => :blank
        :word => :text("=A1")
        :small(number) => :number(F64(number))
        :positive(number) => :number(F64(number))
      }
    }
    :row(which, column, _) => @difference(@design.tables[which].differences[column - 1], spot)
    :total(which, column, rows) => match @design.tables[which].totals[column] {
      some(:aggregate(function)) => @over(function, which, column, rows)
      some(:formula(difference)) => @difference(difference, spot)
      none => :blank
    }
  }

  @known[spot] = value
  value
}

fn Model.difference(edit self, difference: Difference, spot: Spot) -> Reading {
  left = @operand(difference.left, spot)
  operate(left, "-", @operand(difference.right, spot))
}

fn Model.operand(edit self, operand: Operand, spot: Spot) -> Reading {
  match (operand, spot) {
    (:constant(number), _) => :number(F64(number))
    (:cell(which), _) => @value(:cell(which))
    (:whole(function, which, column), _) => {
      @pass_over_subtotals(which, column, none)
      @over(function, which, column, positions(@design.tables[which].records.size))
    }
    (:matching(call, which), _) => @over_matching(call, spot, which, none)
    (:column(column), :total(which, _, rows)) if @design.tables[which].totals[column] is not none =>
      @value(:total(which, column, rows))
    (_, :cell(_) | :total(_, _, _)) => :number(1.0)
    (:column(column), :row(which, _, at)) => @value(:row(which, column, at))
    (:running(function, column), :row(which, _, at)) => {
      @pass_over_subtotals(which, column, at)
      @over(function, which, column, positions(at + 1))
    }
    (:running_matching(call), :row(which, _, at)) => @over_matching(call, spot, which, at)
    (:previous(_, start), :row(which, _, 0)) => @value(:row(which, start, 0))
    (:previous(column, start), :row(which, _, at)) => {
      _ = @value(:row(which, start, at))  // Every row's formula names it, so it can close a cycle.
      @pass_over_subtotals(which, column, at)
      @value(:row(which, column, at - 1))
    }
  }
}

fn positions(count: Size) -> List<Int> { List.filled_by(count, at => Int(at)) }

fn Model.over(edit self, function: Aggregate, which: Int, column: Int, rows: [Int]) -> Reading {
  aggregate(function.name.upper_ascii(), rows.map(at => @value(:row(which, column, at))))
}

// A running form stops at the position `last`.
fn Model.over_matching(
  edit self,
  call: MatchingCall,
  spot: Spot,
  which: Int,
  last: Int?,
) -> Reading {
  count = if last is some(at) { at + 1 } else { @design.tables[which].records.size }
  value = @operand(:column(call.value), spot)
  tested = positions(count).map(at => @value(:row(which, call.tested, at)))
  cells = positions(count).map(at => @value(:row(which, call.column, at)))

  @pass_over_subtotals(which, call.column, last)

  // README.md says which errors are passed on.
  var read = [value] + tested + @subtotals(which, call.tested, last)
  if call.is_sum { read += cells + @subtotals(which, call.column, last) }
  if read.first_where(each => each is :error(_)) is some(error) { return error }

  found = positions(count).filter(at => (tested[at], value) is (:number(a), :number(b)) and a <= b)

  aggregate(if call.is_sum { "SUM" } else { "COUNT" }, found.map(at => cells[at]))
}

// A subtotal that's a formula can close a cycle, even where it isn't counted.
fn Model.pass_over_subtotals(edit self, which: Int, column: Int, last: Int?) {
  if @design.tables[which].totals[column] is some(:formula(_)) {
    _ = @subtotals(which, column, last)
  }
}

// Returns a column's subtotals, or just those above the position `last`.
fn Model.subtotals(edit self, which: Int, column: Int, last: Int?) -> List<Reading> {
  table = @design.tables[which]
  if table.totals[column] is none { return [] }

  order = table.order()
  var subtotals = List<Reading>()
  for levels in 1..=table.levels {
    for at in 0..(last else order.size) {
      group =
        positions(order.size).filter(other => table.same_group(order[at], order[other], levels))
      if group.last() == at { subtotals.push(@value(:total(which, column, group))) }
    }
  }

  subtotals
}

// Whether some cell would depend on itself if the tables had five rows, which is enough for any
// cycle among three formulas. In a grouped table, each row gets a subtotal of its own.
fn is_circular(take design: Design) -> Bool {
  for edit table in design.tables {
    table.records = List.filled_by(5, at => Record { outer: at / 2, inner: at % 2, amount: :blank })
    if table.levels > 0 { table.levels = 2 }
  }

  var model = Model { design }
  for which in 0..2 {
    _ = model.value(:cell(which)) catch _ { return true }
    for column in 0..4 {
      _ = model.over(:sum, which, column, positions(5)) catch _ { return true }
      _ = model.subtotals(which, column, none) catch _ { return true }
      _ = model.value(:total(which, column, positions(5))) catch _ { return true }
    }
  }

  false
}

// Comparing the two.

// Most generated designs are circular. This checks each verdict, and takes out one operand of the
// formula that's blamed, until what's left is accepted.
fn build_without_cycles(edit design: Design) -> Workbook {
  loop {
    book = design.build() catch Refusal { place, reason: :circular(_) } {
      expect is_circular(design)
      edit blamed = design.formula_at(place)
      expect blamed.left is not :constant(_) or blamed.right is not :constant(_)
      blamed = Difference { left: blamed.right, right: :constant(1) }
      continue
    }

    expect not is_circular(design)
    return book
  }
}

fn Design.formula_at(self, place: Place) -> edit Difference {
  match place {
    :cell(name) => @cells[number_in(name)]
    :column(table, name) => @tables[number_in(table)].differences[number_in(name) - 1]
    :total(table, name) => match edit @tables[number_in(table)].totals[number_in(name)] {
      some(:formula(difference)) => difference
      else => panic("only a total that's a formula can be circular")
    }
    else => panic("only a formula can be circular")
  }
}

fn number_in(name: Str) -> Int { name[1..].to_int() else panic("it's a letter and a digit") }

fn area_of(book: Workbook, place: Place) -> formulas.Area {
  book.areas.get(place) else panic("every name has an area")
}

// Where a formula reads several errors, nothing says which of them it gives.
fn agree(shown: Reading, meant: Reading) -> Bool {
  shown == meant or (shown is :error(_) and meant is :error(_))
}

fn check_column(edit sheet: Spreadsheet, edit model: Model, which: Int, column: Int) {
  table = model.design.tables[which]
  order = table.order()
  area = area_of(sheet.book, :column("t{which}", "c{column}"))
  grid = sheet.book.sheets[area.sheet]

  var position = 0, subtotals = 0, totals = 0
  for row in area.first.row..=min(area.last.row + 1, grid.rows.size) {
    address = Address { ..area.first, row }
    rows = match grid.rows[row - 1].kind {
      :data(index) => {
        expect index == order[position]
        expect agree(sheet.value(area.sheet, address), model.value(:row(which, column, position)))
        position += 1
        continue
      }
      :subtotal(level) => {
        subtotals += 1
        positions(order.size)
          .filter(at => table.same_group(order[at], order[position - 1], level + 1))
      }
      :total => {
        totals += 1
        positions(order.size)
      }
      else => continue
    }

    expect agree(sheet.value(area.sheet, address), model.value(:total(which, column, rows)))
  }

  outer_groups = Set.of(table.records.map(record => record.outer)).size
  inner_groups = Set.of(table.records.map(record => (record.outer, record.inner))).size
  expect subtotals == [0, outer_groups, outer_groups + inner_groups][table.levels]
  expect position == order.size and (totals == 1 or table.totals[column] is none)
}

test "a design is refused only if it's circular, and otherwise every cell has the right value" (
  generated: Design,
) {
  var design = copy generated
  var sheet = Spreadsheet { book: build_without_cycles(edit design) }
  var model = Model { design }
  for which in 0..2 {
    area = area_of(sheet.book, :cell("x{which}"))
    expect agree(sheet.value(area.sheet, area.first), model.value(:cell(which)))
    for column in 0..4 { check_column(edit sheet, edit model, which, column) }
  }
}

test "copying a column's formula down gives the formula of every later row" (generated: Design) {
  var design = copy generated
  book = build_without_cycles(edit design)
  for place, area in book.areas {
    grid = book.sheets[area.sheet]
    :formula(first) = grid.get(area.first) else continue
    for row in area.first.row..=area.last.row {
      if place is :column(_, _) and grid.rows[row - 1].kind is :data(_) {
        expect grid.get(Address { ..area.first, row })
          == :formula(copy_down(first, row - area.first.row))
      }
    }
  }
}
