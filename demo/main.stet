// Builds a sales report with three sheets, and prints what goes in each cell.

import formulas { Column, Grid, NamedCell, Sheet, Table }
import unicode

fn report() -> List<Sheet> {
  orders = Table {
    name: "orders",
    columns: [
      Column { name: "region" },
      Column { name: "item" },
      Column { name: "price" },
      Column { name: "gross", formula: "round(price * (1 + tax_rate), 2)", total: :sum },
      Column { name: "so far", formula: "running_sum(gross)" },
    ],
    rows: [
      [:text("East"), :text("Bolts"), :number(12.5)],
      [:text("West"), :text("=Washers"), :number(3.0)],
      [:text("East"), :text(`6" nails`), :number(7.25)],
    ],
    group_by: ["region"],
  }

  inputs: List<NamedCell> = [
    NamedCell.input("tax_rate", :number(0.2), label: "Tax rate"),
    NamedCell.input("target", :number(25.0), label: "Target"),
  ]

  summary: List<NamedCell> = [
    NamedCell.computed("sales", "sum(orders.gross)", label: "Sales"),
    NamedCell.computed("verdict", `if(sales >= target, "Met", "Missed")`, label: "Verdict"),
  ]

  [
    Sheet { name: "Summary", blocks: [:note("First quarter"), :cells(summary)] },
    Sheet { name: "Q1 orders", blocks: [:table(orders)] },
    Sheet { name: "Ann's inputs", blocks: [:cells(inputs)] },
  ]
}

fn print_sheet(grid: Grid) {
  var rows = List<List<Text>>()
  for index, row in grid.rows {
    rows.push(["{index + 1}"] + row.cells.map(cell => cell.entry()))
  }

  Console.print("# {grid.name}")
  Console.print(unicode.format_table(rows, [:right]))
}

fn main() {
  for grid in formulas.build(report()).sheets { print_sheet(grid) }
}
