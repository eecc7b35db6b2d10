// Builds a sheet that uses every one of its 1,048,576 rows, and then one that needs another.

import formulas { Column, NamedCell, Refusal, Sheet, Table, Value }

const groups = 1_000

// The headings, the subtotals and the grand total take the rest.
const most_rows = 1_048_576 - groups - 2

fn sheets(row_count: Size) -> List<Sheet> {
  orders = Table {
    name: "orders",
    columns: [
      Column { name: "shop" },
      Column { name: "price", total: :sum },
      Column { name: "tax", formula: "price * rate", total: :sum },
      Column { name: "so_far", formula: "running_sum(price)" },
      Column { name: "balance", formula: "previous(balance) + tax" },
      Column { name: "shop_so_far", formula: "running_sum_if(price, shop = shop)" },
      Column {
        name: "latest",
        formula: "lookup_last(price, shop = shop)",
        total_formula: "tax / price",
      },
    ],
    rows: List.filled_by(row_count, at => order(at)),
    group_by: ["shop"],
  }

  [
    Sheet { name: "Orders", blocks: [:table(orders)] },
    Sheet { name: "Inputs", blocks: [:cells([NamedCell.input("rate", :number(0.2))])] },
  ]
}

fn order(at: Int) -> List<Value> { [:text("Shop {at % groups}"), :number(F64(at))] }

const last_running_sum = "=SUMPRODUCT(ISNUMBER(A$1:A1048574)*(B$1:B1048574=B1048574)"
  + "*EXACT(B$1:B1048574,B1048574),C$1:C1048574)"

fn main() -> u8 {
  book = formulas.build(sheets(most_rows))
  rows = book.sheets[0].rows
  if rows.size != 1_048_576
      or rows[1_048_573].cells[3] != :formula("=C1048574*'Inputs'!$B$1")
      or rows[1_048_573].cells[6] != :formula(last_running_sum)
      or rows[1_048_575].cells[2] != :formula("=SUBTOTAL(9,C2:C1048575)")
      or rows[1_048_574].cells[7] != :formula("=D1048575/C1048575")
      or rows[1_048_575].cells[7] != :formula("=D1048576/C1048576") {
    Log.line("the full sheet doesn't end as it should")
    return 1
  }

  _ = formulas.build(sheets(most_rows + 1)) catch Refusal { reason: :too_many_rows, .. } {
    return 0
  }

  Log.line("a sheet with one row too many was accepted")
  1
}
