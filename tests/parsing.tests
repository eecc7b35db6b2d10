// Generates formulas that follow the grammar, and expects each to come out as it was written.

import formulas { Column, NamedCell, Table }
import ./helpers { build_blocks }

// Each operand as it's written, and as it should come out in the table's first row.
table Operand | source: Str           | formula: Str {
  whole       | "12"                  | "12"
  fraction    | ".5"                  | ".5"
  point       | "5."                  | "5."
  large       | "1.5e+3"              | "1.5E+3"
  small       | "2E-1"                | "2E-1"
  string      | `" a, ""b"") "`       | `" a, ""b"") "`
  truth       | "False"               | "FALSE"
  column      | "e5"                  | "A2"
  bracketed   | "[ rate]]]"           | "$B$4"
  constant    | "pi( )"               | "PI()"
  all_rows    | "Max( t . e5 )"       | "MAX($A$2:$A$2)"
  so_far      | "running_min( [e5] )" | "MIN(A$2:A2)"
  row_above   | "previous( e5 )"      | "IF(ROW(A1)=ROW(A$1),0,A1)"
}

const operators: List<Text> = ["+", "-", "*", "/", "^", "&", "=", "<>", "<", "<=", ">", ">="]

type Operator = Int where 0 <= it < 12

// A way to make a larger formula from the one so far.
type Step =
  | plus
  | minus
  | percent
  | parentheses
  | before(Operand, Operator)
  | after(Operator, Operand)
  | first_value(Operand)
  | last_value(Operand)
  | starting_value

// This many stay within the limit on nesting.
type Steps = List<Step> where it.size <= 60

// Returns the larger formula as it's written, with a ~ wherever there can be spaces.
fn Step.source(self, inner: Str) -> Text {
  match self {
    :plus => "+~{inner}"
    :minus => "-~{inner}"
    :percent => "{inner}~%"
    :parentheses => "(~{inner}~)"
    :before(operand, operator) => "{operand.source}~{operators[operator]}~{inner}"
    :after(operator, operand) => "{inner}~{operators[operator]}~{operand.source}"
    :first_value(operand) => "max~(~{inner}~,~{operand.source}~)"
    :last_value(operand) => "If~(~{operand.source}~,~1~,~{inner}~)"
    :starting_value => "previous~(~e5~,~{inner}~)"
  }
}

fn Step.formula(self, inner: Str) -> Text {
  match self {
    :plus => "+{inner}"
    :minus => "-{inner}"
    :percent => "{inner}%"
    :parentheses => "({inner})"
    :before(operand, operator) => "{operand.formula}{operators[operator]}{inner}"
    :after(operator, operand) => "{inner}{operators[operator]}{operand.formula}"
    :first_value(operand) => "MAX({inner},{operand.formula})"
    :last_value(operand) => "IF({operand.formula},1,{inner})"
    :starting_value => "IF(ROW(A1)=ROW(A$1),{inner},A1)"
  }
}

test "a formula comes out as it was written, however it's spaced" (first: Operand, steps: Steps) {
  var source: Text = first.source, formula: Text = first.formula
  for step in steps {
    source = step.source(source)
    formula = step.formula(formula)
  }

  for space in ["", " ", "\r\n\t"] {
    for start in ["", "="] {
      columns: List<Column> = [
        Column { name: "e5" },
        Column { name: "result", formula: "~{start}~{source}~".replace("~", space) },
      ]

      book = build_blocks([
        :table(Table { name: "t", columns, rows: [[:blank]] }),
        :cells([NamedCell.input(" rate]", :blank)]),
      ])

      expect book.sheets[0].rows[1].cells[1] == :formula("={formula}")
    }
  }
}
