# formulas

Turns formulas written over named columns and cells into spreadsheet text. SPEC.md describes it.
