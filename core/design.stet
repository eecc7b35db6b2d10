// What the developer describes. Nothing here has an address yet.

import ./cell { Value }

// A sheet's blocks are placed one below another, with an empty row between them.
pub data Sheet { name: Text, blocks: List<Block> }

pub type Block = note(Text) | cells(List<NamedCell>) | table(Table)

// A single cell, with its label to its left. The label is its name unless another is given.
pub data NamedCell { name: Text, value: Value, label: Text? = none }

pub data Table { name: Text, columns: List<Column>, rows: List<List<Value>> }

// The heading is the column's name unless another is given.
pub data Column { name: Text, heading: Text? = none }
