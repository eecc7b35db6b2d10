// Gathers a table's rows into groups, and puts a subtotal after each group.

import ./key { Key }

// One line of a table's body. A data line has an index into the rows that the table was given.
pub type Line = data(Size) | subtotal(Subtotal)

// It covers the lines from `first_line` to the one above it. `path` has its group's key, after the
// keys of the groups around that one.
pub data Subtotal { path: List<Key>, first_line: Size }

// `paths` has each row's keys, from the outermost group inward, and each has `levels` of them.
// Groups come in the order that they first appear, and rows keep their order within a group.
pub fn arrange(paths: [List<Key>], levels: Size) -> List<Line> {
  require paths.all(path => path.size == levels)

  claim is_arranged(result, paths)

  var lines = List<Line>()
  add_group(edit lines, paths, levels, [], List.filled_by(paths.size, row => Size(row)))
  lines
}

// Adds the lines of one group, apart from its own subtotal.
fn add_group(edit lines: List<Line>, paths: [List<Key>], levels: Size, path: [Key], rows: [Size]) {
  decreases levels - path.size

  proved require path.size <= levels and every each in paths { each.size == levels }
  proved require every row: Size { rows.count_of(row) == membership(paths, path, row) }
  proved require subtotals_are_right(lines, paths)

  claim terminates
  claim (old lines).is_prefix_of(lines)
  claim every row: Size {
    times_in(lines[(old lines).size..], row) == membership(paths, path, row)
  }

  claim subtotals_are_right(lines, paths)
  claim every group: List<Key> {
    subtotals_of(lines, group)
      == subtotals_of(old lines, group) + if is_group_inside(paths, path, group) { 1 } else { 0 }
  }

  if path.size == levels {
    for at, row in rows {
      invariant every each: Size {
        times_in(lines[(old lines).size..], each) == rows[..at].count_of(each)
      }

      invariant every group: List<Key> {
        subtotals_of(lines, group) == subtotals_of(old lines, group)
      }

      spec before = lines
      lines.push(:data(row))
      proof push_keeps_subtotals(before, :data(row), paths)
    }

    return
  }

  groups = rows.group_by(row => paths[row][path.size])
  prove every group: List<Key> {
    if is_group_inside(paths, path, group) { groups.has(group[path.size]) }
  } by {
    if paths.find_where(each => group.is_prefix_of(each)) is some(row) {
      prove rows.count_of(Size(row)) == 1
      prove rows.has(Size(row))
    }
  }

  for key, members in groups {
    invariant every row: Size {
      times_in(lines[(old lines).size..], row)
        == if membership(paths, path, row) == 1 and not _rest.has(paths[row][path.size]) {
          1
        } else {
          0
        }
    }

    invariant every group: List<Key> {
      subtotals_of(lines, group)
        == subtotals_of(old lines, group)
          + if is_group_inside(paths, path, group) and not _rest.has(group[path.size]) {
            1
          } else {
            0
          }
    }

    subtotal = Subtotal { path: path + [key], first_line: lines.size }
    prove every row: Size {
      membership(paths, subtotal.path, row)
        == if membership(paths, path, row) == 1 and paths[row][path.size] == key { 1 } else { 0 }
    }

    prove membership(paths, subtotal.path, members[0]) == 1
    prove is_group_inside(paths, path, subtotal.path)
    prove every group: List<Key> {
      (is_group_inside(paths, path, group) and group[path.size] == key)
        == (group == subtotal.path or is_group_inside(paths, subtotal.path, group))
    }

    spec start = lines

    // allow(deep-input): It goes one level deeper for each column in group_by, and not for the data.
    add_group(edit lines, paths, levels, subtotal.path, members)
    spec before = lines
    spec line = Line.subtotal(subtotal)
    spec inner = subtotal.path
    lines.push(:subtotal(subtotal))
    proof push_keeps_subtotals(before, line, paths)
    prove lines[(old lines).size..] == start[(old lines).size..] + before[start.size..] + [line]
    prove every row: Size {
      times_in(lines[(old lines).size..], row)
        == times_in(start[(old lines).size..], row) + membership(paths, inner, row)
    }
  }
}

proof fn push_keeps_subtotals(lines: [Line], line: Line, paths: [List<Key>]) {
  require subtotals_are_right(lines, paths)
  require if line is :subtotal(subtotal) {
    subtotal.first_line < lines.size and every row: Size {
      times_in(lines[subtotal.first_line..], row) == membership(paths, subtotal.path, row)
    }
  }

  claim subtotals_are_right(lines + [line], paths)
}

// Every row is there exactly once. Each group has exactly one subtotal, which covers that group's
// rows and no others.
pub spec fn is_arranged(lines: [Line], paths: [List<Key>]) -> Bool {
  every row: Size { times_in(lines, row) == Int(row < paths.size) }
    and subtotals_are_right(lines, paths)
    and every group: List<Key> {
      subtotals_of(lines, group) == Int(is_group_inside(paths, [], group))
    }
}

pub spec fn times_in(lines: [Line], row: Size) -> Int {
  lines.count(line => line is :data(index) and index == row)
}

// This is 1 for a row that's in the group, and 0 for any other.
pub spec fn membership(paths: [List<Key>], group: [Key], row: Size) -> Int {
  if row < paths.size and group.is_prefix_of(paths[row]) { 1 } else { 0 }
}

pub spec fn subtotals_are_right(lines: [Line], paths: [List<Key>]) -> Bool {
  every at, line in lines {
    if line is :subtotal(subtotal) {
      subtotal.first_line < at and every row: Size {
        times_in(lines[subtotal.first_line..at], row) == membership(paths, subtotal.path, row)
      }
    }
  }
}

pub spec fn subtotals_of(lines: [Line], group: [Key]) -> Int {
  lines.count(line => line is :subtotal(subtotal) and subtotal.path == group)
}

// Whether some row is in this group, which is at any depth inside the outer one.
pub spec fn is_group_inside(paths: [List<Key>], outer: [Key], group: [Key]) -> Bool {
  outer.size < group.size
    and outer.is_prefix_of(group)
    and any path in paths { group.is_prefix_of(path) }
}
