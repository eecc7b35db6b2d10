// Each path is written as a word, with a letter for each key.
fn arranged(words: [Str], levels: Size) -> Text {
  paths = words.map(word => word.char_list().map(char => Key.text("{char}")))
  arrange(paths, levels)
    .map(line => match line {
      :data(row) => "{row}"
      :subtotal(subtotal) =>
        "{subtotal.path.map(key => key.label()).join("")}@{subtotal.first_line}"
    })
    .join(" ")
}

expect arranged([], 1) == ""
expect arranged(["", ""], 0) == "0 1"

// Rows that are apart are gathered, so no group gets two subtotals.
expect arranged(["b", "a", "b"], 1) == "0 2 b@0 1 a@3"

// An inner group ends with its outer one, even if the next has the same key.
expect arranged(["ax", "bx", "ay", "ax"], 2) == "0 3 ax@0 2 ay@3 a@0 1 bx@6 b@6"
