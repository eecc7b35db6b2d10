expect [1, 26, 27, 52, 53, 702, 703, 16_384].map(column => column_letters(column))
  == ["A", "Z", "AA", "AZ", "BA", "ZZ", "AAA", "XFD"]

expect "{Address { row: 12, column: 28 }}" == "AB12"
