// Puts text between quotes, so that nothing in it can be read as part of a formula.

// Returns a string as it's written in a formula.
pub fn quote_string(text: Str) -> Text {
  claim is_quoted(result.bytes, text.bytes, '"', '"')

  quote(text, '"', '"')
}

// Returns a sheet's name as it's written in a reference. Quotes are always allowed, so this doesn't
// try to tell which names need them, as "Q1" and "R2C2" do.
pub fn quote_sheet_name(name: Str) -> Text {
  claim is_quoted(result.bytes, name.bytes, '\'', '\'')

  quote(name, '\'', '\'')
}

// Returns a column's or a cell's name as it's written in a formula that has yet to be resolved.
pub fn quote_name(name: Str) -> Text {
  claim is_quoted(result.bytes, name.bytes, '[', ']')

  quote(name, '[', ']')
}

// `mark` is the closing one, which is doubled wherever the text has it.
fn quote(text: Str, opening: Ascii, mark: Ascii) -> Text {
  claim result.bytes == quoted(text.bytes, opening, mark)
  claim is_quoted(result.bytes, text.bytes, opening, mark) by {
    reads_back(text.bytes, mark, [mark])
  }

  var written: List<u8> = [opening]
  for byte in text.bytes {
    written.push(byte)
    if byte == mark { written.push(mark) }
  }

  written.push(mark)
  written.into_text() else panic("repeating an ASCII character leaves text valid")
}

pub spec fn quoted(text: [u8], opening: u8, mark: u8) -> [u8] {
  [opening] + doubled(text, mark) + [mark]
}

pub spec fn doubled(text: [u8], mark: u8) -> [u8] {
  last = text.last() else return []
  doubled(text[..text.size - 1], mark) + if last == mark { [mark, mark] } else { [last] }
}

// Whether a spreadsheet reads all of `written` as one quoted piece, and finds `text` in it.
pub spec fn is_quoted(written: [u8], text: [u8], opening: u8, mark: u8) -> Bool {
  written.size >= 2
    and written[0] == opening
    and contents(written[1..], mark) == text
    and unread(written[1..], mark) == [mark]
}

// A spreadsheet reads on from an opening quote until it meets one that isn't doubled. This is what
// it has read by then.
pub spec fn contents(written: [u8], mark: u8) -> [u8] {
  first = written.first() else return []
  if first != mark { return [first] + contents(written[1..], mark) }
  if written.size > 1 and written[1] == mark { [mark] + contents(written[2..], mark) } else { [] }
}

// This is what's left at that point, starting with the closing quote.
pub spec fn unread(written: [u8], mark: u8) -> [u8] {
  claim result.size <= written.size

  first = written.first() else return []
  if first != mark { return unread(written[1..], mark) }
  if written.size > 1 and written[1] == mark { unread(written[2..], mark) } else { written }
}

pub proof fn reads_back(text: [u8], mark: u8, rest: [u8]) {
  claim contents(doubled(text, mark) + rest, mark) == text + contents(rest, mark)
  claim unread(doubled(text, mark) + rest, mark) == unread(rest, mark)

  if text.last() is some(last) {
    reads_back(text[..text.size - 1], mark, doubled([last], mark) + rest)
  }
}
