// Where one need ends and the next begins.

// Whether this is a comma with a digit before it and exactly three after it, as in "1,000 users".
pub fn is_in_number(text: Str, at: Int) -> Bool {
  text[at] == ','
    and is_digit_at(text, at - 1)
    and is_digit_at(text, at + 1)
    and is_digit_at(text, at + 2)
    and is_digit_at(text, at + 3)
    and not is_digit_at(text, at + 4)
}

pub fn is_digit_at(text: Str, at: Int) -> Bool { text.bytes.get(at) is some('0'..='9') }

// A list is typed in the needs field, or is in one cell of pasted notes. The csv reader has already
// taken off a cell's own quotes, so any that are left are just characters, as in `27" screens`. In
// the field nothing has read them yet, and they keep a name such as `A "big, red" button` whole.
pub table Source | dividers: Str | minds_quotes: Bool {
  field          | ",;\t\r\n"    | true
  cell           | ",;\n"        | false
}

// The stretches between the dividers, including any that are empty.
pub fn divided(text: Str, source: Source) -> List<Text> {
  claim result.size >= 1 and every part in result { text.contains(part) }

  var parts = List<Text>(), start = 0, is_quoted = false
  for at, byte in text.bytes {
    if byte == '"' and source.minds_quotes { is_quoted = not is_quoted }
    if is_quoted or not source.dividers.has(byte) or is_in_number(text, at) { continue }
    parts.push(text[start..at])
    start = at + 1
  }

  parts.push(text[start..])
  parts
}
