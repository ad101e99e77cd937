// Where one need ends and the next begins.

// The stretches between commas, semicolons, tabs and line breaks that aren't in double quotes.
pub fn divided(text: Str) -> List<Text> {
  var parts = List<Text>(), start = 0, is_quoted = false
  for at, byte in text.bytes {
    if byte == '"' { is_quoted = not is_quoted }
    if is_quoted or byte is not ',' | ';' | '\t' | '\r' | '\n' { continue }
    parts.push(text[start..at])
    start = at + 1
  }

  parts.push(text[start..])
  parts
}
