// Where a name ends, in what's typed or pasted into a field for parties or employers.
import unicode

// Cuts at each line break, tab and semicolon. The last piece is the one that hasn't been ended yet.
pub fn split(text: Str) -> List<Text> {
  // Nothing else ever cuts a name in two, or changes it.
  claim if (every byte in text.bytes { byte is not '\n' | '\r' | '\t' | ';' }) {
    result.size == 1 and result[0] == text
  }

  var pieces = List<Text>(), start = 0
  for at, byte in text.bytes {
    if byte is '\n' | '\r' | '\t' or (byte == ';' and not is_in_quotes(text[start..at])) {
      pieces.push(text[start..at])
      start = at + 1
    }
  }

  pieces.push(text[start..])
  pieces
}

// A name that has a semicolon of its own goes in double quotes.
fn is_in_quotes(name_so_far: Str) -> Bool {
  unicode.trim(name_so_far).strip_prefix(`"`) is some(rest) and not rest.has('"')
}
