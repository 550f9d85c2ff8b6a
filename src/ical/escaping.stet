// The escapes in iCalendar's text values (RFC 5545, section 3.3.11).

pub fn escape(text: Str) -> Text {
  claim result == escaped(text)

  escape_bytes(text).into_text() else panic("escaping only changes ASCII characters")
}

// A backslash that starts no escape is kept, so that nothing is lost from a path like C:\temp.
pub fn unescape(value: Str) -> Text {
  claim result == unescaped(value)

  unescape_bytes(value).into_text() else panic("unescaping only changes ASCII characters")
}

// Splits a list of texts at the commas that aren't escaped, and unescapes each.
pub fn unescape_list(value: Str) -> List<Text> {
  var items = List<Text>(), start = 0, is_escaped = false
  for at, byte in value.bytes {
    if byte == ',' and not is_escaped {
      items.push(unescape(value[start..at]))
      start = at + 1
    }

    is_escaped = byte == '\\' and not is_escaped
  }

  items + [unescape(value[start..])]
}

fn escape_bytes(text: [u8]) -> List<u8> {
  claim result == escaped(text)
  claim not result.has('\n')

  var value = List<u8>()
  for byte in text {
    if byte is '\\' | ';' | ',' | '\n' { value.push('\\') }
    value.push(if byte == '\n' { 'n' } else { byte })
  }

  value
}

fn unescape_bytes(value: [u8]) -> List<u8> {
  claim result == unescaped(value)

  var text = List<u8>(), at = 0
  while at < value.size {
    invariant text + unescaped(value[at..]) == unescaped(value)

    if value[at] == '\\' and value.get(at + 1) is some(code) and escaped_byte(code) is some(byte) {
      text.push(byte)
      at += 2
    } else {
      text.push(value[at])
      at += 1
    }
  }

  text
}

// Returns the byte that a backslash and this code stand for.
fn escaped_byte(code: u8) -> u8? {
  match code {
    'n' | 'N' => '\n'
    '\\' | ';' | ',' => code
    else => none
  }
}

spec fn escaped(text: [u8]) -> [u8] {
  last = text.last() else return []
  escaped(text[..text.size - 1]) + match last {
    '\n' => ['\\', 'n']
    '\\' | ';' | ',' => ['\\', last]
    else => [last]
  }
}

spec fn unescaped(value: [u8]) -> [u8] {
  match value {
    [] => []
    ['\\', 'n' | 'N', ..] => ['\n'] + unescaped(value[2..])
    ['\\', '\\' | ';' | ',', ..] => [value[1]] + unescaped(value[2..])
    else => [value[0]] + unescaped(value[1..])
  }
}

pub proof fn escaping_is_undone(text: [u8]) {
  claim unescape_bytes(escape_bytes(text)) == text

  undone_before(text, [])
}

pub proof fn text_reads_back(text: Str) {
  claim if escape(text) returns value {
    if unescape(value) returns back { back == text }
  }

  undone_before(text, [])
}

proof fn undone_before(text: [u8], rest: [u8]) {
  claim unescaped(escaped(text) + rest) == text + unescaped(rest)

  if text.last() is some(last) { undone_before(text[..text.size - 1], escaped([last]) + rest) }
}

expect escape("a;b,c\\n\nd: \"é\"") == `a\;b\,c\\n\nd: "é"`
expect unescape(`a\Nb\\n C:\temp\`) == "a\nb\\n C:\\temp\\"
expect unescape_list(`a\,b,c\\,d`) == ["a,b", `c\`, "d"]

test "a list of texts reads back" (first: Text, others: List<Text>) {
  items = [first] + others
  expect unescape_list(items.map(item => escape(item)).join(",")) == items
}
