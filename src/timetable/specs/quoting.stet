// How a timetable quotes text, and why it reads back.
part of outline

spec fn doubled(text: [u8]) -> [u8] {
  first = text.first() else return []
  (if first == '"' { ['"', '"'] } else { [first] }) + doubled(text[1..])
}

pub spec fn is_quoted(value: [u8], text: [u8]) -> Bool { value == ['"'] + doubled(text) + ['"'] }

// Text can stand for itself, unless it looks like quoted text.
pub spec fn spells(value: [u8], text: [u8]) -> Bool {
  is_quoted(value, text) or (value == text and not looks_quoted(value))
}

spec fn looks_quoted(value: [u8]) -> Bool {
  value.size >= 2
    and value[0] == '"'
    and value[value.size - 1] == '"'
    and not value[1..value.size - 1].replace(['"', '"'], []).has('"')
}

// `replace` goes through a text from the front.
proof fn replace_step(text: [u8], part: [u8], by: [u8]) {
  require text.size > 0, 1 <= part.size <= 2
  claim text.replace(part, by)
    == if text.starts_with(part) {
      by + text[part.size..].replace(part, by)
    } else {
      [text[0]] + text[1..].replace(part, by)
    }

  prove text.starts_with(part)
    or text.find_bytes(part) == text[1..].find_bytes(part).map(at => at + 1)
}

proof fn doubling_is_undone(text: [u8]) {
  claim text.replace(['"'], ['"', '"']) == doubled(text)
  claim doubled(text).replace(['"', '"'], ['"']) == text
  claim not doubled(text).replace(['"', '"'], []).has('"')

  // Each of the three replacements deals with the first character, and then with the rest.
  if text.size > 0 {
    doubling_is_undone(text[1..])
    replace_step(text, ['"'], ['"', '"'])
    replace_step(doubled(text), ['"', '"'], ['"'])
    replace_step(doubled(text), ['"', '"'], [])
    prove doubled(text)[if text[0] == '"' { 2 } else { 1 }..] == doubled(text[1..])
  }
}
