// The layout of a timetable: `key: value` lines that nest by their indentation.
part specs/quoting

import /src/problems { Problem }

pub data Entry {
  line: Int,
  key: Text,
  values: List<Text>,  // What follows the colon and each `|` below it, still with any quotes.
  children: List<Entry>,
}

data Line { number: Int, indent: Str, text: Str }

// This also bounds the nesting, since no key can be under itself.
fn keys_under(parent: Str) -> Text {
  details = "title start end duration room speaker description url tag status revision"
  match parent {
    "" => "conference timezone zone session"
    "zone" => "standard daylight"
    "standard" | "daylight" => "start from to repeat also"
    "session" => "{details} repeat also skip change"
    "change" => details
    else => ""
  }
}

fn is_repeatable(key: Str) -> Bool {
  key is "zone" | "standard" | "daylight" | "session" | "speaker" | "tag" | "also" | "skip"
    | "change"
}

// Returns an entry whose children are the file's unindented entries.
pub fn parse(input: [u8]) -> Entry {
  var lines = List<Line>()
  for index, bytes in (input.strip_prefix("\u{feff}") else input).lines() {
    number = index + 1
    line = bytes.utf8() else fail Problem { line: number, message: "this line isn't UTF-8" }
    if bytes.any(byte => problems.is_control(byte)) {
      fail Problem { line: number, message: "this line has a control character" }
    }

    text = line.trim()
    if text.is_empty() or text.starts_with("#") { continue }
    lines.push(Line { number, indent: line[..line.size - line.trim_start().size], text })
  }

  var at = 0
  children = parse_entries(lines, edit at, "", "")
  Entry { line: 1, key: "", values: [""], children }
}

// Reads the entries at this indentation, and stops at a line that's indented less.
fn parse_entries(lines: [Line], edit at: Int, parent: Str, indent: Str) -> List<Entry> {
  var entries = List<Entry>()
  while lines.get(at) is some(line) and line.indent.size >= indent.size {
    if line.indent != indent {
      fail Problem { line: line.number, message: "this line doesn't line up with those above it" }
    }

    entry = parse_entry(lines, edit at, parent)
    if not is_repeatable(entry.key) and entries.any(other => other.key == entry.key) {
      fail entry.problem("there's already a `{entry.key}` here")
    }

    entries.push(entry)
  }

  entries
}

fn parse_entry(lines: [Line], edit at: Int, parent: Str) -> Entry {
  line = lines[at]
  (key, some(value)) = line.text.cut(':')
    else fail Problem { line: line.number, message: "expected a line like `key: value`" }

  var entry = Entry { line: line.number, key, values: [value.trim()], children: [] }
  keys = keys_under(parent)
  if keys.is_empty() {
    fail entry.problem("nothing can be indented under `{parent}`")
  }

  if not keys.words().has(key) {
    fail entry.problem("`{key}` doesn't belong here. Expected one of: {keys.replace(" ", ", ")}")
  }

  at += 1
  while lines.get(at) is some(next) and next.text.strip_prefix("|") is some(more) {
    // Such a line is what's left when a `description:` is commented out.
    if key != "description" and not entry.values[0].is_empty() {
      fail Problem {
        line: next.number,
        message: "`{key}` already has text on its own line, so a `|` line can't follow it",
      }
    }

    entry.values.push(more.trim())
    at += 1
  }

  if entry.values.size > 1 and entry.values[0].is_empty() { entry.values.remove(0) }
  if lines.get(at) is some(next) and next.indent.size > line.indent.size {
    entry.children = parse_entries(lines, edit at, key, next.indent)
  }

  entry
}

pub fn Entry.problem(self, message: Str) -> Problem { Problem { line: @line, message } }

pub fn Entry.get(self, key: Str) -> read Entry? { @children.first_where(child => child.key == key) }
pub fn Entry.all(self, key: Str) -> List<Entry> { @children.filter(child => child.key == key) }

pub fn Entry.required(self, key: Str) -> read Entry {
  @get(key) else fail @problem("this `{@key}` needs a `{key}` indented under it")
}

// Returns a value that has a syntax of its own, such as a time.
pub fn Entry.value(self) -> Str {
  [value] = @values else fail @problem("`{@key}` has to be on one line")
  value
}

pub fn Entry.text(self) -> Text { @values.map(value => unquote(value)).join("\n") }

// Text is taken as it's written, unless all of it is in quotes and any quotes inside are doubled.
pub fn unquote(value: Str) -> Text {
  claim every text: Text {
    if spells(value, text) { result == text }
  } by {
    doubling_is_undone(text)
  }

  claim if looks_quoted(value) { result.size < value.size }

  inside = value.strip_prefix("\"")?.strip_suffix("\"") else return value
  if inside.replace("\"\"", "").has('"') { value } else { inside.replace("\"\"", "\"") }
}

pub fn quote(text: Str) -> Text {
  claim is_quoted(result, text) by { doubling_is_undone(text) }

  "\"{text.replace("\"", "\"\"")}\""
}

pub fn quote_if_needed(text: Str) -> Text {
  claim spells(result, text) and result.trim() == result

  if text.trim() == text and unquote(text) == text { text } else { quote(text) }
}

// A line of text comes back as it was, though the reader trims each line.
pub proof fn text_reads_back(text: Text) {
  claim if quote_if_needed(text) returns value { value.trim() == value and unquote(value) == text }
}

// Writes an entry at a depth of nesting, with a value that has a syntax of its own.
pub fn format_value(depth: Int, key: Str, value: Str) -> Text {
  format_line(depth, "{key}:", value)
}

pub fn format_text(depth: Int, key: Str, text: Str) -> Text {
  if not text.has('\n') { return format_value(depth, key, quote_if_needed(text)) }
  lines = text.split('\n').map(line => format_line(depth + 1, "|", quote_if_needed(line)))
  format_value(depth, key, "") + lines.join("")
}

fn format_line(depth: Int, marker: Str, value: Str) -> Text {
  "{"  ".repeat(depth)}{marker}{if value.is_empty() { "" } else { " " }}{value}\n"
}
