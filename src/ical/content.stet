// iCalendar's layout: content lines (RFC 5545, section 3.1) inside nested components.
import /src/problems { Problem, Warnings }
import ./escaping
import ./folding

// Names are in capitals. A parameter's value is decoded, and a property's is still escaped.
pub data Parameter { name: Text, value: Text }
pub data Property { line: Int = 0, name: Text, parameters: List<Parameter> = [], value: Text }

pub data Component {
  line: Int = 0,
  name: Text,
  properties: List<Property> = [],
  children: List<Component> = [],
}

const byte_order_mark = "\u{feff}"
const name_bytes = ascii_set_where(c => c is 'A'..='Z' | 'a'..='z' | '0'..='9' | '-' | '_')

// The deepest component that's read is the third, a zone's observance, and the fourth is kept to be
// warned about. Anything deeper is inside something that's left out.
const max_depth = 4

// Returns true if the input's first line is a BEGIN, which a timetable's never is.
pub fn is_icalendar(input: [u8]) -> Bool {
  start = (input.strip_prefix(byte_order_mark) else input).trim_start()
  folding.unfold_line(start).line.starts_with_no_case_ascii("BEGIN:")
}

// Returns the file's calendars.
pub fn parse(input: [u8], edit warnings: Warnings) -> List<Component> {
  if not is_icalendar(input) {
    fail Problem { line: 1, message: "expected BEGIN:VCALENDAR" }
  }

  var calendars = List<Component>(), open = List<Component>(), at = 0, next_line = 1
  while at < input.size {
    line = next_line
    unfolded = folding.unfold_line(input[at..])
    next_line += input[at..at + unfolded.size].count(byte => byte == '\n')
    at += unfolded.size
    text = decode(unfolded.line, line, edit warnings)
    if text.is_blank() { continue }
    property = parse_property(text, line)
      else fail Problem { line, message: "expected a line like NAME:VALUE" }
    if open.is_empty() and (property.name != "BEGIN" or property.keyword() != "VCALENDAR") {
      fail property.problem("expected BEGIN:VCALENDAR")
    }

    if property.name == "BEGIN" {
      open.push(Component { line, name: property.keyword() })
    } else if property.name == "END" {
      closed = open.pop() else panic("a calendar is open")
      if closed.name != property.keyword() { fail property.problem("expected END:{closed.name}") }
      if open.is_empty() {
        calendars.push(closed)
      } else if open.size < max_depth {
        open[open.size - 1].children.push(closed)
      }
    } else {
      open[open.size - 1].properties.push(property)
    }
  }

  if open.last() is some(unclosed) {
    fail Problem { line: unclosed.line, message: "the file ends before this {unclosed.name} does" }
  }

  calendars
}

// This is only given whole lines, so a character that was folded in two is in one piece again.
fn decode(bytes: [u8], line: Int, edit warnings: Warnings) -> Text {
  text = bytes.utf8()?.trim_prefix(byte_order_mark)
    else fail Problem { line, message: "this line isn't UTF-8" }
  if not bytes.any(byte => problems.is_control(byte)) { return text }
  warnings.add(line, "a control character is replaced with a space")
  var cleaned = ""
  for char in text.chars {
    cleaned.push_char(
      if u8.of(Int(char)) is some(byte) and problems.is_control(byte) { ' ' } else { char }
    )
  }

  cleaned
}

fn parse_property(text: Str, line: Int) -> Property? {
  var at = text.bytes.skip(0, name_bytes), parameters = List<Parameter>()
  if at == 0 { return none }
  name = text[..at].upper_ascii()
  while text.get(at) == ';' {
    end = text.bytes.skip(at + 1, name_bytes)
    if text.get(end) != '=' { return none }
    size = try parameter_size(text[end + 1..])
    value = decode_parameter(text[end + 1..end + 1 + size])
    parameters.push(Parameter { name: text[at + 1..end].upper_ascii(), value })
    at = end + 1 + size
  }

  Property { line, name, parameters, value: try text[at..].strip_prefix(":") }
}

// A parameter's value runs to the first colon or semicolon that isn't in quotes.
fn parameter_size(text: Str) -> Int? {
  var is_quoted = false
  for at, byte in text.bytes {
    if byte == '"' { is_quoted = not is_quoted }
    if byte is ':' | ';' and not is_quoted { return at }
  }

  none
}

// RFC 6868 gives parameters these escapes.
fn decode_parameter(value: Str) -> Text {
  parts = value.replace("\"", "")
    .split_text("^^")
    .map(part => part.replace("^n", "\n").replace("^'", "\""))
  parts.join("^")
}

fn encode_parameter(value: Str) -> Text {
  encoded = value.replace("^", "^^").replace("\n", "^n").replace("\"", "^'")
  if encoded.bytes.any(byte => byte is ':' | ';' | ',') { "\"{encoded}\"" } else { encoded }
}

pub fn Property.problem(self, message: Str) -> Problem { Problem { line: @line, message } }
pub fn Property.text(self) -> Text { escaping.unescape(@value) }

// Returns a value whose case doesn't matter, in capitals.
pub fn Property.keyword(self) -> Text { @value.trim().upper_ascii() }

pub fn Property.parameter(self, name: Str) -> Text? {
  @parameters.first_where(parameter => parameter.name == name)?.value
}

pub fn Component.get(self, name: Str) -> read Property? {
  @properties.first_where(each => each.name == name)
}

pub fn Component.all(self, name: Str) -> List<Property> {
  @properties.filter(each => each.name == name)
}

// Returns "" if there's no such property.
pub fn Component.text(self, name: Str) -> Text { @get(name)?.text() else "" }

pub fn Component.add(edit self, name: Str, value: Str) {
  @properties.push(Property { name, value })
}

// Adds nothing if the text is empty.
pub fn Component.add_text(edit self, name: Str, text: Str) {
  claim every each in @properties { each.name == name or (old @properties).has(each) }

  if not text.is_empty() { @add(name, escaping.escape(text)) }
}

pub fn Component.write(self, edit out: List<u8>) {
  out.append(folding.fold_line("BEGIN:{@name}"))
  for property in @properties {
    parameters = property.parameters.map(each => ";{each.name}={encode_parameter(each.value)}")
    out.append(folding.fold_line("{property.name}{parameters.join("")}:{property.value}"))
  }

  for child in @children { child.write(edit out) }
  out.append(folding.fold_line("END:{@name}"))
}
