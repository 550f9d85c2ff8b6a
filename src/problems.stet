// What the readers have to say about their input.

// A mistake that stops the input from being read.
pub data Problem { line: Int, message: Text }

data Repeats { first_line: Int, count: Int }

// A warning that applies in many places is given once, so that it doesn't bury the others.
pub type Warnings { by_message: Map<Text, Repeats> }

pub fn Warnings.new() -> Warnings { Warnings { by_message: Map() } }

pub fn Warnings.add(edit self, line: Int, message: Str) {
  edit repeats = @by_message.get_or_insert(message, Repeats { first_line: line, count: 0 })
  repeats.first_line = min(repeats.first_line, line)
  repeats.count += 1
}

// Lists them in the order of their lines.
pub fn Warnings.list(self) -> List<Problem> {
  warnings = @by_message.map((message, repeats) => {
    more = if repeats.count > 1 { " (and {repeats.count - 1} more like it)" } else { "" }
    Problem { line: repeats.first_line, message: "{message}{more}" }
  })

  warnings.sorted_by(warning => warning.line)
}

// Both readers give these warnings.
pub const start_not_in_rule = "the start isn't on a day that the rule picks. It counts as the first occurrence, but some apps disagree"
pub const skipped_and_changed = "this occurrence is also excluded, so its change is left out"

// iCalendar has no way to write these, so neither format has them in a line.
pub fn is_control(byte: u8) -> Bool { (byte < ' ' and byte != '\t') or byte == 0x7f }

test "warnings are sorted, and repeats are counted" {
  var warnings = Warnings.new()
  warnings.add(9, "late")
  warnings.add(7, "twice")
  warnings.add(2, "twice")
  expect warnings.list() == [
    Problem { line: 2, message: "twice (and 1 more like it)" },
    Problem { line: 9, message: "late" },
  ]
}
