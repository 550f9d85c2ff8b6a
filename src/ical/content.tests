fn only_property(lines: [u8]) -> Property {
  var warnings = Warnings()
  parse(
    concat(["\u{feff}begin:vcalendar\r\n", lines, "\r\nEND:VCALENDAR"]),
    edit warnings,
  )[0].properties[0]
}

test "a name survives a fold at any byte of its line" {
  line = `attendee;cn="Müller; 山田: ^'Zoë^'":invalid:🎤`.bytes
  at = each(1..line.size)
  property = only_property(concat([line[..at], "\r\n ", line[at..]]))
  expect property.name == "ATTENDEE" and property.value == "invalid:🎤"
  expect property.parameter("CN") == `Müller; 山田: "Zoë"`
}

test "a parameter reads back" {
  value =
    (each("^", "n", "'", "\"", "\n", ":") + each("^", "n", "'", "\"", ";")) + each("", "n", "'")
  expect only_property("A;B={encode_parameter(value)}:c").parameter("B") == value
}

fn complaint(input: [u8]) -> Text {
  var warnings = Warnings()
  _ = parse(input, edit warnings) catch problem { return "{problem.line}: {problem.message}" }
  warnings.list().map(warning => "{warning.line}: warning: {warning.message}").join("\n")
}

test complaint {
  ""                                       => "1: expected BEGIN:VCALENDAR"
  "BEGIN:VCARD"                            => "1: expected BEGIN:VCALENDAR"
  "BEGIN:VCALENDAR\nEND:VCALENDAR\n\nA:b"  => "4: expected BEGIN:VCALENDAR"
  "BEGIN:VCALENDAR\nA:b\n c\nBEGIN:VEVENT\nA:b" => "4: the file ends before this VEVENT does"
  "BEGIN:VCALENDAR\nBEGIN:VEVENT\nEND:VCALENDAR" => "3: expected END:VEVENT"
  "BEGIN:VCALENDAR\nA;B=\"c:d"             => "2: expected a line like NAME:VALUE"
  concat(["BEGIN:VCALENDAR\nA:", [0xc3], "\n x"]) => "2: this line isn't UTF-8"
  "BEGIN:VCALENDAR\nA:b\rc\nEND:VCALENDAR" => "2: warning: a control character is replaced with a space"
}
