// Calendars that define their own zones and share no UID list the same, alone or joined.
import /src/expansion { Period }
import /src/listing
import /src/problems { Warnings }
import /src/samples { day }
import /src/schedule { Schedule }
import /src/timetable/reader as timetable_reader
import /src/timetable/writer as timetable_writer
import ./reader
import ./writer

// The second is the name that the first would be given.
const names: List<Text> = ["Z", "Z (2)"]

// What follows an observance's start. The last can't be followed, so its zone is left out.
table Definition | lines: Str {
  east           | "TZOFFSETFROM:+0900\nTZOFFSETTO:+0900"
  west           | "TZOFFSETFROM:-0500\nTZOFFSETTO:-0500"
  shifting       | "TZOFFSETFROM:+0100\nTZOFFSETTO:+0200"
  monthly        | "TZOFFSETFROM:+0300\nTZOFFSETTO:+0300\nRRULE:FREQ=MONTHLY"
}

type Clock = first | second | utc
type Few<T> = List<T> where it.size <= 4

// The clocks of a session's start, end, extra start and exclusion, and of a change and its start.
data DrawnCalendar { zones: [Definition; 2], again: Definition?, sessions: Few<[Clock; 6]> }

fn zone_text(name: Str, definition: Definition) -> Text {
  observance = "BEGIN:STANDARD\nDTSTART:20270504T030000\n{definition.lines}\nEND:STANDARD"
  "BEGIN:VTIMEZONE\nTZID:{name}\n{observance}\nEND:VTIMEZONE\n"
}

fn time_line(property: Str, clock: Clock, time: Str) -> Text {
  if clock is :utc { return "{property}:202705{time}00Z\n" }
  "{property};TZID={names[Int(clock)]}:202705{time}00\n"
}

fn session_text(id: Str, clocks: [Clock; 6]) -> Text {
  series = time_line("DTSTART", clocks[0], "03T0900")
    + time_line("DTEND", clocks[1], "04T1200")
    + time_line("RDATE", clocks[2], "20T0900")
    + time_line("EXDATE", clocks[3], "04T0900")
    + "RRULE:FREQ=DAILY;UNTIL=20270506T080000Z\n"
  change =
    time_line("RECURRENCE-ID", clocks[4], "05T0900") + time_line("DTSTART", clocks[5], "10T1500")
  [series, change].map(lines => "BEGIN:VEVENT\nUID:{id}\n{lines}END:VEVENT\n").join("")
}

fn calendar_text(number: Int, drawn: DrawnCalendar) -> Text {
  var text = "BEGIN:VCALENDAR\n"
  for at, clocks in drawn.sessions { text.add(session_text("{number}.{at}", clocks)) }
  for at, definition in drawn.zones { text.add(zone_text(names[at], definition)) }
  if drawn.again is some(definition) { text.add(zone_text(names[0], definition)) }
  text + "END:VCALENDAR\n"
}

fn parse(input: [u8]) -> Schedule {
  var warnings = Warnings()
  reader.parse(input, edit warnings)
}

fn listed(conference: Schedule) -> List<Text> {
  occurrences =
    expansion.expand(conference, Period { from: day("2027-01-01"), to: day("2027-12-31") })
  occurrences.map(each => listing.line(each, conference)).sorted()
}

test "joining calendars moves no occurrence" (first: DrawnCalendar, others: Few<DrawnCalendar>) {
  var joined = "", apart = List<Text>()
  for number, drawn in [first] + others {
    text = calendar_text(number, drawn)
    joined.add(text)
    apart.append(listed(parse(text)))
  }

  conference = parse(joined)
  expect listed(conference) == apart.sorted()

  // Whatever names the zones now have, both formats keep them apart.
  var warnings = Warnings()
  expect timetable_reader.parse(timetable_writer.format(conference), edit warnings) == conference
  expect parse(writer.format(conference, 0)) == conference
}
