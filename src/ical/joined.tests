// Calendars that define their own zones and share no UID list the same, alone or joined.
import /src/expansion { Period }
import /src/listing
import /src/samples { day }
import /src/schedule { Schedule }
import /src/timetable/reader as timetable_reader
import /src/timetable/writer as timetable_writer
import ./reader
import ./sample_calendars { calendar, event, written_out }
import ./writer

// The second is the name that the first would be given.
const names: List<Text> = ["Z", "Z (2)"]

// What follows an observance's start. The last can't be followed, so its zone is left out.
table Kind | lines: Str {
  east     | "TZOFFSETFROM:+0900 TZOFFSETTO:+0900"
  west     | "TZOFFSETFROM:-0500 TZOFFSETTO:-0500"
  shifting | "TZOFFSETFROM:+0100 TZOFFSETTO:+0200"
  monthly  | "TZOFFSETFROM:+0300 TZOFFSETTO:+0300 RRULE:FREQ=MONTHLY"
}

type Clock = first | second | utc
type Few<T> = List<T> where it.size <= 4

// The clocks of a session's start, end, extra start and exclusion, and of a change and its start.
data DrawnCalendar { zones: [Kind; 2], again: Kind?, sessions: Few<[Clock; 6]> }

fn Kind.zone(self, name: Str) -> Text {
  sample_calendars.zone(name, "DTSTART:20270504T030000 {@lines}")
}

fn time_line(property: Str, clock: Clock, time: Str) -> Text {
  if clock is :utc { return "{property}:202705{time}00Z" }
  "{property};TZID={names[Int(clock)].replace(" ", "_")}:202705{time}00"
}

fn session_text(id: Str, clocks: [Clock; 6]) -> Text {
  series = [
    time_line("DTSTART", clocks[0], "03T0900"),
    time_line("DTEND", clocks[1], "04T1200"),
    time_line("RDATE", clocks[2], "20T0900"),
    time_line("EXDATE", clocks[3], "04T0900"),
    "RRULE:FREQ=DAILY;UNTIL=20270506T080000Z",
  ]

  change = [
    time_line("RECURRENCE-ID", clocks[4], "05T0900"),
    time_line("DTSTART", clocks[5], "10T1500"),
  ]
  event("UID:{id} {series.join(" ")}") + event("UID:{id} {change.join(" ")}")
}

fn calendar_text(number: Int, drawn: DrawnCalendar) -> Text {
  var parts = List<Text>()
  for at, clocks in drawn.sessions { parts.push(session_text("{number}.{at}", clocks)) }
  for at, kind in drawn.zones { parts.push(kind.zone(names[at])) }
  if drawn.again is some(kind) { parts.push(kind.zone(names[0])) }
  calendar(parts)
}

fn parse(input: [u8]) -> Schedule {
  var warnings = Warnings()
  reader.parse(input, edit warnings)
}

fn listed(conference: Schedule) -> List<Text> {
  occurrences =
    expansion.expand(conference, Period { from: day("2027-01-01"), to: day("2027-12-31") })
  occurrences.map(each => listing.line(each, conference)).sorted()
}

test "joining calendars moves no occurrence" (first: DrawnCalendar, others: Few<DrawnCalendar>) {
  var joined = "", apart = List<Text>()
  for number, drawn in [first] + others {
    text = calendar_text(number, drawn)
    joined.add(text)
    apart.append(listed(parse(text)))
  }

  conference = parse(joined)
  expect listed(conference) == apart.sorted()

  // Whatever names the zones now have, both formats keep them apart.
  var warnings = Warnings()
  expect timetable_reader.parse(timetable_writer.format(conference), edit warnings) == conference
  expect parse(writer.format(conference, 0)) == conference
}

fn z(kind: Kind) -> Text { kind.zone("Z") }

// Lists each zone with its latest offset in hours, and then any warnings.
fn naming(calendars: [Text]) -> List<Text> {
  var warnings = Warnings()
  known = reader.parse(calendars.join(""), edit warnings).zones
  known.map((name, zone) => "{name}: {zone.observances[0].to / 3600}")
    + warnings.list().map(warning => warning.message)
}

fn renamed(name: Str) -> Text {
  "an earlier calendar defines the zone `Z` differently, so this one is named `{name}`"
}

test "each different definition gets the next name, and one warning" {
  kinds = [Kind.west, :east, :west, :shifting, :east, :shifting]
  expect naming(kinds.map(kind => calendar([z(kind)])))
    == ["Z: -5", "Z (2): 9", "Z (3): 2", renamed("Z (2)"), renamed("Z (3)")]
}

test "definitions that are imported as the same lines are one zone" {
  yearly = z(:monthly).replace("MONTHLY", "YEARLY;BYMONTH=5;UNTIL=20300504T000000Z")
  (written, replacement) = each(
    ("+0300", "+030000"),
    ("FREQ=YEARLY;BYMONTH=5", "bymonth=05;interval=1;freq=yearly;wkst=mo"),
    ("20300504T000000Z", "20300504"),
    ("TZID:Z", "TZID:Z\r\nLAST-MODIFIED:20270101T000000Z"),
  )

  expect naming([calendar([yearly]), calendar([yearly.replace(written, replacement)])]) == ["Z: 3"]
}

test "a new name is never one that the file defines or uses, anywhere" {
  start = time_line("DTSTART", :second, "03T0900")
  other = each(
    Kind.shifting.zone("Z (2)"),
    Kind.monthly.zone("Z (2)"),
    event("UID:a {start}"),
    written_out("BEGIN:VTODO {start} END:VTODO"),
  )

  found = naming([calendar([z(:east)]), calendar([z(:west)]), calendar([other])])
  expect found[..2] == ["Z: 9", "Z (3): -5"]
  expect found.has(renamed("Z (3)"))
}

test "a calendar's second definition is left out, and takes no name" {
  second = "a second definition of the zone `Z` is left out"
  expect naming([calendar([z(:east), z(:west)]), calendar([z(:shifting)])])
    == ["Z: 9", "Z (2): 2", second, renamed("Z (2)")]
  expect naming([calendar([z(:east)]), calendar([z(:west), z(:west), z(:east)])])
    == ["Z: 9", "Z (2): -5", renamed("Z (2)"), second]
}

const talk: Text = event("UID:a DTSTART;TZID=Z:20270503T090000")

test "a calendar that doesn't define a zone gets the file's first, even from further on" {
  calendars = [
    calendar([talk]),
    calendar([z(:monthly)]),
    calendar([z(:west)]),
    calendar([z(:east)]),
  ]
  expect listed(parse(calendars.join("")))
    == ["2027-05-03 09:00 -05:00\t2027-05-03 09:00 -05:00\t\t\t\ta\t\n"]
}

test "a calendar whose own zone is left out doesn't get another's" {
  calendars = [calendar([z(:east)]), calendar([z(:monthly), talk])]
  expect listed(parse(calendars.join(""))) == ["2027-05-03 09:00\t2027-05-03 09:00\t\t\t\ta\t\n"]
  expect naming(calendars) == [
    "Z: 9",
    "the zone `Z` is left out: its rule isn't yearly",
    "the zone `Z (left out)` isn't defined in this file, so its times are read as floating",
  ]
}

test "UTC stays UTC, even where its definition is left out" {
  defined = z(:east).replace("TZID:Z", "TZID:UTC").replace("+0900", "+0000")
  empty = written_out("BEGIN:VTIMEZONE TZID:UTC END:VTIMEZONE")
  expect listed(parse(calendar([defined]) + calendar([empty, talk.replace("=Z", "=UTC")])))
    == ["2027-05-03 09:00 +00:00\t2027-05-03 09:00 +00:00\t\t\t\ta\t\n"]
}
