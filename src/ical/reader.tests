import /src/dates
import /src/expansion { Period }
import /src/samples { day }
import ./sample_calendars { calendar_of, fixed_zone, written_out }

const example: [u8] = embed "../../examples/conference.ics"

// Reads events, each given as short lines, under the example's head, with its zone renamed to B.
// Returns the starts in 2027 in UTC, and then any warnings.
fn outcome(events: [Text]) -> Text {
  before_events = example.utf8_lossy().cut_text("BEGIN:VEVENT").0.replace("Europe/Berlin", "B")
  head = before_events.cut_text("VERSION:2.0\r\n").1 else panic("the example has a version")
  var warnings = Warnings()
  conference = parse(calendar_of(events, head), edit warnings) catch problem {
    return "error: {problem.message}"
  }

  starts = expansion.expand(conference, Period { from: day("2027-01-01"), to: day("2027-12-31") })
    .map(each => dates.wall_text(each.start).replace("2027-", ""))
  ([starts.join(", ")] + warnings.list().map(warning => warning.message)).join(" | ")
}

fn sessions_in(calendar: Str) -> List<Session> {
  var warnings = Warnings()
  parse(calendar, edit warnings).sessions
}

const daily = "UID:a DTSTART;TZID=B:20270327T090000 RRULE:FREQ=DAILY;COUNT=3"
const moved = "UID:a RECURRENCE-ID;TZID=B:20270328T090000 DTSTART:20270401T120000Z"

test "an exception can be written on any clock" {
  time =
    each(";TZID=B:20270328T090000", ":20270328T070000Z", ":20270328T090000", ";VALUE=DATE:20270328")
  expect outcome(["{daily} EXDATE{time}"]) == "03-27 08:00, 03-29 07:00"

  // The change comes before its series here.
  expect outcome(["UID:a RECURRENCE-ID{time} DTSTART:20270401T120000Z", daily])
    == "03-27 08:00, 03-29 07:00, 04-01 12:00"
}

test "a change with no DTSTART leaves its occurrence where it was" {
  time =
    each(";TZID=B:20270328T090000", ":20270328T070000Z", ":20270328T090000", ";VALUE=DATE:20270328")
  expect outcome([daily, "UID:a RECURRENCE-ID{time} LOCATION:Roof"])
    == "03-27 08:00, 03-28 07:00, 03-29 07:00"
}

test "the first occurrence and an extra one can be excluded" {
  expect outcome([
    "{daily} RDATE:20270501T100000Z,20270502T100000Z EXDATE:20270327T080000Z,20270501T100000Z",
  ]) == "03-28 07:00, 03-29 07:00, 05-02 10:00"
}

test "an exclusion beats a move" {
  expect outcome(["{daily} EXDATE:20270328T070000Z", moved])
    == "03-27 08:00, 03-29 07:00 | {problems.skipped_and_changed}"
  expect outcome([daily, "{moved} STATUS:CANCELLED"]) == "03-27 08:00, 03-29 07:00"
  expect outcome(["{daily} STATUS:CANCELLED", moved]) == ""
}

test "a change's own status never brings back an occurrence that's cancelled" {
  own = "X-CONFCAL-STATUS:{each("CONFIRMED", "TENTATIVE")}"
  change = "{moved} STATUS:CANCELLED {own}"
  expect outcome(["{daily} STATUS:CANCELLED", change]) == ""

  // Another program has since restored the series, or dropped it, or copied the property to it.
  left_out = "X-CONFCAL-STATUS in VEVENT is left out"
  expect outcome([daily, change]) == "03-27 08:00, 03-29 07:00 | {left_out}"
  expect outcome([change]) == " | {left_out}"
  expect outcome(["{daily} STATUS:CANCELLED {own}"]) == " | {left_out}"
}

test "a change's own status gets a warning if it's stale or unknown" {
  cancelled = "{daily} STATUS:CANCELLED"
  expect outcome([cancelled, "{moved} STATUS:TENTATIVE X-CONFCAL-STATUS:CONFIRMED"])
    == " | X-CONFCAL-STATUS in VEVENT is left out"
  expect outcome([cancelled, "{moved} STATUS:CANCELLED X-CONFCAL-STATUS:DRAFT"])
    == " | X-CONFCAL-STATUS:DRAFT is left out"
}

test "the latest version of an event wins" {
  again = "UID:a RECURRENCE-ID:20270328T070000Z DTSTART:20270402T120000Z"
  replaced = "another event with this RECURRENCE-ID replaces this one"
  expect outcome([daily, "{moved} SEQUENCE:2", again])
    == "03-27 08:00, 03-29 07:00, 04-01 12:00 | {replaced}"
  expect outcome([daily, moved, again]) == "03-27 08:00, 03-29 07:00, 04-02 12:00 | {replaced}"
  expect outcome(["UID:a DTSTART:20270101 SEQUENCE:1", daily])
    == "01-01 00:00 | another event with this UID replaces this one"
}

test "an old version in an undefined zone doesn't take the current one with it" {
  expect outcome([daily.replace("=B", "=Mars"), "{daily} SEQUENCE:1"])
    == "03-27 08:00, 03-28 07:00, 03-29 07:00 | another event with this UID replaces this one"
}

test "another program's parameter doesn't make an old version of a change count" {
  old_version = "UID:a RECURRENCE-ID;X-A=b;TZID=B:20270328T090000 DTSTART;TZID=Mars:20270105T090000"
  expect outcome([daily, old_version, moved])
    == "03-27 08:00, 03-29 07:00, 04-01 12:00 | {event_versions.replaced_change}"
}

test "a version that's been replaced makes no difference, whatever it holds" {
  (current, other, name, key) = each(
    (daily, moved, "UID:a", "UID"),
    (moved, daily, "UID:a RECURRENCE-ID;TZID=B:20270328T090000", "RECURRENCE-ID"),
  )

  start =
    each("", " DTSTART:20270105", " DTSTART:20270105T090000", " DTSTART;TZID=Mars:20270105T090000")
  rest = each(
    "",
    " STATUS:CANCELLED",
    " DTEND;TZID=Venus:20270106T090000",
    " EXDATE:20270327",
    " RRULE:FREQ=HOURLY",
    " RDATE:20270501T100000Z/PT1H",
    " X-NOTE:a",
  )

  replaced = "{name}{start}{rest}"
  events: List<Text> = each(
    [replaced, other, current],
    [replaced, "{current} SEQUENCE:1", other],
    [other, "{current} SEQUENCE:10", "{replaced} SEQUENCE:9"],
  )

  expect outcome(events)
    == "03-27 08:00, 03-29 07:00, 04-01 12:00 | another event with this {key} replaces this one"
}

test "changes without their series still appear" {
  cancelled = "UID:a RECURRENCE-ID:20270330T070000Z STATUS:CANCELLED"
  expect outcome([moved, "UID:a RECURRENCE-ID:20270329T070000Z", cancelled])
    == "03-29 07:00, 04-01 12:00"
}

test "only a session whose series is in the file has a series event" {
  change = "RECURRENCE-ID:20270329T070000Z"
  events: List<Text> = ["UID:a DTSTART:20270329T070000Z", "UID:a {change}", "UID:b {change}"]
  sessions = sessions_in(calendar_of(events))
  expect sessions.map(session => session.has_series_event) == [true, false]
}

test "an exception that names no occurrence adds nothing" {
  expect outcome(["{daily} EXDATE:20270328T080000Z", moved.replace("0328", "0330")])
    == "03-27 08:00, 03-28 07:00, 03-29 07:00 | an EXDATE that names no occurrence is left out | an event whose RECURRENCE-ID names no occurrence is left out"
}

test "a session whose dates can't be worked out is left out, and the others aren't" {
  (events, reason): (List<Text>, Text) = each(
    (["UID:a"], "it has no DTSTART"),
    ([daily.replace("DAILY", "HOURLY")], "FREQ=HOURLY isn't supported"),
    (
      ["UID:a DTSTART:20270328T070000Z EXDATE;TZID=Mars:20270328T080000"],
      "it mixes zones, and `Mars` isn't defined in this file",
    ),
    (
      ["UID:a DTSTART:20270101 RRULE:FREQ=YEARLY;BYMONTH=5L;RSCALE=HEBREW"],
      "RSCALE isn't supported in a rule",
    ),
    (["{daily} EXRULE:FREQ=WEEKLY"], "EXRULE isn't supported"),
    (["{daily} RRULE:FREQ=WEEKLY"], "a second RRULE isn't supported"),
    (
      ["{daily} RDATE;VALUE=PERIOD:20270501T100000Z/PT1H"],
      "an RDATE that's a period isn't supported",
    ),
    (
      [daily, moved.replace(";TZID", ";RANGE=THISANDFUTURE;TZID")],
      "RANGE=THISANDFUTURE isn't supported",
    ),
    (
      ["{daily} EXDATE;TZID=Mars:20270328T080000"],
      "it mixes zones, and `Mars` isn't defined in this file",
    ),
    (
      ["UID:a DTSTART:20270328T090000 EXDATE:20270328T070000Z"],
      "this time can't be compared with a start that has no zone",
    ),
  )

  expect outcome(events + ["UID:b DTSTART:20270101"])
    == "01-01 00:00 | the session `a` is left out: {reason}"
}

test "odd rules and missing UIDs are warned about" {
  expect outcome(["DTSTART:20270101", "DTSTART:20270102"])
    == "01-01 00:00, 01-02 00:00 | an event with no UID is given one (and 1 more like it)"
  expect outcome([daily.replace("COUNT=3", "UNTIL=20270101")])
    == "03-27 08:00 | UNTIL is before the start, which still counts as an occurrence"
  expect outcome([daily.replace("COUNT=3", "COUNT=x")])
    == "error: `COUNT=X` makes no sense in an RRULE"
}

test "whatever an event loses gets a warning" {
  (event, expected): (Text, Text) = each(
    ("UID:a DTSTART:20270101 STATUS:DRAFT", "01-01 00:00 | STATUS:DRAFT is left out"),
    (
      "UID:a DTSTART:20270101 RDATE:20270105T090000",
      "01-01 00:00, 01-05 00:00 | the time of day in an all-day event's RDATE is left out",
    ),
    ("UID:a DTSTART:20270101 RDATE:20270105T000000Z", "01-01 00:00, 01-05 00:00"),
    (
      "UID:a DTSTART:20270101T090000 RRULE:FREQ=DAILY;UNTIL=20270102T090000Z",
      "01-01 09:00, 01-02 09:00 | UNTIL is in UTC and the start has no zone, so UNTIL is read as local time",
    ),
    (
      "UID:a DTSTART:20270101 RRULE:FREQ=DAILY;COUNT=2;UNTIL=20270105",
      " | the session `a` is left out: a rule can't have both COUNT and UNTIL",
    ),
    (
      "UID:a DTSTART:20270101 RRULE:FREQ=WEEKLY;BYMONTHDAY=1",
      " | the session `a` is left out: a weekly rule can't have days of the month",
    ),
    (
      "UID:a DTSTART:20270101T090000 RRULE:FREQ=DAILY;BYSECOND=30",
      " | the session `a` is left out: BYSECOND isn't supported in a rule",
    ),
    (
      "UID:a DTSTART:20270101T090000 RDATE:20270105T090000Z",
      " | the session `a` is left out: this time can't be compared with a start that has no zone",
    ),
  )

  expect outcome([event]) == expected
}

test "a change can't be about two occurrences" {
  expect outcome(["{daily} RDATE:20270328T120000Z", "UID:a RECURRENCE-ID:20270328"])
    == " | the session `a` is left out: this RECURRENCE-ID names several occurrences"
}

test "a damaged value stops the reading" {
  needs_time = "needs a real date like 20270326, or a time like 20270326T090000"
  (lines, message): (Text, Text) = each(
    ("EXDATE:20270101,20270230", "EXDATE {needs_time}"),
    ("RDATE:20270101T2500", "RDATE {needs_time}"),
    ("DTEND:tomorrow", "DTEND {needs_time}"),
    ("DURATION:PT1H30", "DURATION needs a length like PT45M"),
    ("SEQUENCE:-1", "SEQUENCE needs a whole number"),
  )

  expect outcome(["{daily} {lines}"]) == "error: {message}"
}

test "a damaged part of a rule stops the reading" {
  part =
    each("INTERVAL=0", "UNTIL=2027", "WKST=X", "BYMONTH=13", "BYMONTHDAY=32", "BYSETPOS=0", "COUNT")
  expect outcome(["UID:a DTSTART:20270101 RRULE:FREQ=MONTHLY;{part}"])
    == "error: `{part}` makes no sense in an RRULE"
}

// Returns the mistake in a calendar with these lines, or its warnings.
fn complaint(lines: Str) -> Text {
  var warnings = Warnings()
  _ = parse(written_out("BEGIN:VCALENDAR {lines} END:VCALENDAR"), edit warnings) catch problem {
    return "error: {problem.message}"
  }

  warnings.list().map(warning => warning.message).join(" | ")
}

test complaint {
  "VERSION:1.0"                          => "error: this isn't iCalendar, whose VERSION is 2.0"
  "NAME:a X-WR-CALNAME:b"                => "a second name for the calendar is left out"
  "NAME:a X-WR-CALNAME:a"                => ""
  "BEGIN:VTIMEZONE END:VTIMEZONE"        => "error: this VTIMEZONE has no TZID"
  "BEGIN:VTIMEZONE TZID: END:VTIMEZONE"  => "error: TZID needs a name, on one line"
  "BEGIN:VTIMEZONE TZID:Z END:VTIMEZONE" => "the zone `Z` is left out: it has no STANDARD or DAYLIGHT"
}

test "an id that's made up never joins two sessions" {
  sessions = sessions_in(calendar_of(["DTSTART:20270101", "UID:line-3 DTSTART:20270101"]))
  expect sessions.map(session => session.id) == ["line-3+", "line-3"]
}

// Ways to write a time. The calendar below defines B, and not Mars.
table Clock | parameter: Str  | ending: Str {
  date      | ";VALUE=DATE"   | ""
  floating  | ""              | "T090000"
  utc       | ""              | "T090000Z"
  named_utc | ";TZID=UTC"     | "T090000"
  etc_utc   | ";TZID=Etc/UTC" | "T090000"
  defined   | ";TZID=B"       | "T090000"
  undefined | ";TZID=Mars"    | "T090000"
}

fn Clock.line(self, name: Str, day_of_may: Int) -> Text {
  "{name}{@parameter}:2027050{day_of_may}{@ending}"
}

// A series with every kind of time, a change, and an old version of that change that can't be read.
fn calendar_lines(own: Clock, changed: Clock) -> List<Text> {
  times = [("DTSTART", 1), ("DTEND", 2), ("EXDATE", 2), ("RDATE", 5)].map(
    ((name, nth)) => own.line(name, nth)
  )
  id = own.line("RECURRENCE-ID", 3)
  events = [
    "UID:a {times.join(" ")} RRULE:FREQ=DAILY;COUNT=3 SUMMARY:Yoga",
    "UID:a {id} DTSTART;TZID=Pluto:20270506T090000 DTEND;TZID=B:20270507T090000",
    "UID:a {id} {changed.line("DTSTART", 7)} DURATION:P1D SEQUENCE:1",
  ]

  calendar_of(events, fixed_zone("B", "+0000")).lines().map(line => copy line)
}

// Lists ways to add something to this line, or after it, that has no bearing on dates.
fn with_additions(line: Str, clock: Clock) -> List<Text> {
  name = line.cut(':').0.cut(';').0
  inside = "UID:a {clock.line("DTSTART", 9)} RRULE:FREQ=HOURLY STATUS:CANCELLED"
  var added = ["X-ORIGINAL-START", "DTSTAMP", "DUE"].map(other => "{line} {clock.line(other, 9)}")
    + ["VALARM", "VTODO", "X-A"].map(other => "{line} BEGIN:{other} {inside} END:{other}")

  // An event only has one of these, and a change has no dates but its own.
  if name is "DTSTART" | "DTEND" | "RECURRENCE-ID" { added.push("{line} {clock.line(name, 9)}") }
  if name == "RECURRENCE-ID" {
    for other in ["RDATE", "EXDATE"] { added.push("{line} {clock.line(other, 1)}") }
  }

  if name is "BEGIN" | "END" { return added }  // These aren't properties, so take no parameters.
  rest = line[name.size..]
  added.push("{name};X-LINE={line.size}{rest}")

  // A zone only says something of a local time.
  if not line.ends_with(Clock.floating.ending) { added.push("{name}{clock.parameter}{rest}") }
  added
}

test "nothing that has no bearing on dates removes or alters a session, wherever it is" (
  own: Clock,
  changed: Clock,
  added: Clock,
) {
  lines = calendar_lines(own, changed)
  expected = sessions_in(written_out(lines.join(" ")))
  if (own == :undefined) == (changed == :undefined) { expect expected.size == 1 }
  for at in 0..lines.size - 1 {
    for altered in with_additions(lines[at], added) {
      short = (lines[..at] + [altered] + lines[at + 1..]).join(" ")
      expect sessions_in(written_out(short)) == expected
    }
  }
}

test "a DTEND in UTC is read the same way however that's written, beside any start" {
  start = each(Clock.all).line("DTSTART", 1)
  definitions =
    fixed_zone("B", "+0000") + each("", fixed_zone("UTC", "+0000") + fixed_zone("Etc/UTC", "+0000"))
  [plain, named] = [Clock.utc, each(Clock.named_utc, :etc_utc)].map(end => {
    sessions_in(calendar_of(["UID:a {start} {end.line("DTEND", 2)}"], definitions))
  }) else panic("there are two")

  expect plain.size == 1 and named == plain
}
