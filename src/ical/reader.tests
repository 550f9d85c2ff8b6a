import /src/dates
import /src/expansion { Period }
import /src/samples { day }

const example: [u8] = embed "../../examples/conference.ics"

// Reads events, each given as its lines with spaces between them, in a calendar that defines the
// zone B. Returns the starts in 2027 in UTC, and then any warnings.
fn outcome(events: [Str]) -> Text {
  head = example.utf8_lossy().cut_text("BEGIN:VEVENT").0.replace("Europe/Berlin", "B")
  body = events.map(event => "BEGIN:VEVENT\n{event.replace(" ", "\n")}\nEND:VEVENT\n").join("")
  var warnings = Warnings()
  conference = parse("{head}{body}END:VCALENDAR", edit warnings) catch problem {
    return "error: {problem.message}"
  }

  starts = expansion.expand(conference, Period { from: day("2027-01-01"), to: day("2027-12-31") })
    .map(each => dates.wall_text(each.start).replace("2027-", ""))
  ([starts.join(", ")] + warnings.list().map(warning => warning.message)).join(" | ")
}

const daily = "UID:a DTSTART;TZID=B:20270327T090000 RRULE:FREQ=DAILY;COUNT=3"
const moved = "UID:a RECURRENCE-ID;TZID=B:20270328T090000 DTSTART:20270401T120000Z"

test "an exception can be written on any clock" {
  time =
    each(";TZID=B:20270328T090000", ":20270328T070000Z", ":20270328T090000", ";VALUE=DATE:20270328")
  expect outcome(["{daily} EXDATE{time}"]) == "03-27 08:00, 03-29 07:00"

  // The change comes before its series here.
  expect outcome(["UID:a RECURRENCE-ID{time} DTSTART:20270401T120000Z", daily])
    == "03-27 08:00, 03-29 07:00, 04-01 12:00"
}

test "the first occurrence and an extra one can be excluded" {
  expect outcome([
    "{daily} RDATE:20270501T100000Z,20270502T100000Z EXDATE:20270327T080000Z,20270501T100000Z",
  ]) == "03-28 07:00, 03-29 07:00, 05-02 10:00"
}

test "an exclusion beats a move" {
  expect outcome(["{daily} EXDATE:20270328T070000Z", moved])
    == "03-27 08:00, 03-29 07:00 | {problems.skipped_and_changed}"
  expect outcome([daily, "{moved} STATUS:CANCELLED"]) == "03-27 08:00, 03-29 07:00"
  expect outcome(["{daily} STATUS:CANCELLED", moved]) == ""
}

test "the latest version of an event wins" {
  again = "UID:a RECURRENCE-ID:20270328T070000Z DTSTART:20270402T120000Z"
  replaced = "another event with this RECURRENCE-ID replaces this one"
  expect outcome([daily, "{moved} SEQUENCE:2", again])
    == "03-27 08:00, 03-29 07:00, 04-01 12:00 | {replaced}"
  expect outcome([daily, moved, again]) == "03-27 08:00, 03-29 07:00, 04-02 12:00 | {replaced}"
  expect outcome(["UID:a DTSTART:20270101 SEQUENCE:1", daily])
    == "01-01 00:00 | another event with this UID replaces this one"
}

test "changes without their series still appear" {
  cancelled = "UID:a RECURRENCE-ID:20270330T070000Z STATUS:CANCELLED"
  expect outcome([moved, "UID:a RECURRENCE-ID:20270329T070000Z", cancelled])
    == "03-29 07:00, 04-01 12:00"
}

test "an exception that names no occurrence adds nothing" {
  expect outcome(["{daily} EXDATE:20270328T080000Z", moved.replace("0328", "0330")])
    == "03-27 08:00, 03-28 07:00, 03-29 07:00 | an EXDATE that names no occurrence is left out | an event whose RECURRENCE-ID names no occurrence is left out"
}

test "a session whose dates can't be worked out is left out, and the others aren't" {
  (events, reason): (List<Text>, Text) = each(
    (["UID:a"], "it has no DTSTART"),
    ([daily.replace("DAILY", "HOURLY")], "FREQ=HOURLY isn't supported"),
    (
      ["UID:a DTSTART:20270328T070000Z EXDATE;TZID=Mars:20270328T080000"],
      "it mixes zones, and `Mars` isn't defined in this file",
    ),
    (["{daily} EXRULE:FREQ=WEEKLY"], "EXRULE isn't supported"),
    (["{daily} RRULE:FREQ=WEEKLY"], "a second RRULE isn't supported"),
    (
      ["{daily} RDATE;VALUE=PERIOD:20270501T100000Z/PT1H"],
      "an RDATE that's a period isn't supported",
    ),
    (
      [daily, moved.replace(";TZID", ";RANGE=THISANDFUTURE;TZID")],
      "RANGE=THISANDFUTURE isn't supported",
    ),
    (
      ["{daily} EXDATE;TZID=Mars:20270328T080000"],
      "it mixes zones, and `Mars` isn't defined in this file",
    ),
    (
      ["UID:a DTSTART:20270328T090000 EXDATE:20270328T070000Z"],
      "this time can't be compared with a start that has no zone",
    ),
  )

  all = events + ["UID:b DTSTART:20270101"]
  expect outcome(all.map(event => event[..]))
    == "01-01 00:00 | the session `a` is left out: {reason}"
}

test "odd rules and missing UIDs are warned about" {
  expect outcome(["DTSTART:20270101", "DTSTART:20270102"])
    == "01-01 00:00, 01-02 00:00 | an event with no UID is given one (and 1 more like it)"
  expect outcome([daily.replace("COUNT=3", "UNTIL=20270101")])
    == "03-27 08:00 | UNTIL is before the start, which still counts as an occurrence"
  expect outcome([daily.replace("COUNT=3", "COUNT=x")])
    == "error: `COUNT=X` makes no sense in an RRULE"
}
