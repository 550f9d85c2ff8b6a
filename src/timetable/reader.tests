import /src/samples { wall }
import /src/times { Days }

const example: [u8] = embed "../../examples/conference.txt"

test "a change keeps the details that it doesn't give" {
  var warnings = Warnings()
  conference = parse(example, edit warnings)
  expect warnings.list().is_empty()
  expect conference.sessions[0].details.speakers == ["Zoë Müller", "山田 太郎"]
  expect conference.sessions[0].details.length == Length { seconds: 3600 }

  yoga = conference.sessions[1]
  expect yoga.exceptions[wall("2027-03-27 07:00")].effect is :skip
  expect yoga.details_of(wall("2027-03-29 06:00")) == Details {
    start: Time { wall: wall("2027-03-29 17:30"), basis: :zone("Europe/Berlin") },
    length: Length { seconds: 45 * 60 },
    title: "Morning yoga",
    room: "Roof",
  }
}

test "an all-day session's end is its last day" {
  var warnings = Warnings()
  conference = parse("session: a\n start: 2027-03-26\n end: 2027-03-28", edit warnings)
  expect conference.sessions[0].details.length == Length { days: 3 }
}

test "a change's time of day is on the day that the session's own clock gives" {
  lines = """
    session: a
      start: 2027-03-26 09:00
      also: 2027-03-29 23:30 UTC
      change: 2027-03-30
        start: 17:30
    """

  var warnings = Warnings()
  session = parse(concat([example, lines]), edit warnings).sessions[2]
  expect session.details_of(wall("2027-03-29 23:30")).start.wall == wall("2027-03-30 17:30")
}

test "a change in the second pass of a repeated hour isn't moved to the first" {
  lines = """
    session: a
      start: 2027-10-26 09:00
      also: 2027-10-31 01:30 UTC
      change: 2027-10-31
        room: Roof
    """

  var warnings = Warnings()
  session = parse(concat([example, lines]), edit warnings).sessions[2]
  start = Time { wall: wall("2027-10-31 01:30"), basis: :utc }
  expect session.details_of(start.wall) == Details { start, length: Length {}, room: "Roof" }
}

test "a change that gives only a date keeps the time of day that was planned" {
  (start, original, expected) = each(
    ("08:00", "2027-03-26 08:00", "08:00"),
    ("08:00:05 UTC", "2027-03-27 08:00:05", "08:00:05 UTC"),
    ("08:00 floating", "2027-03-27 08:00", "08:00 floating"),
    // The clocks put these off to 03:30.
    ("02:30", "2027-03-28 02:30", "02:30"),
    ("02:30", "2027-03-28 03:30", "02:30"),
    ("02:30", "2027-03-28 01:30 UTC", "02:30"),
    // Extra starts count by the session's clock, even in the second pass of a repeated hour.
    ("08:00", "2027-02-01 18:00", "18:00"),
    ("08:00", "2027-02-02 23:30 UTC", "00:30"),
    ("08:00", "2027-10-31 01:30 UTC", "02:30"),
  )

  date = each("2027-03-28", "2027-04-05")
  length = each("", "\n  end: 19:00", "\n  duration: 2d")
  plan = "start: 2027-03-26 {start}\n duration: 45m\n repeat: daily; 3 times"
  change = "session: a\n {plan}\n also: {original}\n change: {original}\n  start: {date}"
  expect last_session(change + length) == last_session("{change} {expected}{length}")
}

test "in an all-day session, it makes no difference whether a change says all-day" {
  change = "session: a\n start: 2027-03-26\n duration: 2d\n change: 2027-03-26\n  start: 2027-04-05"
  length = each("", "\n  end: 2027-04-09")
  expect last_session("{change}{each(" ", " \t ")}all-day{length}") == last_session(change + length)
}

test "a change that's all-day lasts one day, or until its last" {
  (length, days): (Text, Days) = each(("", 1), ("\n  end: 2027-04-07", 3), ("\n  duration: 2d", 2))
  session = "session: a\n start: 2027-03-26 09:00\n duration: 45m\n change: 2027-03-26"
  changed = last_session("{session}\n  start: 2027-04-05 all-day{length}")
  expect changed.details_of(wall("2027-03-26 08:00")) == Details {
    start: Time { wall: wall("2027-04-05 00:00"), basis: :all_day },
    length: Length { days },
  }
}

fn last_session(lines: Str) -> Session {
  var warnings = Warnings()
  parse(concat([example, lines]), edit warnings).sessions[2]
}

// Returns the first mistake or warning.
fn complaint(input: Str) -> Text {
  var warnings = Warnings()
  _ = parse(input, edit warnings) catch problem { return "{problem.line}: {problem.message}" }
  warnings.list().map(warning => "{warning.line}: warning: {warning.message}").join("\n")
}

test complaint {
  "session: a"                                       => "1: this `session` needs a `start` indented under it"
  "session: a\n start: 2027-03-26\nsession: a"       => "3: there's already a session with the id `a`"
  "session: a\n start: 2027-03-26 09:00"             => "2: this time needs a zone after it, or a `timezone` for the whole file"
  "session: a\n start: 2027-03-26\n duration: 1h"    => "3: an all-day session lasts whole days"
  "session: a\n start: 2027-03-26\n end: 2027-03-25" => "3: this is before the start"
  "timezone: Paris"                                  => "1: there's no `zone: Paris` in this file. Define it, or use UTC or floating"
  "zone: Paris"                                      => "1: a zone needs a `standard` or a `daylight` indented under it"
  "zone: P\n standard:\n  start: 2027-01-01 00:00\n  repeat: daily" => "4: a zone's rule has to be yearly"
}

// The lines are added to a session that starts on Friday 2027-03-26 at 09:00, from line 3 on.
fn in_session(lines: Str) -> Text {
  complaint("session: a\n start: 2027-03-26 09:00 UTC\n {lines}")
}

test in_session {
  "end: 08:00"                                    => "3: this is before the start"
  "end: 10:00\n duration: 1h"                     => "3: give an `end` or a `duration`, but not both"
  "repeat: daily; until 2027-03-25"               => "3: this rule ends before it starts"
  "repeat: weekly\n skip: 2027-03-27"             => "4: this session has no occurrence at 2027-03-27"
  "repeat: daily\n change: 2027-03-27 10:00"      => "4: this session has no occurrence at 2027-03-27 10:00"
  "also: 2027-03-26 14:00\n change: 2027-03-26"   => "4: that day has several occurrences, so give the time too"
  "change: 2027-03-26\n change: 2027-03-26 09:00" => "4: this occurrence already has a change"
  "change: 2027-03-26\n skip: 2027-03-26"         => "3: warning: this occurrence is also excluded, so its change is left out"
}

expect in_session("repeat: weekly; on mon") == "3: warning: {problems.start_not_in_rule}"

test "a value that can't be followed is a mistake" {
  (lines, message) = each(
    ("duration: 90", "expected a duration like 45m, 1h30m or 2d"),
    ("duration:\n  | 1h\n  | 30m", "`duration` has to be on one line"),
    ("status: canceled", "expected confirmed, tentative or cancelled"),
    ("revision: two", "expected a whole number"),
    ("repeat: monthly; on the 2th", "`on the 2th` isn't understood in a rule"),
  )

  expect in_session(lines) == "3: {message}"
}

test "only a change's start can say all-day, and only after a date" {
  expected = "expected a real date and time like `2027-03-26 09:00`, or just a date"
  expect complaint("session: a\n start: 2027-03-26 all-day") == "2: {expected}"
  expect in_session("{each("end", "also", "skip", "change")}: 2027-03-26 all-day")
    == "3: {expected}"
  line = each(
    "end: 2027-03-27 all-day\n  start: 2027-03-27 all-day",
    "start: all-day",
    "start: 2027-02-30 all-day",
    "start: 2027-03-27 all-day UTC",
  )

  expect in_session("change: 2027-03-26\n  {line}") == "4: {expected}"
  expect in_session("change: 2027-03-26\n  start: 2027-03-27 09:00 all-day")
    == "4: there's no `zone: all-day` in this file. Define it, or use UTC or floating"
}

test "a time of another kind than the start is a mistake" {
  (start, key, time) = each(
    ("2027-03-26", "also", "2027-03-27 09:00 UTC"),
    ("2027-03-26", "end", "2027-03-27 09:00 UTC"),
    ("2027-03-26 09:00 floating", "also", "2027-03-27 09:00 UTC"),
    ("2027-03-26 09:00 floating", "skip", "2027-03-26 09:00 UTC"),
    ("2027-03-26 09:00 floating", "end", "10:00 UTC"),
  )

  expect complaint("session: a\n start: {start}\n {key}: {time}")
    == "3: `{key}` has to be the same kind as the start: a date, a floating time or a time in a zone"
}

const zone = "zone: Z\n standard:\n  start: 2027-01-01 00:00\n  from: +01:00\n  to: +01:00\n"

test "a zone or a session that's unclear is a mistake" {
  expect complaint(zone) == ""
  expect complaint(zone + zone) == "6: there's already a zone named `Z`"
  expect complaint(zone.replace("Z", "")) == "1: a zone needs a name, on one line"
  expect complaint(zone.replace("00:00", "00:00 UTC"))
    == "3: expected a local time like `2027-03-28 02:00`"
  expect complaint(zone.replace("+", "")) == "4: expected an offset like +01:00"
  expect complaint("session:\n start: 2027-03-26")
    == "1: a session needs an id, such as keynote@example.org"
}

test "a change can't land outside the years that a file can hold" {
  (start, also, from) = each(
    ("9999-12-30 09:00 Z", "9999-12-31 23:30 UTC", "+01:00"),
    ("0000-01-02 09:00 Z", "0000-01-01 00:30 UTC", "-01:00"),
  )

  session = "session: a\n start: {start}\n also: {also}\n change: {also}\n  start: 17:30"
  expect complaint(zone.replace("+01:00", from) + session)
    == "10: this would be outside the years 0000 to 9999"
}
