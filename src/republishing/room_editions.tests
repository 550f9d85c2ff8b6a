// These follow the calendar of the room Roof.
import /src/exporting
import /src/ical/writer as ical_writer
import /src/problems { Warnings }
import /src/refusals { Refusal }
import /src/round_trip { DrawnSession, Few }
import /src/samples { read_timetable }

fn as_published(conference: Schedule) -> Contents {
  var warnings = Warnings()
  reader.parse_contents(ical_writer.format(conference, 0), edit warnings)
}

// This also checks that a second run changes nothing.
fn republished(timetable: Schedule, earlier: Schedule) -> Edition {
  edition = exporting.edition(timetable, "Roof", as_published(earlier))
  again = exporting.edition(timetable, "Roof", as_published(edition.schedule))
  expect ical_writer.format(again.schedule, 0) == ical_writer.format(edition.schedule, 0)
  expect again == Edition { schedule: again.schedule }
  edition
}

// Lists the report, and then each event as the lines that tell these tests' events apart.
fn summary(edition: Edition) -> List<Text> {
  names = ["UID", "STATUS", "SEQUENCE", "RRULE", "RDATE", "EXDATE", "RECURRENCE-ID"]
  events = ical_writer.format(edition.schedule, 0).utf8_lossy().split_text("BEGIN:VEVENT").list()
  expect events[1..].all(event => event.contains("LOCATION:Roof\r\n"))
  edition.notices.map(notice => "{notice.news.name} {notice.id}") + events[1..].map(event => {
    event.lines().filter(line => names.any(name => line.starts_with(name))).join(" ")
  })
}

fn edited(before: Str, after: Str) -> List<Text> {
  summary(republished(read_timetable(after), rooms.program(read_timetable(before), "Roof")))
}

// A series from May 1 to 3, and the days that a change gives a room.
fn yoga(room: Str, changes: [(Int, Text)] = []) -> Text {
  lines = changes.map(((day, other)) => "  change: 2027-05-0{day}\n    room: {other}\n")
  "session: yoga\n  start: 2027-05-01\n  room: {room}\n  repeat: daily; 3 times\n" + lines.join("")
}

fn talk(room: Str) -> Text { "session: talk\n  start: 2027-05-01\n  room: {room}\n" }

const rule = "RRULE:FREQ=DAILY;COUNT=3"
const second = "RECURRENCE-ID;VALUE=DATE:20270502"
const third = "RECURRENCE-ID;VALUE=DATE:20270503"

test "all of a room's sessions can be replaced at once" {
  expect edited(talk("Roof") + yoga("Lawn"), talk("Lawn") + yoga("Roof"))
    == ["added yoga", "withdrawn talk", "UID:yoga {rule}", "UID:talk STATUS:CANCELLED SEQUENCE:1"]
}

test "an occurrence that leaves its series' room is excluded, until it comes back" {
  away = yoga("Roof", [(2, "Lawn")])
  expect edited(each(yoga("Roof"), yoga("Roof", [(2, "Roof")])), away)
    == ["revised yoga", "UID:yoga SEQUENCE:1 {rule} EXDATE;VALUE=DATE:20270502"]
  expect edited(away, yoga("Roof")) == ["revised yoga", "UID:yoga SEQUENCE:1 {rule}"]
}

test "changes from another room's series stay alone, and aren't revised with it" {
  visits = yoga("Lawn", [(2, "Roof"), (3, "Roof")]) + "    revision: 4\n"
  expect edited(visits, visits.replace("Lawn", "Pool").replace("3 times", "5 times"))
    == ["UID:yoga {second}", "UID:yoga SEQUENCE:4 {third}"]
  expect edited(yoga("Lawn", [(2, "Roof")]), visits)
    == ["revised yoga", "UID:yoga SEQUENCE:4 {second}", "UID:yoga SEQUENCE:4 {third}"]
}

test "a series or a change that has left the room is replaced by a series of what stays" {
  before = each(yoga("Roof"), yoga("Lawn", [(2, "Roof"), (3, "Roof")]))
  expect edited(before, yoga("Lawn", [(2, "Roof")]))
    == ["revised yoga", "UID:yoga SEQUENCE:1", "UID:yoga SEQUENCE:1 {second}"]
}

test "a session is withdrawn when its last change leaves, unless that was cancelled" {
  (before, after) = (talk("Roof") + yoga("Lawn", [(2, "Roof")]), talk("Roof") + yoga("Lawn"))
  cancelled = "UID:yoga STATUS:CANCELLED"
  expect edited(before, after)
    == ["withdrawn yoga", "UID:talk", "{cancelled} SEQUENCE:1", "{cancelled} SEQUENCE:1 {second}"]
  expect edited(before + "  status: cancelled", after) == ["UID:talk", "{cancelled} {second}"]
}

test "a room that's renamed is refused" {
  earlier = as_published(read_timetable(talk("Terrace") + "  revision: 4"))
  expect exporting.edition(
    read_timetable(talk("Roof")),
    "Roof",
    earlier,
  ) fails Refusal.another_room("talk")
}

test "a session that was published in two rooms is refused, even if it's cancelled or deleted" {
  split = each(yoga("Roof", [(2, "Lawn")]), yoga("Lawn", [(2, "Roof")]), yoga("Roof", [(2, "")]))
  status = each("", "  status: cancelled", "    status: cancelled")
  earlier = as_published(read_timetable(talk("Roof") + split + status))
  expect exporting.edition(
    read_timetable(talk("Roof") + each("", split)),
    "Roof",
    earlier,
  ) fails Refusal.another_room("yoga")
}

// Whether each session's series, and each of its exceptions, is in Roof.
type Placing = [[Bool; 5]; 4]

fn placed(
  drawn: [DrawnSession],
  placing: Placing,
  edits: [editions.Edit; 4],
  is_rezoned: Bool,
) -> Schedule {
  var timetable = editions.timetable_after(drawn, edits, is_rezoned)
  timetable.sessions[0].details.room = "Roof"  // This one is never deleted.
  for at, edit session in timetable.sessions[1..] {
    names = placing[at].map(is_roof => if is_roof { "Roof" } else { "Lawn" })
    session.details.room = names[0]
    for nth, original in session.exceptions.keys() {
      if edit session.exceptions[original].effect is :change(details) {
        details.room = names[nth + 1]
      }
    }
  }

  timetable
}

test "a crew's apps can follow any moves between rooms" (
  drawn: Few<DrawnSession>,
  first: Placing,
  days: Few<(Placing, [editions.Edit; 4], Bool)>,
) {
  var earlier = rooms.program(placed(drawn, first, [:none_made; 4], false), "Roof")
  for (placing, edits, is_rezoned) in days {
    timetable = placed(drawn, placing, edits, is_rezoned)
    later = republished(timetable, earlier).schedule
    result = as_published(later).schedule
    editions.expect_apps_to_follow(as_published(earlier).schedule, result)
    expect editions.listed(result)
      == editions.listed(as_published(rooms.program(timetable, "Roof")).schedule)
    expect result.sessions.all(session => rooms.used_by(session).keys() == ["Roof"])
    earlier = later
  }
}
