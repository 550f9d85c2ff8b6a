// Most of these publish one timetable, and then republish another against it.
import /src/expansion { Occurrence }
import /src/exporting
import /src/ical/reader as ical_reader
import /src/ical/writer as ical_writer
import /src/listing
import /src/problems { Warnings }
import /src/refusals { Refusal }
import /src/round_trip { DrawnSession, Few }
import /src/samples { read_timetable }

fn exported(timetable: Str) -> Text {
  ical_writer.format(read_timetable(timetable), 0).utf8_lossy()
}

fn republished(timetable: Str, calendar: [u8]) -> Edition {
  var warnings = Warnings()
  exporting.edition(
    read_timetable(timetable),
    none,
    ical_reader.parse_contents(calendar, edit warnings),
  )
}

fn edited(before: Str, after: Str) -> Edition { republished(after, exported(before)) }

fn Edition.report(self) -> List<Text> { @notices.map(notice => "{notice.news.name} {notice.id}") }

// Lists the revision of each event, in the order of the output.
fn Edition.revisions(self) -> List<Int> {
  events = ical_writer.format(@schedule, 0).utf8_lossy().split_text("BEGIN:VEVENT").list()
  events[1..].map(event => event.cut_text("SEQUENCE:").1?.cut('\r').0.to_int() else 0)
}

fn zone(name: Str, hours: Int) -> Text {
  offset = "+{hours.zero_pad(2)}:00"
  "zone: {name}\n  standard:\n    start: 1970-01-01 00:00\n    from: {offset}\n    to: {offset}\n"
}

// A series and one change, with these revisions.
fn yoga(series: Int, change: Int) -> Text {
  """
    session: yoga
      title: Yoga
      start: 2027-05-03 08:00 UTC
      duration: 1h
      revision: {series}
      repeat: daily; 4 times
      change: 2027-05-04
        room: Roof
        revision: {change}

    """
}

test "any edit gives all of a session's events one revision, above those published" {
  (written, replacement) = each(
    ("Yoga", "Pilates"),
    ("08:00 UTC", "08:00 floating"),
    ("1h", "2h"),
    ("4 times", "5 times"),
    ("Roof", "Lawn"),
    ("room: Roof", "room: Roof\n    status: cancelled"),
    ("4 times", "4 times\n  skip: 2027-05-05"),
    ("4 times", "4 times\n  also: 2027-05-09"),
    ("4 times", "4 times\n  change: 2027-05-05\n  tag: calm"),
  )

  edition = edited(yoga(1, 4), yoga(2, 0).replace(written, replacement))
  expect Set.of(edition.revisions()) == Set.of([5])
  expect edition.report() == ["revised yoga"]
}

test "a revised session takes the timetable's highest revision, if that's higher" {
  expect edited(yoga(1, 4), yoga(0, 9).replace("Roof", "Lawn")).revisions() == [9, 9]
  expect edited(yoga(1, 4), yoga(9, 0).replace("Roof", "Lawn")).revisions() == [9, 9]
}

test "in an unrevised session, each event gets the higher of its two revisions" {
  edition =
    edited(yoga(1, 5), "conference: Renamed\n" + yoga(3, 2).replace("duration: 1h", "end: 09:00"))
  expect edition.revisions() == [3, 5]
  expect edition.report().is_empty()
  expect edited(yoga(4, 0), yoga(3, 2)).revisions() == [4, 2]
}

test "a zone's new definition revises just the sessions that use it" {
  uses = each(
    "start: 2027-05-03 08:00 Venue",
    "start: 2027-05-03 08:00 UTC\n  also: 2027-05-04 08:00 Venue",
    "start: 2027-05-03\n  change: 2027-05-03\n    start: 08:00 Venue",
  )

  sessions = "session: a\n  {uses}\nsession: b\n  start: 2027-05-03 08:00 Hub\n" + zone("Hub", 5)
  redefined = each(zone("Venue", 2), zone("Venue", 1).replace("standard:", "standard: CET"))
  expect edited(sessions + zone("Venue", 1), sessions + redefined).report() == ["revised a"]
}

test "a published event that names no occurrence still counts toward the highest revision" {
  calendar = exported(yoga(1, 7)).replace("COUNT=4", "COUNT=1")
  expect republished(yoga(0, 0), calendar).revisions() == [8, 8]
}

test "no revision is raised past iCalendar's limit" {
  limit = revisions.limit
  moved = yoga(0, 0).replace("Roof", "Lawn")
  expect edited(yoga(0, limit - 1), moved).revisions() == [limit, limit]
  expect edited(yoga(0, each(limit, Int.max_value())), moved) fails Refusal.too_high("yoga")
  expect edited(each(moved, yoga(0, 0)), yoga(0, limit + 1)) fails Refusal.too_high("yoga")

  // These needn't be raised.
  expect edited(yoga(limit, limit + 1), yoga(0, limit + 1)).revisions() == [limit, limit + 1]
}

fn desk(start: Str, lines: Str = "") -> Text {
  "session: desk\n  start: 2027-05-03 {start}\n  room: Lobby\n  repeat: daily; 3 times\n{lines}\n"
}

const late = "  change: 2027-05-04\n    start: 2027-05-09 17:00 UTC\n    room: Roof"
const empty_change = "  change: 2027-05-04"
const first_revision = "  revision: 1\n"

test "a change that's taken back is exported as an empty change" {
  start = each("08:00 UTC", "08:00 Venue", "08:00 floating", "")
  edition = edited(desk(start, late) + zone("Venue", 1), desk(start) + zone("Venue", 1))
  expect edition.schedule
    == read_timetable(desk(start, first_revision + empty_change) + zone("Venue", 1))
  expect edition.report() == ["revised desk"]
}

test "an empty change that's deleted stays, and revises nothing" {
  edition = edited(desk("08:00 UTC", empty_change), desk("08:00 UTC"))
  expect edition == Edition { schedule: read_timetable(desk("08:00 UTC", empty_change)) }
}

test "an occurrence that's now changed, skipped or no longer planned isn't put back" {
  after = each(
    desk("08:00 UTC", "  change: 2027-05-04\n    room: Lawn"),
    desk("08:00 UTC", "  skip: 2027-05-04"),
    desk("08:00 UTC").replace("3 times", "1 times"),
    desk("09:00 UTC"),
  )

  expect edited(desk("08:00 UTC", late), after).schedule == read_timetable(after + first_revision)
}

test "a skip that's taken back needs no event" {
  edition = edited(desk("08:00 UTC", "  skip: 2027-05-04"), desk("08:00 UTC"))
  expect edition.schedule == read_timetable(desk("08:00 UTC", first_revision))
}

test "an original start is read by the timetable's zone, or if it has none by the published one" {
  (before, after, zones, is_put_back) = each(
    ("08:00 Venue", "08:00 Venue", zone("Venue", 2), true),
    ("08:00 Venue", "09:00 Venue", zone("Venue", 2), false),
    ("08:00 Venue", "06:00 UTC", zone("Venue", 2), true),
    ("08:00 Venue", "07:00 UTC", "", true),
    ("08:00 Venue", "08:00 UTC", "", false),
    ("08:00 Venue", "12:00 Hub", zone("Hub", 5), true),
    ("08:00 floating", "08:00 Venue", zone("Venue", 2), true),
    ("08:00 UTC", "08:00 floating", "", false),
    ("00:00 UTC", "", "", false),
    ("", "00:00 UTC", "", false),
  )

  lines = first_revision + if is_put_back { empty_change } else { "" }
  expect edited(desk(before, late) + zone("Venue", 1), desk(after) + zones).schedule
    == read_timetable(desk(after, lines) + zones)
}

test "an extra start in the second pass of a repeated hour is put back in its own zone" {
  clocks =
    "zone: Venue\n  standard:\n    start: 2027-10-31 03:00\n    from: +02:00\n    to: +01:00\n"
  session = "session: a\n  start: 2027-10-30 09:00 Venue\n  also: 2027-10-31 01:30 UTC\n"
  edition = edited(clocks + session + "  change: 2027-10-31\n    start: 12:00", clocks + session)
  expect edition.schedule
    == read_timetable(clocks + session + first_revision + "  change: 2027-10-31")
  expect ical_writer.format(edition.schedule, 0).contains("DTSTART:20271031T013000Z")
}

const fair = "session: fair\n  start: 2027-05-05\n"

test "a deleted session is withdrawn once, and can come back" {
  withdrawn = edited(yoga(1, 4) + fair, fair)
  expect withdrawn.report() == ["withdrawn yoga"]
  expect withdrawn.revisions() == [0, 5, 5]

  calendar = ical_writer.format(withdrawn.schedule, 0)
  expect calendar.utf8_lossy().count("\nSTATUS:CANCELLED") == 2
  expect republished(fair, calendar) == Edition { schedule: withdrawn.schedule }

  restored = republished(fair + yoga(1, 4), calendar)
  expect restored.schedule == read_timetable(fair + yoga(6, 6))
  expect restored.report() == ["revised yoga"]
}

test "at the limit a session can't be withdrawn, but a cancelled one is carried over" {
  last = yoga(2, revisions.limit)
  expect edited(fair + last, fair) fails Refusal.too_high("yoga")
  expect edited(fair + last + "  status: cancelled", fair).revisions() == [0, 2, revisions.limit]
}

fn tour(clock: Str) -> Text {
  """
    session: tour
      start: 2027-05-03 08:00 {clock}
      status: cancelled
      also: 2027-05-04 08:00
      skip: 2027-05-03
      change: 2027-05-04
        start: 09:00

    """
}

test "a deleted session keeps just the zones that it uses, after the timetable's" {
  before = "conference: Draft\n" + fair + tour("Venue") + zone("Spare", 3) + zone("Venue", 1)
  edition = edited(before, fair + zone("Hub", 5))
  expect edition == Edition {
    schedule: read_timetable(fair + tour("Venue") + zone("Hub", 5) + zone("Venue", 1)),
  }

  expect edition.schedule.zones.keys() == ["Hub", "Venue"]
  expect edited(before, fair + zone("Venue", 1))
    == Edition { schedule: read_timetable(fair + tour("Venue") + zone("Venue", 1)) }
}

test "a deleted session's zone is renamed to a name that neither file has" {
  second = zone("Venue (2)", 1)
  (published, own, given) = each(
    ("", "", "Venue (2)"),
    ("", second, "Venue (3)"),
    (second.replace("standard:", "standard:\n    repeat: yearly; 2 times"), "", "Venue (3)"),
  )

  calendar = exported(fair + tour("Venue") + zone("Venue", 1) + published)
  edition = republished(
    fair + zone("Venue", 2) + own,
    calendar.replace("YEARLY", each("YEARLY", "MONTHLY")),
  )
  expect edition == Edition {
    schedule: read_timetable(fair + tour(given) + zone("Venue", 2) + own + zone(given, 1)),
    renamed_zones: Map.of_pairs([("Venue", given)]),
  }
}

// What one day's timetable does with a session.
pub type Edit = none_made | deleted | retitled | exceptions_dropped | renumbered

// The first session is never deleted, so that there's always one in common.
pub fn timetable_after(drawn: [DrawnSession], edits: [Edit; 4], is_rezoned: Bool) -> Schedule {
  var known = round_trip.drawn_zones()
  if is_rezoned { known["Berlin"] = samples.samoa() }

  var sessions = read_timetable(fair).sessions
  for at, each in drawn {
    var session = round_trip.session_of(at, each, known)

    // Revisions near the limit are refused, and have tests of their own.
    session.details.revision %= 10
    for _, edit exception in session.exceptions {
      if edit exception.effect is :change(details) { details.revision %= 10 }
    }

    match edits[at] {
      :none_made => {}
      :deleted => continue
      :retitled => session.details.title.add("!")
      :exceptions_dropped => session.exceptions.clear()
      :renumbered => session.details.revision += 5
    }

    sessions.push(session)
  }

  Schedule { zones: known, sessions }
}

// Lists the occurrences in and around the years in which drawn sessions start.
pub fn listed(conference: Schedule) -> List<Text> {
  round_trip.drawn_periods()
    .flat_map(period => expansion.expand(conference, period))
    .map(each => line(each, conference))
    .sorted()
}

// Leaves out the note `changed`. A start that the session's clock can't name is put back on another
// clock, so it's given as an instant and a length.
fn line(each: Occurrence, conference: Schedule) -> Text {
  whole = listing.line(each, conference)
  text = whole.replace("\tchanged, ", "\t").replace("\tchanged\n", "\t\n")
  session = conference.sessions[each.session]
  on_own_clock = session.details.start.basis.time_at(each.start, conference.zones)
  if each.start != each.original or on_own_clock is not none { return text }
  rest = text.split('\t').list()[2..].join("\t")
  "{each.start}\t{session.details_of(each.original).length}\t{rest}"
}

fn listed_alone(session: Session, known: Zones) -> List<Text> {
  listed(Schedule { zones: known, sessions: [session] })
}

fn event_revisions(session: Session, known: Zones) -> List<Int> {
  Edition { schedule: Schedule { zones: known, sessions: [session] } }.revisions()
}

pub fn expect_apps_to_follow(before: Schedule, after: Schedule) {
  for earlier in before.sessions {
    later = after.sessions.first_where(each => each.id == earlier.id) else panic("it was lost")
    (had, has) = (event_revisions(earlier, before.zones), event_revisions(later, after.zones))
    if has.all(revision => had.all(published => revision > published)) { continue }
    expect listed_alone(later, after.zones) == listed_alone(earlier, before.zones)
    expect has.size == had.size
    for at, revision in had { expect has[at] >= revision }
  }
}

test "apps can follow any edits, and a second run changes nothing" (
  drawn: Few<DrawnSession>,
  days: Few<([Edit; 4], Bool)>,
) {
  var warnings = Warnings()
  first = timetable_after(drawn, [:none_made; 4], false)
  var published = ical_reader.parse_contents(ical_writer.format(first, 0), edit warnings)
  for (edits, is_rezoned) in days {
    timetable = timetable_after(drawn, edits, is_rezoned)
    calendar = ical_writer.format(exporting.edition(timetable, none, published).schedule, 0)
    result = ical_reader.parse_contents(calendar, edit warnings)
    expect_apps_to_follow(published.schedule, result.schedule)
    expect listed(result.schedule) == listed(timetable)

    again = exporting.edition(timetable, none, result)
    expect ical_writer.format(again.schedule, 0) == calendar
    expect again.notices.is_empty() and again.renamed_zones.is_empty()
    published = result
  }
}
