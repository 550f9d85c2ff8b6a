// Generated schedules have to come back from both formats exactly as they were.
import ./dates
import ./expansion { Period }
import ./ical/reader as ical_reader
import ./ical/writer as ical_writer
import ./matching
import ./problems { Warnings }
import ./recurrence { Rule }
import ./samples { berlin, day }
import ./schedule { Details, Revision, Schedule, Session, Status }
import ./times { Basis, Length, Time }
import ./timetable/reader as timetable_reader
import ./timetable/writer as timetable_writer
import ./zones { Observance, Offset, Season, Zone, Zones }

// What either format has to escape, quote or fold.
pub table Piece | text: Str {
  name          | "Zoë 山田 🎤 Zoë 山田 🎤 Zoë 山田 🎤"
  space         | " "
  tab           | "\t"
  newline       | "\n"
  quote         | "\""
  backslash     | "\\"
  n             | "n"
  marks         | ",;:^"
  bar           | "| #"
  mark          | "\u{feff}"
}

// The days on which Berlin's clocks change, those before them, and the ends of the calendar.
pub table Date | text: Str {
  saturday     | "2027-03-27"
  spring       | "2027-03-28"
  friday       | "2027-10-29"
  autumn       | "2027-10-31"
  first        | "0000-01-01"
  last         | "9999-12-31"
}

const odd_name = " (UTC+01:00) \"Berlin\"; Bern, Rom\\n^n"

pub type Clock = berlin | odd_name | named_utc | utc | floating | all_day
pub type Small = Int where 0 <= it <= 7
pub type Few<T> = List<T> where it.size <= 4

pub data DrawnTime { date: Date, half_hours: Small, clock: Clock }

pub data DrawnDetails {
  start: DrawnTime,
  days: Small?,
  half_hours: Small,
  texts: [Few<Piece>; 4],
  speakers: Few<Few<Piece>>,
  tags: Few<Few<Piece>>,
  status: Status,
  revision: Revision,
}

pub data DrawnSession {
  id: Few<Piece>,
  details: DrawnDetails,
  rule: Rule?,
  extra: Few<DrawnTime>,
  exceptions: Few<(Small, DrawnDetails?)>,  // Which occurrence, and its change if it isn't skipped.
}

// The zones that drawn times can be in.
pub fn drawn_zones() -> Zones {
  zone = berlin()
  Map.of_pairs([("Berlin", zone), (odd_name, zone), ("UTC", zone)])
}

// The years in which drawn sessions start, and the days around them.
pub fn drawn_periods() -> List<Period> {
  ["0000", "2027", "9999"].map(year => Period {
    from: day("{year}-01-01") - 2,
    to: day("{year}-12-31") + 2,
  })
}

fn text_of(pieces: [Piece]) -> Text { pieces.map(piece => piece.text).join("") }

fn texts_of(lists: [Few<Piece>]) -> List<Text> {
  lists.map(pieces => text_of(pieces)).filter(text => not text.is_empty())
}

fn time_of(drawn: DrawnTime) -> Time {
  midnight = dates.midnight(day(drawn.date.text))
  basis: Basis = match drawn.clock {
    :berlin => :zone("Berlin")
    :odd_name => :zone(odd_name)
    :named_utc => :zone("UTC")
    :utc => :utc
    :floating => :floating
    :all_day => return Time { wall: midnight, basis: :all_day }
  }

  Time { wall: midnight + drawn.half_hours * 1800, basis }
}

fn details_of(drawn: DrawnDetails) -> Details {
  start = time_of(drawn.start)
  length = Length { days: drawn.days else 0, seconds: drawn.half_hours * 1800 }
  Details {
    start,
    length: length.fitted_to(start.basis) else start.basis.default_length(),
    title: text_of(drawn.texts[0]),
    room: text_of(drawn.texts[1]),
    description: text_of(drawn.texts[2]),
    url: text_of(drawn.texts[3]).replace("\n", ""),
    speakers: texts_of(drawn.speakers),
    tags: texts_of(drawn.tags),
    status: drawn.status,
    revision: drawn.revision,
  }
}

pub fn session_of(number: Int, drawn: DrawnSession, known: Zones) -> Session {
  details = details_of(drawn.details)
  first = details.start.day()
  var session = Session {
    id: "{text_of(drawn.id)}{number}",
    details,
    rule: drawn.rule.map(rule => samples.valid_rule(rule, first)),
    extra: drawn.extra.filter_map(time => matching.align(time_of(time), details.start)),
  }

  starts = session.starts(session.rule_days(first, first + 100), known).values()
  for (pick, change) in drawn.exceptions {
    original = starts[pick % starts.size]
    match change {
      some(changed) => _ = session.change(original, details_of(changed), known)
      none => session.skip([original], known)
    }
  }

  session
}

test "a schedule survives both formats" (name: Few<Piece>, drawn: Few<DrawnSession>) {
  known = drawn_zones()
  var conference = Schedule { name: text_of(name), zones: known }
  for number, session in drawn { conference.sessions.push(session_of(number, session, known)) }

  var warnings = Warnings()
  expect ical_reader.parse(ical_writer.format(conference, 0), edit warnings) == conference
  expect timetable_reader.parse(timetable_writer.format(conference), edit warnings) == conference
  expect warnings.list().all(warning => warning.message.starts_with(problems.start_not_in_rule))
}

data DrawnObservance {
  season: Season,
  name: Few<Piece>,
  from: Offset,
  to: Offset,
  start: DrawnTime,
  rule: Rule?,
  extra: Few<DrawnTime>,
}

fn observance_of(drawn: DrawnObservance) -> Observance {
  start = time_of(drawn.start)

  // A rule that ends keeps the zone's table short. The example's rules are the ones that don't.
  rule = drawn.rule.map(rule => Rule { ..rule, frequency: :yearly, limit: :until(drawn.from) })
  Observance {
    season: drawn.season,
    name: text_of(drawn.name),
    from: drawn.from,
    to: drawn.to,
    start: start.wall,
    rule: rule.map(yearly => samples.valid_rule(yearly, start.day())),
    extra: drawn.extra.map(time => time_of(time).wall),
  }
}

test "a zone survives both formats" (first: DrawnObservance, others: Few<DrawnObservance>) {
  zone = Zone.from_observances(([first] + others).map(each => observance_of(each)))
    else panic("it has one")
  conference = Schedule { zones: Map.of_pairs([("Z", zone)]) }
  var warnings = Warnings()
  expect ical_reader.parse(ical_writer.format(conference, 0), edit warnings) == conference
  expect timetable_reader.parse(timetable_writer.format(conference), edit warnings) == conference
  expect warnings.list().is_empty()
}

test "a rule that ends on a day that the clocks skip doesn't gain the next one" {
  known: Zones = Map.of_pairs([("Samoa", samples.samoa())])
  start = Time { wall: samples.wall("2027-03-22 09:00"), basis: :zone("Samoa") }
  rule = Rule { frequency: :weekly, limit: :until(day("2027-03-22") + each(4..9)) }
  session = Session { id: "a", details: Details { start, length: Length {} }, rule }
  conference = Schedule { zones: known, sessions: [session] }
  var warnings = Warnings()
  expect ical_reader.parse(ical_writer.format(conference, 0), edit warnings) == conference
}
