// Works out which occurrences a skip or a change is about. They needn't be written on the session's
// clock: other programs give them in UTC, and people give just the date.
import ./dates { Day, Instant }
import ./schedule { Session }
import ./times { Time }
import ./zones { Zones }

// Reads a time that belongs to a session with this start. Returns none if the two can't be
// compared, as a floating start and a time in UTC can't.
pub fn align(time: Time, start: Time) -> Time? {
  match (start.basis, time.basis) {
    (_, :all_day) => start.on_day(time.day())
    // This could be a local midnight on either of two dates.
    (:all_day, :utc) if dates.time_of_day(time.wall) != 0 => none
    (:all_day, _) => start.on_day(time.day())
    (_, :floating) => Time { wall: time.wall, basis: start.basis }
    (:floating, _) => none
    else => time
  }
}

// A session's occurrences around the times that its exceptions name.
pub type Index { first: Time, by_instant: Map<Instant, Time>, by_day: Map<Day, List<Time>> }

// The index can only find these `references`, which keeps it small however long the series is.
pub fn Index.new(session: Session, references: [Time], zones: Zones) -> Index {
  // Two clocks differ by less than two days.
  var nearby = Set<Day>()
  for time in references {
    for day in time.day() - 2..=time.day() + 2 { nearby.add(day) }
  }

  days = nearby.keys()
  rule_days = if (days.min(), days.max()) is (some(from), some(to)) {
    session.rule_days(from, to)
  } else {
    []
  }

  by_instant = session.starts(rule_days.filter(day => nearby.has(day)), zones)
  first = session.details.start
  var by_day = Map<Day, List<Time>>()
  for instant, start in by_instant {
    wall = if start.basis == first.basis { start.wall } else { first.basis.wall_at(instant, zones) }
    by_day.get_or_insert(dates.day_of(wall), []).push(start)
  }

  Index { first, by_instant, by_day }
}

// Lists the original starts that a time names. A date names all of that day's. Returns none if the
// time can't be compared with the session's.
pub fn Index.find(self, reference: Time, zones: Zones) -> List<Time>? {
  if reference.basis is :all_day { return @by_day.get(reference.day()) else [] }
  instant = (try align(reference, @first)).instant(zones)
  if @by_instant.get(instant) is some(start) { [start] } else { [] }
}
