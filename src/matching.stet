// Works out which occurrences a skip or a change is about. They needn't be written on the session's
// clock: other programs give them in UTC, and people give just the date.
part proofs/matching

import ./dates { Day, Instant }
import ./schedule { Session }
import ./specs/clocks
import ./specs/occurrences { Plan }
import ./times { Time }
import ./zones { Zones }

// Reads a time that belongs to a session with this start. Returns none if the two can't be
// compared, as a floating start and a time in UTC can't.
pub fn align(time: Time, start: Time) -> Time? {
  match (start.basis, time.basis) {
    (_, :all_day) => start.on_day(time.day())
    // This could be a local midnight on either of two dates.
    (:all_day, :utc) if dates.time_of_day(time.wall) != 0 => none
    (:all_day, _) => start.on_day(time.day())
    (_, :floating) => Time { wall: time.wall, basis: start.basis }
    (:floating, _) => none
    else => time
  }
}

// Lists the original starts that each of these times names. A date names all of that day's. A time
// that can't be compared with the session's gets none.
pub fn find_all(session: Session, references: [Time], zones: Zones) -> List<List<Time>?> {
  claim result.size == references.size
  claim every at in 0..references.size {
    is_answer(session.plan(), references[at], result[at], zones)
  }

  index = Index(session, references, zones)
  var found = List<List<Time>?>()
  for at, reference in references {
    invariant found.size == at

    found.push(index.find(reference, zones, proof_only(session.plan())))
  }

  found
}

pub spec fn is_answer(plan: Plan, reference: Time, answer: List<Time>?, zones: Zones) -> Bool {
  opaque

  originals = answer else return not plan.can_place(reference)
  plan.can_place(reference)
    and (every time in originals {
      plan.has_time(time) and plan.names(reference, clocks.instant(time, zones), zones)
    })
    and every original: Instant {
      if plan.names(reference, original, zones) {
        any time in originals { clocks.instant(time, zones) == original }
      }
    }
}

// Returns the time for which one of a session's starts is planned, on the clock of its first.
pub fn planned_time(time: Time, first: Time, zones: Zones) -> Time {
  claim result.basis == first.basis and result.wall == occurrences.planned_wall(time, first, zones)

  if time.basis == first.basis { return time }
  Time { wall: first.basis.wall_at(time.instant(zones), zones), basis: first.basis }
}

// A session's occurrences around the times that its exceptions name.
type Index { first: Time, by_instant: Map<Instant, Time>, by_day: Map<Day, Set<Instant>> }

// The index can only find these `references`, which keeps it small however long the series is.
fn Index.new(session: Session, references: [Time], zones: Zones) -> Index {
  claim result.is_sound(session.plan(), zones)
  claim every reference in references { result.covers(session.plan(), reference, zones) }

  rule_days = rule_days_near(session, references)
  first = session.details.start
  times = session.planned_times(rule_days)
  Index {
    first,
    by_instant: session.starts(rule_days, zones),
    by_day: group_by_day(times, first, zones),
  }
}

fn group_by_day(times: [Time], first: Time, zones: Zones) -> Map<Day, Set<Instant>> {
  claim is_grouping(result, times, first, zones)

  var by_day = Map<Day, Set<Instant>>()
  for at, time in times {
    invariant is_grouping(by_day, times[..at], first, zones)

    by_day.get_or_insert(planned_time(time, first, zones).day(), Set()).add(time.instant(zones))
  }

  by_day
}

// Two clocks differ by less than two days.
fn rule_days_near(session: Session, references: [Time]) -> List<Day> {
  claim lists_days_near(result, session.plan(), references)

  var nearby = Set<Day>()
  for time in references {
    nearby.extend([-2, -1, 0, 1, 2].map(offset => time.day() + offset))
  }

  prove every time in references {
    every day: Day {
      if is_near(day, time) { nearby.has(day) }
    }
  }

  days = nearby.keys()
  (some(from), some(to)) = (days.min(), days.max()) else return []
  session.rule_days(from, to).filter(day => nearby.has(day))
}

fn Index.find(self, reference: Time, zones: Zones, plan: ProofOnly<Plan>) -> List<Time>? {
  proved require @is_sound(plan, zones) and @covers(plan, reference, zones)
  claim is_answer(plan, reference, result, zones)

  if reference.basis is :all_day {
    prove every original: Instant {
      plan.names(reference, original, zones) == is_under(@by_day, reference.day(), original)
    }

    instants = @by_day.get(reference.day()) else return []
    return instants.keys().map(instant => @by_instant[instant])
  }

  instant = (try align(reference, @first)).instant(zones)
  prove instant == plan.instant_named(reference, zones)
  prove @by_instant.has(instant) == plan.has(instant, zones)
  if @by_instant.get(instant) is some(start) { [start] } else { [] }
}
