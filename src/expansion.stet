// Turns sessions into the dated occurrences in a period.
import ./dates { Day, Instant }
import ./schedule { Details, Exception, Schedule, Session }
import ./specs/clocks
import ./times { Basis, Time }
import ./zones { Zones }

// Both days are included.
pub data Period { from: Day, to: Day }

pub data Occurrence {
  session: Int,       // Its position in the schedule.
  original: Instant,  // When it would have started, if nothing had moved it.
  start: Instant,
}

// An occurrence belongs to the day on which it starts, by its own clock.
fn Period.has(self, start: Instant, basis: Basis, zones: Zones) -> Bool {
  claim result == is_in(self, start, basis, zones)

  @from <= dates.day_of(basis.wall_at(start, zones)) <= @to
}

// Lists the occurrences in the order that they start.
pub fn expand(schedule: Schedule, period: Period) -> List<Occurrence> {
  claim every each in result { 0 <= each.session < schedule.sessions.size }
  claim every i in 1..result.size { result[i - 1].start <= result[i].start }

  // Nothing that's skipped or cancelled appears.
  claim every each in result {
    not is_excluded(schedule.sessions[each.session], each.original)
  }

  // A moved occurrence is never at any time but its new one.
  claim every each in result {
    if change_of(schedule.sessions[each.session], each.original) is some(change) {
      each.start == clocks.instant(change.start, schedule.zones)
    } else {
      each.start == each.original
    }
  }

  // It appears exactly once if its new time is in the period, wherever its old time was.
  claim every index in 0..schedule.sessions.size {
    every original: Instant {
      if is_moved_into(period, schedule.sessions[index], original, schedule.zones) {
        appearances(result, index, original) == 1
      }
    }
  }

  // Every other occurrence that's planned for the period appears exactly once.
  claim every index in 0..schedule.sessions.size {
    every original: Instant {
      if is_kept_in(period, schedule.sessions[index], original, schedule.zones) {
        appearances(result, index, original) == 1
      }
    }
  }

  // Nothing else appears.
  claim every each in result {
    is_due_in(period, schedule.sessions[each.session], each.original, schedule.zones)
  }

  // No occurrence appears twice.
  claim every index: Int, original: Instant { appearances(result, index, original) <= 1 }

  var all = List<Occurrence>()
  for index, session in schedule.sessions {
    add_occurrences(edit all, index, session_starts(session, period, schedule.zones))
  }

  all.sort_by_int(each => each.start)
  all
}

fn add_occurrences(edit all: List<Occurrence>, session: Int, starts: Map<Instant, Instant>) {
  claim every index: Int, key: Instant {
    appearances(all, index, key)
      == appearances(old all, index, key) + if index == session and starts.has(key) { 1 } else { 0 }
  }

  claim every each in all {
    (old all).has(each) or (each.session == session and starts.get(each.original) == each.start)
  }

  for original, start in starts { all.push(Occurrence { session, original, start }) }
}

// Maps each original start to the actual one, for the occurrences that start in the period.
fn session_starts(session: Session, period: Period, zones: Zones) -> Map<Instant, Instant> {
  claim every original, start in result {
    not is_excluded(session, original)
      and if change_of(session, original) is some(change) {
        start == clocks.instant(change.start, zones)
      } else {
        start == original
      }
  }

  claim every original: Instant {
    result.has(original) == is_due_in(period, session, original, zones)
  }

  var starts = Map<Instant, Instant>()
  if session.details.status is :cancelled { return starts }

  // A time that the clocks skip is moved by less than two days, which can bring it into the period.
  // It's nearly always put off, but a second change soon after the first can bring it forward.
  planned = session.starts(session.rule_days(period.from - 2, period.to + 2), zones)
  prove every original: Instant {
    if is_kept_in(period, session, original, zones) { planned.has(original) }
  }

  for original, _ in planned {
    invariant every key, _ in starts { is_due_in(period, session, key, zones) }

    if session.exceptions.has(original) { continue }
    if period.has(original, session.details.start.basis, zones) { starts[original] = original }
  }

  // Every change is looked at, since one can move an occurrence here from any other time.
  for original, exception in session.exceptions {
    :change(change) = exception.effect else continue
    if change.status is :cancelled { continue }
    start = change.start.instant(zones)
    if period.has(start, change.start.basis, zones) { starts[original] = start }
  }

  starts
}

spec fn change_of(session: Session, original: Instant) -> Details? {
  exception = session.exceptions.get(original) else return none
  if exception.effect is :change(change) { change } else { none }
}

spec fn is_excluded(session: Session, original: Instant) -> Bool {
  session.details.status is :cancelled
    or (session.exceptions.get(original) is some(exception) and exception.effect is :skip)
    or (change_of(session, original) is some(change) and change.status is :cancelled)
}

spec fn is_moved_into(period: Period, session: Session, original: Instant, zones: Zones) -> Bool {
  change_of(session, original) is some(change)
    and not is_excluded(session, original)
    and is_in(period, clocks.instant(change.start, zones), change.start.basis, zones)
}

spec fn is_kept_in(period: Period, session: Session, original: Instant, zones: Zones) -> Bool {
  session.plan().has(original, zones)
    and session.details.status is not :cancelled
    and not session.exceptions.has(original)
    and is_in(period, original, session.details.start.basis, zones)
}

spec fn is_due_in(period: Period, session: Session, original: Instant, zones: Zones) -> Bool {
  is_kept_in(period, session, original, zones) or is_moved_into(period, session, original, zones)
}

spec fn is_in(period: Period, start: Instant, basis: Basis, zones: Zones) -> Bool {
  period.from <= clocks.day_on(basis, start, zones) <= period.to
}

spec fn appearances(all: [Occurrence], session: Int, original: Instant) -> Int {
  all.count(each => each.session == session and each.original == original)
}
