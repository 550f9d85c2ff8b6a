// What a session's `skip` and `change` lines ask for, in the words that its claims use.
part of reader

spec fn gives_time(line: Entry, time: Time, defaults: Defaults, known: Zones) -> Bool {
  opaque

  read_time(line, defaults, known) returns written and written == time
}

spec fn gives_time_on(line: Entry, time: Time, day: Int, defaults: Defaults, known: Zones) -> Bool {
  opaque

  Int.min_value() <= day <= Int.max_value()
    and gives_time(line, time, Defaults { ..defaults, day }, known)
}

spec fn names(line: Entry, plan: Plan, original: Int, defaults: Defaults, known: Zones) -> Bool {
  any time: Time {
    gives_time(line, time, defaults, known) and plan.names(time, original, known)
  }
}

// True unless the line is a skip or a change that misses an occurrence that it names.
spec fn is_kept(line: Entry, session: Session, defaults: Defaults, known: Zones) -> Bool {
  every original: Instant {
    if names(line, session.plan(), original, defaults, known) {
      (line.key != "skip" or session.is_skipped(original))
        and (line.key != "change" or session.exceptions.has(original))
    }
  }
}

spec fn asks_for(
  line: Entry,
  plan: Plan,
  original: Int,
  effect: Effect,
  defaults: Defaults,
  known: Zones,
) -> Bool {
  names(line, plan, original, defaults, known) and match effect {
    :skip => line.key == "skip"
    :change(details) =>
      line.key == "change" and is_new_start(line, plan, original, details.start, defaults, known)
  }
}

// A change with no `start` stays where it was. One with only a time of day stays on its day, and
// one with only a date keeps its time of day. A date that says `all-day` is that whole day.
spec fn is_new_start(
  line: Entry,
  plan: Plan,
  original: Int,
  start: Time,
  defaults: Defaults,
  known: Zones,
) -> Bool {
  opaque

  moved = line.get("start") else return plan.leaves_in_place(start, original, known)
  if moved.values.size == 1 and values.parse_all_day(moved.values[0]) is some(date) {
    return start == date
  }

  any planned: Time, written: Time {
    clocks.instant(planned, known) == original
      and plan.has_time(planned)
      and gives_time_on(moved, written, plan.day_of(planned, known), defaults, known)
      and if written.basis is :all_day {
        start.day() == written.day() and plan.keeps_time_of_day(start, planned, known)
      } else {
        start == written
      }
  }
}

// True if the session's exceptions are just those that these lines ask for.
spec fn applies(session: Session, lines: [Entry], defaults: Defaults, known: Zones) -> Bool {
  (every line in lines { is_kept(line, session, defaults, known) })
    and every original, exception in session.exceptions {
      any line in lines {
        asks_for(line, session.plan(), original, exception.effect, defaults, known)
      }
    }
}
