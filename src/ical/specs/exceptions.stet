// What a series' EXDATEs and RECURRENCE-IDs ask for, in the words that its claims use.
part of series

spec fn is_series(event: Component) -> Bool { event.get("RECURRENCE-ID") is none }

spec fn is_exdate_of(event: Component, time: Time, known: Zones) -> Bool {
  any property in event.properties { lists_exdate(property, time, known) }
}

spec fn lists_exdate(property: Property, time: Time, known: Zones) -> Bool {
  property.name == "EXDATE" and events.lists_time(property, time, known)
}

spec fn is_recurrence_id_of(event: Component, time: Time, known: Zones) -> Bool {
  event.get("RECURRENCE-ID") is some(property) and events.gives_time(property, time, known)
}

// A change with no DTSTART stays where it was.
spec fn is_new_start(
  event: Component,
  plan: Plan,
  original: Int,
  start: Time,
  known: Zones,
) -> Bool {
  match event.get("DTSTART") {
    some(property) => events.gives_time(property, start, known)
    none => plan.leaves_in_place(start, original, known)
  }
}

spec fn keeps_exdates(session: Session, event: Component, known: Zones) -> Bool {
  every time: Time, original: Instant {
    if is_exdate_of(event, time, known) and session.plan().names(time, original, known) {
      session.is_skipped(original)
    }
  }
}

spec fn keeps_change(session: Session, event: Component, known: Zones) -> Bool {
  every time: Time, original: Instant {
    if is_recurrence_id_of(event, time, known) and session.plan().names(time, original, known) {
      session.exceptions.has(original)
    }
  }
}

spec fn asks_for(
  event: Component,
  plan: Plan,
  original: Int,
  effect: Effect,
  known: Zones,
) -> Bool {
  any time: Time {
    plan.names(time, original, known) and match effect {
      :skip => is_series(event) and is_exdate_of(event, time, known)
      :change(details) => is_recurrence_id_of(event, time, known)
        and is_new_start(event, plan, original, details.start, known)
    }
  }
}

spec fn is_change_of(event: Component, reference: Reference, known: Zones) -> Bool {
  is_recurrence_id_of(event, reference.time, known) and reference.change == event
}

// True if the session's exceptions are just those that the references ask for.
spec fn applies(session: Session, references: [Reference], known: Zones) -> Bool {
  plan = session.plan()
  (every reference in references {
    every original: Instant {
      if plan.names(reference.time, original, known) {
        session.exceptions.has(original)
          and (reference.change is not none or session.is_skipped(original))
      }
    }
  })
    and every original, exception in session.exceptions {
      any reference in references {
        plan.names(reference.time, original, known) and match exception.effect {
          :skip => reference.change is none
          :change(details) => reference.change is some(event)
            and is_new_start(event, plan, original, details.start, known)
        }
      }
    }
}

proof fn changes_are_kept(
  session: Session,
  references: [Reference],
  group: [Component],
  known: Zones,
) {
  require applies(session, references, known)
  require every event in group {
    is_series(event) or any change in references { is_change_of(event, change, known) }
  }

  claim every event in group { keeps_change(session, event, known) }
}

proof fn exdates_are_kept(
  session: Session,
  references: [Reference],
  event: Component,
  known: Zones,
) {
  require applies(session, references, known)
  require every time: Time {
    if is_exdate_of(event, time, known) {
      any skip in references { skip.time == time and skip.change is none }
    }
  }

  claim keeps_exdates(session, event, known)
}
