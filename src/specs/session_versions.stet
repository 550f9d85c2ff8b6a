// How two versions of a session compare, in the words that the claims about republishing use.
import /src/dates { Instant }
import /src/schedule { Details, Session }
import /src/zones { Zones }

// The event that an app shows for this occurrence is its change, or else the series.
pub spec fn details_at(session: Session, original: Instant) -> Details {
  if session.exceptions.get(original)?.effect is some(:change(details)) {
    details
  } else {
    session.details
  }
}

pub spec fn revision_at(session: Session, original: Instant) -> Int {
  details_at(session, original).revision
}

pub spec fn is_at_most(session: Session, bound: Int) -> Bool {
  session.details.revision <= bound
    and every original: Instant { revision_at(session, original) <= bound }
}

pub spec fn is_at_least(session: Session, bound: Int) -> Bool {
  session.details.revision >= bound
    and every original: Instant { revision_at(session, original) >= bound }
}

pub spec fn has_revision(session: Session, revision: Int) -> Bool {
  session.details.revision == revision
    or any original: Instant { revision_at(session, original) == revision }
}

// Every event has a higher revision than any earlier event.
pub spec fn is_above(later: Session, earlier: Session) -> Bool {
  is_at_least(later, later.details.revision) and is_at_most(earlier, later.details.revision - 1)
}

pub spec fn is_never_below(later: Session, earlier: Session) -> Bool {
  later.details.revision >= earlier.details.revision and every original: Instant {
    revision_at(later, original) >= revision_at(earlier, original)
  }
}

pub spec fn are_alike(a: Details, b: Details) -> Bool {
  Details { ..a, revision: 0 } == Details { ..b, revision: 0 }
}

// This and the next two leave revisions aside.
pub spec fn have_same_series(a: Session, b: Session) -> Bool {
  a.id == b.id
    and a.rule == b.rule
    and a.extra == b.extra
    and a.has_series_event == b.has_series_event
    and are_alike(a.details, b.details)
}

pub spec fn have_same_exception(a: Session, b: Session, original: Instant) -> Bool {
  a.exceptions.get(original)?.original == b.exceptions.get(original)?.original
    and a.is_skipped(original) == b.is_skipped(original)
    and are_alike(details_at(a, original), details_at(b, original))
}

pub spec fn have_same_events(a: Session, b: Session) -> Bool {
  have_same_series(a, b) and every original: Instant { have_same_exception(a, b, original) }
}

pub spec fn have_same_zones(session: Session, a: Zones, b: Zones) -> Bool {
  every name: Text {
    if session.uses_zone(name) { a.get(name)?.observances == b.get(name)?.observances }
  }
}

// The only exceptions that `exported` adds are changes that leave a planned occurrence as it was.
pub spec fn keeps_occurrences(exported: Session, session: Session, known: Zones) -> Bool {
  have_same_series(exported, session) and every original: Instant {
    have_same_exception(exported, session, original)
      or (not session.exceptions.has(original) and is_put_back(exported, original, known))
  }
}

pub spec fn is_put_back(session: Session, original: Instant, known: Zones) -> Bool {
  (details, series) = (details_at(session, original), session.details)
  agrees_on_all_day = (details.start.basis is :all_day) == (series.start.basis is :all_day)
  session.exceptions.has(original)
    and not session.is_skipped(original)
    and session.plan().has(original, known)
    and session.plan().leaves_in_place(details.start, original, known)
    and are_alike(details, Details { ..series, start: details.start, length: details.length })
    and (details.length == series.length or not agrees_on_all_day)
}
