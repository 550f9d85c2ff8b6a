// Works out the calendar that follows a published one, so that apps take up every edit.
import /src/ical/reader { Contents }
import /src/rooms { is_only_in }
import /src/schedule { Revision, Schedule, Session }
import /src/specs/session_versions { is_above, is_never_below, keeps_occurrences }
import /src/zones { Zones }
import ./carried_zones
import ./revisions
import ./taken_back

pub type News = added | revised | withdrawn
pub data Notice { news: News, id: Text }

pub data Edition {
  schedule: Schedule,
  notices: List<Notice> = [],              // In the order of the sessions.
  renamed_zones: Map<Text, Text> = Map(),  // By their published names.
}

pub fn next(take timetable: Schedule, published: Contents) -> Edition {
  // The timetable's sessions come first, with the same zones and occurrences. The rest are
  // cancelled.
  claim if succeeds {
    (sessions, known) = (old timetable.sessions, old timetable.zones)
    result.schedule.sessions.size >= sessions.size
      and (every name, zone in known { result.schedule.zones.get(name) == zone })
      and every at, later in result.schedule.sessions {
        if at < sessions.size {
          keeps_occurrences(later, sessions[at], known)
        } else {
          later.details.status is :cancelled
        }
      }
  }

  // No published session is dropped.
  claim if succeeds { keeps_sessions(result.schedule, published.schedule) }

  // No revision goes down, and a session that differs gets a higher one.
  claim if succeeds and has_unique_ids(published.schedule) {
    every earlier in published.schedule.sessions {
      if old timetable.sessions.any(session => session.id == earlier.id) {
        is_updated_in(result, earlier, old timetable.zones, published)
      } else {
        is_withdrawn_in(result, earlier)
      }
    }
  }

  // Every event's room comes from the timetable, or from a deleted session.
  claim if succeeds {
    every room: Text {
      if draws_only_on(room, old timetable, published.schedule) {
        every session in result.schedule.sessions { is_only_in(session, room) }
      }
    }
  }

  earlier = published.schedule
  positions = positions_by_id(earlier)
  ids = Set.of(timetable.sessions.map(session => session.id))
  deleted = earlier.sessions.filter(session => not ids.has(session.id))

  var edition = Edition { schedule: Schedule { name: timetable.name, zones: take timetable.zones } }
  for done, session in take timetable.sessions {
    invariant if has_unique_ids(earlier) {
      every each in earlier.sessions {
        if (old timetable.sessions)[..done].any(other => other.id == each.id) {
          is_updated_in(edition, each, old timetable.zones, published)
        }
      }
    }

    invariant every room: Text {
      if draws_only_on(room, old timetable, earlier) {
        every each in edition.schedule.sessions { is_only_in(each, room) }
      }
    }

    (updated, news) = match positions.get(session.id) {
      some(at) => update(session, edition.schedule.zones, earlier.sessions[at], published)
      none => (session, some(News.added))
    }

    edition.add(updated, news)
  }

  // These zones come last, so that nothing above can take one for the timetable's.
  edition.renamed_zones = carried_zones.add(edit edition.schedule.zones, deleted, published)
  for done, session in deleted {
    invariant every each in deleted[..done] { is_withdrawn_in(edition, each) }
    invariant every room: Text {
      if draws_only_on(room, old timetable, earlier) {
        every each in edition.schedule.sessions { is_only_in(each, room) }
      }
    }

    (cancelled, news) = withdraw(session, published)
    edition.add(carried_zones.rename(cancelled, edition.renamed_zones), news)
  }

  edition
}

fn Edition.add(edit self, take session: Session, news: News?) {
  if news is some(kind) { @notices.push(Notice { news: kind, id: session.id }) }
  @schedule.sessions.push(session)
}

// Returns what's exported for a session that was published as `earlier`.
fn update(
  take session: Session,
  known: Zones,
  earlier: Session,
  published: Contents,
) -> (Session, News?) {
  claim if succeeds { keeps_occurrences(result.0, old session, known) }
  claim if succeeds { rooms.stays_in_room(result.0, old session) }
  claim if succeeds {
    reaches_apps(result.0, known, earlier, published.schedule.zones)
  }

  taken_back.put_back(edit session, earlier, known)
  if revisions.is_revised(session, known, earlier, published.schedule.zones) {
    (revisions.raised(session, highest_published(earlier, published)), :revised)
  } else {
    (revisions.kept(session, earlier), none)
  }
}

// Returns what's exported for a published session that the timetable doesn't have.
fn withdraw(take session: Session, published: Contents) -> (Session, News?) {
  claim if succeeds { rooms.stays_in_room(result.0, old session) }
  claim if succeeds {
    result.0.id == old session.id and is_withdrawal(result.0, old session)
  }

  if session.details.status is :cancelled { return (session, none) }
  highest = highest_published(session, published)
  session.details.status = :cancelled
  session.has_series_event = true  // A change's own status is only read under a cancelled series.
  (revisions.raised(session, highest), :withdrawn)
}

// An app may have an event that the reader left out.
fn highest_published(session: Session, published: Contents) -> Revision {
  max(revisions.highest(session), published.highest_revisions[session.id])
}

internal fn positions_by_id(conference: Schedule) -> Map<Text, Int> {
  claim if has_unique_ids(conference) {
    every at, session in conference.sessions { result.get(session.id) == at }
  }

  var positions = Map<Text, Int>()
  for at, session in conference.sessions { positions[session.id] = at }
  positions
}

pub spec fn keeps_sessions(later: Schedule, earlier: Schedule) -> Bool {
  every published in earlier.sessions {
    any session in later.sessions { session.id == published.id }
  }
}

spec fn has_unique_ids(conference: Schedule) -> Bool {
  every j, b in conference.sessions {
    every i in 0..j { conference.sessions[i].id != b.id }
  }
}

pub spec fn draws_only_on(room: Str, timetable: Schedule, published: Schedule) -> Bool {
  (every session in timetable.sessions { is_only_in(session, room) })
    and every earlier in published.sessions {
      is_only_in(earlier, room) or any session in timetable.sessions { session.id == earlier.id }
    }
}

spec fn is_updated_in(
  edition: Edition,
  earlier: Session,
  known: Zones,
  published: Contents,
) -> Bool {
  any later in edition.schedule.sessions {
    later.id == earlier.id and reaches_apps(later, known, earlier, published.schedule.zones)
  }
}

spec fn is_withdrawn_in(edition: Edition, earlier: Session) -> Bool {
  any later in edition.schedule.sessions {
    later.id == earlier.id and is_withdrawal(later, earlier)
  }
}

// An app that has `earlier` either takes up every event of `later`, or has it already.
spec fn reaches_apps(later: Session, known: Zones, earlier: Session, earlier_zones: Zones) -> Bool {
  is_never_below(later, earlier)
    and (is_above(later, earlier)
      or (session_versions.have_same_events(later, earlier)
        and session_versions.have_same_zones(earlier, known, earlier_zones)))
}

spec fn is_withdrawal(later: Session, earlier: Session) -> Bool {
  later.details.status is :cancelled
    and is_never_below(later, earlier)
    and (is_above(later, earlier) or earlier.details.status is :cancelled)
}
