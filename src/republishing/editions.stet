// Works out the calendar that follows a published one, so that apps take up every edit.
import /src/ical/reader { Contents }
import /src/schedule { Revision, Schedule, Session }
import /src/zones { Zones }
import ./carried_zones
import ./revisions
import ./taken_back

pub type News = added | revised | withdrawn
pub data Notice { news: News, id: Text }

pub data Edition {
  schedule: Schedule,
  notices: List<Notice> = [],              // In the order of the sessions.
  renamed_zones: Map<Text, Text> = Map(),  // By their published names.
}

pub type Refusal = left_out(id: Text) | nothing_in_common

pub fn next(take timetable: Schedule, published: Contents) -> Edition {
  if published.left_out.first() is some(id) { fail Refusal.left_out(id) }
  earlier = published.schedule
  positions = positions_by_id(earlier)
  ids = Set.of(timetable.sessions.map(session => session.id))
  deleted = earlier.sessions.filter(session => not ids.has(session.id))
  if not deleted.is_empty() and deleted.size == earlier.sessions.size {
    fail Refusal.nothing_in_common
  }

  var edition = Edition { schedule: Schedule { name: timetable.name, zones: take timetable.zones } }
  for session in take timetable.sessions {
    (updated, news) = match positions.get(session.id) {
      some(at) => update(session, edition.schedule.zones, earlier.sessions[at], published)
      none => (session, some(News.added))
    }

    edition.add(updated, news)
  }

  // These zones come last, so that nothing above can take one for the timetable's.
  edition.renamed_zones = carried_zones.add(edit edition.schedule.zones, deleted, published)
  for session in take deleted {
    (cancelled, news) = withdraw(session, published)
    edition.add(carried_zones.rename(cancelled, edition.renamed_zones), news)
  }

  edition
}

fn Edition.add(edit self, take session: Session, news: News?) {
  if news is some(kind) { @notices.push(Notice { news: kind, id: session.id }) }
  @schedule.sessions.push(session)
}

// Returns what's exported for a session that was published as `earlier`.
fn update(
  take session: Session,
  known: Zones,
  earlier: Session,
  published: Contents,
) -> (Session, News?) {
  taken_back.put_back(edit session, earlier, known)
  if revisions.is_revised(session, known, earlier, published.schedule.zones) {
    (revisions.raised(session, highest_published(earlier, published)), :revised)
  } else {
    (revisions.kept(session, earlier), none)
  }
}

// Returns what's exported for a published session that the timetable doesn't have.
fn withdraw(take session: Session, published: Contents) -> (Session, News?) {
  if session.details.status is :cancelled { return (session, none) }
  highest = highest_published(session, published)
  session.details.status = :cancelled
  (revisions.raised(session, highest), :withdrawn)
}

// An app may have an event that the reader left out.
fn highest_published(session: Session, published: Contents) -> Revision {
  max(revisions.highest(session), published.highest_revisions[session.id])
}

fn positions_by_id(conference: Schedule) -> Map<Text, Int> {
  var positions = Map<Text, Int>()
  for at, session in conference.sessions { positions[session.id] = at }
  positions
}
