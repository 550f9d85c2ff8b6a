// Works out the calendar that follows a published one, so that apps take up every edit.
import /src/ical/reader { Contents }
import /src/schedule { Revision, Schedule, Session }
import /src/zones { Zones }
import ./revisions
import ./taken_back

pub type News = added | revised
pub data Notice { news: News, id: Text }

pub data Edition {
  schedule: Schedule,
  notices: List<Notice> = [],  // In the order of the sessions.
}

pub type Refusal = left_out(id: Text) | nothing_in_common

pub fn next(take timetable: Schedule, published: Contents) -> Edition {
  if published.left_out.first() is some(id) { fail Refusal.left_out(id) }
  earlier = published.schedule
  positions = positions_by_id(earlier)
  if not positions.is_empty() and not timetable.sessions.any(each => positions.has(each.id)) {
    fail Refusal.nothing_in_common
  }

  var sessions = List<Session>(), notices = List<Notice>()
  for session in take timetable.sessions {
    (updated, news) = match positions.get(session.id) {
      some(at) => update(session, timetable.zones, earlier.sessions[at], published)
      none => (session, some(News.added))
    }

    if news is some(kind) { notices.push(Notice { news: kind, id: updated.id }) }
    sessions.push(updated)
  }

  Edition { schedule: Schedule { name: timetable.name, zones: timetable.zones, sessions }, notices }
}

// Returns what's exported for a session that was published as `earlier`.
fn update(
  take session: Session,
  known: Zones,
  earlier: Session,
  published: Contents,
) -> (Session, News?) {
  taken_back.put_back(edit session, earlier, known)
  if revisions.is_revised(session, known, earlier, published.schedule.zones) {
    (revisions.raised(session, highest_published(earlier, published)), :revised)
  } else {
    (revisions.kept(session, earlier), none)
  }
}

// An app may have an event that the reader left out.
fn highest_published(session: Session, published: Contents) -> Revision {
  max(revisions.highest(session), published.highest_revisions[session.id])
}

fn positions_by_id(conference: Schedule) -> Map<Text, Int> {
  var positions = Map<Text, Int>()
  for at, session in conference.sessions { positions[session.id] = at }
  positions
}
