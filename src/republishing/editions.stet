// Works out the calendar that follows a published one, so that apps take up every edit.
import /src/ical/reader { Contents }
import /src/schedule { Schedule }

pub type News = added
pub data Notice { news: News, id: Text }

pub data Edition {
  schedule: Schedule,
  notices: List<Notice> = [],  // In the order of the sessions.
}

pub type Refusal = left_out(id: Text) | nothing_in_common

pub fn next(take timetable: Schedule, published: Contents) -> Edition {
  if published.left_out.first() is some(id) { fail Refusal.left_out(id) }
  earlier = published.schedule
  positions = positions_by_id(earlier)
  if not positions.is_empty() and not timetable.sessions.any(each => positions.has(each.id)) {
    fail Refusal.nothing_in_common
  }

  var notices = List<Notice>()
  for session in timetable.sessions {
    if not positions.has(session.id) { notices.push(Notice { news: :added, id: session.id }) }
  }

  Edition { schedule: timetable, notices }
}

fn positions_by_id(conference: Schedule) -> Map<Text, Int> {
  var positions = Map<Text, Int>()
  for at, session in conference.sessions { positions[session.id] = at }
  positions
}
