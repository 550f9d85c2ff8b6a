// A calendar can hold a session's changes without its series, as a room's often does. The session's
// `has_series_event` is then false, and its series is a stand-in that plans just those occurrences.
//
// A stand-in shows when it's imported, or when republishing has to give the session a series event.
// So the differences between `as_read` and `for_room` are in the output, and have to stay.
import ./dates { Instant }
import ./schedule { Details, Exception, Schedule, Session, Status }
import ./times { Time }

// The series starts at `first`, and has the details of the change to that occurrence.
fn stand_in(
  id: Str,
  first: Time,
  change: Details,
  take others: List<Time>,
  status: Status,
) -> Session {
  Session {
    id,
    details: Details { ..change.moved_to(first), status },
    extra: others,
    has_series_event: false,
  }
}

// The reader's stand-in follows the newest change. It's never cancelled, since the file doesn't say
// that the session is. The reader adds the changes afterward, as it does to any series.
pub fn as_read(id: Str, newest: Time, change: Details, take others: List<Time>) -> Session {
  stand_in(id, newest, change, others, :confirmed)
}

// A room's stand-in follows the earliest change, so it's the same whether the changes come from the
// timetable or from PUBLISHED. It's cancelled if they all are, since nothing in the room is then
// left to withdraw. Returns none if there are no changes.
pub fn for_room(id: Str, take changes: Map<Instant, Exception>) -> Session? {
  claim (result is none) == (old changes).is_empty()
  claim if result is some(made) {
    made.id == id
      and identical(made.exceptions, old changes)
      and (any _, change in old changes {
        change.effect is :change(details) and details.room == made.details.room
      })
      and (made.details.status is :cancelled) == every _, change in old changes {
        change.effect is :change(details) and details.status is :cancelled
      }
  }

  // Its series plans nothing else.
  claim if result is some(made) {
    every time: Time {
      if made.plan().has_time(time) {
        any _, change in old changes { change.original == time }
      }
    }
  }

  instants = changes.keys().sorted()
  earliest = changes[try instants.first()]
  :change(details) = earliest.effect else panic("these are all changes")
  others = instants[1..].map(instant => changes[instant].original)
  is_cancelled =
    changes.all((_, each) => each.effect is :change(change) and change.status is :cancelled)
  status: Status = if is_cancelled { :cancelled } else { :confirmed }
  var session = stand_in(id, earliest.original, details, others, status)
  session.exceptions = changes
  session
}

// A timetable has no stand-ins, so `import` writes each as a real series. Republishing a whole
// conference takes them the same way, so that what was imported isn't revised for having a series.
pub fn treat_as_real(edit conference: Schedule) {
  claim identical(conference, Schedule { ..old conference, sessions: conference.sessions })
  claim conference.sessions.size == old conference.sessions.size
  claim every at, session in conference.sessions {
    identical(session, Session { ..(old conference.sessions)[at], has_series_event: true })
  }

  for edit session in conference.sessions { session.has_series_event = true }
}
