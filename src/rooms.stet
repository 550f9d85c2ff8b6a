// Picks out one room's part of a schedule. A change can give an occurrence another room than its
// series has, so one session can be in several.
import ./dates { Instant }
import ./expansion { Occurrence }
import ./schedule { Details, Exception, Schedule, Session }
import ./zones { Zones }

// What's cancelled counts too.
pub fn is_used(conference: Schedule, room: Str) -> Bool {
  conference.sessions.any(session => used_by(session).has(room))
}

// Lists the rooms of a session's series and changes.
pub fn used_by(session: Session) -> Set<Text> {
  var used = Set<Text>()
  used.add(session.details.room)
  for original, _ in session.exceptions { used.add(session.details_of(original).room) }
  used
}

// Keeps those of the conference's occurrences that are in the room.
pub fn sheet(take all: List<Occurrence>, conference: Schedule, room: Str) -> List<Occurrence> {
  all.retain(each => conference.sessions[each.session].details_of(each.original).room == room)
  all
}

// Keeps the events that are in the room.
pub fn program(take conference: Schedule, room: Str) -> Schedule {
  conference.sessions =
    conference.sessions.filter_map(session => part_in(session, room, conference.zones))
  conference
}

// Returns none if none of the session's events is in the room.
pub fn part_in(take session: Session, room: Str, known: Zones) -> Session? {
  if session.details.room != room {
    return without_series(session.id, visits(session, room, known))
  }

  // Just dropping a change would put its occurrence back in this room, at its old time.
  for _, edit exception in session.exceptions {
    if exception.effect is :change(details) and details.room != room { exception.effect = :skip }
  }

  session
}

// Returns the changes that bring an occurrence into the room. They can't rely on their series for
// its clock, or to say that they're cancelled.
fn visits(session: Session, room: Str, known: Zones) -> Map<Instant, Exception> {
  var found = Map<Instant, Exception>()
  for instant, exception in session.exceptions {
    :change(details) = exception.effect else continue
    if details.room != room { continue }
    status = if session.details.status is :cancelled {
      session.details.status
    } else {
      details.status
    }

    found[instant] = Exception {
      original: session.unmoved_start(exception.original, known),
      effect: :change(Details { ..details, status }),
    }
  }

  found
}

// Makes a session of just these changed occurrences, if there are any.
pub fn without_series(id: Str, take changes: Map<Instant, Exception>) -> Session? {
  instants = changes.keys().sorted()
  first = changes[try instants.first()]
  :change(details) = first.effect else panic("these are all changes")
  is_cancelled =
    changes.all((_, each) => each.effect is :change(change) and change.status is :cancelled)
  Session {
    id,
    details: Details {
      ..details.moved_to(first.original),
      status: if is_cancelled { :cancelled } else { :confirmed },
    },
    extra: instants[1..].map(instant => changes[instant].original),
    exceptions: changes,
    has_series_event: false,
  }
}
