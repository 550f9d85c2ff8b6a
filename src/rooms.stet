// Picks out one room's part of a schedule. A change can give an occurrence another room than its
// series has, so one session can be in several.
import ./dates { Instant }
import ./expansion { Occurrence }
import ./schedule { Details, Exception, Schedule, Session }
import ./specs/clocks
import ./specs/session_versions { details_at }
import ./stand_ins
import ./zones { Zones }

// What's cancelled counts too.
pub fn is_used(conference: Schedule, room: Str) -> Bool {
  claim result == any session in conference.sessions { has_event_in(session, room) }

  conference.sessions.any(session => used_by(session).has(room))
}

// Lists the rooms of a session's series and changes.
pub fn used_by(session: Session) -> Set<Text> {
  claim every room: Text { result.has(room) == has_event_in(session, room) }

  var used = Set<Text>()
  used.add(session.details.room)
  for _, exception in session.exceptions {
    if exception.effect is :change(details) { used.add(details.room) }
  }

  used
}

pub fn never_leaves(session: Session, room: Str) -> Bool {
  claim result == is_only_in(session, room)

  session.details.room == room
    and not session.exceptions.any(
      (_, each) => each.effect is :change(details) and details.room != room
    )
}

// Keeps those of the conference's occurrences that are in the room.
pub fn sheet(take all: List<Occurrence>, conference: Schedule, room: Str) -> List<Occurrence> {
  proved require every each in all { 0 <= each.session < conference.sessions.size }
  claim result == (old all).filter(each => {
    conference.sessions.get(each.session) is some(session)
      and details_at(session, each.original).room == room
  })

  all.retain(each => conference.sessions[each.session].details_of(each.original).room == room)
  all
}

// Keeps the events that are in the room.
pub fn program(take conference: Schedule, room: Str) -> Schedule {
  claim result.name == old conference.name and identical(result.zones, old conference.zones)

  // Nothing from another room is left.
  claim every session in result.sessions { is_only_in(session, room) }

  // The crew misses nothing, and isn't called for anything else.
  claim every whole in old conference.sessions {
    if has_event_in(whole, room) {
      any kept in result.sessions { is_part(kept, whole, room, result.zones) }
    }
  }

  claim every kept in result.sessions {
    any whole in old conference.sessions { is_part(kept, whole, room, result.zones) }
  }

  conference.sessions =
    conference.sessions.filter_map(session => part_in(session, room, conference.zones))
  conference
}

// Returns none if none of the session's events is in the room.
fn part_in(take session: Session, room: Str, known: Zones) -> Session? {
  claim (result is not none) == has_event_in(old session, room)
  claim if result is some(kept) {
    is_only_in(kept, room) and is_part(kept, old session, room, known)
  }

  if session.details.room != room {
    return stand_ins.for_room(session.id, visits(session, room, known))
  }

  // Just dropping a change would put its occurrence back in this room, at its old time.
  for _, edit exception in session.exceptions {
    if exception.effect is :change(details) and details.room != room { exception.effect = :skip }
  }

  session
}

// Returns the changes that bring an occurrence into the room. They can't rely on their series for
// its clock, or to say that they're cancelled.
fn visits(session: Session, room: Str, known: Zones) -> Map<Instant, Exception> {
  claim every instant, exception in session.exceptions {
    result.has(instant) == is_change_in(exception, room)
  }

  claim every instant, visit in result {
    session.exceptions.has(instant)
      and is_change_in(visit, room)
      and visit.effect is :change(details)
      and if session.details.status is :cancelled {
        details.status is :cancelled
      } else {
        details == details_at(session, instant)
      }
  }

  claim if has_true_keys(session, known) {
    every instant, visit in result { clocks.instant(visit.original, known) == instant }
  }

  var found = Map<Instant, Exception>()
  for instant, exception in session.exceptions {
    :change(details) = exception.effect else continue
    if details.room != room { continue }
    status = if session.details.status is :cancelled {
      session.details.status
    } else {
      details.status
    }

    found[instant] = Exception {
      original: session.unmoved_start(exception.original, known),
      effect: :change(Details { ..details, status }),
    }
  }

  found
}

spec fn is_change_in(exception: Exception, room: Str) -> Bool {
  exception.effect is :change(details) and details.room == room
}

spec fn has_event_in(session: Session, room: Str) -> Bool {
  session.details.room == room
    or any _, exception in session.exceptions { is_change_in(exception, room) }
}

pub spec fn is_only_in(session: Session, room: Str) -> Bool {
  session.details.room == room and every _, exception in session.exceptions {
    exception.effect is :skip or is_change_in(exception, room)
  }
}

pub spec fn stays_in_room(later: Session, earlier: Session) -> Bool {
  every room: Text {
    if is_only_in(earlier, room) { is_only_in(later, room) }
  }
}

// Just those occurrences go ahead that do so in the room, and with the same details.
spec fn is_part(kept: Session, whole: Session, room: Str, known: Zones) -> Bool {
  kept.id == whole.id
    and (not has_true_keys(whole, known) or every original: Instant {
      details = details_at(whole, original)
      if goes_ahead(whole, original, known) and details.room == room {
        goes_ahead(kept, original, known) and details_at(kept, original) == details
      } else {
        not goes_ahead(kept, original, known)
      }
    })
}

spec fn goes_ahead(session: Session, original: Instant, known: Zones) -> Bool {
  (session.plan().has(original, known) or session.exceptions.has(original))
    and not session.is_skipped(original)
    and session.details.status is not :cancelled
    and details_at(session, original).status is not :cancelled
}

// Both readers keep each exception under the instant of its original start.
spec fn has_true_keys(session: Session, known: Zones) -> Bool {
  every instant, exception in session.exceptions {
    clocks.instant(exception.original, known) == instant
  }
}
