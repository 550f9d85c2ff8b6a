// Works out the calendar that follows one room's published one.
import /src/ical/reader { Contents }
import /src/rooms { is_only_in }
import /src/schedule { Schedule, Session }
import /src/stand_ins
import ./editions { Edition }

pub fn next(take timetable: Schedule, room: Str, take published: Contents) -> Edition {
  proved require every earlier in published.schedule.sessions { is_only_in(earlier, room) }

  // Nothing from another room is written.
  claim if succeeds {
    every session in result.schedule.sessions { is_only_in(session, room) }
  }

  // No published session is dropped.
  claim if succeeds {
    editions.keeps_sessions(result.schedule, old published.schedule)
  }

  var program = rooms.program(timetable, room)
  use_room_stand_ins(edit published.schedule)
  add_needed_series(edit program, published.schedule)

  prove editions.draws_only_on(room, program, published.schedule)
  editions.next(program, published)
}

// A stand-in was never published, so it mustn't count as a difference. This makes the published
// sessions' stand-ins in the same way as those that they're compared with.
fn use_room_stand_ins(edit published: Schedule) {
  claim published.sessions.size == old published.sessions.size
  claim every at, session in published.sessions {
    earlier = (old published.sessions)[at]
    session.id == earlier.id and rooms.stays_in_room(session, earlier)
  }

  for edit session in published.sessions {
    if session.has_series_event { continue }
    session =
      stand_ins.for_room(session.id, session.exceptions) else panic("it was read from a change")
  }
}

// An app keeps an event that has left the room, until it gets a series that doesn't plan it.
fn add_needed_series(edit program: Schedule, published: Schedule) {
  claim program.sessions.size == old program.sessions.size
  claim every at, session in program.sessions {
    identical(session, Session {
      ..(old program.sessions)[at],
      has_series_event: session.has_series_event,
    })
  }

  positions = editions.positions_by_id(published)
  for edit session in program.sessions {
    if session.has_series_event { continue }
    at = positions.get(session.id) else continue
    session.has_series_event = not changes_replace(session, published.sessions[at])
  }
}

// Returns true if each of the earlier events is replaced by one of the session's changes.
fn changes_replace(session: Session, earlier: Session) -> Bool {
  originals = Set.of(session.exceptions.map((_, change) => change.original))
  not earlier.has_series_event
    and earlier.exceptions.all((_, change) => originals.has(change.original))
}
