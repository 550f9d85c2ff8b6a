// Works out the calendar that follows one room's published one.
import /src/ical/reader { Contents }
import /src/rooms { is_only_in }
import /src/schedule { Schedule, Session }
import ./editions { Edition, Refusal }

pub fn next(take timetable: Schedule, room: Str, take published: Contents) -> Edition {
  // Nothing from another room is written, whatever was published.
  claim if succeeds {
    every session in result.schedule.sessions { is_only_in(session, room) }
  }

  // No published session is dropped.
  claim if succeeds {
    editions.keeps_sessions(result.schedule, old published.schedule)
  }

  // Only this room's calendar is ever replaced.
  claim if succeeds {
    every earlier in old published.schedule.sessions { is_only_in(earlier, room) }
  }

  all_ids = ids_of(timetable)
  var program = rooms.program(timetable, room)
  own_ids = ids_of(program)
  drop_made_up_series(edit published)
  add_needed_series(edit program, published.schedule)

  strays = drop_strays(edit published.schedule, room, own_ids)
  if not strays.is_empty() and published.schedule.sessions.is_empty() {
    fail Refusal.nothing_in_common
  }

  prove editions.draws_only_on(room, program, published.schedule)
  Edition { ..editions.next(program, published, elsewhere: all_ids.difference(own_ids)), strays }
}

fn ids_of(conference: Schedule) -> Set<Text> {
  Set.of(conference.sessions.map(session => session.id))
}

// The reader makes up a series for changes that have none. It was never published, so it mustn't
// count as a difference.
fn drop_made_up_series(edit published: Contents) {
  for edit session in published.schedule.sessions {
    if not published.without_series.has(session.id) { continue }
    session =
      rooms.without_series(session.id, session.exceptions) else panic("it was read from a change")
  }
}

// An app keeps an event that has left the room, until it gets a series that doesn't plan it.
fn add_needed_series(edit program: Schedule, published: Schedule) {
  claim program.sessions.size == old program.sessions.size
  claim every at, session in program.sessions {
    identical(session, Session {
      ..(old program.sessions)[at],
      has_series_event: session.has_series_event,
    })
  }

  positions = editions.positions_by_id(published)
  for edit session in program.sessions {
    if session.has_series_event { continue }
    at = positions.get(session.id) else continue
    session.has_series_event = not changes_replace(session, published.sessions[at])
  }
}

// Returns true if each of the earlier events is replaced by one of the session's changes.
fn changes_replace(session: Session, earlier: Session) -> Bool {
  originals = Set.of(session.exceptions.map((_, change) => change.original))
  not earlier.has_series_event
    and earlier.exceptions.all((_, change) => originals.has(change.original))
}

// A published session that isn't among `own_ids` is carried over, but its events in other rooms
// mustn't be. Returns the ids of the sessions that had any.
fn drop_strays(edit published: Schedule, room: Str, own_ids: Set<Text>) -> List<Text> {
  claim every session in published.sessions { own_ids.has(session.id) or is_only_in(session, room) }

  var strays = List<Text>()
  for session in replace(edit published.sessions, []) {
    if own_ids.has(session.id) or rooms.never_leaves(session, room) {
      published.sessions.push(session)
      continue
    }

    strays.push(session.id)
    if rooms.part_in(session, room, published.zones) is some(rest) { published.sessions.push(rest) }
  }

  strays
}
