// Works out what `export` writes: the whole conference or one room, afresh or after PUBLISHED.
import ./ical/reader { Contents }
import ./refusals { Refusal }
import ./republishing/editions { Edition }
import ./republishing/revisions
import ./republishing/room_editions
import ./rooms { is_only_in }
import ./schedule { Schedule }
import ./stand_ins

pub fn edition(take timetable: Schedule, room: Text?, take published: Contents?) -> Edition {
  // Nothing from another room is written, whatever was published.
  claim if succeeds and room is some(name) {
    every session in result.schedule.sessions { is_only_in(session, name) }
  }

  // No published session is dropped.
  claim if succeeds and old published is some(earlier) {
    editions.keeps_sessions(result.schedule, earlier.schedule)
  }

  // A room only ever replaces its own calendar.
  claim if succeeds and room is some(name) and old published is some(earlier) {
    every session in earlier.schedule.sessions { is_only_in(session, name) }
  }

  // Its own is never taken for the wrong file.
  claim if fails Refusal.nothing_in_common { room is none }
  claim if fails Refusal.another_room(id) { refusals.has_event_elsewhere(old published, id, room) }

  refusals.check_export(timetable, room, published)
  earlier = take published else return first_edition(timetable, room)
  next_edition(timetable, room, earlier) catch revisions.TooHigh(session) {
    fail Refusal.too_high(session.id)
  }
}

fn first_edition(take timetable: Schedule, room: Text?) -> Edition {
  Edition { schedule: if room is some(name) { rooms.program(timetable, name) } else { timetable } }
}

fn next_edition(take timetable: Schedule, room: Text?, take published: Contents) -> Edition {
  proved require if room is some(name) {
    every session in published.schedule.sessions { is_only_in(session, name) }
  }

  if room is some(name) { return room_editions.next(timetable, name, published) }
  stand_ins.treat_as_real(edit published.schedule)
  editions.next(timetable, published)
}
