// Why `export` refuses input that it could read. `expand` shares the check on a room's name.
import ./ical/reader { Contents }
import ./republishing/revisions
import ./rooms { is_only_in }
import ./schedule { Schedule }

// If several apply, the first of these is given.
pub type Refusal =
  | blank_file(room: Text)
  | unused_room(room: Text)
  | another_room(id: Text)  // PUBLISHED has an event of this session in another room.
  | left_out(id: Text)      // This session in PUBLISHED couldn't be read.
  | nothing_in_common
  | no_sessions
  | too_high(id: Text)  // This is only found later, as the sessions are numbered.

// A blank file is what a failed command leaves, so it mustn't withdraw a room's sessions, as a
// timetable with none would. This is checked before PUBLISHED is read.
pub fn check_file(is_blank: Bool, room: Text?) {
  if is_blank and room is some(name) { fail Refusal.blank_file(name) }
}

pub fn check_export(timetable: Schedule, room: Text?, published: Contents?) {
  claim if succeeds and room is some(name) and published is some(earlier) {
    every session in earlier.schedule.sessions { is_only_in(session, name) }
  }

  claim if fails Refusal.nothing_in_common { room is none }
  claim if fails Refusal.another_room(id) { has_event_elsewhere(published, id, room) }

  if room is some(name) { check_room(name, timetable, published) }
  if published is some(earlier) { check_published(earlier, timetable, room) }
  has_published = published is some(earlier) and not earlier.schedule.sessions.is_empty()
  if timetable.sessions.is_empty() and timetable.zones.is_empty() and not has_published {
    fail Refusal.no_sessions
  }
}

// A room that's been emptied is still in PUBLISHED, so it can be republished.
pub fn check_room(room: Str, conference: Schedule, published: Contents? = none) {
  if published is some(earlier) and rooms.is_used(earlier.schedule, room) { return }
  if not rooms.is_used(conference, room) { fail Refusal.unused_room(room) }
}

fn check_published(published: Contents, timetable: Schedule, room: Text?) {
  sessions = published.schedule.sessions
  if room is some(name) {
    for session in sessions {
      if not rooms.never_leaves(session, name) { fail Refusal.another_room(session.id) }
    }
  }

  if published.left_out.first() is some(id) { fail Refusal.left_out(id) }

  // A room's calendar is known by its room, so all of its sessions may be replaced at once.
  if room is none and not sessions.is_empty() {
    ids = Set.of(timetable.sessions.map(session => session.id))
    if not sessions.any(session => ids.has(session.id)) { fail Refusal.nothing_in_common }
  }
}

// `file` and `published` are the names of the command's inputs.
pub fn Refusal.message(self, file: Str, published: Str) -> Text {
  match self {
    :blank_file(room) | :unused_room(room) => "{file}: nothing is in the room `{room}`"
    :another_room(id) => "{published}: `{id}` has an event in another room. Is it the wrong file?"
    :left_out(id) =>
      "{published}: without the session `{id}`, there's no telling what attendees have"
    :nothing_in_common =>
      "{published}: it has no session in common with the timetable. Is it the wrong file?"
    :no_sessions => "{file} has no sessions, and iCalendar can't be empty"
    :too_high(id) => "{published}: the revision of `{id}` can't be raised past {revisions.limit}, iCalendar's limit"
  }
}

pub spec fn has_event_elsewhere(published: Contents?, id: Text, room: Text?) -> Bool {
  room is some(name) and published is some(earlier) and any session in earlier.schedule.sessions {
    session.id == id and not is_only_in(session, name)
  }
}
