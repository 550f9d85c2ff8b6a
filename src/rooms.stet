// Picks out one room's part of a schedule. A change can give an occurrence another room than its
// series has, so one session can be in several.
import ./expansion { Occurrence }
import ./schedule { Schedule, Session }

// What's cancelled counts too.
pub fn is_used(conference: Schedule, room: Str) -> Bool {
  conference.sessions.any(session => used_by(session).has(room))
}

// Lists the rooms of a session's series and changes.
pub fn used_by(session: Session) -> Set<Text> {
  var used = Set<Text>()
  used.add(session.details.room)
  for original, _ in session.exceptions { used.add(session.details_of(original).room) }
  used
}

// Keeps those of the conference's occurrences that are in the room.
pub fn sheet(take all: List<Occurrence>, conference: Schedule, room: Str) -> List<Occurrence> {
  all.retain(each => conference.sessions[each.session].details_of(each.original).room == room)
  all
}
