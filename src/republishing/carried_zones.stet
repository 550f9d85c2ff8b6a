// A session that's no longer in the timetable stays at its published times, so it needs the zones
// that it was published with.
import /src/ical/joined
import /src/ical/reader { Contents }
import /src/dates { Instant }
import /src/rooms
import /src/schedule { Session }
import /src/specs/session_versions { revision_at }
import /src/times { Time }
import /src/zones { Zones }

// Adds the published zones that these sessions use to the timetable's. Returns the new name of each
// one that the timetable defines differently.
pub fn add(edit known: Zones, deleted: [Session], published: Contents) -> Map<Text, Text> {
  claim every name, zone in old known { known.get(name) == zone }

  var used = Set<Text>(), taken = copy published.zone_names, renamed = Map<Text, Text>()
  for session in deleted { used.add_all(session.zone_names()) }
  taken.extend(known.keys())
  for name, zone in published.schedule.zones {
    invariant every own, defined in old known { taken.has(own) and known.get(own) == defined }

    if not used.has(name) { continue }
    if not known.has(name) {
      known[name] = zone
    } else if known[name].observances != zone.observances {
      var number = 1
      given = joined.numbered_name(name, taken, edit number)
      taken.add(given)
      known[given] = zone
      renamed[name] = given
    }
  }

  renamed
}

// The zones keep their definitions, so every time still means the same instant.
pub fn rename(take session: Session, renamed: Map<Text, Text>) -> Session {
  claim result.id == old session.id and result.details.status == old session.details.status
  claim rooms.stays_in_room(result, old session)
  claim result.details.revision == old session.details.revision
  claim every original: Instant {
    revision_at(result, original) == revision_at(old session, original)
  }

  rename_zone(edit session.details.start, renamed)
  for edit start in session.extra { rename_zone(edit start, renamed) }
  for _, edit exception in session.exceptions {
    rename_zone(edit exception.original, renamed)
    if edit exception.effect is :change(details) { rename_zone(edit details.start, renamed) }
  }

  session
}

fn rename_zone(edit time: Time, renamed: Map<Text, Text>) {
  if time.basis is :zone(name) and renamed.get(name) is some(given) { time.basis = :zone(given) }
}
