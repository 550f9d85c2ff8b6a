// An app keeps a changed occurrence until it gets a newer event for it, so a change that's taken
// back has to be replaced with one that changes nothing.
import /src/dates { Instant }
import /src/matching
import /src/schedule { Exception, Session }
import /src/specs/session_versions
import /src/times { Time }
import /src/zones { Zones }

// Adds an empty change for each occurrence that's changed in `published`, and is still planned with
// no change or skip.
pub fn put_back(edit session: Session, published: Session, known: Zones) {
  claim session_versions.keeps_occurrences(session, old session, known)
  claim session.details == old session.details

  first = session.details.start
  references = published.exceptions.filter_map((instant, exception) => {
    changed_start(instant, exception, first, known)
  })

  for found in matching.find_all(session, references, known) {
    invariant session_versions.keeps_occurrences(session, old session, known)

    original = found?.first() else continue
    unchanged = session.details.moved_to(session.unmoved_start(original, known))
    _ = session.change(original, unchanged, known)
  }
}

// Returns a published change's original start, as a time that the timetable's zones can place.
// `instant` is where the published zones placed it, and `first` is the session's start today.
fn changed_start(instant: Instant, exception: Exception, first: Time, known: Zones) -> Time? {
  original = exception.original
  if exception.effect is :skip { return none }

  // An all-day occurrence isn't the same one as any that has a time of day.
  if not original.basis.agrees_on_all_day(first.basis) { return none }
  if original.basis is :zone(name) and not known.has(name) {
    return Time { wall: instant, basis: :utc }
  }

  original
}
