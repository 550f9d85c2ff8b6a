// Numbers a session's events. An app only takes up an event whose revision is higher than the one
// that it has.
import /src/dates { Instant }
import /src/schedule { Revision, Session }
import /src/specs/session_versions {
  has_revision, have_same_events, is_at_least, is_at_most, revision_at,
}
import /src/zones { Zones }

pub const limit = 2_147_483_647  // iCalendar's.

// The revision of the session with this id would have to be raised past the limit.
pub data TooHigh { id: Text }

// A session comes back from iCalendar just as it was, so two are exported alike if they're equal.
pub fn is_revised(
  session: Session,
  known: Zones,
  published: Session,
  published_zones: Zones,
) -> Bool {
  claim result
    != (have_same_events(session, published)
      and session_versions.have_same_zones(session, known, published_zones))

  with_revision(session, 0) != with_revision(published, 0) or session.zone_names().any(name => {
    known.get(name)?.observances != published_zones.get(name)?.observances
  })
}

// Gives all of a revised session's events one revision, above the highest that was published.
pub fn raised(take session: Session, published: Revision) -> Session {
  claim fails == (published >= 2_147_483_647 or not is_at_most(old session, 2_147_483_647))
  claim if succeeds {
    revision = result.details.revision
    have_same_events(result, old session)
      and is_at_least(result, revision)
      and is_at_most(result, revision)
      and revision > published
      and is_at_most(old session, revision)
      and (revision == published + 1 or has_revision(old session, revision))
  }

  own = highest(session)
  if published >= limit or own > limit { fail TooHigh { id: session.id } }
  with_revision(session, max(published + 1, own))
}

// Gives each event of an unrevised session its published revision, unless its own is higher.
pub fn kept(take session: Session, published: Session) -> Session {
  proved require have_same_events(session, published)
  claim if is_at_most(old session, 2_147_483_647) { succeeds }
  claim if succeeds {
    have_same_events(result, old session)
      and result.details.revision == max(old session.details.revision, published.details.revision)
      and every original: Instant {
        revision_at(result, original)
          == max(revision_at(old session, original), revision_at(published, original))
      }
  }

  // An occurrence with no change here has none in `published`, so the series covers it.
  prove every original: Instant {
    session_versions.have_same_exception(session, published, original)
  }

  session.details.revision =
    higher(session.details.revision, published.details.revision, session.id)
  for original, edit exception in session.exceptions {
    prove published.details_of(original).revision == revision_at(published, original)
    if edit exception.effect is :change(details) {
      details.revision =
        higher(details.revision, published.details_of(original).revision, session.id)
    }
  }

  session
}

fn higher(own: Revision, published: Revision, id: Str) -> Revision {
  if own > published and own > limit { fail TooHigh { id } }
  max(own, published)
}

pub fn highest(session: Session) -> Revision {
  claim is_at_most(session, result) and has_revision(session, result)

  var revision = session.details.revision
  for original, _ in session.exceptions {
    revision = max(revision, session.details_of(original).revision)
  }

  revision
}

fn with_revision(take session: Session, revision: Revision) -> Session {
  claim have_same_events(result, old session)
  claim is_at_least(result, revision) and is_at_most(result, revision)

  session.details.revision = revision
  for _, edit exception in session.exceptions {
    if edit exception.effect is :change(details) { details.revision = revision }
  }

  session
}
