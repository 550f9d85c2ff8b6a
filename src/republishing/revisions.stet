// Numbers a session's events. An app only takes up an event whose revision is higher than the one
// that it has.
import /src/schedule { Revision, Session }
import /src/zones { Zones }

pub const limit = 2_147_483_647  // iCalendar's.

// The revision of the session with this id would have to be raised past the limit.
pub data TooHigh { id: Text }

// A session comes back from iCalendar just as it was, so two are exported alike if they're equal.
pub fn is_revised(
  session: Session,
  known: Zones,
  published: Session,
  published_zones: Zones,
) -> Bool {
  with_revision(session, 0) != with_revision(published, 0) or session.zone_names().any(name => {
    known.get(name)?.observances != published_zones.get(name)?.observances
  })
}

// Gives all of a revised session's events one revision, above the highest that was published.
pub fn raised(take session: Session, published: Revision) -> Session {
  own = highest(session)
  if published >= limit or own > limit { fail TooHigh { id: session.id } }
  with_revision(session, max(published + 1, own))
}

// Gives each event of an unrevised session its published revision, unless its own is higher.
pub fn kept(take session: Session, published: Session) -> Session {
  session.details.revision =
    higher(session.details.revision, published.details.revision, session.id)
  for original, edit exception in session.exceptions {
    if edit exception.effect is :change(details) {
      details.revision =
        higher(details.revision, published.details_of(original).revision, session.id)
    }
  }

  session
}

fn higher(own: Revision, published: Revision, id: Str) -> Revision {
  if own > published and own > limit { fail TooHigh { id } }
  max(own, published)
}

pub fn highest(session: Session) -> Revision {
  var revision = session.details.revision
  for _, exception in session.exceptions {
    if exception.effect is :change(details) { revision = max(revision, details.revision) }
  }

  revision
}

fn with_revision(take session: Session, revision: Revision) -> Session {
  session.details.revision = revision
  for _, edit exception in session.exceptions {
    if edit exception.effect is :change(details) { details.revision = revision }
  }

  session
}
