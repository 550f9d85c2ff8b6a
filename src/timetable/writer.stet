// Writes a schedule as a timetable, leaving out what the reader would assume anyway.
import /src/dates
import /src/schedule { Details, Schedule, Session }
import /src/zones { Zone, Zones }
import ./outline { format_text, format_value }
import ./repeats
import ./values { Defaults, time_text }

pub fn format(conference: Schedule) -> Text {
  first_timed =
    conference.sessions.first_where(session => session.details.start.basis is not :all_day)
  defaults = Defaults { basis: first_timed?.details.start.basis }
  var head = ""
  if not conference.name.is_empty() { head.add(format_text(0, "conference", conference.name)) }
  if defaults.basis is some(basis) {
    head.add(format_value(0, "timezone", values.basis_text(basis)))
  }

  var blocks: List<Text> = if head.is_empty() { [] } else { [head] }
  for session in conference.sessions {
    blocks.push(session_text(session, defaults, conference.zones))
  }

  for name, zone in conference.zones { blocks.push(zone_text(name, zone)) }

  // An empty file would look like one that was cut short.
  if blocks.is_empty() { format_value(0, "conference", "") } else { blocks.join("\n") }
}

fn zone_text(name: Str, zone: Zone) -> Text {
  var text = format_text(0, "zone", name)
  for observance in zone.observances {
    text.add(format_text(1, observance.season.name, observance.name))
    text.add(format_value(2, "start", dates.wall_text(observance.start)))
    text.add(format_value(2, "from", zones.offset_text(observance.from)))
    text.add(format_value(2, "to", zones.offset_text(observance.to)))
    if observance.rule is some(rule) { text.add(format_value(2, "repeat", repeats.format(rule))) }
    for wall in observance.extra { text.add(format_value(2, "also", dates.wall_text(wall))) }
  }

  text
}

fn session_text(session: Session, file_defaults: Defaults, known: Zones) -> Text {
  start = session.details.start
  defaults = file_defaults.inside(start)
  blank = Details { start, length: start.basis.default_length() }
  var text = format_text(0, "session", session.id)
  text.add(details_text(1, session.details, blank, time_text(start, file_defaults), known))
  if session.rule is some(rule) { text.add(format_value(1, "repeat", repeats.format(rule))) }
  for time in session.extra { text.add(format_value(1, "also", time_text(time, defaults))) }
  for exception in session.sorted_exceptions() {
    text.add(
      format_value(
        1,
        if exception.effect is :skip { "skip" } else { "change" },
        time_text(exception.original, defaults),
      )
    )
    :change(change) = exception.effect else continue
    moved = if change.start == session.unmoved_start(exception.original, known) {
      none
    } else if change.start.basis is :all_day and start.basis is not :all_day {
      some(values.all_day_text(change.start))
    } else {
      some(time_text(change.start, defaults))
    }

    text.add(details_text(2, change, session.details.moved_to(change.start), moved, known))
  }

  text
}

// Writes the details that differ from those assumed, and the start if it's given.
fn details_text(
  depth: Int,
  details: Details,
  assumed: Details,
  start: Text?,
  known: Zones,
) -> Text {
  var text = ""
  if details.title != assumed.title { text.add(format_text(depth, "title", details.title)) }
  if start is some(value) { text.add(format_value(depth, "start", value)) }
  if details.length != assumed.length { text.add(length_text(depth, details, known)) }
  if details.room != assumed.room { text.add(format_text(depth, "room", details.room)) }
  if details.speakers != assumed.speakers {
    text.add(list_text(depth, "speaker", details.speakers))
  }

  if details.description != assumed.description {
    text.add(format_text(depth, "description", details.description))
  }

  if details.url != assumed.url { text.add(format_text(depth, "url", details.url)) }
  if details.tags != assumed.tags { text.add(list_text(depth, "tag", details.tags)) }
  if details.status != assumed.status {
    text.add(format_value(depth, "status", details.status.name))
  }

  if details.revision != assumed.revision {
    text.add(format_value(depth, "revision", "{details.revision}"))
  }

  text
}

fn length_text(depth: Int, details: Details, known: Zones) -> Text {
  end = details.length.end_time(details.start, known)
    else return format_value(depth, "duration", values.length_text(details.length))

  format_value(depth, "end", time_text(end, Defaults {
    basis: details.start.basis,
    day: details.start.day(),
  }))
}

// A bare key clears the list.
fn list_text(depth: Int, key: Str, items: [Text]) -> Text {
  if items.is_empty() { return format_value(depth, key, "") }
  items.map(item => format_text(depth, key, item)).join("")
}
