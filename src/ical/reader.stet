// Reads iCalendar. Damage stops it, and what it doesn't support is left out with a warning.
import /src/problems { Warnings }
import /src/schedule { Revision, Schedule, Session }
import ./content { Component }
import ./joined
import ./omissions { LeftOut, Understood }
import ./series
import ./event_versions

// A file's schedule, and what republishing has to know about the parts that aren't in it.
pub data Contents {
  schedule: Schedule,
  left_out: List<Text>,                    // The ids of the sessions that are left out whole.
  highest_revisions: Map<Text, Revision>,  // By id, counting events that are left out.
  zone_names: Set<Text>,                   // Defined or used anywhere in the file.
}

pub fn parse(input: [u8], edit warnings: Warnings) -> Schedule {
  parse_contents(input, edit warnings).schedule
}

// Several calendars in one file are read as one, but each by its own zones.
pub fn parse_contents(input: [u8], edit warnings: Warnings) -> Contents {
  var name = "", calendars = content.parse(input, edit warnings)
  for calendar in calendars {
    if calendar.get("VERSION") is some(version) and version.keyword() != "2.0" {
      fail version.problem("this isn't iCalendar, whose VERSION is 2.0")
    }

    understood = Understood { once: "VERSION NAME X-WR-CALNAME", children: "VEVENT VTIMEZONE" }
    omissions.warn_about_rest(calendar, understood, edit warnings)
    for property in calendar.all("NAME").first_items(1)
        + calendar.all("X-WR-CALNAME").first_items(1) {
      if name.is_empty() { name = property.text() }
      if name != property.text() {
        warnings.add(property.line, "a second name for the calendar is left out")
      }
    }
  }

  (known, zone_names) = joined.merge_zones(edit calendars, edit warnings)
  var events = List<Component>()
  for calendar in take calendars {
    for child in take calendar.children {
      if child.name == "VEVENT" { events.push(child) }
    }
  }

  var sessions = List<Session>(), left_out = List<Text>()
  var highest_revisions = Map<Text, Revision>()
  for id, group in group_by_id(events, edit warnings) {
    current = event_versions.current(group, edit warnings)
    highest_revisions[id] = event_versions.highest_revision(current)
    session = series.read_session(id, current, known, edit warnings) catch LeftOut(cause) {
      warnings.add(cause.line, "the session `{id}` is left out: {cause.reason}")
      left_out.push(id)
      continue
    }

    sessions.push(session)
  }

  Contents {
    schedule: Schedule { name, zones: known, sessions },
    left_out,
    highest_revisions,
    zone_names,
  }
}

fn group_by_id(
  take events: List<Component>,
  edit warnings: Warnings,
) -> Map<Text, List<Component>> {
  given = Set.of(events.map(event => event.text("UID")))
  var groups = Map<Text, List<Component>>()
  for event in take events {
    var id = event.text("UID")
    if id.is_empty() {
      warnings.add(event.line, "an event with no UID is given one")
      id = "line-{event.line}"
      while given.has(id) { id.add("+") }
    }

    groups.get_or_insert(id, []).push(event)
  }

  groups
}
