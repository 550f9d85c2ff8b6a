// Writes a schedule as iCalendar.
import /src/dates { Instant, Wall }
import /src/schedule { Details, Schedule, Session, Status }
import /src/times { Length, Time }
import /src/zones { Observance, Zone, Zones }
import ./content { Component, Parameter, Property }
import ./properties
import ./rules
import ./speakers
import ./values

// `now` is every event's DTSTAMP.
pub fn format(conference: Schedule, now: Instant) -> List<u8> {
  var calendar = Component { name: "VCALENDAR" }
  calendar.add("VERSION", "2.0")
  calendar.add("PRODID", "-//confcal//EN")
  calendar.add_text("NAME", conference.name)
  calendar.add_text("X-WR-CALNAME", conference.name)  // More apps know this than the standard one.
  for name, zone in conference.zones { calendar.children.push(zone_component(name, zone)) }
  for session in conference.sessions {
    calendar.children.append(events(session, conference.zones, now))
  }

  var out = List<u8>()
  calendar.write(edit out)
  out
}

fn zone_component(name: Str, zone: Zone) -> Component {
  var component = Component {
    name: "VTIMEZONE",
    children: zone.observances.map(each => observance_component(each)),
  }

  component.add_text("TZID", name)
  component
}

fn observance_component(observance: Observance) -> Component {
  var component = Component { name: observance.season.name.upper_ascii() }
  component.properties.push(time_property("DTSTART", Time {
    wall: observance.start,
    basis: :floating,
  }))

  component.add("TZOFFSETFROM", values.offset_text(observance.from))
  component.add("TZOFFSETTO", values.offset_text(observance.to))
  component.add_text("TZNAME", observance.name)
  if observance.rule is some(rule) {
    component.add("RRULE", rules.format(rule, day => Time {
      wall: observance.instant_on(day),
      basis: :utc,
    }))
  }

  for wall in observance.extra {
    component.properties.push(time_property("RDATE", Time { wall, basis: :floating }))
  }

  component
}

// Returns an event for the series, if it has one, and one for each occurrence that's changed.
fn events(session: Session, known: Zones, now: Instant) -> List<Component> {
  // An app reads each event by itself, so none may show a cancelled session as going ahead.
  claim if session.details.status is :cancelled {
    every each in result { says_cancelled(each) }
  }

  var series = event(session.id, session.details, known, now), changes = List<Component>()
  if session.rule is some(rule) {
    series.add(
      "RRULE",
      rules.format(rule, day => rules.until_for(session.details.start, day, known)),
    )
  }

  for start in session.extra { series.properties.push(time_property("RDATE", start)) }
  for exception in session.sorted_exceptions() {
    match exception.effect {
      :skip => series.properties.push(time_property("EXDATE", exception.original))
      :change(details) => {
        status = if session.details.status is :cancelled {
          Status.cancelled
        } else {
          details.status
        }

        var change = event(session.id, Details { ..details, status }, known, now)
        if status != details.status {
          change.add(properties.own_status, details.status.name.upper_ascii())
        }

        change.properties.push(time_property("RECURRENCE-ID", exception.original))
        changes.push(change)
      }
    }
  }

  if session.has_series_event { [series] + changes } else { changes }
}

spec fn says_cancelled(component: Component) -> Bool {
  (any property in component.properties { property.name == "STATUS" })
    and every property in component.properties {
      property.name != "STATUS" or property.value == "CANCELLED"
    }
}

fn event(id: Str, details: Details, known: Zones, now: Instant) -> Component {
  claim if details.status is :cancelled { says_cancelled(result) }

  var component = Component { name: "VEVENT" }
  component.add_text("UID", id)
  component.properties.push(time_property("DTSTAMP", Time { wall: now, basis: :utc }))
  component.properties.push(time_property("DTSTART", details.start))
  if details.length != details.start.basis.default_length() {
    match details.length.end_time(details.start, known) {
      some(end) => component.properties.push(time_property("DTEND", end))
      none => component.add("DURATION", values.duration_text(details.length))
    }
  }

  component.add_text("SUMMARY", details.title)
  component.add_text("LOCATION", details.room)
  for speaker in details.speakers { component.add_text("CONTACT", speaker) }
  component.add_text("DESCRIPTION", speakers.with_heading(details.description, details.speakers))
  if not details.url.is_empty() { component.add("URL", details.url) }  // A URL has no escapes.
  for tag in details.tags { component.add_text("CATEGORIES", tag) }
  prove every property in component.properties { property.name != "STATUS" }
  if details.status != :confirmed { component.add("STATUS", details.status.name.upper_ascii()) }
  if details.revision > 0 { component.add("SEQUENCE", "{details.revision}") }
  component
}

fn time_property(name: Str, time: Time) -> Property {
  parameters: List<Parameter> = match time.basis {
    :all_day => [Parameter { name: "VALUE", value: "DATE" }]
    :zone(zone) => [Parameter { name: "TZID", value: zone }]
    :utc | :floating => []
  }

  Property { name, parameters, value: values.time_text(time) }
}
