// Reads one VEVENT, without regard to its rule or to the other events that share its UID.
import /src/matching
import /src/problems { Warnings }
import /src/schedule { Details, Revision, Status }
import /src/times { Length, Time }
import /src/zones { Zones }
import ./content { Component, Property }
import ./escaping
import ./omissions { Understood }
import ./properties
import ./speakers
import ./values

// An event is either a change to one occurrence, or else its session's series.
pub fn is_change(event: Component) -> Bool { event.get("RECURRENCE-ID") is not none }

pub fn read_time(property: Property, known: Zones, edit warnings: Warnings) -> Time {
  claim if succeeds { gives_time(property, result, known) }

  in_its_zone(properties.read_time(property), property, known, edit warnings)
}

pub fn read_times(property: Property, known: Zones, edit warnings: Warnings) -> List<Time> {
  claim if succeeds {
    every time: Time { result.has(time) == lists_time(property, time, known) }
  }

  properties.read_times(property).map(time => in_its_zone(time, property, known, edit warnings))
}

pub spec fn gives_time(property: Property, time: Time, known: Zones) -> Bool {
  opaque

  properties.read_time(property) returns written and time == placed(written, property, known)
}

pub spec fn lists_time(property: Property, time: Time, known: Zones) -> Bool {
  opaque

  properties.read_times(property) returns times
    and any written in times { time == placed(written, property, known) }
}

// A TZID says which clock a local time is on, if that zone is known.
spec fn placed(written: Time, property: Property, known: Zones) -> Time {
  if written.basis is :floating and property.parameter("TZID") is some(name) {
    if known.has(name) { return Time { ..written, basis: :zone(name) } }
    if name == "UTC" or name == "Etc/UTC" { return Time { ..written, basis: :utc } }
  }

  written
}

fn in_its_zone(time: Time, property: Property, known: Zones, edit warnings: Warnings) -> Time {
  claim result == placed(time, property, known)

  (:floating, some(name)) = (time.basis, property.parameter("TZID")) else return time
  if known.has(name) { return Time { ..time, basis: :zone(name) } }
  if not is_undefined(name, known) { return Time { ..time, basis: :utc } }
  warnings.add(
    property.line,
    "the zone `{name}` isn't defined in this file, so its times are read as floating",
  )
  time
}

pub fn is_undefined(zone: Str, known: Zones) -> Bool { not known.has(zone) and not is_utc(zone) }

// These names need no definition.
pub fn is_utc(zone: Str) -> Bool { zone is "UTC" | "Etc/UTC" }

// `series_status` is that of the session, if the event is a change to one.
pub fn read_details(
  event: Component,
  start: Time,
  series_status: Status?,
  known: Zones,
  edit warnings: Warnings,
) -> Details {
  claim if succeeds { result.start == start }

  names = read_speakers(event, edit warnings)
  var details = Details {
    start,
    length: read_length(event, start, known, edit warnings) else start.basis.default_length(),
    title: event.text("SUMMARY"),
    room: event.text("LOCATION"),
    speakers: names,
    description: speakers.without_heading(event.text("DESCRIPTION"), names),
    url: event.get("URL")?.value else "",
    tags: event.all("CATEGORIES")
      .flat_map(each => escaping.unescape_list(each.value))
      .filter(tag => not tag.is_empty()),
    status: read_status(event, "STATUS", edit warnings) else :confirmed,
    revision: read_revision(event),
  }

  var once =
    "UID DTSTART DTEND DURATION SUMMARY LOCATION DESCRIPTION URL STATUS SEQUENCE RECURRENCE-ID"

  // If the series isn't cancelled, a change's own status would bring back one that STATUS cancels.
  if series_status == :cancelled and details.status is :cancelled {
    details.status = read_status(event, properties.own_status, edit warnings) else :cancelled
    once.add(" {properties.own_status}")
  }

  lists = "CONTACT ATTENDEE CATEGORIES"
  repeatable = if is_change(event) { lists } else { "{lists} RRULE RDATE EXDATE" }
  omissions.warn_about_rest(event, Understood { once, repeatable }, edit warnings)
  details
}

// Returns none if the event doesn't say.
fn read_length(event: Component, start: Time, known: Zones, edit warnings: Warnings) -> Length? {
  property = event.get("DTEND") else return read_duration(try event.get("DURATION"), start)
  if event.get("DURATION") is some(duration) {
    warnings.add(duration.line, "a DURATION beside a DTEND is left out")
  }

  written = read_time(property, known, edit warnings)
  can_end = written.basis.agrees_on_all_day(start.basis)
  (true, some(end)) = (can_end, matching.align(written, start)) else {
    warnings.add(
      property.line,
      "a DTEND that isn't the same kind of time as its DTSTART is left out",
    )
    return none
  }

  Length.between(start, end, known)
    else fail property.problem("DTEND is before DTSTART, or too long after it")
}

fn read_duration(property: Property, start: Time) -> Length {
  length = values.parse_duration(property.keyword())
    else fail property.problem("DURATION needs a length like PT45M")
  length.fitted_to(start.basis) else fail property.problem("an all-day event lasts whole days")
}

fn read_speakers(event: Component, edit warnings: Warnings) -> List<Text> {
  var names = event.all("CONTACT").map(contact => contact.text())
  var contacts = copy names, addressed = Set<(Text, Text)>()
  for attendee in event.all("ATTENDEE") {
    // Conference tools write a speaker as an attendee with this address. Other attendees are the
    // audience, whose names don't belong in a timetable.
    has_address = attendee.keyword() != "INVALID:NOMAIL"
    is_speaker = not has_address or attendee.parameter("ROLE")?.upper_ascii() == "CHAIR"
    if is_speaker and attendee.parameter("CN") is some(name) {
      if has_address {
        warnings.add(attendee.line, "a speaker's address is left out")
        if not addressed.add((copy name, attendee.keyword())) { continue }
      }

      // A speaker may be a CONTACT too, but two speakers can also have the same name.
      if contacts.find(name) is some(at) { _ = contacts.remove(at) } else { names.push(name) }
    } else {
      warnings.add(attendee.line, "an ATTENDEE who isn't a speaker is left out")
    }
  }

  names.filter(name => not name.is_empty())
}

fn read_status(event: Component, name: Str, edit warnings: Warnings) -> Status? {
  property = try event.get(name)
  Status.from_name(property.keyword().lower_ascii()) else {
    warnings.add(property.line, "{name}:{property.keyword()} is left out")
    return none
  }
}

pub fn read_revision(event: Component) -> Revision {
  property = event.get("SEQUENCE") else return 0
  property.keyword().parse_digits(10) else fail property.problem("SEQUENCE needs a whole number")
}
