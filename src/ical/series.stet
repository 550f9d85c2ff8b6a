// Puts the events that share a UID together as one session.
import /src/matching
import /src/problems { Warnings }
import /src/recurrence { Rule }
import /src/schedule { Details, Session }
import /src/times { Time }
import /src/zones { Zones }
import ./content { Component }
import ./events
import ./omissions { LeftOut }
import ./properties
import ./rules

// An EXDATE, or with details an event that has a RECURRENCE-ID.
data Reference { line: Int, time: Time, change: Details? }

pub fn read_session(id: Str, group: [Component], known: Zones, edit warnings: Warnings) -> Session {
  check_zones(group, known)

  // The highest SEQUENCE is the current version. Among equals it's the last in the file.
  newest_first = group.sorted_by(event => (-events.read_revision(event), -event.line))
  masters = newest_first.filter(event => event.get("RECURRENCE-ID") is none)
  changes = newest_first.filter_map(event => read_change(event, known, edit warnings))
  master = masters.first() else {
    var session = stand_in(id, changes)
    add_exceptions(edit session, changes, known, edit warnings)
    return session
  }

  for older in masters[1..] {
    warnings.add(older.line, "another event with this UID replaces this one")
  }

  skips = master.all("EXDATE").flat_map(property => {
    events.read_times(property, known, edit warnings)
      .map(time => Reference { line: property.line, time, change: none })
  })

  var session = read_master(id, master, known, edit warnings)
  add_exceptions(edit session, skips + changes, known, edit warnings)
  session
}

// Times in an undefined zone are read as floating, which is only sound if they're all in that one.
fn check_zones(group: [Component], known: Zones) {
  var names = Set<Text>()
  for event in group {
    names.extend(event.properties.filter_map(property => property.parameter("TZID")))
    if event.get("DTSTART") is some(start) and start.keyword().ends_with("Z") { names.add("UTC") }
  }

  if names.size > 1
      and names.keys().first_where(name => events.is_undefined(name, known)) is some(name) {
    fail LeftOut {
      line: group[0].line,
      reason: "it mixes zones, and `{name}` isn't defined in this file",
    }
  }
}

fn read_master(id: Str, event: Component, known: Zones, edit warnings: Warnings) -> Session {
  first = event.get("DTSTART") else fail LeftOut { line: event.line, reason: "it has no DTSTART" }
  start = events.read_time(first, known, edit warnings)
  rule = read_rule(event, start, known, edit warnings)
  extra = event.all("RDATE").flat_map(property => {
    events.read_times(property, known, edit warnings)
      .map(time => aligned(time, start, property.line))
  })

  Session { id, details: events.read_details(event, start, known, edit warnings), rule, extra }
}

fn read_rule(event: Component, start: Time, known: Zones, edit warnings: Warnings) -> Rule? {
  parsed = try properties.read_rule(event, start.wall)
  line = properties.required(event, "RRULE").line
  if not parsed.rule.picks_start(start.day()) { warnings.add(line, problems.start_not_in_rule) }
  until = parsed.until else return parsed.rule
  if until.basis is :utc and not start.basis.is_fixed() {
    warnings.add(line, "UNTIL is in UTC and the start has no zone, so UNTIL is read as local time")
  }

  last = rules.last_day(until, start.wall, day => start.on_day(day).instant(known))
  if last < start.day() {
    warnings.add(line, "UNTIL is before the start, which still counts as an occurrence")
  }

  Rule { ..parsed.rule, limit: recurrence.until(max(last, start.day())) }
}

// Returns none if the event isn't a change to one occurrence.
fn read_change(event: Component, known: Zones, edit warnings: Warnings) -> Reference? {
  property = try event.get("RECURRENCE-ID")
  if property.parameter("RANGE") is some(range) {
    fail LeftOut { line: property.line, reason: "RANGE={range} isn't supported" }
  }

  time = events.read_time(property, known, edit warnings)
  start = event.get("DTSTART").map(moved => events.read_time(moved, known, edit warnings)) else time
  Reference {
    line: property.line,
    time,
    change: events.read_details(event, start, known, edit warnings),
  }
}

// A file can hold changed occurrences without their series. They then make up a series of their
// own.
fn stand_in(id: Str, changes: [Reference]) -> Session {
  first = changes[0]
  change = first.change else panic("these are all changes")
  Session {
    id,
    details: Details { ..change.moved_to(first.time), status: :confirmed },
    extra: changes[1..].map(other => aligned(other.time, first.time, other.line)),
  }
}

// Where two references name one occurrence, the first of them wins.
fn add_exceptions(
  edit session: Session,
  references: [Reference],
  known: Zones,
  edit warnings: Warnings,
) {
  found = matching.find_all(session, references.map(reference => reference.time), known)
  for at, reference in references {
    line = reference.line
    originals = found[at] else fail incomparable(line)
    if originals.is_empty() {
      what = if reference.change is none {
        "an EXDATE that"
      } else {
        "an event whose RECURRENCE-ID"
      }

      warnings.add(line, "{what} names no occurrence is left out")
      continue
    }

    change = reference.change else {
      for original in originals { session.skip(original, known) }
      continue
    }

    [original] = originals
      else fail LeftOut { line, reason: "this RECURRENCE-ID names several occurrences" }
    match session.change(original, change, known) {
      :changed => {}
      :was_skipped => warnings.add(line, problems.skipped_and_changed)
      :was_changed => warnings.add(line, "another event with this RECURRENCE-ID replaces this one")
    }
  }
}

fn aligned(time: Time, start: Time, line: Int) -> Time {
  matching.align(time, start) else fail incomparable(line)
}

fn incomparable(line: Int) -> LeftOut {
  LeftOut { line, reason: "this time can't be compared with a start that has no zone" }
}
