// Puts the events that share a UID together as one session.
part specs/exceptions

import /src/dates { Instant }
import /src/matching
import /src/problems { Warnings }
import /src/recurrence { Rule }
import /src/schedule { Details, Effect, Session, Status }
import /src/specs/occurrences { Plan }
import /src/stand_ins
import /src/times { Time }
import /src/zones { Zones }
import ./content { Component, Property }
import ./events
import ./omissions { LeftOut }
import ./properties
import ./rules
import ./event_versions

// An EXDATE, or the RECURRENCE-ID of the event in `change`.
data Reference { line: Int, time: Time, change: Component? }

// The events come newest first, since two RECURRENCE-IDs that are written differently can still be
// versions of one change.
pub fn read_session(id: Str, group: [Component], known: Zones, edit warnings: Warnings) -> Session {
  // Every occurrence that one of the series' EXDATEs names is skipped.
  claim if succeeds and any event in group { is_series(event) } {
    any series in group { is_series(series) and keeps_exdates(result, series, known) }
  }

  // Every occurrence that a RECURRENCE-ID names is changed, or else skipped.
  claim if succeeds {
    every event in group { keeps_change(result, event, known) }
  }

  // Nothing else is skipped or changed, and a change starts when its event says.
  claim if succeeds {
    every original, exception in result.exceptions {
      any event in group {
        asks_for(event, result.plan(), original, exception.effect, known)
      }
    }
  }

  check_zones(group, known)
  changes = read_changes(group, known, edit warnings)
  series = group.first_where(event => not events.is_change(event)) else {
    var session = read_stand_in(id, changes, known)
    add_exceptions(edit session, changes, known, edit warnings)
    proof changes_are_kept(session, changes, group, known)
    return session
  }

  references = read_skips(series, known, edit warnings) + changes
  var session = read_series(id, series, known, edit warnings)
  add_exceptions(edit session, references, known, edit warnings)

  // The references are the group's changes and the series' EXDATEs, so both are kept.
  proof changes_are_kept(session, references, group, known)
  proof exdates_are_kept(session, references, series, known)
  session
}

fn read_skips(event: Component, known: Zones, edit warnings: Warnings) -> List<Reference> {
  claim if succeeds {
    every skip in result {
      skip.change is none and is_exdate_of(event, skip.time, known)
    }
  }

  claim if succeeds {
    every time: Time {
      if is_exdate_of(event, time, known) {
        any skip in result { skip.time == time }
      }
    }
  }

  var skips = List<Reference>()
  for property in event.properties {
    if property.name != "EXDATE" { continue }
    times = events.read_times(property, known, edit warnings)
    skips.append(times.map(time => Reference { line: property.line, time, change: none }))
  }

  skips
}

fn read_changes(group: [Component], known: Zones, edit warnings: Warnings) -> List<Reference> {
  claim if succeeds {
    every change in result {
      any event in group { is_change_of(event, change, known) }
    }
  }

  claim if succeeds {
    every event in group {
      is_series(event) or any change in result { is_change_of(event, change, known) }
    }
  }

  var changes = List<Reference>()
  for event in group {
    if read_change(event, known, edit warnings) is some(change) { changes.push(change) }
  }

  changes
}

// Times in an undefined zone are read as floating, which is only sound if they're all in that one.
fn check_zones(group: [Component], known: Zones) {
  var names = Set<Text>()
  for event in group {
    names.extend(zones_named(event))
    if event.get("DTSTART") is some(start) and start.keyword().ends_with("Z") { names.add("UTC") }
  }

  if names.size > 1
      and names.keys().first_where(name => events.is_undefined(name, known)) is some(name) {
    fail LeftOut {
      line: group[0].line,
      reason: "it mixes zones, and `{name}` isn't defined in this file",
    }
  }
}

// Lists the TZIDs on which an event's times depend.
fn zones_named(event: Component) -> List<Text> {
  is_change = events.is_change(event)
  var names = List<Text>(), seen = Set<Text>()
  for property in event.properties {
    is_read = match property.name {
      "DTSTART" | "DTEND" | "RECURRENCE-ID" => seen.add(property.name)
      "RDATE" | "EXDATE" => not is_change
      else => false
    }

    if not is_read { continue }
    name = properties.zone_of(property) else continue

    // Beside a start in an undefined zone, a DTEND in UTC is left out by itself.
    if property.name != "DTEND" or not events.is_utc(name) { names.push(name) }
  }

  names
}

fn read_series(id: Str, event: Component, known: Zones, edit warnings: Warnings) -> Session {
  claim if succeeds { result.exceptions.is_empty() }

  first = event.get("DTSTART") else fail LeftOut { line: event.line, reason: "it has no DTSTART" }
  start = events.read_time(first, known, edit warnings)
  rule = read_rule(event, start, known, edit warnings)
  extra = event.all("RDATE").flat_map(property => {
    times = events.read_times(property, known, edit warnings)
    if start.basis is :all_day and times.any(time => dates.time_of_day(time.wall) != 0) {
      warnings.add(property.line, "the time of day in an all-day event's RDATE is left out")
    }

    times.map(time => aligned(time, start, property.line))
  })

  Session {
    id,
    details: events.read_details(event, start, none, known, edit warnings),
    rule,
    extra,
  }
}

fn read_rule(event: Component, start: Time, known: Zones, edit warnings: Warnings) -> Rule? {
  parsed = try properties.read_rule(event, start.wall)
  line = properties.required(event, "RRULE").line
  if not parsed.rule.picks_start(start.day()) { warnings.add(line, problems.start_not_in_rule) }
  until = parsed.until else return parsed.rule
  if until.basis is :utc and not start.basis.is_fixed() {
    warnings.add(line, "UNTIL is in UTC and the start has no zone, so UNTIL is read as local time")
  }

  last = rules.last_day_of_session(until, start, known)
  if last < start.day() {
    warnings.add(line, "UNTIL is before the start, which still counts as an occurrence")
  }

  Rule { ..parsed.rule, limit: recurrence.until(max(last, start.day())) }
}

// Returns none if the event isn't a change to one occurrence.
fn read_change(event: Component, known: Zones, edit warnings: Warnings) -> Reference? {
  claim if succeeds {
    if result is some(change) { is_change_of(event, change, known) } else { is_series(event) }
  }

  property = try event.get("RECURRENCE-ID")
  if property.parameter("RANGE") is some(range) {
    fail LeftOut { line: property.line, reason: "RANGE={range} isn't supported" }
  }

  Reference {
    line: property.line,
    time: events.read_time(property, known, edit warnings),
    change: event,
  }
}

// Reads the details of a changed occurrence, which starts at `unmoved` if it has no DTSTART.
fn read_new_details(
  event: Component,
  unmoved: Time,
  series_status: Status?,
  known: Zones,
  edit warnings: Warnings,
) -> Details {
  claim if succeeds {
    match event.get("DTSTART") {
      some(property) => events.gives_time(property, result.start, known)
      none => result.start == unmoved
    }
  }

  start =
    event.get("DTSTART").map(moved => events.read_time(moved, known, edit warnings)) else unmoved
  events.read_details(event, start, series_status, known, edit warnings)
}

// Returns a series for changes that have none in the file. They come newest first.
fn read_stand_in(id: Str, changes: [Reference], known: Zones) -> Session {
  newest = changes[0]
  event = newest.change else panic("these are all changes")
  var repeated = Warnings()  // The same warnings are given when the change itself is added.
  change = read_new_details(event, newest.time, none, known, edit repeated)
  others = changes[1..].map(other => aligned(other.time, newest.time, other.line))
  stand_ins.as_read(id, newest.time, change, others)
}

// Where two references name one occurrence, the first of them wins.
fn add_exceptions(
  edit session: Session,
  references: [Reference],
  known: Zones,
  edit warnings: Warnings,
) {
  proved require session.exceptions.is_empty()
  claim session.plan() == (old session).plan()
  claim if succeeds { applies(session, references, known) }

  found = matching.find_all(session, references.map(reference => reference.time), known)
  for at, reference in references {
    invariant session.plan() == (old session).plan()
    invariant applies(session, references[..at], known)

    line = reference.line
    originals = found[at] else fail incomparable(line)
    event = reference.change else {
      if originals.is_empty() {
        warnings.add(line, "an EXDATE that names no occurrence is left out")
      }

      session.skip(originals, known)
      continue
    }

    // It's read even if it names nothing, so that any damage in it is noticed.
    unmoved = session.unmoved_start(originals.first() else reference.time, known)
    change = read_new_details(event, unmoved, session.details.status, known, edit warnings)
    if originals.is_empty() {
      warnings.add(line, "an event whose RECURRENCE-ID names no occurrence is left out")
      continue
    }

    [original] = originals
      else fail LeftOut { line, reason: "this RECURRENCE-ID names several occurrences" }
    match session.change(original, change, known) {
      :changed => {}
      :was_skipped => warnings.add(line, problems.skipped_and_changed)
      :was_changed => warnings.add(line, event_versions.replaced_change)
    }
  }
}

fn aligned(time: Time, start: Time, line: Int) -> Time {
  matching.align(time, start) else fail incomparable(line)
}

fn incomparable(line: Int) -> LeftOut {
  LeftOut { line, reason: "this time can't be compared with a start that has no zone" }
}
