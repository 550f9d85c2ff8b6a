// Reads a timetable. Anything that it doesn't understand is a mistake, since a typo that was passed
// over could send people to the wrong room.
part specs/exceptions

import /src/dates { Day, Instant, Wall }
import /src/matching
import /src/problems { Warnings }
import /src/recurrence { Rule }
import /src/schedule { Details, Effect, Revision, Schedule, Session, Status }
import /src/specs/clocks
import /src/specs/occurrences { Plan }
import /src/times { Length, Time }
import /src/zones { Observance, Offset, Season, Zone, Zones }
import ./outline { Entry }
import ./repeats
import ./values { Defaults, read_time }

pub fn parse(input: [u8], edit warnings: Warnings) -> Schedule {
  top = outline.parse(input)
  var known = Map<Text, Zone>()
  for entry in top.all("zone") {
    name = entry.text()
    if name.is_empty() or name.has('\n') { fail entry.problem("a zone needs a name, on one line") }
    if known.has(name) { fail entry.problem("there's already a zone named `{name}`") }
    known[name] = read_zone(entry)
  }

  defaults = Defaults {
    basis: top.get("timezone").map(entry => values.read_basis(entry, entry.value(), known)),
  }

  var sessions = List<Session>(), ids = Set<Text>()
  for entry in top.all("session") {
    id = entry.text()
    if id.is_empty() {
      fail entry.problem("a session needs an id, such as keynote@example.org")
    }

    if ids.has(id) {
      fail entry.problem("there's already a session with the id `{id}`")
    }

    ids.add(id)
    sessions.push(read_session(entry, defaults, known, edit warnings))
  }

  Schedule { name: top.get("conference")?.text() else "", zones: known, sessions }
}

fn read_zone(entry: Entry) -> Zone {
  Zone.from_observances(entry.children.map(child => read_observance(child)))
    else fail entry.problem("a zone needs a `standard` or a `daylight` indented under it")
}

fn read_observance(entry: Entry) -> Observance {
  start = read_onset(entry.required("start"))
  var rule: Rule? = none
  if entry.get("repeat") is some(repeat) {
    rule = read_rule(repeat, dates.day_of(start))
    if rule?.frequency != :yearly { fail repeat.problem("a zone's rule has to be yearly") }
  }

  Observance {
    season: Season.from_name(entry.key) else panic("the outline allows nothing else in a zone"),
    name: entry.text(),
    from: read_offset(entry.required("from")),
    to: read_offset(entry.required("to")),
    start,
    rule,
    extra: entry.all("also").map(also => read_onset(also)),
  }
}

fn read_onset(entry: Entry) -> Wall {
  time = read_time(entry, Defaults { basis: :floating }, Map())
  if time.basis is not :floating {
    fail entry.problem("expected a local time like `2027-03-28 02:00`")
  }

  time.wall
}

fn read_offset(entry: Entry) -> Offset {
  zones.parse_offset(entry.value()) else fail entry.problem("expected an offset like +01:00")
}

fn read_rule(entry: Entry, start: Day) -> Rule {
  text = entry.value()
  rule = repeats.parse(text) catch e { fail entry.problem(e.message) }
  if rule.limit is :until(last) and last < start {
    fail entry.problem("this rule ends before it starts")
  }

  rule
}

fn read_session(
  entry: Entry,
  file_defaults: Defaults,
  known: Zones,
  edit warnings: Warnings,
) -> Session {
  // Every occurrence that a `skip` names is skipped, and every one that a `change` names is changed
  // or else skipped. Nothing else is, and a change starts when it says.
  claim if succeeds {
    applies(result, entry.children, file_defaults.inside(result.plan().start), known)
  }

  start = read_time(entry.required("start"), file_defaults, known)
  defaults = file_defaults.inside(start)
  details =
    read_details(entry, Details { start, length: start.basis.default_length() }, defaults, known)
  var session = Session { id: entry.text(), details }
  if entry.get("repeat") is some(repeat) {
    rule = read_rule(repeat, start.day())
    if not rule.picks_start(start.day()) { warnings.add(repeat.line, problems.start_not_in_rule) }
    session.rule = rule
  }

  for also in entry.all("also") {
    time = read_time(also, defaults, known)
    if start.basis is :all_day and time.basis is not :all_day { fail mismatch(also) }
    session.extra.push(matching.align(time, start) else fail mismatch(also))
  }

  add_exceptions(edit session, entry, defaults, known, edit warnings)
  session
}

fn mismatch(entry: Entry) -> problems.Problem {
  entry.problem(
    "`{entry.key}` has to be the same kind as the start: a date, a floating time or a time in a zone"
  )
}

fn add_exceptions(
  edit session: Session,
  entry: Entry,
  defaults: Defaults,
  known: Zones,
  edit warnings: Warnings,
) {
  proved require session.exceptions.is_empty()
  claim session.plan() == (old session).plan()
  claim if succeeds { applies(session, entry.children, defaults, known) }

  // Skips go first, so that a change to one is warned of.
  exceptions = entry.all("skip") + entry.all("change")
  references = exceptions.map(each => read_time(each, defaults, known))
  found = matching.find_all(session, references, known)
  for at, each in exceptions {
    invariant session.plan() == (old session).plan()
    invariant applies(session, exceptions[..at], defaults, known)

    prove gives_time(each, references[at], defaults, known)
    prove every original: Instant {
      names(each, session.plan(), original, defaults, known)
        == session.plan().names(references[at], original, known)
    }

    prove each.key == "skip" or each.key == "change"
    originals = found[at] else fail mismatch(each)
    if originals.is_empty() {
      fail each.problem("this session has no occurrence at {each.value()}")
    }

    if each.key == "skip" {
      session.skip(originals, known)
      continue
    }

    [original] =
      originals else fail each.problem("that day has several occurrences, so give the time too")
    start = read_new_start(each, session, original, defaults, known)
    change = read_details(each, session.details.moved_to(start), defaults, known)
    match session.change(original, change, known) {
      :changed => {}
      :was_skipped => warnings.add(each.line, problems.skipped_and_changed)
      :was_changed => fail each.problem("this occurrence already has a change")
    }
  }
}

fn read_new_start(
  change: Entry,
  session: Session,
  original: Time,
  defaults: Defaults,
  known: Zones,
) -> Time {
  proved require session.plan().has_time(original)
  claim if succeeds {
    is_new_start(change, session.plan(), clocks.instant(original, known), result, defaults, known)
  }

  moved = change.get("start") else return session.unmoved_start(original, known)
  if values.parse_all_day(moved.value()) is some(date) { return date }
  planned = matching.planned_time(original, session.details.start, known)
  written = read_time(moved, Defaults { ..defaults, day: planned.day() }, known)
  if written.basis is :all_day { planned.on_day(written.day()) } else { written }
}

// Replaces those details that the entry gives, apart from the start.
fn read_details(entry: Entry, take details: Details, defaults: Defaults, known: Zones) -> Details {
  claim if succeeds { result.start == old details.start }

  if entry.get("end") is some(end) {
    if entry.get("duration") is not none {
      fail end.problem("give an `end` or a `duration`, but not both")
    }

    details.length = read_end(end, details.start, defaults, known)
  }

  if entry.get("duration") is some(duration) {
    length = values.parse_length(duration.value())
      else fail duration.problem("expected a duration like 45m, 1h30m or 2d")
    details.length = length.fitted_to(details.start.basis)
      else fail duration.problem("an all-day session lasts whole days")
  }

  if entry.get("title") is some(title) { details.title = title.text() }
  if entry.get("room") is some(room) { details.room = room.text() }
  if entry.get("description") is some(description) { details.description = description.text() }
  if entry.get("url") is some(url) { details.url = outline.unquote(url.value()) }
  if entry.get("speaker") is not none { details.speakers = read_list(entry, "speaker") }
  if entry.get("tag") is not none { details.tags = read_list(entry, "tag") }
  if entry.get("status") is some(status) {
    details.status = Status.from_name(status.value())
      else fail status.problem("expected confirmed, tentative or cancelled")
  }

  if entry.get("revision") is some(revision) {
    details.revision =
      revision.value().parse_digits(10) else fail revision.problem("expected a whole number")
  }

  details
}

// Empty items are dropped, so that a change can clear a list with a bare `speaker:`.
fn read_list(entry: Entry, key: Str) -> List<Text> {
  entry.all(key).map(item => item.text()).filter(text => not text.is_empty())
}

fn read_end(entry: Entry, start: Time, defaults: Defaults, known: Zones) -> Length {
  written = read_time(entry, Defaults { ..defaults.inside(start), day: start.day() }, known)
  if not written.basis.agrees_on_all_day(start.basis) { fail mismatch(entry) }
  end = matching.align(written, start) else fail mismatch(entry)
  if end.instant(known) < start.instant(known) { fail entry.problem("this is before the start") }

  // People give the last day of an all-day session, and not the one after it.
  free = if end.basis is :all_day { end.on_day(end.day() + 1) } else { end }
  Length.between(start, free, known) else fail entry.problem("this is too long after the start")
}
