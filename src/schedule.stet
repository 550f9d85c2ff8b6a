// A conference's schedule, which both formats are read into and written from.
import ./dates { Day, Instant }
import ./recurrence { Rule }
import ./specs/clocks
import ./specs/occurrences { Plan }
import ./times { Length, Time }
import ./zones { Zones }

pub type Status = confirmed | tentative | cancelled
pub type Revision = Int where it >= 0

// All that a change to one occurrence can replace. An empty text means that there's none.
pub data Details {
  start: Time,
  length: Length,
  title: Text = "",
  room: Text = "",
  speakers: List<Text> = [],
  description: Text = "",
  url: Text = "",
  tags: List<Text> = [],
  status: Status = :confirmed,
  revision: Revision = 0,
}

pub type Effect = skip | change(Details)
pub data Exception { original: Time, effect: Effect }

pub data Session {
  id: Text,
  details: Details,
  rule: Rule? = none,
  extra: List<Time> = [],  // Starts besides the first and the rule's.

  // The key is when the occurrence would have started, so none can have two exceptions.
  exceptions: Map<Instant, Exception> = Map(),

  // Whether the calendar that it's read from or written to has an event for the series. If not, it
  // has only the changes, and `details` and `extra` are a stand-in for it (see stand_ins.stet).
  has_series_event: Bool = true,
}

pub data Schedule { name: Text = "", zones: Zones = Map(), sessions: List<Session> = [] }

// The length is kept, unless the move is between a whole day and a time of day.
pub fn Details.moved_to(self, start: Time) -> Details {
  keeps_length = start.basis.agrees_on_all_day(@start.basis)
  Details {
    ..self,
    start,
    length: if keeps_length { @length } else { start.basis.default_length() },
  }
}

pub spec fn Session.plan(self) -> Plan {
  Plan { start: @details.start, rule: @rule, extra: @extra }
}

pub fn Session.rule_days(self, from: Day, to: Day) -> List<Day> {
  claim every day in result { @plan().has_rule_day(day) }
  claim every day in from..to + 1 {
    if @plan().has_rule_day(day) { result.has(day) }
  }

  if @rule is some(rule) { rule.days(@details.start.day(), from, to) } else { [] }
}

// Lists the first start, those on these days and the extra ones, before any exception is applied.
pub fn Session.planned_times(self, rule_days: [Day]) -> List<Time> {
  proved require every day in rule_days { @plan().has_rule_day(day) }
  claim every time in result { @is_planned_on(rule_days, time) }
  claim every time: Time {
    if @is_planned_on(rule_days, time) { result.has(time) }
  }

  [@details.start] + rule_days.map(day => @details.start.on_day(day)) + @extra
}

pub spec fn Session.is_planned_on(self, rule_days: [Day], time: Time) -> Bool {
  day = time.wall.floor_div(dates.day_seconds)
  @plan().has_time(time) and (rule_days.has(day) or time == @details.start or @extra.has(time))
}

// Returns the same by their instants. An instant that's given twice is one occurrence.
pub fn Session.starts(self, rule_days: [Day], zones: Zones) -> Map<Instant, Time> {
  proved require every day in rule_days { @plan().has_rule_day(day) }
  claim every instant, time in result {
    @plan().has_time(time) and instant == clocks.instant(time, zones)
  }

  claim every time: Time {
    if @is_planned_on(rule_days, time) { result.has(clocks.instant(time, zones)) }
  }

  var starts = Map<Instant, Time>()
  for start in @planned_times(rule_days) { _ = starts.get_or_insert(start.instant(zones), start) }

  starts
}

// Returns the start of a change that doesn't give one. An extra start may be written on another
// clock, but it's listed on the session's, and a change of room mustn't take it to another day.
pub fn Session.unmoved_start(self, original: Time, zones: Zones) -> Time {
  claim @plan().leaves_in_place(result, clocks.instant(original, zones), zones)

  own = @details.start.basis
  if original.basis == own { return original }
  own.time_at(original.instant(zones), zones) else original
}

// A skip replaces any change to the same occurrence.
pub fn Session.skip(edit self, originals: [Time], zones: Zones) {
  claim @plan() == (old self).plan()
  claim every original in originals { @is_skipped(clocks.instant(original, zones)) }
  claim every key: Instant {
    (any original in originals { clocks.instant(original, zones) == key })
      or @exceptions.get(key) == (old @exceptions).get(key)
  }

  for original in originals {
    @exceptions[original.instant(zones)] = Exception { original, effect: :skip }
  }
}

pub type Changed = changed | was_skipped | was_changed

// This does nothing to an occurrence that already has an exception, so it can't undo a skip.
pub fn Session.change(edit self, original: Time, details: Details, zones: Zones) -> Changed {
  instant = original.instant(zones)
  if @exceptions.get(instant) is some(earlier) {
    return if earlier.effect is :skip { :was_skipped } else { :was_changed }
  }

  @exceptions[instant] = Exception { original, effect: :change(details) }
  :changed
}

pub spec fn Session.is_skipped(self, original: Int) -> Bool {
  @exceptions.get(original) is some(exception) and exception.effect is :skip
}

// Lists them by their original starts, so that what's written doesn't depend on how they were read.
pub fn Session.sorted_exceptions(self) -> List<Exception> {
  @exceptions.keys().sorted().map(original => @exceptions[original])
}

// Returns the details of the occurrence that was first planned for `original`.
pub fn Session.details_of(self, original: Instant) -> read Details {
  if @exceptions.get(original) is some(exception) and exception.effect is :change(details) {
    return details
  }

  @details
}

// Lists the zones that any of its times are in.
pub fn Session.zone_names(self) -> Set<Text> {
  claim every name: Text { result.has(name) == @uses_zone(name) }

  var names = Set<Text>()
  add_zone_name(edit names, @details.start)
  for start in @extra { add_zone_name(edit names, start) }
  for _, exception in @exceptions {
    add_zone_name(edit names, exception.original)
    if exception.effect is :change(details) { add_zone_name(edit names, details.start) }
  }

  names
}

fn add_zone_name(edit names: Set<Text>, time: Time) {
  if time.basis is :zone(name) { names.add(name) }
}

pub spec fn Session.uses_zone(self, name: Text) -> Bool {
  @details.start.basis == :zone(name)
    or (any start in @extra { start.basis == :zone(name) })
    or any _, exception in @exceptions {
      exception.original.basis == :zone(name)
        or (exception.effect is :change(details) and details.start.basis == :zone(name))
    }
}
