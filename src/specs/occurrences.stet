// When a session is planned to start, before anything is skipped or moved.
import /src/dates { day_seconds, first_day, last_day }
import /src/recurrence { Rule }
import /src/times { Time }
import /src/zones { Zones }
import ./clocks
import ./series

// All that decides when a session's occurrences are planned.
pub spec data Plan { start: Time, rule: Rule?, extra: List<Time> }

// The start, an extra start, or the start's local time on a day of the rule.
pub spec fn Plan.has_time(self, time: Time) -> Bool {
  is_by_rule = time.basis == @start.basis
    and (time.wall - @start.wall).floor_mod(day_seconds) == 0
    and @has_rule_day(time.wall.floor_div(day_seconds))
  time == @start or @extra.has(time) or is_by_rule
}

pub spec fn Plan.has_rule_day(self, day: Int) -> Bool {
  @rule is some(rule) and series.has_day(rule, @start.wall.floor_div(day_seconds), day)
}

pub spec fn Plan.has(self, instant: Int, zones: Zones) -> Bool {
  opaque

  any time: Time { @has_time(time) and clocks.instant(time, zones) == instant }
}

// The day for which a time is planned, on the session's own clock.
pub spec fn Plan.day_of(self, time: Time, zones: Zones) -> Int { planned_day(time, @start, zones) }

pub spec fn planned_day(time: Time, start: Time, zones: Zones) -> Int {
  planned_wall(time, start, zones).floor_div(day_seconds)
}

pub spec fn planned_wall(time: Time, start: Time, zones: Zones) -> Int {
  if time.basis == start.basis { return time.wall }
  clocks.shown_on(start.basis, clocks.instant(time, zones), zones)
}

// True if this start leaves the occurrence that's planned for `original` where it was: at the same
// instant, and on the session's clock unless no time on that clock means that instant.
pub spec fn Plan.leaves_in_place(self, start: Time, original: Int, zones: Zones) -> Bool {
  shown = clocks.shown_on(@start.basis, original, zones)
  can_be_written = first_day <= shown.floor_div(day_seconds) <= last_day
    and clocks.instant_on(@start.basis, shown, zones) == original
  clocks.instant(start, zones) == original and (start.basis == @start.basis or not can_be_written)
}

// True if this start is on the session's clock, at the time of day for which that clock had the
// occurrence planned, even if the clocks then put it off.
pub spec fn Plan.keeps_time_of_day(self, start: Time, planned: Time, zones: Zones) -> Bool {
  start.basis == @start.basis
    and (start.wall - planned_wall(planned, @start, zones)).floor_mod(day_seconds) == 0
}

// A floating session can't be placed against a real time, and an all-day one only knows UTC's
// midnight as a way to write a date.
pub spec fn Plan.can_place(self, reference: Time) -> Bool {
  match @start.basis {
    :floating => reference.basis is :floating | :all_day
    :all_day => reference.basis is not :utc or reference.wall.floor_mod(day_seconds) == 0
    :utc | :zone(_) => true
  }
}

// True if a skip or a change that's written with this time is about the occurrence that's planned
// for `original`. A date names every occurrence that's planned for that day.
pub spec fn Plan.names(self, reference: Time, original: Int, zones: Zones) -> Bool {
  opaque

  day = reference.wall.floor_div(day_seconds)
  if reference.basis is :all_day {
    return any time: Time {
      @has_time(time) and clocks.instant(time, zones) == original and @day_of(time, zones) == day
    }
  }

  @can_place(reference) and @has(original, zones) and original == @instant_named(reference, zones)
}

pub spec fn Plan.instant_named(self, reference: Time, zones: Zones) -> Int {
  if @start.basis is :all_day {
    return reference.wall.floor_div(day_seconds) * day_seconds + @start.wall.floor_mod(day_seconds)
  }

  clocks.instant_on(
    if reference.basis is :floating { @start.basis } else { reference.basis },
    reference.wall,
    zones,
  )
}
