// When a session is planned to start, before anything is skipped or moved.
import /src/dates { day_seconds }
import /src/recurrence { Rule }
import /src/times { Time }
import /src/zones { Zones }
import ./clocks
import ./series

// All that decides when a session's occurrences are planned.
pub spec data Plan { start: Time, rule: Rule?, extra: List<Time> }

// The start, an extra start, or the start's local time on a day of the rule.
pub spec fn Plan.has_time(self, time: Time) -> Bool {
  is_by_rule = time.basis == @start.basis
    and (time.wall - @start.wall).floor_mod(day_seconds) == 0
    and @has_rule_day(time.wall.floor_div(day_seconds))
  time == @start or @extra.has(time) or is_by_rule
}

pub spec fn Plan.has_rule_day(self, day: Int) -> Bool {
  @rule is some(rule) and series.has_day(rule, @start.wall.floor_div(day_seconds), day)
}

pub spec fn Plan.has(self, instant: Int, zones: Zones) -> Bool {
  opaque

  any time: Time { @has_time(time) and clocks.instant(time, zones) == instant }
}
