// Why an index of the days near each reference finds all that the reference names.
part of matching

spec fn is_near(day: Int, time: Time) -> Bool {
  (day - time.wall.floor_div(dates.day_seconds)).abs() <= 2
}

spec fn lists_days_near(days: [Day], plan: Plan, references: [Time]) -> Bool {
  (every day in days { plan.has_rule_day(day) }) and every time in references {
    every day: Day {
      if is_near(day, time) and plan.has_rule_day(day) { days.has(day) }
    }
  }
}

spec fn is_under(by_day: Map<Day, Set<Instant>>, day: Int, instant: Int) -> Bool {
  Int.min_value() <= min(day, instant)
    and max(day, instant) <= Int.max_value()
    and by_day.get(day) is some(instants)
    and instants.has(instant)
}

spec fn is_grouping(
  by_day: Map<Day, Set<Instant>>,
  times: [Time],
  first: Time,
  zones: Zones,
) -> Bool {
  (every time in times {
    is_under(by_day, occurrences.planned_day(time, first, zones), clocks.instant(time, zones))
  })
    and every day: Day, instant: Instant {
      if is_under(by_day, day, instant) {
        any time in times {
          clocks.instant(time, zones) == instant
            and occurrences.planned_day(time, first, zones) == day
        }
      }
    }
}

// All that's in the index is planned.
spec fn Index.is_sound(self, plan: Plan, zones: Zones) -> Bool {
  @first == plan.start
    and (every instant, time in @by_instant {
      plan.has_time(time) and instant == clocks.instant(time, zones)
    })
    and every day: Day, instant: Instant {
      if is_under(@by_day, day, instant) {
        @by_instant.has(instant) and any time: Time {
          plan.has_time(time)
            and clocks.instant(time, zones) == instant
            and plan.day_of(time, zones) == day
        }
      }
    }
}

// All that's planned near this time is in the index.
spec fn Index.covers(self, plan: Plan, reference: Time, zones: Zones) -> Bool {
  every time: Time {
    if plan.has_time(time)
        and (is_near(time.wall.floor_div(dates.day_seconds), reference) or plan.extra.has(time)) {
      @by_instant.has(clocks.instant(time, zones))
        and is_under(@by_day, plan.day_of(time, zones), clocks.instant(time, zones))
    }
  }
}
