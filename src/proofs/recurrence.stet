// Why going through a rule's periods gives the days that specs/series.stet defines.
part of recurrence

// `full` is `rule` with what it takes from its start spelled out.
spec fn is_completion(full: Rule, rule: Rule, start: Int) -> Bool {
  full.frequency == rule.frequency
    and full.week_start == rule.week_start
    and full.positions == rule.positions
    and if series.names_days(rule) or rule.frequency is :daily {
      full.months == rule.months
        and full.month_days == rule.month_days
        and full.weekdays == rule.weekdays
    } else if rule.frequency is :weekly {
      full.months == rule.months
        and full.month_days.size == 0
        and full.weekdays.size == 1
        and full.weekdays[0].nth is none
        and Int(full.weekdays[0].weekday) == (start - 4).floor_mod(7)
    } else {
      full.weekdays.size == 0
        and full.month_days.size == 1
        and full.month_days[0] == series.day_in_month(start)
        and if rule.frequency is :yearly and rule.months.size == 0 {
          full.months.size == 1 and full.months[0] == series.month_in_year(start)
        } else {
          full.months == rule.months
        }
    }
}

proof fn completion_fits(rule: Rule, start: Int, full: Rule, day: Int) {
  require is_completion(full, rule, start)
  claim series.is_allowed(full, day) == series.fits(rule, start, day)
}

spec fn allowed_days(rule: Rule, from: Int, to: Int) -> [Int] {
  decreases to - from
  claim is_rising_within(result, from, to - 1)

  if to <= from { return [] }
  allowed_days(rule, from, to - 1) + if series.is_allowed(rule, to - 1) { [to - 1] } else { [] }
}

proof fn allowed_days_join(rule: Rule, from: Int, middle: Int, to: Int) {
  require from <= middle <= to
  claim allowed_days(rule, from, to)
    == allowed_days(rule, from, middle) + allowed_days(rule, middle, to)
}

proof fn allowed_are_counted(rule: Rule, start: Int, full: Rule, from: Int, to: Int) {
  require is_completion(full, rule, start)
  decreases to - from
  claim allowed_days(full, from, to).size == series.count_fitting(rule, start, from, to)
  claim every day in allowed_days(full, from, to) { series.fits(rule, start, day) }

  if from < to {
    completion_fits(rule, start, full, to - 1)
    allowed_are_counted(rule, start, full, from, to - 1)
  }
}

// A day that fits has as many days before it in the list as fit before it.
proof fn place_of(rule: Rule, start: Int, full: Rule, from: Int, to: Int, day: Int) {
  require is_completion(full, rule, start), from <= day < to, series.fits(rule, start, day)

  spec days = allowed_days(full, from, to)
  spec at = series.count_fitting(rule, start, from, day + 1) - 1
  claim 0 <= at < days.size and days[at] == day
  claim series.count_fitting(rule, start, day, to) == days.size - at

  completion_fits(rule, start, full, day)
  allowed_are_counted(rule, start, full, from, day + 1)
}

spec fn is_at_position(positions: [Position], size: Int, at: Int) -> Bool {
  any each in positions { each == at + 1 or each == at - size }
}

spec fn kept_before(days: [Int], positions: [Position], end: Int) -> [Int] {
  decreases end

  if end <= 0 or end > days.size { return [] }
  kept_before(days, positions, end - 1)
    + if is_at_position(positions, days.size, end - 1) { [days[end - 1]] } else { [] }
}

spec fn at_positions(days: [Int], positions: [Position]) -> [Int] {
  if positions.size == 0 { days } else { kept_before(days, positions, days.size) }
}

spec fn is_rising(days: [Int]) -> Bool {
  every j in 0..days.size {
    every i in 0..j { days[i] < days[j] }
  }
}

proof fn kept_days(days: [Int], positions: [Position], end: Int) {
  require is_rising(days), 0 <= end <= days.size
  decreases end

  spec kept = kept_before(days, positions, end)
  claim is_rising(kept)
  claim every day in kept {
    any at in 0..end { days[at] == day and is_at_position(positions, days.size, at) }
  }

  claim every at in 0..end {
    if is_at_position(positions, days.size, at) { kept.has(days[at]) }
  }

  if end > 0 { kept_days(days, positions, end - 1) }
}

// `days` are just the days of this period that the rule chooses, in order.
spec fn lists_chosen(rule: Rule, start: Int, period: Int, days: [Int]) -> Bool {
  (first, end) = (period_start(rule, period), period_start(rule, period + 1))
  is_rising(days)
    and (every day in days { first <= day < end and series.is_chosen(rule, start, day) })
    and every day in first..end {
      if series.is_chosen(rule, start, day) { days.has(day) }
    }
}

proof fn chosen_days(rule: Rule, start: Int, full: Rule, period: Int, days: [Int]) {
  require is_completion(full, rule, start)
  require days == at_positions(
    allowed_days(full, period_start(full, period), period_start(full, period + 1)),
    full.positions,
  )
  claim lists_chosen(rule, start, period, days)

  spec first = period_start(rule, period)
  spec end = period_start(rule, period + 1)
  spec all = allowed_days(full, first, end)
  kept_days(all, rule.positions, all.size)
  allowed_are_counted(rule, start, full, first, end)
  prove every at in 0..all.size {
    series.is_chosen(rule, start, all[at])
      == (rule.positions.size == 0 or is_at_position(rule.positions, all.size, at))
  } by {
    series.period_is_known(rule, all[at], period)
    place_of(rule, start, full, first, end, all[at])
  }

  prove every day in first..end {
    if series.is_chosen(rule, start, day) { days.has(day) }
  } by {
    place_of(rule, start, full, first, end, day)
  }
}

spec fn picks_none(rule: Rule, start: Int, from: Int, to: Int) -> Bool {
  every day in from..to { not series.picks(rule, start, day) }
}

// The first day of the period that's this many intervals after the start's.
spec fn step_start(rule: Rule, start: Int, step: Int) -> Int {
  period_start(rule, series.period_of(rule, start) + step * rule.interval)
}

// The next day that could be picked, once `at` of a period's days have been looked at.
spec fn next_after(rule: Rule, start: Int, step: Int, picked: [Int], at: Int) -> Int {
  if 0 <= at < picked.size { picked[at] } else { step_start(rule, start, step + 1) }
}

proof fn picked_in_step(rule: Rule, start: Int, step: Int, picked: [Int]) {
  require lists_chosen(rule, start, series.period_of(rule, start) + step * rule.interval, picked)
  claim every day in picked { series.picks(rule, start, day) }
  claim picks_none(
    rule,
    start,
    step_start(rule, start, step),
    next_after(rule, start, step, picked, 0),
  )
  claim every at in 0..picked.size {
    picks_none(rule, start, picked[at] + 1, next_after(rule, start, step, picked, at + 1))
  }

  spec origin = series.period_of(rule, start)
  spec period = origin + step * rule.interval
  prove every day in picked { day < step_start(rule, start, step + 1) } by {
    series.period_is_known(rule, day, period)
    series.period_is_known(rule, day, origin + (step + 1) * rule.interval)
  }

  prove every day in step_start(rule, start, step)..step_start(rule, start, step + 1) {
    series.picks(rule, start, day) == picked.has(day)
  } by {
    series.period_is_known(rule, day, period)
    series.period_is_known(rule, day, origin + (step + 1) * rule.interval)
  }
}

// The steps that `Rule.days` takes reach from `from` to `to`.
proof fn steps_cover(rule: Rule, start: Int, from: Int, to: Int) {
  require start <= from, start <= to

  spec origin = series.period_of(rule, start)
  spec first = (series.period_of(rule, from) - origin) / rule.interval
  spec end = (series.period_of(rule, to) - origin) / rule.interval + 1
  claim step_start(rule, start, 0) <= start
  claim step_start(rule, start, first) <= from and to < step_start(rule, start, end)
  claim end > 0 and if end < first { to < step_start(rule, start, first) }

  series.period_is_known(rule, start, origin)
  series.period_is_known(rule, from, origin)
  series.period_is_known(rule, to, origin)
  series.period_is_known(rule, from, origin + first * rule.interval)
  series.period_is_known(rule, to, origin + first * rule.interval)
  series.period_is_known(rule, to, origin + end * rule.interval)
}

// `days` has the series' days in `from..to`, and none that aren't in the series.
spec fn is_listed(rule: Rule, start: Int, days: [Int], from: Int, to: Int) -> Bool {
  (every day in days { series.has_day(rule, start, day) }) and every day in from..to {
    if series.has_day(rule, start, day) { days.has(day) }
  }
}

// The series has been listed as far as `latest`, which is its day number `counted`.
spec fn is_counted(
  rule: Rule,
  start: Int,
  days: [Int],
  from: Int,
  counted: Int,
  latest: Int,
) -> Bool {
  start <= latest
    and days.size <= counted
    and is_rising_within(days, max(from, start), latest)
    and is_listed(rule, start, days, from, latest + 1)
    and if rule.limit is :count(count) {
      counted == 1 + series.count_picked(rule, start, start + 1, latest + 1) and counted <= count
    } else {
      true
    }
}

proof fn count_passes_over(rule: Rule, start: Int, from: Int, to: Int) {
  require start < from <= to, picks_none(rule, start, from, to)
  decreases to - from
  claim series.count_picked(rule, start, start + 1, to)
    == series.count_picked(rule, start, start + 1, from)

  if from < to { count_passes_over(rule, start, from, to - 1) }
}

// The rule picks nothing that matters between `latest` and `next`.
spec fn is_next(rule: Rule, start: Int, from: Int, latest: Int, next: Int) -> Bool {
  picks_none(
    rule,
    start,
    if rule.limit is :count(_) { latest + 1 } else { max(latest + 1, from) },
    next,
  )
}

proof fn series_goes_on(rule: Rule, start: Int, days: [Int], from: Int, latest: Int, next: Int) {
  require start <= latest < next <= dates.last_day, series.picks(rule, start, next)
  require is_listed(rule, start, days, from, latest + 1), is_next(rule, start, from, latest, next)
  require match rule.limit {
    :forever => true
    :until(last) => next <= last
    :count(count) => 1 + series.count_picked(rule, start, start + 1, latest + 1) < count
  }

  claim is_listed(rule, start, if next >= from { days + [next] } else { days }, from, next + 1)
  claim if rule.limit is :count(_) {
    series.count_picked(rule, start, start + 1, next + 1)
      == series.count_picked(rule, start, start + 1, latest + 1) + 1
  }

  if rule.limit is :count(_) { count_passes_over(rule, start, latest + 1, next) }
  prove series.has_day(rule, start, next)
}

proof fn series_ends(
  rule: Rule,
  start: Int,
  days: [Int],
  from: Int,
  to: Int,
  latest: Int,
  next: Int,
) {
  require start <= latest < next
  require is_listed(rule, start, days, from, latest + 1), is_next(rule, start, from, latest, next)
  require next > min(to, dates.last_day) or match rule.limit {
    :forever => false
    :until(last) => next > last
    :count(count) => 1 + series.count_picked(rule, start, start + 1, latest + 1) == count
  }

  claim is_listed(rule, start, days, from, to + 1)
}
