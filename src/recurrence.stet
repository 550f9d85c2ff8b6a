// Recurrence rules (RFC 5545, section 3.3.10). A rule picks days, and knows nothing of clocks,
// which is why a session keeps its local time across a daylight saving change.
part proofs/recurrence

import time
import ./dates { Date, Day, Weekday }
import ./specs/calendar { month_of, month_start }
import ./specs/series { period_start }

pub table Frequency | unit: Str {
  daily             | "day"
  weekly            | "week"
  monthly           | "month"
  yearly            | "year"
}

pub type Positive = Int where it >= 1

// These count from the end if they're negative, so -1 is the last.
pub type Week = Int where -53 <= it <= 53 and it != 0
pub type MonthDay = Int where -31 <= it <= 31 and it != 0
pub type Position = Int where -366 <= it <= 366 and it != 0

// Every Tuesday, or with `nth` just one of them in the month or the year.
pub data NthWeekday { nth: Week?, weekday: Weekday }

pub type Limit = forever | count(Positive) | until(Day)

pub data Rule {
  frequency: Frequency,
  interval: Positive = 1,
  limit: Limit = :forever,
  months: List<time.Month> = [],
  month_days: List<MonthDay> = [],
  weekdays: List<NthWeekday> = [],
  positions: List<Position> = [],  // Which of each period's days to keep, or all if it's empty.
  week_start: Weekday = :mon,
}

// Returns the limit for a rule that may still apply on `last`, and not after it.
pub fn until(last: Day) -> Limit {
  if last >= dates.last_day { :forever } else { :until(last) }
}

// Says why the RFC forbids this rule, if it does.
pub fn Rule.flaw(self) -> Text? {
  claim (result is none) == is_permitted(self)

  if @frequency is :daily | :weekly and @weekdays.any(each => each.nth is not none) {
    return "a {@frequency.name} rule can't number its weekdays"
  }

  if @frequency is :weekly and not @month_days.is_empty() {
    return "a weekly rule can't have days of the month"
  }

  if not @positions.is_empty() and @months.size + @month_days.size + @weekdays.size == 0 {
    return "the rule picks from a set of days, but doesn't give one"
  }

  none
}

pub spec fn is_permitted(rule: Rule) -> Bool {
  opaque

  (rule.frequency is :monthly | :yearly or every each in rule.weekdays { each.nth is none })
    and (rule.frequency is not :weekly or rule.month_days.size == 0)
    and (rule.positions.size == 0
      or rule.months.size + rule.month_days.size + rule.weekdays.size > 0)
}

// Lists the days in `from..=to` of a series that starts on `start`. As the RFC says, `start` is
// always the first of them, and counts toward the limit, even if the rule wouldn't pick it.
pub fn Rule.days(self, start: Day, from: Day, to: Day) -> List<Day> {
  // It lists the days that the RFC gives, all of them and no others.
  claim every day in result { series.has_day(self, start, day) }
  claim every day in from..to + 1 {
    if series.has_day(self, start, day) { result.has(day) }
  }

  // No day is listed twice, and none is outside the series or what was asked for.
  claim every i in 1..result.size { result[i - 1] < result[i] }
  claim every day in result { from <= day <= to and day >= start }
  claim if from <= start <= to { result.has(start) }
  claim if @limit is :until(until) {
    every day in result { day <= until or day == start }
  }

  claim if @limit is :count(count) { result.size <= count }

  var days: List<Day> = if from <= start <= to { [start] } else { [] }
  last = min(min(to, dates.last_day), if @limit is :until(until) { until } else { to })
  if last <= start { return days }

  // Only a rule with a count has to look at the periods before `from`.
  origin = @period_of(start)
  skipped = if @limit is :count(_) { 0 } else { @period_of(max(from, start)) - origin }
  rule = @completed(start)
  var counted = 1, latest = start
  proof steps_cover(self, start, max(from, start), last)
  for step in skipped / @interval..(@period_of(last) - origin) / @interval + 1 {
    // The list and the count are right as far as `latest`.
    invariant is_counted(self, start, days, from, counted, latest) and latest <= last
    invariant is_next(self, start, from, latest, step_start(self, start, step))

    picked = rule.days_in(origin + step * @interval)
    proof chosen_days(self, start, rule, origin + step * @interval, picked)
    proof picked_in_step(self, start, step, picked)
    for at, day in picked {
      // The series is right as far as `latest`, and the rule picks nothing between that and `day`.
      invariant is_counted(self, start, days, from, counted, latest) and latest <= last
      invariant is_next(self, start, from, latest, next_after(self, start, step, picked, at))

      if day <= latest { continue }
      if day > last or @limit == :count(counted) {
        proof series_ends(self, start, days, from, to, latest, day)
        return days
      }

      proof series_goes_on(self, start, days, from, latest, day)
      if day >= from { days.push(day) }
      counted += 1
      latest = day
    }
  }

  days
}

spec fn is_rising_within(days: [Day], low: Int, high: Int) -> Bool {
  (every i in 1..days.size { days[i - 1] < days[i] }) and every day in days { low <= day <= high }
}

// Returns true if the rule itself picks the day on which its series starts.
pub fn Rule.picks_start(self, start: Day) -> Bool {
  claim result == series.picks(self, start, start)

  (rule, period) = (@completed(start), @period_of(start))
  days = rule.days_in(period)
  proof chosen_days(self, start, rule, period, days)
  proof series.period_is_known(self, start, period)
  days.has(start)
}

// Fills in what the rule leaves to its first day, as a plain weekly rule does its weekday.
fn Rule.completed(self, start: Day) -> Rule {
  claim is_completion(result, self, start)

  if not @weekdays.is_empty() or not @month_days.is_empty() { return self }
  date = dates.date_of(start)
  match @frequency {
    :daily => self
    :weekly => Rule {
      ..self,
      weekdays: [NthWeekday { nth: none, weekday: dates.weekday_of(start) }],
    }
    :monthly => Rule { ..self, month_days: [date.day] }
    :yearly => Rule {
      ..self,
      month_days: [date.day],
      months: if @months.is_empty() { [date.month] } else { @months },
    }
  }
}

// The first day of week 0. Day -3 was a Monday.
fn Rule.week_origin(self) -> Day { Int(@week_start) - 3 }

// Numbers the day, the week, the month or the year that this day is in.
fn Rule.period_of(self, day: Day) -> Int {
  claim result == series.period_of(self, day)

  date = dates.date_of(day)
  match @frequency {
    :daily => day
    :weekly => (day - @week_origin()).floor_div(7)
    :monthly => date.year * 12 + date.month - 1
    :yearly => date.year
  }
}

// Lists the days that the rule picks in one period, in order.
fn Rule.days_in(self, period: Int) -> List<Day> {
  claim result == at_positions(
    allowed_days(self, period_start(self, period), period_start(self, period + 1)),
    @positions,
  )

  days = @allowed_in(period)
  if @positions.is_empty() { return days }
  var kept = List<Day>()
  for index, day in days {
    if @positions.any(each => each == index + 1 or each == index - days.size) { kept.push(day) }
  }

  kept
}

fn Rule.allowed_in(self, period: Int) -> List<Day> {
  claim result == allowed_days(self, period_start(self, period), period_start(self, period + 1))

  var days = List<Day>()
  match @frequency {
    :daily => if @matches(period, dates.date_of(period)) { days.push(period) }
    :weekly => {
      first = @week_origin() + period * 7
      for day in first..first + 7 {
        if @matches(day, dates.date_of(day)) { days.push(day) }
      }
    }
    :monthly => @add_month(edit days, period.floor_div(12), period.floor_mod(12) + 1)
    :yearly => for month in 1..13 {
      invariant days
        == allowed_days(self, month_start(period * 12), month_start(period * 12 + month - 1))

      proof allowed_days_join(
        self,
        month_start(period * 12),
        month_start(period * 12 + month - 1),
        month_start(period * 12 + month),
      )
      @add_month(edit days, period, month)
    }
  }

  days
}

fn Rule.add_month(self, edit days: List<Day>, year: Int, month: time.Month) {
  spec number = year * 12 + month - 1
  claim days == old days + allowed_days(self, month_start(number), month_start(number + 1))

  proof calendar.months_follow_on(number)
  prove every day in month_start(number)..month_start(number + 1) { month_of(day) == number } by {
    calendar.month_is_known(day, number)
  }

  if not @allows_month(month) { return }

  first = dates.day_number(year, month, 1) else panic("rules stay within the years 0 to 9999")
  for offset in 0..time.days_in_month(year, month) {
    invariant days == old days + allowed_days(self, first, first + offset)

    if @matches(first + offset, Date { year, month, day: offset + 1 }) { days.push(first + offset) }
  }
}

fn Rule.allows_month(self, month: time.Month) -> Bool { @months.is_empty() or @months.has(month) }

fn Rule.matches(self, day: Day, date: Date) -> Bool {
  proved require date.is_day(day)
  claim result == series.is_allowed(self, day)

  proof calendar.months_follow_on(month_of(day))
  from_end = date.day - time.days_in_month(date.year, date.month) - 1
  weekday = dates.weekday_of(day)
  @allows_month(date.month)
    and (@month_days.is_empty() or @month_days.any(each => each == date.day or each == from_end))
    and (@weekdays.is_empty()
      or @weekdays.any(each => each.weekday == weekday and @is_nth(each.nth, date)))
}

// Weekdays are numbered within the month, except in a yearly rule that names no months.
fn Rule.is_nth(self, nth: Week?, date: Date) -> Bool {
  proved require date.is_day(date.number())
  claim result == if nth is some(week) { series.is_nth(self, week, date.number()) } else { true }

  week = nth else return true
  proof calendar.months_follow_on(date.month_number())
  var before = date.day - 1, after = time.days_in_month(date.year, date.month) - date.day
  if @frequency is :yearly and @months.is_empty() {
    for month in 1..date.month {
      invariant before
        == date.day - 1 + month_start(date.year * 12 + month - 1) - month_start(date.year * 12)

      proof calendar.months_follow_on(date.year * 12 + month - 1)
      before += time.days_in_month(date.year, month)
    }

    for month in date.month + 1..13 {
      invariant after == month_start(date.year * 12 + month - 1) - date.number() - 1

      proof calendar.months_follow_on(date.year * 12 + month - 1)
      after += time.days_in_month(date.year, month)
    }
  }

  week == before / 7 + 1 or week == -(after / 7 + 1)
}
