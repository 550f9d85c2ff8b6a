// Which days a rule gives, as RFC 5545 (section 3.3.10) has it. This asks about one day at a time,
// and shares no code with recurrence.stet, which goes through a period at a time.
import /src/dates { first_day, last_day }
import /src/recurrence { NthWeekday, Rule }
import ./calendar { month_of, month_start }

// The start is always in its series, and is the first of any count.
pub spec fn has_day(rule: Rule, start: Int, day: Int) -> Bool {
  opaque

  day == start
    or (start < day <= last_day and picks(rule, start, day) and match rule.limit {
      :forever => true
      :until(last) => day <= last
      :count(count) => 1 + count_picked(rule, start, start + 1, day + 1) <= count
    })
}

pub spec fn count_picked(rule: Rule, start: Int, from: Int, to: Int) -> Int {
  range_list(from, to).count(day => picks(rule, start, day))
}

// INTERVAL chooses the periods, and the other parts choose days within each.
pub spec fn picks(rule: Rule, start: Int, day: Int) -> Bool {
  opaque

  (period_of(rule, day) - period_of(rule, start)).floor_mod(rule.interval) == 0
    and is_chosen(rule, start, day)
}

// BYSETPOS counts the days of the period that fit, from either end.
pub spec fn is_chosen(rule: Rule, start: Int, day: Int) -> Bool {
  opaque

  period = period_of(rule, day)
  fits(rule, start, day)
    and (rule.positions.is_empty() or any position in rule.positions {
      position == count_fitting(rule, start, period_start(rule, period), day + 1)
        or position == -count_fitting(rule, start, day, period_start(rule, period + 1))
    })
}

pub spec fn count_fitting(rule: Rule, start: Int, from: Int, to: Int) -> Int {
  range_list(from, to).count(day => fits(rule, start, day))
}

// BYMONTH, BYMONTHDAY and BYDAY all have to allow the day. A rule that names no days takes them
// from its start.
pub spec fn fits(rule: Rule, start: Int, day: Int) -> Bool {
  opaque

  is_allowed(rule, day) and (names_days(rule) or is_like_start(rule, start, day))
}

pub spec fn names_days(rule: Rule) -> Bool { rule.month_days.size + rule.weekdays.size > 0 }

pub spec fn is_allowed(rule: Rule, day: Int) -> Bool {
  opaque

  from_end = day - month_start(month_of(day) + 1)
  (rule.months.is_empty() or any month in rule.months { month == month_in_year(day) })
    and (rule.month_days.is_empty()
      or any each in rule.month_days { each == day_in_month(day) or each == from_end })
    and (rule.weekdays.is_empty() or any each in rule.weekdays { is_on(rule, each, day) })
}

spec fn is_like_start(rule: Rule, start: Int, day: Int) -> Bool {
  match rule.frequency {
    :daily => true
    :weekly => (day - start).floor_mod(7) == 0
    :monthly => day_in_month(day) == day_in_month(start)
    :yearly => day_in_month(day) == day_in_month(start)
      and (rule.months.size > 0 or month_in_year(day) == month_in_year(start))
  }
}

// 1970-01-05, which is day 4, was a Monday.
pub spec fn is_on(rule: Rule, wanted: NthWeekday, day: Int) -> Bool {
  (day - 4).floor_mod(7) == Int(wanted.weekday)
    and if wanted.nth is some(nth) { is_nth(rule, nth, day) } else { true }
}

// The second Tuesday is in the second seven days of its month, or of its year if the rule is yearly
// and names no months.
pub spec fn is_nth(rule: Rule, nth: Int, day: Int) -> Bool {
  month = month_of(day)
  january = month - month.floor_mod(12)
  (first, end) = if rule.frequency is :yearly and rule.months.is_empty() {
    (month_start(january), month_start(january + 12))
  } else {
    (month_start(month), month_start(month + 1))
  }

  if nth > 0 {
    first + (nth - 1) * 7 <= day < first + nth * 7
  } else {
    end + nth * 7 <= day < end + (nth + 1) * 7
  }
}

pub spec fn month_in_year(day: Int) -> Int { month_of(day).floor_mod(12) + 1 }
pub spec fn day_in_month(day: Int) -> Int { day - month_start(month_of(day)) + 1 }

// Numbers the day, the week, the month or the year that a day is in.
pub spec fn period_of(rule: Rule, day: Int) -> Int {
  opaque

  match rule.frequency {
    :daily => day
    :weekly => (day + 3 - Int(rule.week_start)).floor_div(7)
    :monthly => month_of(day)
    :yearly => month_of(day).floor_div(12)
  }
}

pub spec fn period_start(rule: Rule, period: Int) -> Int {
  opaque

  match rule.frequency {
    :daily => period
    :weekly => period * 7 - 3 + Int(rule.week_start)
    :monthly => month_start(period)
    :yearly => month_start(period * 12)
  }
}

pub proof fn period_is_known(rule: Rule, day: Int, period: Int) {
  claim (period_of(rule, day) >= period) == (day >= period_start(rule, period))
  claim (period_of(rule, day) <= period) == (day < period_start(rule, period + 1))

  calendar.month_is_known(day, period)
  calendar.month_is_known(day, period * 12)
  calendar.month_is_known(day, period * 12 + 11)
}
