import ./samples { day }

fn nth(week: Week, weekday: Weekday) -> NthWeekday { NthWeekday { nth: week, weekday } }

fn on(weekdays: [Weekday]) -> List<NthWeekday> {
  weekdays.map(weekday => NthWeekday { nth: none, weekday })
}

// Lists the first few days of a series.
fn series(start: Str, count: Positive, rule: Rule) -> Text {
  days = Rule { ..rule, limit: :count(count) }.days(day(start), dates.first_day, dates.last_day)
  days.map(each => dates.day_text(each)).join(" ")
}

test "the examples in RFC 5545" {
  expect series("1997-09-02", 3, Rule { frequency: :daily, interval: 10 })
    == "1997-09-02 1997-09-12 1997-09-22"

  fortnightly = Rule { frequency: :weekly, interval: 2, weekdays: on([:tue, :sun]) }
  expect series("1997-08-05", 4, fortnightly) == "1997-08-05 1997-08-10 1997-08-19 1997-08-24"
  expect series("1997-08-05", 4, Rule { ..fortnightly, week_start: :sun })
    == "1997-08-05 1997-08-17 1997-08-19 1997-08-31"

  expect series("1997-09-22", 3, Rule { frequency: :monthly, weekdays: [nth(-2, :mon)] })
    == "1997-09-22 1997-10-20 1997-11-17"
  expect series("1997-09-30", 4, Rule { frequency: :monthly, month_days: [1, -1] })
    == "1997-09-30 1997-10-01 1997-10-31 1997-11-01"
  expect series("2007-01-15", 5, Rule { frequency: :monthly, month_days: [15, 30] })
    == "2007-01-15 2007-01-30 2007-02-15 2007-03-15 2007-03-30"

  workdays = on([:mon, :tue, :wed, :thu, :fri])
  expect series("1997-09-29", 3, Rule { frequency: :monthly, weekdays: workdays, positions: [-2] })
    == "1997-09-29 1997-10-30 1997-11-27"
  expect series("1997-05-19", 3, Rule { frequency: :yearly, weekdays: [nth(20, :mon)] })
    == "1997-05-19 1998-05-18 1999-05-17"
}

test "a date that doesn't exist is passed over, and isn't counted" {
  expect series("2027-01-31", 3, Rule { frequency: :monthly }) == "2027-01-31 2027-03-31 2027-05-31"
  expect series("2096-02-29", 2, Rule { frequency: :yearly }) == "2096-02-29 2104-02-29"
  expect series("2027-01-30", 2, Rule { frequency: :monthly, months: [2] }) == "2027-01-30"
}

test "the start counts even if the rule wouldn't pick it" {
  rule = Rule { frequency: :weekly, weekdays: on([:fri]) }
  expect series("2027-01-06", 2, rule) == "2027-01-06 2027-01-08"
  expect not rule.picks_start(day("2027-01-06")) and rule.picks_start(day("2027-01-08"))
}

test "a series stops at the end of the calendar" {
  frequency = each(Frequency.all)
  expect series("9999-12-31", 5, Rule { frequency }) == "9999-12-31"
  expect series("0000-01-01", 5, Rule { frequency, interval: Int.max_value() }) == "0000-01-01"
}

type Offset = Int where -50 <= it <= 400

test "a period has the same days, however much is asked for around it" (
  rule: Rule,
  first: Offset,
  size: Offset,
) {
  start = day("2027-01-06")
  (from, to) = (start + first, start + first + size)
  expect rule.days(start, from, to)
    == rule.days(start, start, start + 800).filter(each => from <= each <= to)
}
