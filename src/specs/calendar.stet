// The Gregorian calendar, for claims to use. None of this runs. Days are counted from 1970-01-01,
// and months from January of the year 0.
import time

pub spec fn month_length(month: Int) -> Int {
  year = month.floor_div(12)
  is_leap = year.floor_mod(4) == 0 and (year.floor_mod(100) != 0 or year.floor_mod(400) == 0)
  match month.floor_mod(12) + 1 {
    2 => if is_leap { 29 } else { 28 }
    4 | 6 | 9 | 11 => 30
    else => 31
  }
}

// The first day of a month.
pub spec fn month_start(month: Int) -> Int {
  opaque

  // This counts years from March, so that a leap day comes last.
  (year, months) = ((month - 2).floor_div(12), (month - 2).floor_mod(12))
  leap_days = year.floor_div(4) - year.floor_div(100) + year.floor_div(400)
  year * 365 + leap_days + (months * 153 + 2) / 5 - 719_468
}

// The month that a day is in.
pub spec fn month_of(day: Int) -> Int {
  opaque

  decreases day.abs()
  claim month_start(result) <= day < month_start(result + 1) by {
    months_follow_on(result - 1)
    months_follow_on(result)
    months_follow_on(result + 1)
  }

  if day == 0 { return 1970 * 12 }
  near = month_of(day - day.sign())
  if day < month_start(near) {
    near - 1
  } else if day < month_start(near + 1) {
    near
  } else {
    near + 1
  }
}

// These two facts fix `month_start`, whatever its formula is.
pub proof fn months_follow_on(month: Int) {
  claim month_start(1970 * 12) == 0
  claim month_start(month + 1) == month_start(month) + month_length(month)
}

pub proof fn months_are_in_order(earlier: Int, later: Int) {
  decreases later - earlier
  claim if earlier <= later {
    month_start(earlier) + 28 * (later - earlier) <= month_start(later)
  }

  if earlier < later {
    months_are_in_order(earlier, later - 1)
    months_follow_on(later - 1)
  }
}

// A day is in just one month.
pub proof fn month_is_known(day: Int, month: Int) {
  claim (month_of(day) >= month) == (day >= month_start(month))
  claim (month_of(day) <= month) == (day < month_start(month + 1))
}

// std has the same calendar, which repeats every 400 years.
pub proof fn agrees_with_std(date: time.Date, cycles: Int) {
  spec month = (date.year + cycles * 400) * 12 + date.month - 1
  spec day = time.epoch_day(date) + cycles * 146_097
  claim month_start(month) + date.day - 1 == day
  claim month_of(day) == month

  prove month_start(month) + date.day - 1 == day
  months_follow_on(month)
}
