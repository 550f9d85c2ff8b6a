// Days and times as plain numbers, which is how rules and time zones work with them.
import time
import ./specs/calendar
import ./specs/digits

pub type Day = Int      // Days since 1970-01-01.
pub type Wall = Int     // What a local clock shows, in seconds since it showed 1970-01-01 00:00.
pub type Instant = Int  // Seconds since 1970-01-01 00:00 UTC.

pub const day_seconds = 86_400

// Both formats write a year in four digits, so these are 0000-01-01 and 9999-12-31.
pub const first_day = -719_528
pub const last_day = 2_932_896

pub data Date { year: Int, month: time.Month, day: time.Day }

pub spec fn Date.month_number(self) -> Int { @year * 12 + @month - 1 }
pub spec fn Date.number(self) -> Int { calendar.month_start(@month_number()) + @day - 1 }

pub spec fn Date.is_day(self, day: Int) -> Bool {
  @number() == day and @month_number() == calendar.month_of(day)
}

pub table Weekday | code: Str {
  mon             | "MO"
  tue             | "TU"
  wed             | "WE"
  thu             | "TH"
  fri             | "FR"
  sat             | "SA"
  sun             | "SU"
}

// This works after 9999 too, where a session that starts on the last day can end.
pub fn date_of(day: Day) -> Date {
  claim result.is_day(day)

  days_in_400_years = 146_097  // The calendar repeats after that.
  date = time.Date.from_day_number(day.floor_mod(days_in_400_years))
  proof calendar.agrees_with_std(date, day.floor_div(days_in_400_years))
  Date {
    year: date.year + day.floor_div(days_in_400_years) * 400,
    month: date.month,
    day: date.day,
  }
}

// Returns none if there's no such date.
pub fn day_number(year: Int, month: Int, day: Int) -> Day? {
  claim (result is not none)
    == (0 <= year <= 9999 and 1 <= month <= 12 and 1 <= day <= time.month_length(year, month))
  claim if result is some(number) {
    number == calendar.month_start(year * 12 + month - 1) + day - 1
  }

  date = try time.Date.of(year, month, day)
  proof calendar.agrees_with_std(date, 0)
  date.day_number()
}

pub fn weekday_of(day: Day) -> Weekday { Weekday.all[(day + 3).floor_mod(7)] }
pub fn day_of(wall: Wall) -> Day { wall.floor_div(day_seconds) }
pub fn midnight(day: Day) -> Wall { day * day_seconds }
pub fn time_of_day(wall: Wall) -> Int { wall.floor_mod(day_seconds) }

// Returns the same time of day on another day.
pub fn on_day(wall: Wall, day: Day) -> Wall { midnight(day) + time_of_day(wall) }

pub fn is_writable(wall: Wall) -> Bool { first_day <= day_of(wall) <= last_day }

// Reads YYYY-MM-DD.
pub fn parse_day(text: Str) -> Day? {
  claim text.size == 10 or result is none
  claim every day in first_day..last_day + 1 {
    if text.bytes == day_bytes(day) { result == day }
  } by {
    time.date_text_round_trip(time.date_of_epoch_day(day), [])
  }

  (try time.Date.parse(text)).day_number()
}

// Reads HH:MM or HH:MM:SS, as seconds since midnight.
pub fn parse_clock(text: Str) -> Int? {
  claim every seconds in 0..day_seconds {
    if text.bytes == clock_bytes(seconds) { result == seconds }
  }

  if text.has('.') { return none }
  (try time.TimeOfDay.parse(text)).ms_since_midnight() / 1000
}

pub fn day_text(day: Day) -> Text {
  claim if first_day <= day <= last_day { result == day_bytes(day) }

  date = date_of(day)
  proof calendar.agrees_with_std(time.date_of_epoch_day(day), 0)
  "{date.year.zero_pad(4)}-{date.month.zero_pad(2)}-{date.day.zero_pad(2)}"
}

pub spec fn day_bytes(day: Int) -> [u8] {
  opaque

  claim result.size == 10 and every byte in result { '-' <= byte <= '9' } by {
    digits.padded_to_four(time.date_of_epoch_day(day).year)
    digits.padded_to_two(time.date_of_epoch_day(day).month)
    digits.padded_to_two(time.date_of_epoch_day(day).day)
  }

  time.date_text(time.date_of_epoch_day(day))
}

// Writes HH:MM, with the seconds only if there are any.
pub fn clock_text(seconds: Int) -> Text {
  claim if 0 <= seconds < day_seconds { result == clock_bytes(seconds) }

  // Each of the three numbers takes two digits.
  proof if 0 <= seconds < day_seconds {
    digits.padded_to_two(seconds / 3600)
    digits.padded_to_two(seconds / 60 % 60)
    digits.padded_to_two(seconds % 60)
  }

  text = "{(seconds / 3600).zero_pad(2)}:{(seconds / 60 % 60).zero_pad(2)}"
  if seconds % 60 == 0 { text } else { "{text}:{(seconds % 60).zero_pad(2)}" }
}

pub spec fn clock_bytes(seconds: Int) -> [u8] {
  claim result.size <= 8 and every byte in result { byte > ' ' }

  minutes = digits.two(seconds / 3600) + [':'] + digits.two(seconds / 60 % 60)
  if seconds % 60 == 0 { minutes } else { minutes + [':'] + digits.two(seconds % 60) }
}

pub fn wall_text(wall: Wall) -> Text { "{day_text(day_of(wall))} {clock_text(time_of_day(wall))}" }

pub proof fn day_reads_back(day: Day) {
  require first_day <= day <= last_day
  claim parse_day(day_text(day)) == day
}

pub proof fn clock_reads_back(seconds: Int) {
  require 0 <= seconds < day_seconds
  claim parse_clock(clock_text(seconds)) == seconds
}

expect day_text(first_day) == "0000-01-01" and day_text(last_day) == "9999-12-31"
expect day_text(last_day + 1) == "10000-01-01"
expect wall_text(-1) == "1969-12-31 23:59:59"
expect parse_day("2027-01-06").map(day => weekday_of(day)) == :wed
expect parse_day("2027-02-29") is none
expect parse_clock("09:30") == 34_200 and parse_clock("09:30:00.5") is none

test "a day reads back" (day: time.DayNumber) { expect parse_day(day_text(day)) == day }
