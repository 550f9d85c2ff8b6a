// iCalendar's times, durations and offsets (RFC 5545, section 3.3).
part specs/values

import time
import /src/dates { Day }
import /src/parsing { amount_reads_back, sum_units, summed }
import /src/specs/calendar
import /src/specs/digits { four, two }
import /src/times { Days, Length, Seconds, Time }
import /src/zones { Offset }

// Reads 20270326, 20270326T090000, which is floating, or 20270326T090000Z.
pub fn parse_time(value: Str) -> Time? {
  claim every written: Time {
    if written.is_exact() and value.bytes == time_bytes(written) { result == without_zone(written) }
  }

  (date, rest) = value.bytes.cut('T')

  midnight = dates.midnight(try parse_date(date))
  clock = rest else return Time { wall: midnight, basis: :all_day }
  Time {
    wall: midnight + try parse_clock(clock.strip_suffix("Z") else clock),
    basis: if clock.ends_with("Z") { :utc } else { :floating },
  }
}

fn parse_date(date: [u8]) -> Day? {
  claim every day in dates.first_day..dates.last_day + 1 {
    if date == date_bytes(day) { result == day }
  } by {
    date_digits(day)
  }

  if date.size != 8 { return none }
  number = try date.parse_digits(10)
  dates.day_number(number / 10_000, number / 100 % 100, number % 100)
}

// Reads HHMMSS. A leap second is read as the one before it, as the RFC advises.
fn parse_clock(clock: [u8]) -> Int? {
  claim every seconds in 0..dates.day_seconds {
    if clock == clock_bytes(seconds) { result == seconds }
  } by {
    clock_digits(seconds)
  }

  if clock.size != 6 { return none }
  number = try clock.parse_digits(10)
  second = if number % 100 == 60 { 59 } else { number % 100 }
  (try time.TimeOfDay.of(number / 10_000, number / 100 % 100, second)).ms_since_midnight() / 1000
}

// A zone's name isn't part of the value, but a parameter beside it.
pub fn time_text(written: Time) -> Text {
  claim if written.is_exact() { result == time_bytes(written) }

  (date, clock) = (date_text(written.day()), clock_text(dates.time_of_day(written.wall)))
  match written.basis {
    :all_day => date
    :utc => "{date}T{clock}Z"
    :floating | :zone(_) => "{date}T{clock}"
  }
}

fn date_text(day: Day) -> Text {
  claim if dates.first_day <= day <= dates.last_day { result == date_bytes(day) } by {
    date_digits(day)
  }

  date = dates.date_of(day)
  "{date.year.zero_pad(4)}{date.month.zero_pad(2)}{date.day.zero_pad(2)}"
}

fn clock_text(seconds: Int) -> Text {
  claim if 0 <= seconds < dates.day_seconds { result == clock_bytes(seconds) } by {
    clock_digits(seconds)
  }

  "{(seconds / 3600).zero_pad(2)}{(seconds / 60 % 60).zero_pad(2)}{(seconds % 60).zero_pad(2)}"
}

// Reads P2W, P1DT2H or PT45M. A session can't have a negative one.
pub fn parse_duration(value: Str) -> Length? {
  claim every length: Length {
    if value.bytes == duration_bytes(length) { result == length }
  } by {
    duration_sums(length)
  }

  amounts = try value.trim_prefix("+").strip_prefix("P")
  if amounts is "" | "T" { return none }
  (days, clock) = try sum_units(amounts, [('W', 7), ('D', 1)])
  if clock.is_empty() { return Length { days: try Days.of(days) } }
  (seconds, rest) = try sum_units(try clock.strip_prefix("T"), [('H', 3600), ('M', 60), ('S', 1)])
  if not rest.is_empty() { return none }
  Length { days: try Days.of(days), seconds: try Seconds.of(seconds) }
}

pub fn duration_text(length: Length) -> Text {
  claim result == duration_bytes(length)

  if length.seconds == 0 { return "P{length.days}D" }
  (hours, minutes, seconds) = (length.seconds / 3600, length.seconds / 60 % 60, length.seconds % 60)
  "P{if length.days > 0 { "{length.days}D" } else { "" }}T{hours}H{minutes}M{seconds}S"
}

// Reads +0100 or -034530.
pub fn parse_offset(value: Str) -> Offset? {
  claim every offset: Offset {
    if value.bytes == offset_bytes(offset) { result == offset }
  }

  if value.size is not 5 | 7 or value[0] is not '+' | '-' { return none }
  clock = concat([value[1..], if value.size == 5 { "00" } else { "" }])

  seconds = try parse_clock(clock)
  Offset.of(if value[0] == '-' { -seconds } else { seconds })
}

pub fn offset_text(offset: Offset) -> Text {
  claim result == offset_bytes(offset)

  clock = clock_text(offset.abs())
  "{if offset < 0 { "-" } else { "+" }}{if offset % 60 == 0 { clock[..4] } else { clock[..] }}"
}

// A time comes back on the same clock, apart from its zone.
pub proof fn time_reads_back(written: Time) {
  require written.is_exact()
  claim parse_time(time_text(written)) == without_zone(written)
}

pub proof fn duration_reads_back(length: Length) {
  claim parse_duration(duration_text(length)) == length
}

pub proof fn offset_reads_back(offset: Offset) { claim parse_offset(offset_text(offset)) == offset }

pub spec fn spells_time(text: [u8], written: Time) -> Bool {
  claim if result { not text.has(';') }

  written.is_exact() and written.basis is not :zone(_) and text == time_bytes(written)
}

spec fn without_zone(written: Time) -> Time {
  if written.basis is :zone(_) { Time { ..written, basis: :floating } } else { written }
}
