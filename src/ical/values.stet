// iCalendar's times, durations and offsets (RFC 5545, section 3.3).
import time
import /src/dates { Wall }
import /src/parsing { sum_units }
import /src/times { Days, Length, Seconds, Time }
import /src/zones { Offset }

// Reads 20270326, 20270326T090000, which is floating, or 20270326T090000Z.
pub fn parse_time(value: Str) -> Time? {
  (date, rest) = value.bytes.cut('T')
  if date.size != 8 { return none }
  digits = try date.parse_digits(10)
  midnight = dates.midnight(try dates.day_number(digits / 10_000, digits / 100 % 100, digits % 100))
  clock = rest else return Time { wall: midnight, basis: :all_day }
  Time {
    wall: midnight + try parse_clock(clock.strip_suffix("Z") else clock),
    basis: if clock.ends_with("Z") { :utc } else { :floating },
  }
}

// Reads HHMMSS. A leap second is read as the one before it, as the RFC advises.
fn parse_clock(clock: [u8]) -> Int? {
  if clock.size != 6 { return none }
  digits = try clock.parse_digits(10)
  second = if digits % 100 == 60 { 59 } else { digits % 100 }
  (try time.TimeOfDay.of(digits / 10_000, digits / 100 % 100, second)).ms_since_midnight() / 1000
}

// A zone's name isn't part of the value, but a parameter beside it.
pub fn time_text(written: Time) -> Text {
  date = dates.day_text(written.day()).replace("-", "")
  clock = dates.clock_text(dates.time_of_day(written.wall)).replace(":", "").pad_end(6, '0')
  match written.basis {
    :all_day => date
    :utc => "{date}T{clock}Z"
    :floating | :zone(_) => "{date}T{clock}"
  }
}

// Reads P2W, P1DT2H or PT45M. A session can't have a negative one.
pub fn parse_duration(value: Str) -> Length? {
  amounts = try value.trim_prefix("+").strip_prefix("P")
  if amounts is "" | "T" { return none }
  (days, clock) = try sum_units(amounts, [('W', 7), ('D', 1)])
  if clock.is_empty() { return Length { days: try Days.of(days) } }
  (seconds, rest) = try sum_units(try clock.strip_prefix("T"), [('H', 3600), ('M', 60), ('S', 1)])
  if not rest.is_empty() { return none }
  Length { days: try Days.of(days), seconds: try Seconds.of(seconds) }
}

pub fn duration_text(length: Length) -> Text {
  if length.seconds == 0 { return "P{length.days}D" }
  (hours, minutes, seconds) = (length.seconds / 3600, length.seconds / 60 % 60, length.seconds % 60)
  "P{if length.days > 0 { "{length.days}D" } else { "" }}T{hours}H{minutes}M{seconds}S"
}

// Reads +0100 or -034530.
pub fn parse_offset(value: Str) -> Offset? {
  if value.size is not 5 | 7 or value[0] is not '+' | '-' { return none }
  seconds = try parse_clock(value[1..].pad_end(6, '0'))
  Offset.of(if value[0] == '-' { -seconds } else { seconds })
}

pub fn offset_text(offset: Offset) -> Text { zones.offset_text(offset).replace(":", "") }
