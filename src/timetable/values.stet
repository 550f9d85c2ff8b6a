// A timetable's times and lengths.
part specs/values

import /src/dates { Day }
import /src/parsing { amount_reads_back, first_amount, sum_units, summed }
import /src/times { Basis, Days, Length, Seconds, Time }
import /src/zones { Zones }
import ./outline { Entry }

// What a time means by the parts that it leaves out.
pub data Defaults { basis: Basis?, day: Day? = none }

// Inside a session, times are on that session's clock.
pub fn Defaults.inside(self, start: Time) -> Defaults {
  if start.basis is :all_day { self } else { Defaults { ..self, basis: start.basis } }
}

// Reads "2027-03-26", or "2027-03-26 09:00 ZONE" with any part but the time of day left out.
pub fn read_time(entry: Entry, defaults: Defaults, zones: Zones) -> Time {
  // Whatever is read is in a year that both formats can write.
  claim if succeeds { dates.is_writable(result.wall) }
  claim every time: Time {
    if entry.values.size == 1
        and spells_time(entry.values[0], time, defaults)
        and is_defined(time.basis, zones) {
      succeeds and result == time
    }
  }

  (written_day, clock, zone) = split_time(entry.value())
  if written_day is some(day) and clock.is_empty() {
    return Time { wall: dates.midnight(day), basis: :all_day }
  }

  (some(day), some(seconds)) = (written_day else defaults.day, dates.parse_clock(clock))
    else fail entry.problem("expected a real date and time like `2027-03-26 09:00`, or just a date")

  // The day of an extra start in another zone can be beyond the calendar on the session's clock.
  wall = dates.midnight(day) + seconds
  if not dates.is_writable(wall) {
    fail entry.problem("this would be outside the years 0000 to 9999")
  }

  basis = if zone.is_empty() { defaults.basis } else { read_basis(entry, zone, zones) }
  Time {
    wall,
    basis: basis else fail entry.problem(
      "this time needs a zone after it, or a `timezone` for the whole file"
    ),
  }
}

// Returns the date, the time of day and the zone, any of which may be missing.
fn split_time(text: Str) -> (Day?, Str, Str) {
  claim every time: Time, defaults: Defaults {
    if spells_time(text, time, defaults) {
      are_parts_of(result.0, result.1, result.2, time, defaults)
    }
  }

  (first, after_first) = next_word(text)
  day = dates.parse_day(first) else return (none, first, after_first)
  (clock, zone) = next_word(after_first)
  (day, clock, zone)
}

fn next_word(text: Str) -> (Str, Str) {
  claim if is_word(text) { result.0 == text and result.1.size == 0 }
  claim every size in 0..text.size - 1 {
    if is_word(text.bytes[..size]) and text[size] == ' ' and not text[size + 1].is_space() {
      result.0.bytes == text.bytes[..size] and result.1.bytes == text.bytes[size + 1..]
    }
  }

  (word, rest) = text.cut_in(ascii_set(" \t"))
  (word, (rest else "").trim_start())
}

pub fn read_basis(entry: Entry, text: Str, zones: Zones) -> Basis {
  claim every basis: Basis {
    if spells_basis(text, basis) and is_defined(basis, zones) { succeeds and result == basis }
  }

  if text == "UTC" { return :utc }
  if text == "floating" { return :floating }
  name = outline.unquote(text)
  if not zones.has(name) {
    fail entry.problem("there's no `zone: {name}` in this file. Define it, or use UTC or floating")
  }

  :zone(name)
}

// Returns "" for a date, which has no clock.
pub fn basis_text(basis: Basis) -> Text {
  claim basis is :all_day or basis == :zone("") or spells_basis(result, basis)

  match basis {
    :all_day => ""
    :floating => "floating"
    :utc => "UTC"
    :zone(name) => if name is "UTC" | "floating" {
      outline.quote(name)
    } else {
      outline.quote_if_needed(name)
    }
  }
}

pub fn time_text(time: Time, defaults: Defaults) -> Text {
  claim if time.is_exact() and time.basis != :zone("") { spells_time(result, time, defaults) }

  if time.basis is :all_day { return dates.day_text(time.day()) }
  text = if defaults.day == time.day() {
    dates.clock_text(dates.time_of_day(time.wall))
  } else {
    dates.wall_text(time.wall)
  }

  if defaults.basis == time.basis { text } else { "{text} {basis_text(time.basis)}" }
}

// A time comes back on the same clock, whichever of its parts were left to the defaults.
pub proof fn time_reads_back(time: Time, entry: Entry, defaults: Defaults, zones: Zones) {
  require time.is_exact(), is_defined(time.basis, zones), time.basis != :zone("")
  claim if time_text(time, defaults) returns text and entry.values == [text] {
    read_time(entry, defaults, zones) == time
  }
}

// Reads "2027-03-26 all-day", which only a change's start can be.
pub fn parse_all_day(text: Str) -> Time? {
  claim if result is some(date) { date.basis is :all_day and date.is_exact() }
  claim result is none or text.ends_with("all-day")
  claim every date: Time {
    if spells_all_day(text, date) { result == date }
  }

  (day, word) = next_word(text)
  if word != "all-day" { return none }
  Time { wall: dates.midnight(try dates.parse_day(day)), basis: :all_day }
}

pub fn all_day_text(date: Time) -> Text {
  claim if date.basis is :all_day and date.is_exact() { spells_all_day(result, date) }

  "{dates.day_text(date.day())} all-day"
}

pub proof fn all_day_reads_back(date: Time) {
  require date.basis is :all_day, date.is_exact()
  claim parse_all_day(all_day_text(date)) == date
}

// Reads "45m", "1h 30m" or "2d".
pub fn parse_length(text: Str) -> Length? {
  claim every length: Length {
    if text.bytes == length_bytes(length) { result == length }
  } by {
    length_sums(length)
  }

  (days, clock) = try sum_units(text, [('d', 1)])
  (seconds, rest) = try sum_units(clock, [('h', 3600), ('m', 60), ('s', 1)])
  if text.is_empty() or not rest.is_empty() { return none }
  Length { days: try Days.of(days), seconds: try Seconds.of(seconds) }
}

pub fn length_text(length: Length) -> Text {
  claim result == length_bytes(length)

  if length == Length {} { return "0m" }
  seconds = length.seconds
  amount_text(length.days, 'd') + (
    amount_text(seconds / 3600, 'h')
      + (amount_text(seconds / 60 % 60, 'm') + amount_text(seconds % 60, 's'))
  )
}

fn amount_text(amount: Int, letter: Ascii) -> Text {
  claim result == amount_bytes(amount, letter)

  if amount > 0 { "{amount}{Char(letter)}" } else { "" }
}

pub proof fn length_reads_back(length: Length) { claim parse_length(length_text(length)) == length }
