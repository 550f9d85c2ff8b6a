// Times as a file writes them: what a clock shows, and which clock that is.
import ./dates { Day, Instant, Wall, day_seconds }
import ./specs/clocks
import ./zones { Offset, Zone, Zones }

pub type Basis =
  | all_day   // A date with no time of day.
  | floating  // Whatever the local time is where the reader is.
  | utc
  | zone(Text)

pub data Time { wall: Wall, basis: Basis }

// Nothing can last longer than the calendar that both formats can write.
const max_days = dates.last_day - dates.first_day + 1
pub type Days = Int where 0 <= it <= max_days
pub type Seconds = Int where 0 <= it <= max_days * day_seconds

// A day runs to the same local time on the next day, which isn't always 24 hours later.
pub data Length { days: Days = 0, seconds: Seconds = 0 }

// Returns true if times on this clock are points in real time.
pub fn Basis.is_fixed(self) -> Bool { self is :utc | :zone(_) }

// The kinds are all-day, floating and fixed. Equal instants are only the same time within one kind.
pub fn Basis.is_same_kind(self, other: Basis) -> Bool {
  self == other or (@is_fixed() and other.is_fixed())
}

// Returns true if both are all-day, or both have a time of day.
pub fn Basis.agrees_on_all_day(self, other: Basis) -> Bool {
  (self is :all_day) == (other is :all_day)
}

// The length of a session that doesn't give one.
pub fn Basis.default_length(self) -> Length {
  Length { days: if self is :all_day { 1 } else { 0 } }
}

fn zone_named(zones: Zones, name: Str) -> read Zone {
  zones.get(name) else panic("the readers only accept a zone that's defined")
}

// Dates and floating times are placed as if they were in UTC, which keeps them in order.
pub fn Basis.offset_at(self, instant: Instant, zones: Zones) -> Offset {
  if self is :zone(name) { zone_named(zones, name).offset_at(instant) } else { 0 }
}

pub fn Basis.wall_at(self, instant: Instant, zones: Zones) -> Wall {
  claim result == clocks.shown_on(self, instant, zones)

  instant + @offset_at(instant, zones)
}

// Returns none if no time that a file can hold means this instant, as in the second pass of a
// repeated hour.
pub fn Basis.time_at(self, instant: Instant, zones: Zones) -> Time? {
  time = Time { wall: @wall_at(instant, zones), basis: self }
  if dates.is_writable(time.wall) and time.instant(zones) == instant { time } else { none }
}

pub fn Time.instant(self, zones: Zones) -> Instant {
  claim result == clocks.instant(self, zones)

  if @basis is :zone(name) { zone_named(zones, name).instant_of(@wall) } else { @wall }
}

// True if a file can hold this time.
pub spec fn Time.is_exact(self) -> Bool {
  dates.is_writable(@wall) and (@basis is not :all_day or dates.time_of_day(@wall) == 0)
}

pub fn Time.day(self) -> Day { dates.day_of(@wall) }
pub fn Time.on_day(self, day: Day) -> Time { Time { ..self, wall: dates.on_day(@wall, day) } }

pub fn Length.end(self, start: Instant, basis: Basis, zones: Zones) -> Instant {
  // Days keep the local time, and seconds are exact.
  claim result - @seconds
    == if @days == 0 {
      start
    } else {
      clocks.instant_on(basis, clocks.shown_on(basis, start, zones) + @days * day_seconds, zones)
    }

  if @days == 0 { return start + @seconds }
  Time { wall: basis.wall_at(start, zones) + @days * day_seconds, basis }.instant(zones) + @seconds
}

// Returns when a session ends, if a time on its own clock says exactly that. A length in days would
// be lost.
pub fn Length.end_time(self, start: Time, zones: Zones) -> Time? {
  if @days > 0 { none } else { start.basis.time_at(start.instant(zones) + @seconds, zones) }
}

// Returns none if the end is before the start. For dates, the end is the first day that's free.
pub fn Length.between(start: Time, end: Time, zones: Zones) -> Length? {
  Length { seconds: try Seconds.of(end.instant(zones) - start.instant(zones)) }.fitted_to(
    start.basis
  )
}

// A length that's written as an end is read back as the same length.
pub proof fn end_reads_back(length: Length, start: Time, zones: Zones) {
  require start.basis is not :all_day
  claim if length.end_time(start, zones) returns some(end) {
    end.basis == start.basis and Length.between(start, end, zones) == length
  }
}

// An all-day session lasts whole days, and at least one. Returns none if this isn't whole days.
pub fn Length.fitted_to(self, basis: Basis) -> Length? {
  if basis is not :all_day { return self }
  if @seconds % day_seconds != 0 { return none }
  Length { days: try Days.of(max(@days + @seconds / day_seconds, 1)) }
}
