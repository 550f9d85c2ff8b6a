// Time zones, as a file defines them. The machine's own zones are never consulted, so a file means
// the same everywhere.
import ./dates { Day, Instant, Wall, day_seconds }
import ./recurrence { Rule }

// Seconds ahead of UTC.
pub type Offset = Int where -day_seconds < it < day_seconds
pub type Season = standard | daylight

// One kind of clock change, and when it happens. Its times are on the clock from before the change.
pub data Observance {
  season: Season,
  name: Text = "",  // Such as CEST.
  from: Offset,
  to: Offset,
  start: Wall,
  rule: Rule? = none,
  extra: List<Wall> = [],
}

data Transition { at: Instant, from: Offset, to: Offset }

pub type Zone {
  pub readonly observances: List<Observance>,
  transitions: List<Transition>,  // Every change up to the year 9999, in order.
} where not @transitions.is_empty()

pub type Zones = Map<Text, Zone>

// Returns none if there are no observances.
pub fn Zone.from_observances(take observances: List<Observance>) -> Zone? {
  var transitions = List<Transition>()
  for each in observances {
    for wall in each.onsets() {
      transitions.push(Transition { at: wall - each.from, from: each.from, to: each.to })
    }
  }

  if transitions.is_empty() { return none }
  transitions.sort_by_int(transition => transition.at)
  Zone { observances, transitions }
}

// Returns when this change would happen, if its rule picked this day.
pub fn Observance.instant_on(self, day: Day) -> Instant { dates.on_day(@start, day) - @from }

fn Observance.onsets(self) -> List<Wall> {
  rule = @rule else return [@start] + @extra
  first = dates.day_of(@start)
  rule.days(first, first, dates.last_day).map(day => dates.on_day(@start, day)) + @extra
}

// Counts the transitions that have happened by this instant.
fn Zone.count_until(self, instant: Instant) -> Int {
  @transitions.partition_point(transition => transition.at <= instant)
}

fn Zone.offset_after(self, count: Int) -> Offset {
  if count == 0 { @transitions[0].from } else { @transitions[count - 1].to }
}

pub fn Zone.offset_at(self, instant: Instant) -> Offset { @offset_after(@count_until(instant)) }

// A time that a change skips or repeats is read with the offset from before that change (RFC 5545,
// section 3.3.5). So a skipped 02:30 is 03:30, and a repeated 02:30 is the first of the two.
pub fn Zone.instant_of(self, wall: Wall) -> Instant {
  certain = @count_until(wall - day_seconds)
  var offset = @offset_after(certain)
  for transition in @transitions[certain..] {
    if wall < transition.at + max(offset, transition.to) { break }
    offset = transition.to
  }

  wall - offset
}

// Writes +01:00, with the seconds only if there are any.
pub fn offset_text(offset: Offset) -> Text {
  "{if offset < 0 { "-" } else { "+" }}{dates.clock_text(offset.abs())}"
}

pub fn parse_offset(text: Str) -> Offset? {
  if text.strip_prefix("+") is some(clock) { return Offset.of(try dates.parse_clock(clock)) }
  Offset.of(-(try dates.parse_clock(try text.strip_prefix("-"))))
}
