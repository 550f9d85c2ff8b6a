// Time zones, as a file defines them. The machine's own zones are never consulted, so a file means
// the same everywhere.
import ./dates { Day, Instant, Wall, day_seconds }
import ./recurrence { Rule }
import ./specs/clocks

// Seconds ahead of UTC.
pub type Offset = Int where -day_seconds < it < day_seconds
pub type Season = standard | daylight

// One kind of clock change, and when it happens. Its times are on the clock from before the change.
pub data Observance {
  season: Season,
  name: Text = "",  // Such as CEST.
  from: Offset,
  to: Offset,
  start: Wall,
  rule: Rule? = none,
  extra: List<Wall> = [],
}

pub data Transition { at: Instant, from: Offset, to: Offset }

pub type Zone {
  pub readonly observances: List<Observance>,
  pub readonly transitions: List<Transition>,  // Every change up to the year 9999, in order.
} where not @transitions.is_empty()
  claim clocks.lists_changes(@transitions, @observances)
  claim every j in 0..@transitions.size {
    every i in 0..j { @transitions[i].at <= @transitions[j].at }
  }

pub type Zones = Map<Text, Zone>

// Returns none if there are no observances.
pub fn Zone.from_observances(take observances: List<Observance>) -> Zone? {
  claim if result is some(zone) { zone.observances == old observances }

  var transitions = List<Transition>()
  for each in observances { transitions.extend(each.transitions()) }

  if transitions.is_empty() { return none }
  transitions.sort_by_int(transition => transition.at)
  Zone { observances, transitions }
}

// Returns when this change would happen, if its rule picked this day.
pub fn Observance.instant_on(self, day: Day) -> Instant { dates.on_day(@start, day) - @from }

fn Observance.transitions(self) -> List<Transition> {
  claim every transition in result { clocks.is_change_of(transition, self) }
  claim clocks.has_changes_of(result, self)

  @onsets().map(wall => Transition { at: wall - @from, from: @from, to: @to })
}

fn Observance.onsets(self) -> List<Wall> {
  claim every wall in result { clocks.is_onset(self, wall) }
  claim every wall: Wall {
    if clocks.is_onset(self, wall) { result.has(wall) }
  }

  rule = @rule else return [@start] + @extra
  first = dates.day_of(@start)
  rule.days(first, first, dates.last_day).map(day => dates.on_day(@start, day)) + @extra
}

// Counts the transitions that have happened by this instant.
fn Zone.count_until(self, instant: Instant) -> Int {
  @transitions.partition_point(transition => transition.at <= instant)
}

fn Zone.offset_after(self, count: Int) -> Offset {
  if count == 0 { @transitions[0].from } else { @transitions[count - 1].to }
}

pub fn Zone.offset_at(self, instant: Instant) -> Offset {
  claim result == clocks.offset_at(self, instant)

  @offset_after(@count_until(instant))
}

// A time that a change skips or repeats is read with the offset from before that change (RFC 5545,
// section 3.3.5). So a skipped 02:30 is 03:30, and a repeated 02:30 is the first of the two.
pub fn Zone.instant_of(self, wall: Wall) -> Instant {
  claim result == clocks.instant_of(self, wall)

  certain = @count_until(wall - day_seconds)
  var offset = @offset_after(certain)
  spec var since = wall - day_seconds
  for at in certain..@transitions.size {
    invariant is_waiting(self, wall, at, since, offset)

    transition = @transitions[at]

    // Of changes at the same instant, only the last one ever shows on the clock.
    if at + 1 < @transitions.size and @transitions[at + 1].at == transition.at { continue }
    prove clocks.offset_at(self, transition.at) == transition.to
    if wall < transition.at + max(offset, transition.to) { return wall - offset }

    offset = transition.to
    spec since = transition.at
  }

  wall - offset
}

// The clock hadn't reached `wall` before `since`, and keeps this offset until the change at `next`.
spec fn is_waiting(zone: Zone, wall: Int, next: Int, since: Int, offset: Int) -> Bool {
  end = zone.transitions.get(next)?.at else wall + day_seconds
  wall - day_seconds <= since < end
    and since + offset <= wall
    and (every instant in wall - day_seconds..since { clocks.shown_at(zone, instant) < wall })
    and every instant in since..end { clocks.offset_at(zone, instant) == offset }
}

// Writes +01:00, with the seconds only if there are any.
pub fn offset_text(offset: Offset) -> Text {
  "{if offset < 0 { "-" } else { "+" }}{dates.clock_text(offset.abs())}"
}

pub fn parse_offset(text: Str) -> Offset? {
  if text.strip_prefix("+") is some(clock) { return Offset.of(try dates.parse_clock(clock)) }
  Offset.of(-(try dates.parse_clock(try text.strip_prefix("-"))))
}

pub proof fn offset_reads_back(offset: Offset) { claim parse_offset(offset_text(offset)) == offset }
