// What a clock shows, and when (RFC 5545, sections 3.3.5 and 3.6.5).
import /src/dates { day_seconds, last_day }
import /src/times { Basis, Time }
import /src/zones { Observance, Transition, Zone, Zones }
import ./series

// True if the observance changes the clocks when they show this time.
pub spec fn is_onset(observance: Observance, wall: Int) -> Bool {
  opaque

  day = wall.floor_div(day_seconds)
  (any extra in observance.extra { extra == wall }) or match observance.rule {
    none => wall == observance.start
    some(rule) => (wall - observance.start).floor_mod(day_seconds) == 0
      and day <= last_day
      and series.has_day(rule, observance.start.floor_div(day_seconds), day)
  }
}

pub spec fn is_change_of(transition: Transition, observance: Observance) -> Bool {
  transition.from == observance.from
    and transition.to == observance.to
    and is_onset(observance, transition.at + observance.from)
}

// True if these are all of the observances' changes, and nothing else.
pub spec fn lists_changes(transitions: [Transition], observances: [Observance]) -> Bool {
  opaque

  (every transition in transitions {
    any each in observances { is_change_of(transition, each) }
  }) and every each in observances { has_changes_of(transitions, each) }
}

pub spec fn has_changes_of(transitions: [Transition], observance: Observance) -> Bool {
  every wall: Int {
    if is_onset(observance, wall) {
      any transition in transitions {
        transition.at == wall - observance.from and is_change_of(transition, observance)
      }
    }
  }
}

// The offset that the latest change set, or before any of them the first one's `from`.
pub spec fn offset_at(zone: Zone, instant: Int) -> Int {
  opaque

  claim -day_seconds < result < day_seconds

  match zone.transitions.find_last_where(transition => transition.at <= instant) {
    some(latest) => zone.transitions[latest].to
    none => zone.transitions[0].from
  }
}

pub spec fn shown_at(zone: Zone, instant: Int) -> Int { instant + offset_at(zone, instant) }

// Waits for the clock to show this time. If it jumps past the time first, then the time is read
// with the offset from before that jump.
pub spec fn instant_of(zone: Zone, wall: Int) -> Int {
  opaque

  claim wall - day_seconds < result < wall + day_seconds

  reached = first_reaching(zone, wall, wall - day_seconds)
  if shown_at(zone, reached) == wall { reached } else { wall - offset_at(zone, reached - 1) }
}

pub spec fn first_reaching(zone: Zone, wall: Int, from: Int) -> Int {
  decreases wall + day_seconds - from
  claim from <= result and shown_at(zone, result) >= wall
  claim every instant in from..result { shown_at(zone, instant) < wall }

  if shown_at(zone, from) >= wall { from } else { first_reaching(zone, wall, from + 1) }
}

// True if the clock jumps forward over this time.
pub spec fn skips(zone: Zone, wall: Int) -> Bool {
  any instant in wall - day_seconds..wall + day_seconds + 1 {
    shown_at(zone, instant - 1) < wall < shown_at(zone, instant)
  }
}

// Nobody is sent to a session at the wrong local time, or to the second of two.
pub proof fn local_time_is_kept(zone: Zone, wall: Int) {
  claim skips(zone, wall) or shown_at(zone, instant_of(zone, wall)) == wall
  claim skips(zone, wall) or every earlier: Int {
    if earlier < instant_of(zone, wall) { shown_at(zone, earlier) != wall }
  }
}

// When a clock of any kind shows this time. Only a zone's clock differs from UTC.
pub spec fn instant_on(basis: Basis, wall: Int, zones: Zones) -> Int {
  opaque

  claim wall - day_seconds < result < wall + day_seconds

  if basis is :zone(name) and zones.get(name) is some(zone) { instant_of(zone, wall) } else { wall }
}

pub spec fn instant(time: Time, zones: Zones) -> Int { instant_on(time.basis, time.wall, zones) }

pub spec fn shown_on(basis: Basis, instant: Int, zones: Zones) -> Int {
  opaque

  claim instant - day_seconds < result < instant + day_seconds

  if basis is :zone(name) and zones.get(name) is some(zone) {
    shown_at(zone, instant)
  } else {
    instant
  }
}

pub spec fn day_on(basis: Basis, instant: Int, zones: Zones) -> Int {
  shown_on(basis, instant, zones).floor_div(day_seconds)
}
