// Values that several modules' tests share.
import ./dates { Day, Wall }
import ./problems { Warnings }
import ./recurrence { NthWeekday, Rule }
import ./schedule { Schedule }
import ./timetable/reader as timetable_reader
import ./zones { Observance, Offset, Zone, Zones }

pub fn day(text: Str) -> Day { dates.parse_day(text) else panic("not a date") }

// Reads "2027-03-28 02:00".
pub fn wall(text: Str) -> Wall {
  dates.midnight(day(text[..10])) + (dates.parse_clock(text[11..]) else panic("not a time"))
}

pub fn read_timetable(text: Str) -> Schedule {
  var warnings = Warnings()
  timetable_reader.parse(text, edit warnings)
}

// Berlin's rules up to 2030. In 2027 its clocks change on March 28 and October 31.
pub fn berlin() -> Zone {
  last_sunday = Rule {
    frequency: :yearly,
    weekdays: [NthWeekday { nth: -1, weekday: :sun }],
    limit: :until(day("2030-12-31")),
  }

  Zone.from_observances([
    Observance {
      season: :daylight,
      name: "CEST",
      from: 3600,
      to: 7200,
      start: wall("2020-03-29 02:00"),
      rule: Rule { ..last_sunday, months: [3] },
    },
    Observance {
      season: :standard,
      name: "CET",
      from: 7200,
      to: 3600,
      start: wall("2020-10-25 03:00"),
      rule: Rule { ..last_sunday, months: [10] },
    },
  ]) else panic("it has observances")
}

pub fn with_berlin() -> Zones { Map.of_pairs([("Berlin", berlin())]) }

// The zone starts on UTC, and then takes each offset, in hours, at its time in UTC.
pub fn with_changes(changes: [(Text, Int)]) -> Zone {
  var observances = List<Observance>(), from: Offset = 0
  for (at, hours) in changes {
    to = Offset(hours * 3600)
    observances.push(Observance { season: :standard, from, to, start: wall(at) + from })
    from = to
  }

  Zone.from_observances(observances) else panic("it has observances")
}

// Its clocks skip all of 2027-03-28, as Samoa's skipped a day in 2011.
pub fn samoa() -> Zone {
  with_changes([("2020-01-01 00:00", -10), ("2027-03-28 10:00", 14)])
}

// Turns any rule into one that a reader accepts, for a series that starts on this day.
pub fn valid_rule(take rule: Rule, start: Day) -> Rule {
  if rule.frequency is :daily | :weekly {
    for edit weekday in rule.weekdays { weekday.nth = none }
  }

  if rule.frequency is :weekly { rule.month_days.clear() }
  if rule.flaw() is not none { rule.positions.clear() }
  if rule.limit is :until(last) { rule.limit = recurrence.until(start + last.floor_mod(800)) }
  rule
}
