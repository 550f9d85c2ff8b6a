// The RRULE property (RFC 5545, section 3.3.10).
import time
import /src/dates { Day, Instant, Wall, Weekday }
import /src/parsing { parse_list }
import /src/recurrence { Frequency, Limit, MonthDay, NthWeekday, Position, Positive, Rule, Week }
import /src/specs/clocks
import /src/times { Time }
import /src/zones { Zones }
import ./values

pub type BadRule =
  | damaged(Text)      // The part that makes no sense.
  | unsupported(Text)  // The reason.

// UNTIL is a time, and only the series' own clock can say which day that is.
pub data Parsed { rule: Rule, until: Time? }

pub fn parse(value: Str, start: Wall) -> Parsed {
  var parts = Map<Text, Text>()
  for part in value.split(';') {
    if part.is_empty() { continue }
    (name, some(argument)) = part.cut('=') else fail BadRule.damaged(part)
    if parts.put(name, argument) is not none { fail BadRule.damaged(part) }
  }

  name = parts.get("FREQ") else fail BadRule.damaged(value)
  frequency = Frequency.from_name(name.lower_ascii())
    else fail BadRule.unsupported("FREQ={name} isn't supported")
  var parsed = Parsed { rule: Rule { frequency }, until: none }
  for key, argument in parts {
    if key == "FREQ" or restates_start(key, argument, start) { continue }
    if not apply_part(edit parsed, key, argument) { fail BadRule.damaged("{key}={argument}") }
  }

  if parts.has("COUNT") and parts.has("UNTIL") {
    fail BadRule.unsupported("a rule can't have both COUNT and UNTIL")
  }

  if parsed.rule.flaw() is some(reason) { fail BadRule.unsupported(reason) }
  parsed
}

// Some programs spell out the start's own time of day, which changes nothing.
fn restates_start(key: Str, argument: Str, start: Wall) -> Bool {
  seconds = dates.time_of_day(start)
  number = argument.parse_digits(10) else return false
  match key {
    "BYHOUR" => number == seconds / 3600
    "BYMINUTE" => number == seconds / 60 % 60
    "BYSECOND" => number == seconds % 60
    else => false
  }
}

// Returns false if the argument makes no sense.
fn apply_part(edit parsed: Parsed, key: Str, argument: Str) -> Bool {
  edit rule = parsed.rule
  match key {
    "INTERVAL" => rule.interval = parse_positive(argument) else return false
    "COUNT" => rule.limit = :count(parse_positive(argument) else return false)
    "UNTIL" => parsed.until = values.parse_time(argument) else return false
    "WKST" => rule.week_start = parse_weekday(argument) else return false
    "BYMONTH" =>
      rule.months = parse_list(argument, item => time.Month.of(try item.to_int())) else return false
    "BYMONTHDAY" => rule.month_days =
      parse_list(argument, item => MonthDay.of(try item.to_int())) else return false
    "BYSETPOS" => rule.positions =
      parse_list(argument, item => Position.of(try item.to_int())) else return false
    "BYDAY" =>
      rule.weekdays = parse_list(argument, item => parse_nth_weekday(item)) else return false
    else => fail BadRule.unsupported("{key} isn't supported in a rule")
  }

  true
}

fn parse_positive(text: Str) -> Positive? { Positive.of(try text.parse_digits(10)) }
fn parse_weekday(code: Str) -> Weekday? { Weekday.all.first_where(weekday => weekday.code == code) }

fn parse_nth_weekday(item: Str) -> NthWeekday? {
  weekday = try parse_weekday(item.last_bytes(2))
  number = item.trim_suffix(weekday.code)
  NthWeekday {
    nth: if number.is_empty() { none } else { try Week.of(try number.to_int()) },
    weekday,
  }
}

// Returns the last day whose occurrence doesn't start after `until`. `instant_on` says when a day's
// occurrence starts.
pub fn last_day(until: Time, start: Wall, instant_on: fn(Day) -> Instant) -> Day {
  if until.basis is :all_day { return until.day() }
  if until.basis is not :utc { return dates.day_of(until.wall - dates.time_of_day(start)) }
  var day = until.day() + 1  // No clock is a whole day ahead of UTC.
  while instant_on(day) > until.wall { day -= 1 }
  day
}

// The same for a session that starts at this time.
pub fn last_day_of_session(until: Time, start: Time, known: Zones) -> Day {
  claim is_last_day(until, start, result, known)

  last_day(until, start.wall, day => start.on_day(day).instant(known))
}

// Returns the UNTIL that ends a session's rule on this day. The RFC wants it in UTC when the start
// is in a zone. But where a zone skips a whole day, that day's occurrence starts with the next
// one's, and only a local time can tell them apart.
pub fn until_for(start: Time, day: Day, known: Zones) -> Time {
  claim is_last_day(result, start, day, known)

  last = start.on_day(day)
  if not start.basis.is_fixed() { return last }
  instant = last.instant(known)
  if start.on_day(day + 1).instant(known) <= instant { return Time { ..last, basis: :floating } }
  Time { wall: instant, basis: :utc }
}

// A rule ends on the same day after an export and an import, whatever the clocks do.
pub proof fn until_reads_back(start: Time, day: Day, known: Zones) {
  claim if until_for(start, day, known) returns until {
    if last_day_of_session(until, start, known) returns last { last == day }
  }
}

// True if UNTIL allows this day's occurrence, and none after it.
spec fn is_last_day(until: Time, start: Time, day: Int, known: Zones) -> Bool {
  allows(until, start, day, known) and every later: Day {
    if later > day { not allows(until, start, later, known) }
  }
}

spec fn allows(until: Time, start: Time, day: Int, known: Zones) -> Bool {
  wall = day * dates.day_seconds + start.wall.floor_mod(dates.day_seconds)
  match until.basis {
    :all_day => day <= until.wall.floor_div(dates.day_seconds)
    :utc => clocks.instant_on(start.basis, wall, known) <= until.wall
    :floating | :zone(_) => wall <= until.wall
  }
}

// `until_on` gives the time at which a day's occurrence starts, in the form that UNTIL needs.
pub fn format(rule: Rule, until_on: fn(Day) -> Time) -> Text {
  var text = "FREQ={rule.frequency.name.upper_ascii()}"
  if rule.interval > 1 { text.add(";INTERVAL={rule.interval}") }
  match rule.limit {
    :forever => {}
    :count(count) => text.add(";COUNT={count}")
    :until(day) => {
      // On the calendar's first day, UTC can still be in the day before. Its first second is a time
      // that can be written, and is still earlier than the next day's occurrence.
      until = until_on(day)
      text.add(
        ";UNTIL={values.time_text(Time { ..until, wall: max(until.wall, dates.midnight(dates.first_day)) })}"
      )
    }
  }

  add_list(edit text, "BYMONTH", rule.months.map(month => "{month}"))
  add_list(edit text, "BYMONTHDAY", rule.month_days.map(day => "{day}"))
  add_list(edit text, "BYDAY", rule.weekdays.map(day => nth_weekday_text(day)))
  add_list(edit text, "BYSETPOS", rule.positions.map(position => "{position}"))
  if rule.week_start != :mon { text.add(";WKST={rule.week_start.code}") }
  text
}

fn nth_weekday_text(day: NthWeekday) -> Text {
  if day.nth is some(nth) { "{nth}{day.weekday.code}" } else { day.weekday.code }
}

fn add_list(edit text: Text, key: Str, items: [Text]) {
  if not items.is_empty() { text.add(";{key}={items.join(",")}") }
}
