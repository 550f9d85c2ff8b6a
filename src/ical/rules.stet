// The RRULE property (RFC 5545, section 3.3.10).
part specs/rules

import time
import /src/dates { Day, Instant, Wall, Weekday }
import /src/parsing { items_of, parse_list }
import /src/recurrence { Frequency, Limit, MonthDay, NthWeekday, Position, Positive, Rule, Week }
import /src/specs/clocks
import /src/times { Time }
import /src/zones { Zones }
import ./values

pub type BadRule =
  | damaged(Text)      // The part that makes no sense.
  | unsupported(Text)  // The reason.

// UNTIL is a time, and only the series' own clock can say which day that is.
pub data Parsed { rule: Rule, until: Time? }

// The claims number a rule's parts in the order that `text_of` writes them, from FREQ to WKST, as
// `part_name` lists. FREQ is the only one that can't be left out.
const freq_number = 0
const part_count = 9

pub fn parse(value: Str, start: Wall) -> Parsed {
  claim every wanted: Parsed {
    if spells(value, wanted) { succeeds and result == wanted }
  }

  parts = split_parts(value)
  name = parts.get("FREQ") else fail BadRule.damaged(value)
  frequency = parse_frequency(name) else fail BadRule.unsupported("FREQ={name} isn't supported")

  // Another calendar has other months, so the rest of its rule could look damaged.
  if parts.has("RSCALE") { fail BadRule.unsupported("RSCALE isn't supported in a rule") }

  var parsed = Parsed { rule: Rule { frequency }, until: none }
  for key, argument in parts {
    invariant every wanted: Parsed {
      if spells(value, wanted) {
        every part in 0..part_count {
          is_same_in(part, parsed, wanted)
            or (part != freq_number and any left, _ in _rest { part_number(left) == part })
        }
      }
    }

    if key == "FREQ" or restates_start(key, argument, start) { continue }
    if not apply_part(edit parsed, key, argument) { fail BadRule.damaged("{key}={argument}") }
  }

  if parts.has("COUNT") and parts.has("UNTIL") {
    fail BadRule.unsupported("a rule can't have both COUNT and UNTIL")
  }

  if parsed.rule.flaw() is some(reason) { fail BadRule.unsupported(reason) }
  parsed
}

fn split_parts(value: Str) -> Map<Text, Text> {
  claim every wanted: Parsed {
    if spells(value, wanted) { succeeds and holds(result, wanted) }
  }

  var parts = Map<Text, Text>()
  pieces = value.split(';').list()
  for at, part in pieces {
    invariant every wanted: Parsed {
      if spells(value, wanted) { holds_pieces(parts, value.parts(';')[..at], wanted) }
    }

    prove part.bytes == value.parts(';')[at]
    if part.is_empty() { continue }
    (name, some(argument)) = part.cut('=') else fail BadRule.damaged(part)
    if parts.put(name, argument) is not none { fail BadRule.damaged(part) }
  }

  parts
}

fn parse_frequency(name: Str) -> Frequency? {
  claim every frequency: Frequency {
    if name.bytes == frequency_bytes(frequency) { result == frequency }
  }

  Frequency.from_name(name.lower_ascii())
}

// Some programs spell out the start's own time of day, which changes nothing.
fn restates_start(key: Str, argument: Str, start: Wall) -> Bool {
  seconds = dates.time_of_day(start)
  number = argument.parse_digits(10) else return false
  match key {
    "BYHOUR" => number == seconds / 3600
    "BYMINUTE" => number == seconds / 60 % 60
    "BYSECOND" => number == seconds % 60
    else => false
  }
}

// Returns false if the argument makes no sense.
fn apply_part(edit parsed: Parsed, key: Str, argument: Str) -> Bool {
  claim every wanted: Parsed {
    if key != "FREQ" and spells_argument(argument, part_number(key), wanted) {
      succeeds and result and every part in 0..part_count {
        is_same_in(part, parsed, if part == part_number(key) { wanted } else { old parsed })
      }
    }
  }

  edit rule = parsed.rule
  match key {
    "INTERVAL" => rule.interval = parse_positive(argument) else return false
    "COUNT" => rule.limit = :count(parse_positive(argument) else return false)
    "UNTIL" => parsed.until = values.parse_time(argument) else return false
    "WKST" => rule.week_start = parse_weekday(argument) else return false
    "BYMONTH" => rule.months = parse_months(argument) else return false
    "BYMONTHDAY" => rule.month_days = parse_month_days(argument) else return false
    "BYSETPOS" => rule.positions = parse_positions(argument) else return false
    "BYDAY" => rule.weekdays = parse_weekdays(argument) else return false
    else => fail BadRule.unsupported("{key} isn't supported in a rule")
  }

  true
}

fn parse_months(list: Str) -> List<time.Month>? {
  claim every wanted: List<time.Month> {
    if items_of(list) == wanted.map(each => signed_decimal(each)) { result == wanted }
  }

  parse_list(list, item => time.Month.of(try parse_number(item)))
}

fn parse_month_days(list: Str) -> List<MonthDay>? {
  claim every wanted: List<MonthDay> {
    if items_of(list) == wanted.map(each => signed_decimal(each)) { result == wanted }
  }

  parse_list(list, item => MonthDay.of(try parse_number(item)))
}

fn parse_positions(list: Str) -> List<Position>? {
  claim every wanted: List<Position> {
    if items_of(list) == wanted.map(each => signed_decimal(each)) { result == wanted }
  }

  parse_list(list, item => Position.of(try parse_number(item)))
}

fn parse_weekdays(list: Str) -> List<NthWeekday>? {
  claim every wanted: List<NthWeekday> {
    if items_of(list) == wanted.map(each => weekday_bytes(each)) { result == wanted }
  }

  parse_list(list, item => parse_nth_weekday(item))
}

fn parse_number(text: Str) -> Int? {
  claim every number: Int {
    if text.bytes == signed_decimal(number) { result == number }
  }

  text.to_int()
}

fn parse_positive(text: Str) -> Positive? {
  claim every number: Positive {
    if text.bytes == decimal(number) { result == number }
  }

  Positive.of(try text.parse_digits(10))
}

fn parse_weekday(code: Str) -> Weekday? {
  claim every weekday: Weekday {
    if code == weekday.code { result == weekday }
  }

  Weekday.all.first_where(weekday => weekday.code == code)
}

fn parse_nth_weekday(item: Str) -> NthWeekday? {
  claim every wanted: NthWeekday {
    if item.bytes == weekday_bytes(wanted) { result == wanted }
  }

  weekday = try parse_weekday(item.last_bytes(2))
  number = item.trim_suffix(weekday.code)
  NthWeekday {
    nth: if number.is_empty() { none } else { try Week.of(try parse_number(number)) },
    weekday,
  }
}

// Returns the last day whose occurrence doesn't start after `until`. `instant_on` says when a day's
// occurrence starts.
pub fn last_day(until: Time, start: Wall, instant_on: fn(Day) -> Instant) -> Day {
  if until.basis is :all_day { return until.day() }
  if until.basis is not :utc { return dates.day_of(until.wall - dates.time_of_day(start)) }
  var day = until.day() + 1  // No clock is a whole day ahead of UTC.
  while instant_on(day) > until.wall { day -= 1 }
  day
}

// The same for a session that starts at this time.
pub fn last_day_of_session(until: Time, start: Time, known: Zones) -> Day {
  claim is_last_day(until, start, result, known)

  last_day(until, start.wall, day => start.on_day(day).instant(known))
}

// Returns the UNTIL that ends a session's rule on this day. The RFC wants it in UTC when the start
// is in a zone. But where a zone skips a whole day, that day's occurrence starts with the next
// one's, and only a local time can tell them apart.
pub fn until_for(start: Time, day: Day, known: Zones) -> Time {
  claim is_last_day(result, start, day, known)

  last = start.on_day(day)
  if not start.basis.is_fixed() { return last }
  instant = last.instant(known)
  if start.on_day(day + 1).instant(known) <= instant { return Time { ..last, basis: :floating } }
  Time { wall: instant, basis: :utc }
}

// A rule ends on the same day after an export and an import, whatever the clocks do.
pub proof fn until_reads_back(start: Time, day: Day, known: Zones) {
  claim if until_for(start, day, known) returns until {
    if last_day_of_session(until, start, known) returns last { last == day }
  }
}

// True if UNTIL allows this day's occurrence, and none after it.
spec fn is_last_day(until: Time, start: Time, day: Int, known: Zones) -> Bool {
  allows(until, start, day, known) and every later: Day {
    if later > day { not allows(until, start, later, known) }
  }
}

spec fn allows(until: Time, start: Time, day: Int, known: Zones) -> Bool {
  wall = day * dates.day_seconds + start.wall.floor_mod(dates.day_seconds)
  match until.basis {
    :all_day => day <= until.wall.floor_div(dates.day_seconds)
    :utc => clocks.instant_on(start.basis, wall, known) <= until.wall
    :floating | :zone(_) => wall <= until.wall
  }
}

// `until_on` gives the time at which a day's occurrence starts, in the form that UNTIL needs.
pub fn format(rule: Rule, until_on: fn(Day) -> Time) -> Text {
  :until(day) = rule.limit else return text_of(Parsed { rule, until: none })

  // On the calendar's first day, UTC can still be in the day before. Its first second is a time
  // that can be written, and is still earlier than the next day's occurrence.
  until = until_on(day)
  text_of(Parsed {
    rule: Rule { ..rule, limit: :forever },
    until: Time { ..until, wall: max(until.wall, dates.midnight(dates.first_day)) },
  })
}

fn text_of(parsed: Parsed) -> Text {
  claim if can_be_written(parsed) { spells(result, parsed) }

  rule = parsed.rule
  var text = frequency_part(parsed)
  add_part(
    edit text,
    "INTERVAL",
    if rule.interval > 1 { "{rule.interval}" } else { "" },
    proof_only(parsed),
  )
  add_part(
    edit text,
    "COUNT",
    if rule.limit is :count(count) { "{count}" } else { "" },
    proof_only(parsed),
  )
  add_part(
    edit text,
    "UNTIL",
    if parsed.until is some(until) { values.time_text(until) } else { "" },
    proof_only(parsed),
  )
  add_part(edit text, "BYMONTH", list_text(rule.months.map(month => "{month}")), proof_only(parsed))
  add_part(
    edit text,
    "BYMONTHDAY",
    list_text(rule.month_days.map(day => "{day}")),
    proof_only(parsed),
  )
  add_part(
    edit text,
    "BYDAY",
    list_text(rule.weekdays.map(day => nth_weekday_text(day))),
    proof_only(parsed),
  )
  add_part(
    edit text,
    "BYSETPOS",
    list_text(rule.positions.map(position => "{position}")),
    proof_only(parsed),
  )
  add_part(
    edit text,
    "WKST",
    if rule.week_start != :mon { rule.week_start.code } else { "" },
    proof_only(parsed),
  )
  text
}

fn frequency_part(parsed: Parsed) -> Text {
  claim spells_parts(result.parts(';'), parsed, freq_number + 1)

  name = parsed.rule.frequency.name.upper_ascii()

  "FREQ={name}"
}

fn nth_weekday_text(day: NthWeekday) -> Text {
  claim result == weekday_bytes(day) and parsing.is_item(result)

  if day.nth is some(nth) { "{nth}{day.weekday.code}" } else { day.weekday.code }
}

fn list_text(items: [Text]) -> Text {
  proved require every item in items { parsing.is_item(item) }
  claim result.is_empty() == items.is_empty() and not result.has(';')
  claim items.is_empty() or items_of(result) == items.map(item => item.bytes)

  proof if items.size > 0 { parsing.list_reads_back(items.map(item => item.bytes), ",") }
  items.join(",")
}

// Adds nothing if the argument is empty.
fn add_part(edit text: Text, key: Str, argument: Str, parsed: ProofOnly<Parsed>) {
  spec part = part_number(key)
  proved require freq_number < part < part_count
  proved require if can_be_written(parsed) {
    spells_parts(text.parts(';'), parsed, part)
      and not argument.has(';')
      and if argument.is_empty() {
        can_leave_out(part, parsed)
      } else {
        spells_argument(argument, part, parsed)
      }
  }

  claim if can_be_written(parsed) { spells_parts(text.parts(';'), parsed, part + 1) }

  if argument.is_empty() { return }
  proof if can_be_written(parsed) { part_is_added(text, part, argument, parsed) }
  text.add(";{key}={argument}")
}

// Any rule that the RFC permits comes back as it was.
pub proof fn rule_reads_back(parsed: Parsed, start: Wall) {
  require can_be_written(parsed)
  claim if text_of(parsed) returns text { parse(text, start) == parsed }
}
