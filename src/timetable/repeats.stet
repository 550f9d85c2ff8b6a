// A timetable's words for a rule, such as "every 2 weeks; on mon, wed; 10 times".
part specs/repeats

import time
import /src/dates { Weekday }
import /src/parsing { items_of, parse_list }
import /src/recurrence { Frequency, Limit, MonthDay, NthWeekday, Position, Positive, Rule, Week }
import ./specs/spacing { is_tidy }

pub data BadRule { message: Text }

const month_names: [Str; 12] = [
  "jan", "feb", "mar", "apr", "may", "jun", "jul", "aug", "sep", "oct", "nov", "dec",
]

type Clause = months | month_days | weekdays | positions | week_start | limit

pub fn parse(text: Str) -> Rule {
  claim every wanted: Rule {
    if spells(text, wanted) { succeeds and result == wanted }
  }

  clauses = split_clauses(text)
  var rule = parse_frequency(clauses[0]) else fail BadRule {
    message: "a rule starts with words like `daily`, `monthly` or `every 2 weeks`",
  }

  var seen = List<Clause>()
  for at in 1..clauses.size {
    invariant every wanted: Rule {
      if spells(text, wanted) {
        rule.frequency == wanted.frequency
          and rule.interval == wanted.interval
          and every each: Clause {
            (is_same_in(each, rule, wanted)
                or any later in at..clauses.size { kind_of(clauses_of(text)[later]) == each })
              and (not seen.has(each)
                or any earlier in 1..at { kind_of(clauses_of(text)[earlier]) == each })
          }
      }
    }

    clause = clauses[at]
    kind = apply_clause(edit rule, clause)
      else fail BadRule { message: "`{clause}` isn't understood in a rule" }
    if seen.has(kind) {
      fail BadRule { message: "`{clause}` clashes with an earlier part of the rule" }
    }

    seen.push(kind)
  }

  if rule.flaw() is some(message) { fail BadRule { message } }
  rule
}

fn split_clauses(text: Str) -> List<Text> {
  claim if is_plain(text) {
    result.size == clauses_of(text).size
      and every at in 0..result.size { result[at] == clauses_of(text)[at] }
  }

  lower = text.lower_ascii()
  lower.split(';').map(piece => tidy(piece))
}

fn tidy(piece: Str) -> Text {
  claim if is_tidy(clause_in(piece)) { result == clause_in(piece) } by { piece_is_tidied(piece) }

  piece.words().list().join(" ")
}

fn parse_frequency(clause: Str) -> Rule? {
  claim every wanted: Rule {
    if clause.bytes == frequency_bytes(wanted) {
      result == Rule { frequency: wanted.frequency, interval: wanted.interval }
    }
  } by {
    frequency_words(wanted)
  }

  (interval, unit) = match clause.words().list() {
    [name] => return Rule { frequency: try Frequency.from_name(name) }
    ["every", word] => (1, word)
    ["every", number, word] => (try number.parse_digits(10), word.trim_suffix("s"))
    else => return none
  }

  Rule {
    frequency: try Frequency.all.first_where(each => each.unit == unit),
    interval: try Positive.of(interval),
  }
}

// Returns which kind of clause it was, or none if it makes no sense.
fn apply_clause(edit rule: Rule, clause: Str) -> Clause? {
  claim rule.frequency == old rule.frequency and rule.interval == old rule.interval
  claim every wanted: Rule {
    if spells_clause(clause, wanted) {
      result == kind_of(clause) and every kind: Clause {
        is_same_in(kind, rule, if kind == kind_of(clause) { wanted } else { old rule })
      }
    }
  }

  if clause.strip_prefix("on the ") is some(list) {
    rule.month_days = try parse_month_days(list)
    :month_days
  } else if clause.strip_prefix("on ") is some(list) {
    rule.weekdays = try parse_weekdays(list)
    :weekdays
  } else if clause.strip_prefix("in ") is some(list) {
    rule.months = try parse_months(list)
    :months
  } else if clause.strip_prefix("pick ") is some(list) {
    rule.positions = try parse_positions(list)
    :positions
  } else if clause.strip_prefix("weeks start on ") is some(name) {
    rule.week_start = try parse_name(name)
    :week_start
  } else {
    rule.limit = try parse_limit(clause)
    :limit
  }
}

fn parse_limit(clause: Str) -> Limit? {
  claim every wanted: Limit {
    if spells_limit(clause, wanted) { result == wanted }
  }

  if clause.strip_prefix("until ") is some(date) {
    return recurrence.until(try dates.parse_day(date))
  }

  number = try (clause.strip_suffix(" times") else clause.strip_suffix(" time"))
  :count(try Positive.of(try number.parse_digits(10)))
}

fn parse_months(list: Str) -> List<time.Month>? {
  claim every wanted: List<time.Month> {
    if items_of(list) == wanted.map(each => month_bytes(each)) { result == wanted }
  }

  parse_list(list, item => parse_month(item))
}

fn parse_month_days(list: Str) -> List<MonthDay>? {
  claim every wanted: List<MonthDay> {
    if items_of(list) == wanted.map(each => ordinal_bytes(each)) { result == wanted }
  }

  parse_list(list, item => MonthDay.of(try parse_ordinal(item)))
}

fn parse_positions(list: Str) -> List<Position>? {
  claim every wanted: List<Position> {
    if items_of(list) == wanted.map(each => ordinal_bytes(each)) { result == wanted }
  }

  parse_list(list, item => Position.of(try parse_ordinal(item)))
}

fn parse_weekdays(list: Str) -> List<NthWeekday>? {
  claim every wanted: List<NthWeekday> {
    if items_of(list) == wanted.map(each => weekday_bytes(each)) { result == wanted }
  }

  parse_list(list, item => parse_weekday(item))
}

fn parse_month(name: Str) -> time.Month? {
  claim every month: time.Month {
    if name.bytes == month_bytes(month) { result == month }
  }

  time.Month.of((try month_names.find(name)) + 1)
}

fn parse_name(name: Str) -> Weekday? {
  claim every weekday: Weekday {
    if name == weekday.name { result == weekday }
  }

  Weekday.from_name(name)
}

fn parse_weekday(item: Str) -> NthWeekday? {
  claim every wanted: NthWeekday {
    if item.bytes == weekday_bytes(wanted) { result == wanted }
  }

  (ordinal, some(name)) = item.cut(' ')
    else return NthWeekday { nth: none, weekday: try parse_name(item) }

  NthWeekday { nth: try Week.of(try parse_ordinal(ordinal)), weekday: try parse_name(name) }
}

// Reads "2nd" as 2, "last" as -1 and "2nd-last" as -2.
fn parse_ordinal(word: Str) -> Int? {
  claim every wanted: Position {
    if word.bytes == ordinal_bytes(wanted) { result == wanted }
  }

  if word == "last" { return -1 }
  counted = word.trim_suffix("-last")
  digits = counted.trim_end_chars(ascii_set("stndrh"))
  prove every wanted: Position {
    if word.bytes == ordinal_bytes(wanted) {
      counted.bytes == ordinal_bytes(wanted.abs()) and digits.parse_digits(10) == wanted.abs()
    }
  } by {
    number_reads_back(wanted.abs(), 0)
    prove counted.bytes == decimal(wanted.abs()) + suffix_bytes(wanted.abs())
    prove digits.bytes == decimal(wanted.abs())
  }

  number = try digits.parse_digits(10)
  if counted != ordinal_text(number) { return none }
  if counted == word { number } else { -number }
}

fn ordinal_text(number: Int) -> Text {
  claim result == ordinal_bytes(number) and is_item(result)

  if number == -1 { return "last" }
  if number < 0 { return "{ordinal_text(-number)}-last" }
  suffix = match if number % 100 is 11..=13 { 0 } else { number % 10 } {
    1 => "st"
    2 => "nd"
    3 => "rd"
    else => "th"
  }

  "{number}{suffix}"
}

fn weekday_text(day: NthWeekday) -> Text {
  claim result == weekday_bytes(day) and is_item(result)

  if day.nth is some(nth) { "{ordinal_text(nth)} {day.weekday.name}" } else { day.weekday.name }
}

fn month_text(month: time.Month) -> Text {
  claim result == month_bytes(month) and is_item(result)

  month_names[month - 1]
}

pub fn format(rule: Rule) -> Text {
  claim if can_be_written(rule) { spells(result, rule) }

  var text = frequency_text(rule)
  add_clause(edit text, rule, :months)
  add_clause(edit text, rule, :month_days)
  add_clause(edit text, rule, :weekdays)
  add_clause(edit text, rule, :positions)
  add_clause(edit text, rule, :week_start)
  add_clause(edit text, rule, :limit)
  text
}

fn frequency_text(rule: Rule) -> Text {
  claim spells_start(result, rule, 0) by { parts_one(result, ';') }

  if rule.interval == 1 {
    rule.frequency.name
  } else {
    "every {rule.interval} {rule.frequency.unit}s"
  }
}

fn add_clause(edit text: Text, rule: Rule, kind: Clause) {
  claim if can_be_written(rule) and spells_start(old text, rule, Int(kind)) {
    spells_start(text, rule, Int(kind) + 1)
  }

  clause = clause_text(rule, kind)
  proof if can_be_written(rule) and spells_start(text, rule, Int(kind)) {
    clause_is_added(text, clause, kind, rule)
  }

  if not clause.is_empty() { text.add("; {clause}") }
}

// Returns "" if the rule has no need of such a clause.
fn clause_text(rule: Rule, kind: Clause) -> Text {
  claim if can_be_written(rule) { is_clause_for(result, kind, rule) }

  match kind {
    :months => list_text("in", rule.months.map(month => month_text(month)))
    :month_days => list_text("on the", rule.month_days.map(day => ordinal_text(day)))
    :weekdays => list_text("on", rule.weekdays.map(day => weekday_text(day)))
    :positions => list_text("pick", rule.positions.map(position => ordinal_text(position)))
    :week_start => week_start_text(rule.week_start)
    :limit => limit_text(rule.limit)
  }
}

fn list_text(opening: Str, items: [Text]) -> Text {
  proved require is_tidy(opening), every item in items { is_item(item) }
  claim result.is_empty() == items.is_empty()
  claim if items.size > 0 {
    is_tidy(result)
      and result.size >= opening.size + 4
      and result.bytes[..opening.size + 1] == opening + [' ']
      and result.bytes[opening.size + 1..opening.size + 4] != "the"
      and items_of(result.bytes[opening.size + 1..]) == items.map(item => item.bytes)
  }

  if items.is_empty() { return "" }
  list = items.join(", ")
  proof parsing.list_reads_back(items.map(item => item.bytes), ", ")
  proof spacing.tidy_list(items.map(item => item.bytes))
  "{opening} {list}"
}

fn week_start_text(weekday: Weekday) -> Text {
  claim if weekday == :mon {
    result.is_empty()
  } else {
    is_tidy(result) and result == "weeks start on " + weekday.name
  }

  if weekday == :mon { "" } else { "weeks start on {weekday.name}" }
}

fn limit_text(limit: Limit) -> Text {
  claim if limit is :forever {
    result.is_empty()
  } else {
    if limit is :count(_) or (limit is :until(day) and dates.first_day <= day < dates.last_day) {
      is_tidy(result) and kind_of(result) is :limit and spells_limit(result, limit)
    } else {
      true
    }
  }

  match limit {
    :forever => ""
    :count(count) => "{count} {if count == 1 { "time" } else { "times" }}"
    :until(day) => "until {dates.day_text(day)}"
  }
}

// Any rule that the RFC permits comes back as it was.
pub proof fn rule_reads_back(rule: Rule) {
  require can_be_written(rule)
  claim if format(rule) returns text { parse(text) == rule }
}
