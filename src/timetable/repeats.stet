// A timetable's words for a rule, such as "every 2 weeks; on mon, wed; 10 times".
import time
import /src/dates { Weekday }
import /src/parsing { parse_list }
import /src/recurrence { Frequency, MonthDay, NthWeekday, Position, Positive, Rule, Week }

pub data BadRule { message: Text }

const month_names: [Str; 12] = [
  "jan", "feb", "mar", "apr", "may", "jun", "jul", "aug", "sep", "oct", "nov", "dec",
]

type Clause = months | month_days | weekdays | positions | week_start | limit

pub fn parse(text: Str) -> Rule {
  clauses = text.lower_ascii().split(';').map(clause => clause.words().list().join(" "))
  var rule = parse_frequency(clauses[0]) else fail BadRule {
    message: "a rule starts with words like `daily`, `monthly` or `every 2 weeks`",
  }

  var seen = List<Clause>()
  for clause in clauses[1..] {
    kind = apply_clause(edit rule, clause)
      else fail BadRule { message: "`{clause}` isn't understood in a rule" }
    if seen.has(kind) {
      fail BadRule { message: "`{clause}` clashes with an earlier part of the rule" }
    }

    seen.push(kind)
  }

  if rule.flaw() is some(message) { fail BadRule { message } }
  rule
}

fn parse_frequency(clause: Str) -> Rule? {
  (interval, unit) = match clause.words().list() {
    [name] => return Rule { frequency: try Frequency.from_name(name) }
    ["every", word] => (1, word)
    ["every", number, word] => (try number.parse_digits(10), word.trim_suffix("s"))
    else => return none
  }

  Rule {
    frequency: try Frequency.all.first_where(each => each.unit == unit),
    interval: try Positive.of(interval),
  }
}

// Returns which kind of clause it was, or none if it makes no sense.
fn apply_clause(edit rule: Rule, clause: Str) -> Clause? {
  if clause.strip_prefix("on the ") is some(list) {
    rule.month_days = try parse_list(list, item => MonthDay.of(try parse_ordinal(item)))
    :month_days
  } else if clause.strip_prefix("on ") is some(list) {
    rule.weekdays = try parse_list(list, item => parse_weekday(item))
    :weekdays
  } else if clause.strip_prefix("in ") is some(list) {
    rule.months = try parse_list(list, item => time.Month.of((try month_names.find(item)) + 1))
    :months
  } else if clause.strip_prefix("pick ") is some(list) {
    rule.positions = try parse_list(list, item => Position.of(try parse_ordinal(item)))
    :positions
  } else if clause.strip_prefix("weeks start on ") is some(name) {
    rule.week_start = try Weekday.from_name(name)
    :week_start
  } else if clause.strip_prefix("until ") is some(date) {
    rule.limit = recurrence.until(try dates.parse_day(date))
    :limit
  } else {
    number = try (clause.strip_suffix(" times") else clause.strip_suffix(" time"))
    rule.limit = :count(try Positive.of(try number.parse_digits(10)))
    :limit
  }
}

fn parse_weekday(item: Str) -> NthWeekday? {
  (ordinal, some(name)) = item.cut(' ')
    else return NthWeekday { nth: none, weekday: try Weekday.from_name(item) }

  NthWeekday { nth: try Week.of(try parse_ordinal(ordinal)), weekday: try Weekday.from_name(name) }
}

// Reads "2nd" as 2, "last" as -1 and "2nd-last" as -2.
fn parse_ordinal(word: Str) -> Int? {
  if word == "last" { return -1 }
  counted = word.trim_suffix("-last")
  number = try counted.trim_end_chars(ascii_set("stndrh")).parse_digits(10)
  if counted != ordinal_text(number) { return none }
  if counted == word { number } else { -number }
}

fn ordinal_text(number: Int) -> Text {
  if number == -1 { return "last" }
  if number < 0 { return "{ordinal_text(-number)}-last" }
  suffix = match if number % 100 is 11..=13 { 0 } else { number % 10 } {
    1 => "st"
    2 => "nd"
    3 => "rd"
    else => "th"
  }

  "{number}{suffix}"
}

fn weekday_text(day: NthWeekday) -> Text {
  if day.nth is some(nth) { "{ordinal_text(nth)} {day.weekday.name}" } else { day.weekday.name }
}

pub fn format(rule: Rule) -> Text {
  var text: Text = if rule.interval == 1 {
    rule.frequency.name
  } else {
    "every {rule.interval} {rule.frequency.unit}s"
  }

  add_list(edit text, "in", rule.months.map(month => "{month_names[month - 1]}"))
  add_list(edit text, "on the", rule.month_days.map(day => ordinal_text(day)))
  add_list(edit text, "on", rule.weekdays.map(day => weekday_text(day)))
  add_list(edit text, "pick", rule.positions.map(position => ordinal_text(position)))
  if rule.week_start != :mon { text.add("; weeks start on {rule.week_start.name}") }
  match rule.limit {
    :forever => text
    :count(count) => "{text}; {count} {if count == 1 { "time" } else { "times" }}"
    :until(day) => "{text}; until {dates.day_text(day)}"
  }
}

fn add_list(edit text: Text, opening: Str, items: [Text]) {
  if not items.is_empty() { text.add("; {opening} {items.join(", ")}") }
}
