// How a timetable spells a rule, and why it reads back.
part of repeats

spec fn ordinal_bytes(number: Int) -> [u8] {
  if number == -1 { return "last" }
  counted = decimal(number.abs()) + suffix_bytes(number.abs())
  if number < 0 { counted + "-last" } else { counted }
}

spec fn suffix_bytes(number: Int) -> [u8] {
  if 11 <= number % 100 <= 13 { return "th" }
  if number % 10 == 1 {
    "st"
  } else if number % 10 == 2 {
    "nd"
  } else if number % 10 == 3 {
    "rd"
  } else {
    "th"
  }
}

spec fn weekday_bytes(day: NthWeekday) -> [u8] {
  (if day.nth is some(nth) { ordinal_bytes(nth) + [' '] } else { [] }) + day.weekday.name
}

spec fn month_bytes(month: time.Month) -> [u8] { month_names[month - 1] }

// It can go in a list, and can't be taken for the start of "the".
spec fn is_item(text: [u8]) -> Bool {
  is_tidy(text) and not text.has(',') and text.size >= 3 and text[..3] != "the"
}

spec fn frequency_bytes(rule: Rule) -> [u8] {
  if rule.interval == 1 { return rule.frequency.name }
  "every" + [' '] + (decimal(rule.interval) + [' '] + (rule.frequency.unit + ['s']))
}

spec fn kind_of(clause: [u8]) -> Clause {
  if clause.starts_with("on the ") { return :month_days }
  if clause.starts_with("on ") { return :weekdays }
  if clause.starts_with("in ") { return :months }
  if clause.starts_with("pick ") { return :positions }
  if clause.starts_with("weeks start on ") { :week_start } else { :limit }
}

spec fn spells_clause(clause: [u8], rule: Rule) -> Bool {
  opaque

  match kind_of(clause) {
    :months => items_of(clause[3..]) == rule.months.map(month => month_bytes(month))
    :month_days => items_of(clause[7..]) == rule.month_days.map(day => ordinal_bytes(day))
    :weekdays => items_of(clause[3..]) == rule.weekdays.map(day => weekday_bytes(day))
    :positions => items_of(clause[5..]) == rule.positions.map(position => ordinal_bytes(position))
    :week_start => clause[15..] == rule.week_start.name
    :limit => spells_limit(clause, rule.limit)
  }
}

spec fn spells_limit(clause: [u8], limit: Limit) -> Bool {
  match limit {
    :forever => false
    :count(count) => clause == decimal(count) + if count == 1 { " time" } else { " times" }
    :until(day) =>
      dates.first_day <= day < dates.last_day and clause == "until " + dates.day_bytes(day)
  }
}

spec fn is_same_in(kind: Clause, a: Rule, b: Rule) -> Bool {
  match kind {
    :months => a.months == b.months
    :month_days => a.month_days == b.month_days
    :weekdays => a.weekdays == b.weekdays
    :positions => a.positions == b.positions
    :week_start => a.week_start == b.week_start
    :limit => a.limit == b.limit
  }
}

spec fn can_leave_out(kind: Clause, rule: Rule) -> Bool {
  is_same_in(kind, rule, Rule { frequency: :daily })
}

// True if the clauses give the frequency, and then each of the kinds before `end` at most once.
spec fn spells_clauses(clauses: [[u8]], rule: Rule, end: Int) -> Bool {
  opaque

  clauses.size > 0
    and clauses[0] == frequency_bytes(rule)
    and (every at in 1..clauses.size {
      Int(kind_of(clauses[at])) < end and spells_clause(clauses[at], rule)
    })
    and (every at in 1..clauses.size {
      every earlier in 1..at { kind_of(clauses[earlier]) != kind_of(clauses[at]) }
    })
    and every kind: Clause {
      Int(kind) >= end
        or can_leave_out(kind, rule)
        or any at in 1..clauses.size { kind_of(clauses[at]) == kind }
    }
}

// A piece of a rule, without the space that follows a semicolon.
spec fn clause_in(piece: [u8]) -> [u8] {
  if piece.starts_with(" ") { piece[1..] } else { piece }
}

spec fn clauses_of(text: [u8]) -> [[u8]] { text.parts(';').map(piece => clause_in(piece)) }

spec fn is_plain(text: [u8]) -> Bool {
  opaque

  (every byte in text { not 'A' <= byte <= 'Z' })
    and every piece in text.parts(';') { is_tidy(clause_in(piece)) }
}

spec fn spells_start(text: [u8], rule: Rule, end: Int) -> Bool {
  is_plain(text) and spells_clauses(clauses_of(text), rule, end)
}

spec fn spells(text: [u8], rule: Rule) -> Bool {
  spells_start(text, rule, 6) and recurrence.is_permitted(rule)
}

// A reader turns a later `until` into no limit at all.
spec fn can_be_written(rule: Rule) -> Bool {
  recurrence.is_permitted(rule)
    and if rule.limit is :until(day) { dates.first_day <= day < dates.last_day } else { true }
}

// True if `clause` is how a rule's part of this kind is written, with nothing for a default.
spec fn is_clause_for(clause: [u8], kind: Clause, rule: Rule) -> Bool {
  if clause.size == 0 { return can_leave_out(kind, rule) }
  is_tidy(clause) and kind_of(clause) == kind and spells_clause(clause, rule)
}

proof fn clause_is_added(before: [u8], clause: [u8], kind: Clause, rule: Rule) {
  require spells_start(before, rule, Int(kind)), is_clause_for(clause, kind, rule)

  spec after = if clause.size == 0 { before } else { before + [';'] + ([' '] + clause) }
  claim spells_start(after, rule, Int(kind) + 1)

  if clause.size > 0 {
    parts_join(before, ';', [' '] + clause)
    prove clause_in([' '] + clause) == clause
    prove clauses_of(after) == clauses_of(before) + [clause]
  }
}

proof fn piece_is_tidied(piece: [u8]) {
  require is_tidy(clause_in(piece))
  claim piece.word_list().join(" ") == clause_in(piece)

  spacing.tidy_text_is_kept(clause_in(piece))
  spacing.space_is_dropped(clause_in(piece))
}

proof fn frequency_words(rule: Rule) {
  claim frequency_bytes(rule).word_list()
    == if rule.interval == 1 {
      [rule.frequency.name.bytes]
    } else {
      ["every".bytes, decimal(rule.interval), rule.frequency.unit + ['s']]
    }

  claim is_tidy(frequency_bytes(rule))

  spec unit = rule.frequency.unit + ['s']

  spacing.first_word(rule.frequency.name, [])
  spacing.first_word(unit, [])
  spacing.first_word(decimal(rule.interval), unit)
}
