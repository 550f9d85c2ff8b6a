// How an RRULE spells a rule, and why it reads back.
part of rules

// The parts that `format` can write, in its order.
spec fn part_name(part: Int) -> [u8] {
  match part {
    0 => "FREQ"
    1 => "INTERVAL"
    2 => "COUNT"
    3 => "UNTIL"
    4 => "BYMONTH"
    5 => "BYMONTHDAY"
    6 => "BYDAY"
    7 => "BYSETPOS"
    else => "WKST"
  }
}

// Returns `part_count` for any other name.
spec fn part_number(name: [u8]) -> Int {
  opaque

  claim 0 <= result <= part_count and (result == part_count or name == part_name(result))
  claim every part in 0..part_count {
    if name == part_name(part) { result == part }
  }

  if name == "FREQ" {
    0
  } else if name == "INTERVAL" {
    1
  } else if name == "COUNT" {
    2
  } else if name == "UNTIL" {
    3
  } else if name == "BYMONTH" {
    4
  } else if name == "BYMONTHDAY" {
    5
  } else if name == "BYDAY" {
    6
  } else if name == "BYSETPOS" {
    7
  } else if name == "WKST" {
    8
  } else {
    part_count
  }
}

spec fn frequency_bytes(frequency: Frequency) -> [u8] {
  match frequency {
    :daily => "DAILY"
    :weekly => "WEEKLY"
    :monthly => "MONTHLY"
    :yearly => "YEARLY"
  }
}

spec fn weekday_bytes(day: NthWeekday) -> [u8] {
  (if day.nth is some(nth) { signed_decimal(nth) } else { [] }) + day.weekday.code
}

spec fn spells_argument(text: [u8], part: Int, wanted: Parsed) -> Bool {
  opaque

  rule = wanted.rule
  match part {
    0 => text == frequency_bytes(rule.frequency)
    1 => text == decimal(rule.interval)
    2 => rule.limit is :count(count) and text == decimal(count)
    3 => wanted.until is some(until) and values.spells_time(text, until)
    4 => items_of(text) == rule.months.map(month => signed_decimal(month))
    5 => items_of(text) == rule.month_days.map(day => signed_decimal(day))
    6 => items_of(text) == rule.weekdays.map(day => weekday_bytes(day))
    7 => items_of(text) == rule.positions.map(position => signed_decimal(position))
    8 => text == rule.week_start.code
    else => false
  }
}

spec fn is_same_in(part: Int, a: Parsed, b: Parsed) -> Bool {
  match part {
    0 => a.rule.frequency == b.rule.frequency
    1 => a.rule.interval == b.rule.interval
    2 => a.rule.limit == b.rule.limit
    3 => a.until == b.until
    4 => a.rule.months == b.rule.months
    5 => a.rule.month_days == b.rule.month_days
    6 => a.rule.weekdays == b.rule.weekdays
    7 => a.rule.positions == b.rule.positions
    else => a.rule.week_start == b.rule.week_start
  }
}

spec fn can_leave_out(part: Int, wanted: Parsed) -> Bool {
  part != freq_number
    and is_same_in(part, wanted, Parsed { rule: Rule { frequency: :daily }, until: none })
}

spec fn number_of(piece: [u8]) -> Int { part_number(piece.cut('=').0) }

// True if the pieces give the parts before `end`, each at most once.
spec fn spells_parts(pieces: [[u8]], wanted: Parsed, end: Int) -> Bool {
  opaque

  (every piece in pieces {
    number_of(piece) < end
      and piece.cut('=').1 is some(text)
      and spells_argument(text, number_of(piece), wanted)
  })
    and pieces.all_distinct(piece => number_of(piece))
    and every part in 0..end {
      can_leave_out(part, wanted) or any piece in pieces { number_of(piece) == part }
    }
}

spec fn spells(value: [u8], wanted: Parsed) -> Bool {
  spells_parts(value.parts(';'), wanted, part_count)
    and recurrence.is_permitted(wanted.rule)
    and (wanted.until is none or wanted.rule.limit is :forever)
}

spec fn holds_pieces(parts: Map<Text, Text>, pieces: [[u8]], wanted: Parsed) -> Bool {
  (every name, text in parts {
    spells_argument(text, part_number(name), wanted)
      and any piece in pieces { number_of(piece) == part_number(name) }
  })
    and every piece in pieces {
      any name, _ in parts { number_of(piece) == part_number(name) }
    }
}

spec fn holds(parts: Map<Text, Text>, wanted: Parsed) -> Bool {
  (every name, text in parts { spells_argument(text, part_number(name), wanted) })
    and every part in 0..part_count {
      can_leave_out(part, wanted) or any name, _ in parts { part_number(name) == part }
    }
}

spec fn can_be_written(parsed: Parsed) -> Bool {
  recurrence.is_permitted(parsed.rule)
    and parsed.rule.limit is not :until(_)
    and match parsed.until {
      none => true
      some(until) =>
        parsed.rule.limit is :forever and until.is_exact() and until.basis is not :zone(_)
    }
}

proof fn part_is_added(before: [u8], part: Int, text: [u8], wanted: Parsed) {
  require freq_number < part < part_count, spells_parts(before.parts(';'), wanted, part)
  require spells_argument(text, part, wanted), not text.has(';')
  claim spells_parts(
    (before + [';'] + (part_name(part) + ['='] + text)).parts(';'),
    wanted,
    part + 1,
  )

  spec piece = part_name(part) + ['='] + text
  prove not part_name(part).has(';') and not part_name(part).has('=')
  parts_join(before, ';', piece)
  prove number_of(piece) == part
}
