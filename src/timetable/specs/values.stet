// How a timetable spells a time and a length, and why they read back.
part of values

spec fn is_defined(basis: Basis, zones: Zones) -> Bool {
  if basis is :zone(name) { zones.has(name) } else { true }
}

spec fn is_word(text: [u8]) -> Bool {
  every byte in text { byte > ' ' }
}

spec fn spells_basis(text: [u8], basis: Basis) -> Bool {
  opaque

  claim if result { text.size > 0 and not text[0].is_space() }

  text.size > 0 and not text[0].is_space() and match basis {
    :all_day => false
    :floating => text == "floating"
    :utc => text == "UTC"
    :zone(name) => text != "UTC" and text != "floating" and outline.spells(text, name)
  }
}

// The date and the zone are left out if they're the defaults.
spec fn spells_time(text: [u8], time: Time, defaults: Defaults) -> Bool {
  date = dates.day_bytes(dates.day_of(time.wall))
  if not time.is_exact() { return false }
  if time.basis is :all_day { return text == date }
  if defaults.day == dates.day_of(time.wall) { return spells_clock(text, time, defaults) }
  text.size > 11
    and text[..10] == date
    and text[10] == ' '
    and spells_clock(text[11..], time, defaults)
}

spec fn spells_clock(text: [u8], time: Time, defaults: Defaults) -> Bool {
  clock = dates.clock_bytes(dates.time_of_day(time.wall))
  if defaults.basis == time.basis { return text == clock }
  text.size > clock.size + 1
    and text[..clock.size] == clock
    and text[clock.size] == ' '
    and spells_basis(text[clock.size + 1..], time.basis)
}

spec fn spells_all_day(text: [u8], date: Time) -> Bool {
  date.basis is :all_day
    and date.is_exact()
    and text.size > 11
    and text[..10] == dates.day_bytes(dates.day_of(date.wall))
    and text[10] == ' '
    and text[11..] == "all-day"
}

spec fn are_parts_of(day: Day?, clock: [u8], zone: [u8], time: Time, defaults: Defaults) -> Bool {
  if time.basis is :all_day { return day == dates.day_of(time.wall) and clock.size == 0 }
  (day else defaults.day) == dates.day_of(time.wall)
    and clock == dates.clock_bytes(dates.time_of_day(time.wall))
    and if defaults.basis == time.basis { zone.size == 0 } else { spells_basis(zone, time.basis) }
}

spec fn length_bytes(length: Length) -> [u8] {
  if length.days == 0 and length.seconds == 0 { return decimal(0) + ['m'] }
  amount_bytes(length.days, 'd') + seconds_bytes(length.seconds)
}

spec fn seconds_bytes(seconds: Int) -> [u8] {
  amount_bytes(seconds / 3600, 'h')
    + (amount_bytes(seconds / 60 % 60, 'm') + amount_bytes(seconds % 60, 's'))
}

spec fn amount_bytes(amount: Int, letter: u8) -> [u8] {
  if amount > 0 { decimal(amount) + [letter] } else { [] }
}

// True if reading this unit leaves the text as it is.
spec fn lacks(text: [u8], letter: u8) -> Bool {
  first_amount(text, letter).0 == 0
    and first_amount(text, letter).1 == text
    and (text.size == 0 or text[0] >= '0')
}

proof fn amount_is_read(amount: Int, letter: u8, rest: [u8]) {
  require amount >= 0, letter >= 'a', lacks(rest, letter)

  spec text = amount_bytes(amount, letter) + rest
  claim first_amount(text, letter).0 == amount and first_amount(text, letter).1 == rest
  claim every other: u8 {
    if other != letter and lacks(rest, other) { lacks(text, other) }
  }

  amount_reads_back(amount, letter, rest, letter)
}

proof fn length_sums(length: Length) {
  spec days = summed(length_bytes(length), [('d', 1)])
  spec seconds = summed(days.1, [('h', 3600), ('m', 60), ('s', 1)])
  claim days.0 == length.days and seconds.0 == length.seconds and seconds.1.size == 0
  claim length_bytes(length).size > 0

  if length.days == 0 and length.seconds == 0 {
    amount_reads_back(0, 'm', [], 'm')  // No length at all is written as 0m.
  } else {
    spec second_part = amount_bytes(length.seconds % 60, 's')
    amount_is_read(length.seconds % 60, 's', [])
    amount_is_read(length.seconds / 60 % 60, 'm', second_part)
    amount_is_read(
      length.seconds / 3600,
      'h',
      amount_bytes(length.seconds / 60 % 60, 'm') + second_part,
    )
    amount_is_read(length.days, 'd', seconds_bytes(length.seconds))
  }
}
