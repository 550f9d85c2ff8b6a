// How RFC 5545 spells a time, a duration and an offset, and why their digits read back.
part of values

spec fn time_bytes(written: Time) -> [u8] {
  date = date_bytes(dates.day_of(written.wall))
  clock = clock_bytes(dates.time_of_day(written.wall))
  match written.basis {
    :all_day => date
    :utc => date + ['T'] + clock + ['Z']
    :floating | :zone(_) => date + ['T'] + clock
  }
}

spec fn date_bytes(day: Int) -> [u8] {
  opaque

  claim result.size == 8 and digits.is_digits(result)

  month = calendar.month_of(day)
  four(month.floor_div(12))
    + two(month.floor_mod(12) + 1)
    + two(day - calendar.month_start(month) + 1)
}

spec fn clock_bytes(seconds: Int) -> [u8] {
  claim result.size == 6 and digits.is_digits(result)

  two(seconds / 3600) + two(seconds / 60 % 60) + two(seconds % 60)
}

spec fn offset_bytes(offset: Int) -> [u8] {
  [if offset < 0 { '-' } else { '+' }]
    + clock_bytes(offset.abs())[..if offset % 60 == 0 { 4 } else { 6 }]
}

spec fn duration_bytes(length: Length) -> [u8] { ['P'] + amounts_bytes(length) }

spec fn amounts_bytes(length: Length) -> [u8] {
  days = decimal(length.days) + ['D']
  if length.seconds == 0 { return days }
  (if length.days > 0 { days } else { [] }) + ['T'] + seconds_bytes(length.seconds)
}

spec fn seconds_bytes(seconds: Int) -> [u8] {
  decimal(seconds / 3600)
    + ['H']
    + (decimal(seconds / 60 % 60) + ['M'] + (decimal(seconds % 60) + ['S']))
}

proof fn duration_sums(length: Length) {
  spec days = summed(amounts_bytes(length), [('W', 7), ('D', 1)])
  spec seconds = summed(seconds_bytes(length.seconds), [('H', 3600), ('M', 60), ('S', 1)])
  spec clock = if length.seconds == 0 { [] } else { ['T'] + seconds_bytes(length.seconds) }
  claim days.0 == length.days and days.1 == clock
  claim seconds.0 == length.seconds and seconds.1.size == 0

  spec second_part = decimal(length.seconds % 60) + ['S']
  spec minute_part = decimal(length.seconds / 60 % 60) + ['M'] + second_part
  amount_reads_back(length.days, 'D', clock, 'W')
  amount_reads_back(length.days, 'D', clock, 'D')
  amount_reads_back(length.seconds % 60, 'S', [], 'S')
  amount_reads_back(length.seconds / 60 % 60, 'M', second_part, 'M')
  amount_reads_back(length.seconds / 3600, 'H', minute_part, 'H')
}

proof fn date_digits(day: Int) {
  require dates.first_day <= day <= dates.last_day

  spec date = time.date_of_epoch_day(day)
  claim calendar.month_of(day) == date.year * 12 + date.month - 1
  claim day == calendar.month_start(calendar.month_of(day)) + date.day - 1
  claim date_bytes(day)
    == zero_padded(date.year, 4) + zero_padded(date.month, 2) + zero_padded(date.day, 2)
  claim value_of_digits(date_bytes(day), 10) == date.year * 10_000 + date.month * 100 + date.day

  calendar.agrees_with_std(date, 0)
  digits.padded_to_four(date.year)
  digits.padded_to_two(date.month)
  digits.two_more([], date.year / 100)
  digits.two_more(two(date.year / 100), date.year % 100)
  digits.two_more(four(date.year), date.month)
  digits.two_more(four(date.year) + two(date.month), date.day)
}

proof fn clock_digits(seconds: Int) {
  require 0 <= seconds < dates.day_seconds

  spec hour = seconds / 3600
  spec minute = seconds / 60 % 60
  spec second = seconds % 60
  claim clock_bytes(seconds)
    == zero_padded(hour, 2) + zero_padded(minute, 2) + zero_padded(second, 2)
  claim value_of_digits(clock_bytes(seconds), 10) == hour * 10_000 + minute * 100 + second

  digits.padded_to_two(minute)
  digits.two_more(two(hour) + two(minute), second)
}
