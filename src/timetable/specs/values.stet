// How a timetable spells a length, and why it reads back.
part of values

spec fn length_bytes(length: Length) -> [u8] {
  if length.days == 0 and length.seconds == 0 { return decimal(0) + ['m'] }
  amount_bytes(length.days, 'd') + seconds_bytes(length.seconds)
}

spec fn seconds_bytes(seconds: Int) -> [u8] {
  amount_bytes(seconds / 3600, 'h')
    + (amount_bytes(seconds / 60 % 60, 'm') + amount_bytes(seconds % 60, 's'))
}

spec fn amount_bytes(amount: Int, letter: u8) -> [u8] {
  if amount > 0 { decimal(amount) + [letter] } else { [] }
}

// True if reading this unit leaves the text as it is.
spec fn lacks(text: [u8], letter: u8) -> Bool {
  first_amount(text, letter).0 == 0
    and first_amount(text, letter).1 == text
    and (text.size == 0 or text[0] >= '0')
}

proof fn amount_is_read(amount: Int, letter: u8, rest: [u8]) {
  require amount >= 0, letter >= 'a', lacks(rest, letter)

  spec text = amount_bytes(amount, letter) + rest
  claim first_amount(text, letter).0 == amount and first_amount(text, letter).1 == rest
  claim every other: u8 {
    if other != letter and lacks(rest, other) { lacks(text, other) }
  } by {
    amount_reads_back(amount, letter, rest, other)
  }

  amount_reads_back(amount, letter, rest, letter)
}

proof fn length_sums(length: Length) {
  spec days = summed(length_bytes(length), [('d', 1)])
  spec seconds = summed(days.1, [('h', 3600), ('m', 60), ('s', 1)])
  claim days.0 == length.days and seconds.0 == length.seconds and seconds.1.size == 0
  claim length_bytes(length).size > 0

  prove every letter: u8 { lacks([], letter) }
  if length.days == 0 and length.seconds == 0 {
    amount_reads_back(0, 'm', [], 'd')
    amount_reads_back(0, 'm', [], 'h')
    amount_reads_back(0, 'm', [], 'm')
  } else {
    spec second_part = amount_bytes(length.seconds % 60, 's')
    amount_is_read(length.seconds % 60, 's', [])
    amount_is_read(length.seconds / 60 % 60, 'm', second_part)
    amount_is_read(
      length.seconds / 3600,
      'h',
      amount_bytes(length.seconds / 60 % 60, 'm') + second_part,
    )
    amount_is_read(length.days, 'd', seconds_bytes(length.seconds))
  }
}
