// Numbers that are written in a fixed count of digits, as dates and times are.

pub spec fn is_digits(text: [u8]) -> Bool {
  every byte in text { '0' <= byte <= '9' }
}

pub spec fn two(number: Int) -> [u8] {
  opaque

  claim result.size == 2 and is_digits(result)
  claim if 0 <= number < 100 { (result[0] - '0') * 10 + (result[1] - '0') == number }

  [u8('0' + number.floor_div(10).floor_mod(10)), u8('0' + number.floor_mod(10))]
}

pub spec fn four(number: Int) -> [u8] { two(number.floor_div(100)) + two(number.floor_mod(100)) }

pub proof fn padded_to_two(number: Int) {
  require 0 <= number < 100
  claim zero_padded(number, 2) == two(number)
}

pub proof fn padded_to_four(number: Int) {
  require 0 <= number < 10_000
  claim zero_padded(number, 4) == four(number)
}

pub proof fn two_more(text: [u8], number: Int) {
  require 0 <= number < 100
  claim value_of_digits(text + two(number), 10) == value_of_digits(text, 10) * 100 + number
}
