// Pieces of syntax that both formats have.

// Reads items with commas between them. Returns none if any of them can't be read.
pub fn parse_list<T: Owned>(list: Str, parse_item: fn(Str) -> T?) -> List<T>? {
  parse_each(split_list(list), parse_item)
}

fn split_list(list: Str) -> List<Str> {
  claim result.size == items_of(list).size
    and every at in 0..result.size { result[at].bytes == items_of(list)[at] }

  list.split(',').map(item => item.trim())
}

fn parse_each<T>(texts: [Str], parse_item: fn(Str) -> T?) -> List<T>? {
  claim match result {
    none => any text in texts { parse_item(text) is none }
    some(items) => items.size == texts.size
      and every at in 0..texts.size { identical(parse_item(texts[at]), some(items[at])) }
  }

  var items = List<T>()
  for text in texts { items.push(try parse_item(text)) }
  items
}

pub spec fn items_of(list: [u8]) -> [[u8]] {
  opaque

  claim result.size > 0

  list.parts(',').map(item => item.trim())
}

pub spec fn is_item(text: [u8]) -> Bool {
  text.size > 0
    and not text[0].is_space()
    and not text[text.size - 1].is_space()
    and not text.has(',')
    and not text.has(';')
}

pub proof fn list_reads_back(items: [[u8]], separator: [u8]) {
  require items.size > 0,
    separator == "," or separator == ", ",
    every item in items { is_item(item) }
  claim items_of(items.join(separator)) == items and not items.join(separator).has(';')

  spec last = items[items.size - 1]
  prove last.trim() == last and (separator[1..] + last).trim() == last
  if items.size == 1 {
    parts_one(last, ',')
  } else {
    list_reads_back(items[..items.size - 1], separator)
    parts_join(items[..items.size - 1].join(separator), ',', separator[1..] + last)
    prove items.join(separator)
      == items[..items.size - 1].join(separator) + [','] + (separator[1..] + last)
  }
}

// Adds up amounts like "1h30m", given each unit's letter and size in the order that they come.
// Returns the total, and the text that's left.
pub fn sum_units(text: Str, units: [(u8, Int)]) -> (Int, Str)? {
  spec whole = summed(text, units)
  claim if whole.0 <= Int.max_value() and every unit in units { unit.1 >= 1 } {
    result is some((total, rest)) and total == whole.0 and rest.bytes == whole.1
  }

  var total = 0, rest = text
  for at, (letter, size) in units {
    invariant total + summed(rest, units[at..]).0 == whole.0
      and summed(rest, units[at..]).1 == whole.1
    invariant total >= 0 or any unit in units { unit.1 < 1 }

    digits = rest.bytes.skip(0, ascii_set("0123456789"))
    if digits == 0 or rest.get(digits) != letter { continue }
    amount = try rest[..digits].parse_digits(10)
    total = try total.checked_add(try amount.checked_mul(size))
    rest = rest[digits + 1..].trim_start()
  }

  (total, rest)
}

pub spec fn summed(text: [u8], units: [(u8, Int)]) -> (Int, [u8]) {
  decreases units.size
  claim result.0 >= 0 or any unit in units { unit.1 < 1 }

  (letter, size) = units.first() else return (0, text)
  (amount, rest) = first_amount(text, letter)
  (total, left) = summed(rest, units[1..])
  (amount * size + total, left)
}

// The amount of this unit that the text starts with, or 0, and what's left.
pub spec fn first_amount(text: [u8], letter: u8) -> (Int, [u8]) {
  opaque

  claim result.0 >= 0

  digits = text.skip(0, ascii_set("0123456789"))
  if digits == 0 or text.get(digits) != letter { return (0, text) }
  (
    value_of_digits(text[..digits], 10),
    text[digits + 1..].trim_start_chars(ascii_set(" \t\n\r\u{c}")),
  )
}

// An amount is read by its own unit, and passed over by any other.
pub proof fn amount_reads_back(amount: Int, written: u8, rest: [u8], letter: u8) {
  require amount >= 0, written >= 'A', rest.size == 0 or rest[0] >= '0'

  spec text = decimal(amount) + [written] + rest
  claim first_amount(text, letter).0 == if letter == written { amount } else { 0 }
  claim first_amount(text, letter).1 == if letter == written { rest } else { text }
  claim text[0] >= '0'

  number_reads_back_at(text, 0, amount)
}
