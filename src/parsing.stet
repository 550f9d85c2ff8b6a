// Pieces of syntax that both formats have.

// Reads items with commas between them. Returns none if any of them can't be read.
pub fn parse_list<T>(list: Str, parse_item: fn(Str) -> T?) -> List<T>? {
  var items = List<T>()
  for item in list.split(',') { items.push(try parse_item(item.trim())) }
  items
}

// Adds up amounts like "1h30m", given each unit's letter and size in the order that they come.
// Returns the total, and the text that's left.
pub fn sum_units(text: Str, units: [(u8, Int)]) -> (Int, Str)? {
  var total = 0, rest = text
  for (letter, size) in units {
    digits = rest.bytes.skip(0, ascii_set("0123456789"))
    if digits == 0 or rest.get(digits) != letter { continue }
    amount = try rest[..digits].parse_digits(10)
    total = try total.checked_add(try amount.checked_mul(size))
    rest = rest[digits + 1..].trim_start()
  }

  (total, rest)
}
