import ./samples { berlin, wall, with_changes }

fn in_utc(local: Str) -> Text { dates.wall_text(berlin().instant_of(wall(local))) }

test in_utc {
  "2027-03-28 01:59" => "2027-03-28 00:59"
  "2027-03-28 02:30" => "2027-03-28 01:30"  // The clocks skip this.
  "2027-03-28 03:00" => "2027-03-28 01:00"
  "2027-10-31 02:30" => "2027-10-31 00:30"  // This happens twice.
  "2027-10-31 03:00" => "2027-10-31 02:00"
  "1990-07-01 12:00" => "1990-07-01 11:00"  // This is before the first change.
  "2040-07-01 12:00" => "2040-07-01 11:00"  // This is after the last.
}

test "the offset changes at the very second" {
  change = wall("2027-03-28 01:00")
  expect berlin().offset_at(change - 1) == 3600 and berlin().offset_at(change) == 7200
}

test "an offset reads back" (offset: Offset) { expect parse_offset(offset_text(offset)) == offset }

test "of two changes at one instant, the first skips nothing" {
  zone = with_changes([("2027-03-28 01:00", 2), ("2027-03-28 01:00", 1)])
  expect zone.instant_of(wall("2027-03-28 02:30")) == wall("2027-03-28 01:30")
}
