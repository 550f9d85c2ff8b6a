import ./samples { wall, with_berlin }

test "a day across a daylight saving change isn't 24 hours" {
  zones = with_berlin()
  start = Time { wall: wall("2027-03-27 09:00"), basis: :zone("Berlin") }
  (length, expected) = each(
    (Length { days: 1 }, "2027-03-28 09:00"),
    (Length { seconds: day_seconds }, "2027-03-28 10:00"),
  )

  end = length.end(start.instant(zones), start.basis, zones)
  expect start.basis.wall_at(end, zones) == wall(expected)
}
