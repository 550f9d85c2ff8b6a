import ./samples { wall, with_berlin }

test "a day across a daylight saving change isn't 24 hours" {
  zones = with_berlin()
  start = Time { wall: wall("2027-03-27 09:00"), basis: :zone("Berlin") }
  (length, expected) = each(
    (Length { days: 1 }, "2027-03-28 09:00"),
    (Length { seconds: day_seconds }, "2027-03-28 10:00"),
  )

  end = length.end(start.instant(zones), start.basis, zones)
  expect start.basis.wall_at(end, zones) == wall(expected)
}

test "an end in the second pass of a repeated hour has no time of its own" {
  start = Time { wall: wall("2027-10-31 01:30"), basis: :zone("Berlin") }
  end_after =
    [1, 2, 3].map(hours => Length { seconds: hours * 3600 }.end_time(start, with_berlin())?.wall)
  expect end_after == [wall("2027-10-31 02:30"), none, wall("2027-10-31 03:30")]
}
