import /src/samples { wall }
import /src/zones { Zones }
import ./joined

fn zones_in(text: Str, edit warnings: Warnings) -> Zones {
  var calendars = content.parse("BEGIN:VCALENDAR\n{text}\nEND:VCALENDAR", edit warnings)
  joined.merge_zones(edit calendars, edit warnings).0
}

// The United States moved its changes in 2007.
const new_york = """
  BEGIN:VTIMEZONE
  TZID:New York\\, NY
  BEGIN:DAYLIGHT
  DTSTART:19870405T020000
  RRULE:FREQ=YEARLY;BYMONTH=4;BYDAY=1SU;UNTIL=20060402T070000Z
  TZOFFSETFROM:-0500
  TZOFFSETTO:-0400
  END:DAYLIGHT
  BEGIN:STANDARD
  DTSTART:19671029T020000
  RRULE:FREQ=YEARLY;BYMONTH=10;BYDAY=-1SU;UNTIL=20061029T060000Z
  RDATE:20071104T020000,20081102T020000
  TZOFFSETFROM:-0400
  TZOFFSETTO:-0500
  END:STANDARD
  BEGIN:DAYLIGHT
  DTSTART:20070311T020000
  RRULE:FREQ=YEARLY;BYMONTH=3;BYDAY=2SU;COUNT=2
  TZOFFSETFROM:-0500
  TZOFFSETTO:-0400
  END:DAYLIGHT
  END:VTIMEZONE
  """

test "a zone's rules can change over the years" {
  var warnings = Warnings()
  known = zones_in("{new_york}\n{new_york}", edit warnings)
  expect warnings.list().is_empty()
  days = [
    "2006-03-20", "2006-04-02", "2006-10-29", "2007-03-20", "2007-10-29", "2007-11-04",
    "2008-11-02",
  ]
  expect days.map(day => known["New York, NY"].offset_at(wall("{day} 12:00")) / 3600)
    == [-5, -4, -5, -4, -4, -5, -5]
}

test "a zone that can't be followed is left out" {
  var warnings = Warnings()
  expect zones_in(new_york.replace("COUNT=2", "BYYEARDAY=70"), edit warnings).is_empty()
  expect warnings.list().map(warning => warning.message)
    == ["the zone `New York, NY` is left out: BYYEARDAY isn't supported in a rule"]
}

test "a component inside an observance is warned about" {
  var warnings = Warnings()
  _ = zones_in(
    new_york.replace("END:STANDARD", "BEGIN:X-NOTE\nEND:X-NOTE\nEND:STANDARD"),
    edit warnings,
  )
  expect warnings.list().map(warning => warning.message) == ["X-NOTE is left out"]
}

test "whatever makes a zone's times uncertain leaves it out, with a warning" {
  (written, replacement, reason) = each(
    ("RDATE:", "EXDATE:", "EXDATE isn't supported in a zone"),
    ("YEARLY;BYMONTH=3", "MONTHLY;BYMONTH=3", "its rule isn't yearly"),
    ("20070311T020000", "20070311T070000Z", "its changes have to be given in local time"),
  )

  var warnings = Warnings()
  expect zones_in(new_york.replace(written, replacement), edit warnings).is_empty()
  expect warnings.list().map(warning => warning.message)
    == ["the zone `New York, NY` is left out: {reason}"]
}

test "the first of two definitions is kept" {
  var warnings = Warnings()
  known = zones_in("{new_york}\n{new_york.replace("-0400", "-0300")}", edit warnings)
  expect known["New York, NY"].offset_at(wall("2007-07-01 12:00")) == -4 * 3600
  expect warnings.list().map(warning => warning.message)
    == ["a second definition of the zone `New York, NY` is left out"]
}

test "a damaged offset stops the reading" {
  var warnings = Warnings()
  expect zones_in(new_york.replace("-0400", each("0400", "-04", "-2400")), edit warnings) fails
}
