import /src/samples { wall }

// The series starts at 00:30 on a clock that's two hours ahead of UTC.
fn start() -> Wall { wall("2027-06-01 00:30") }
fn instant_on(day: Day) -> Instant { dates.on_day(start(), day) - 7200 }

fn read_rule(value: Str) -> Rule {
  parsed = parse(value, start())
  until = parsed.until else return parsed.rule
  Rule { ..parsed.rule, limit: recurrence.until(last_day(until, start(), instant_on)) }
}

fn written(rule: Rule) -> Text {
  format(rule, day => Time { wall: instant_on(day), basis: :utc })
}

fn tidied(value: Str) -> Text {
  written(read_rule(value) catch e { return "{e}" })
}

test tidied {
  "BYDAY=+1MO,-2FR;FREQ=MONTHLY;INTERVAL=1;" => "FREQ=MONTHLY;BYDAY=1MO,-2FR"
  "FREQ=DAILY;BYHOUR=0;BYMINUTE=30"          => "FREQ=DAILY"
  "FREQ=DAILY;UNTIL=20270604T223000Z"        => "FREQ=DAILY;UNTIL=20270604T223000Z"
  "FREQ=DAILY;UNTIL=20270604T222959Z"        => "FREQ=DAILY;UNTIL=20270603T223000Z"
  "FREQ=DAILY;UNTIL=20270605"                => "FREQ=DAILY;UNTIL=20270604T223000Z"
  "FREQ=DAILY;UNTIL=20270605T002959"         => "FREQ=DAILY;UNTIL=20270603T223000Z"
  "FREQ=DAILY;UNTIL=99991231T235959Z"        => "FREQ=DAILY"
}

test "a damaged rule is told apart from one that isn't supported" {
  expect read_rule(
    each("", "COUNT=2", "FREQ=DAILY;COUNT=0", "FREQ=DAILY;BYDAY=XX", "FREQ=DAILY;FREQ=DAILY")
  ) fails :damaged(_)
  expect read_rule(
    each("FREQ=HOURLY", "FREQ=DAILY;BYHOUR=0,12", "FREQ=YEARLY;BYWEEKNO=3", "FREQ=WEEKLY;BYDAY=1MO")
  ) fails :unsupported(_)
}

test "a rule that isn't supported is never called damaged, whatever the order of its parts" {
  var parts: List<Text> = each(
    "FREQ=YEARLY;RSCALE=HEBREW;BYMONTH=5L;BYMONTHDAY=8;SKIP=FORWARD",
    "FREQ=MONTHLY;RSCALE=ETHIOPIC;BYMONTH=13",
    "FREQ=YEARLY;BYWEEKNO=20;BYDAY=MO",
    "FREQ=YEARLY;BYYEARDAY=1,100;BYSETPOS=1",
    "FREQ=MINUTELY;INTERVAL=20;BYHOUR=9,10",
  )
    .split(';')
    .map(part => "{part}")

  for at in 0..parts.size { parts.swap(at, each(at..parts.size)) }
  expect read_rule(parts.join(";")) fails :unsupported(_)
}

test "a rule reads back" (drawn: Rule) {
  rule = samples.valid_rule(drawn, dates.day_of(start()))
  expect read_rule(written(rule)) == rule
}
