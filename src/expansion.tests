import ./recurrence { Rule }
import ./samples { day, wall, with_berlin }
import ./schedule { Effect }
import ./times { Length }

fn in_berlin(text: Str) -> Time { Time { wall: wall(text), basis: :zone("Berlin") } }
fn at(start: Str) -> Details { Details { start: in_berlin(start), length: Length {} } }

// Four mornings, across the change to summer time.
fn mornings(exceptions: [(Text, Effect)]) -> Session {
  Session {
    id: "yoga",
    details: at("2027-03-26 09:00"),
    rule: Rule { frequency: :daily, limit: :count(4) },
    exceptions: Map.of(exceptions, ((text, effect)) => {
      (in_berlin(text).instant(with_berlin()), Exception { original: in_berlin(text), effect })
    }),
  }
}

// Lists the starts in UTC, without their year.
fn listed(session: Session, from: Str = "2027-01-01", to: Str = "2027-12-31") -> Text {
  schedule = Schedule { zones: with_berlin(), sessions: [session] }
  expand(schedule, Period { from: day(from), to: day(to) })
    .map(each => dates.wall_text(each.start).replace("2027-", ""))
    .join(", ")
}

test "a session keeps its local time when the clocks change" {
  expect listed(mornings([])) == "03-26 08:00, 03-27 08:00, 03-28 07:00, 03-29 07:00"
}

test "a skipped or cancelled occurrence is gone, and still counts" {
  effect = each(Effect.skip, :change(Details { ..at("2027-03-27 09:00"), status: :cancelled }))
  expect listed(mornings([("2027-03-27 09:00", effect)])) == "03-26 08:00, 03-28 07:00, 03-29 07:00"
}

test "a move takes an occurrence out of one period and into another" {
  session = mornings([("2027-03-27 09:00", :change(at("2027-06-01 12:00")))])
  expect listed(session, "2027-03-27", "2027-03-28") == "03-28 07:00"
  expect listed(session, "2027-06-01", "2027-06-01") == "06-01 10:00"
}

test "a move onto another occurrence's time keeps both" {
  session = mornings([("2027-03-29 09:00", :change(at("2027-03-26 09:00")))])
  expect listed(session) == "03-26 08:00, 03-26 08:00, 03-27 08:00, 03-28 07:00"
}

test "an extra start that the rule already gives isn't doubled" {
  extra = [Time { wall: wall("2027-03-28 07:00"), basis: :utc }, in_berlin("2027-03-30 00:30")]
  session = Session { ..mornings([]), extra }
  expect listed(session, "2027-03-28", "2027-03-29") == "03-28 07:00, 03-29 07:00"
  expect listed(session, "2027-03-30", "2027-03-30") == "03-29 22:30"
}

test "a skipped time that a second change brings into the day before is listed there" {
  zone = samples.with_changes([("2027-03-27 22:00", 3), ("2027-03-27 22:30", -3)])
  session = Session { ..mornings([]), details: at("2027-03-26 00:30") }
  schedule = Schedule { zones: Map.of_pairs([("Berlin", zone)]), sessions: [session] }
  saturday = Period { from: day("2027-03-27"), to: day("2027-03-27") }
  expect expand(schedule, saturday).map(each => each.start)
    == [wall("2027-03-27 00:30"), wall("2027-03-28 00:30")]
}
