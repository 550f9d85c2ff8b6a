import ./recurrence { Rule }
import ./samples { wall, with_berlin }
import ./schedule { Details }
import ./times { Basis }

// The session is daily from 2027-03-26, at 00:30 unless it's all day, with an extra one on the
// 29th.
fn found(session_basis: Basis, reference: Str, basis: Basis) -> Text {
  first = if session_basis is :all_day { "2027-03-26 00:00" } else { "2027-03-26 00:30" }
  start = Time { wall: wall(first), basis: session_basis }
  session = Session {
    id: "a",
    details: Details { start, length: session_basis.default_length() },
    rule: Rule { frequency: :daily },
    extra: [
      align(Time { wall: wall("2027-03-29 18:00"), basis: :floating }, start)
        else panic("it's floating"),
    ],
  }

  time = Time { wall: wall(reference), basis }
  starts = find_all(session, [time], with_berlin())[0] else return "unknown"
  starts.map(each => dates.wall_text(each.wall)).join(", ")
}

test found {
  :zone("Berlin"), "2027-03-26 23:30", :utc      => "2027-03-27 00:30"
  :zone("Berlin"), "2027-03-29 22:30", :utc      => "2027-03-30 00:30"
  :zone("Berlin"), "2027-03-29 23:30", :utc      => ""
  :zone("Berlin"), "2027-03-27 00:30", :floating => "2027-03-27 00:30"
  :zone("Berlin"), "2027-03-29 00:00", :all_day  => "2027-03-29 00:30, 2027-03-29 18:00"
  :zone("Berlin"), "2027-03-25 00:00", :all_day  => ""
  :floating, "2027-03-27 00:30", :utc            => "unknown"
  :all_day, "2027-03-27 00:00", :zone("Berlin")  => "2027-03-27 00:00"
  :all_day, "2027-03-26 23:00", :utc             => "unknown"
}

test "an occurrence that's planned for two days is named by either" {
  known: Zones = Map.of_pairs([("Samoa", samples.samoa())])
  start = Time { wall: wall("2027-03-26 09:00"), basis: :zone("Samoa") }
  details = Details { start, length: start.basis.default_length() }
  session = Session { id: "a", details, rule: Rule { frequency: :daily } }
  date = Time { wall: wall(each("2027-03-28 00:00", "2027-03-29 00:00")), basis: :all_day }
  expect find_all(session, [date], known)[0] == [Time { ..start, wall: wall("2027-03-28 09:00") }]
}
