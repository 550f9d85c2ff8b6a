import /src/samples { berlin, day }

fn spelled_out(value: Str) -> Text {
  zones: Zones = Map.of_pairs([("Berlin, DE", berlin()), ("UTC", berlin())])
  entry = Entry { line: 1, key: "start", values: [value], children: [] }
  time = read_time(entry, Defaults { basis: :floating, day: day("2027-03-26") }, zones) catch e {
    return e.message.first_bytes(20)
  }

  time_text(time, Defaults { basis: none })
}

test spelled_out {
  "2027-03-27"                       => "2027-03-27"
  "09:00"                            => "2027-03-26 09:00 floating"
  "2027-03-27  09:00:05  Berlin, DE" => "2027-03-27 09:00:05 Berlin, DE"
  "09:00 UTC"                        => "2027-03-26 09:00 UTC"
  `09:00 "UTC"`                      => `2027-03-26 09:00 "UTC"`
  "09:00 Paris"                      => "there's no `zone: Pa"
  "2027-02-29 09:00"                 => "expected a real date"
  "24:00"                            => "expected a real date"
}

test parse_length {
  "1d 1h 30m"            => Length { days: 1, seconds: 5400 }
  "90m"                  => Length { days: 0, seconds: 5400 }
  "30m 1h"               => none
  "90"                   => none
  ""                     => none
  "9223372036854775807h" => none
}

test "a length reads back" (length: Length) { expect parse_length(length_text(length)) == length }
