fn rewritten(value: Str) -> Text? { time_text(try parse_time(value)) }

test rewritten {
  "20270326"         => "20270326"
  "20270326T090000"  => "20270326T090000"
  "20161231T235960Z" => "20161231T235959Z"
  "20270229"         => none
  "20270326T240000"  => none
  "20270326T0900"    => none
  "2027-03-26"       => none
}

test parse_duration {
  "P2W"     => Length { days: 14, seconds: 0 }
  "+P1DT2H" => Length { days: 1, seconds: 7200 }
  "PT24H"   => Length { days: 0, seconds: 86_400 }
  "-PT5M"   => none
  "P5M"     => none
  "PT"      => none
}

expect parse_offset("-0330") == -12_600

test "durations and offsets read back" (length: Length, offset: Offset) {
  expect parse_duration(duration_text(length)) == length
  expect parse_offset(offset_text(offset)) == offset
}
