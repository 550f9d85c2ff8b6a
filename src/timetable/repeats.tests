import /src/samples

fn tidied(text: Str) -> Text {
  format(parse(text) catch e { return e.message })
}

test tidied {
  "Every  Day"                             => "daily"
  "every 2 weeks;10 times;on mon,wed;weeks start on sun" => "every 2 weeks; on mon, wed; weeks start on sun; 10 times"
  "monthly; on the 1st, 12th, 23rd, last"  => "monthly; on the 1st, 12th, 23rd, last"
  "yearly; in mar; on 2nd-last sun; until 2030-01-01" => "yearly; in mar; on 2nd-last sun; until 2030-01-01"
  "monthly; on sat, sun; pick 1st; 1 time" => "monthly; on sat, sun; pick 1st; 1 time"
  "hourly"                                 => "a rule starts with words like `daily`, `monthly` or `every 2 weeks`"
  "every 0 days"                           => "a rule starts with words like `daily`, `monthly` or `every 2 weeks`"
  "daily; 0 times"                         => "`0 times` isn't understood in a rule"
  "monthly; on the 32nd"                   => "`on the 32nd` isn't understood in a rule"
  "daily; 3 times; until 2030-01-01"       => "`until 2030-01-01` clashes with an earlier part of the rule"
  "weekly; on 2nd tue"                     => "a weekly rule can't number its weekdays"
}

test "a rule reads back" (drawn: Rule) {
  rule = samples.valid_rule(drawn, samples.day("2027-03-26"))
  expect parse(format(rule)) == rule
}

// A large count was once written with commas, which could not be read back.
expect tidied("daily; 1000000 times") == "daily; 1000000 times"
