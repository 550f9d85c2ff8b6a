#!/bin/sh
# Runs each command on far more than any conference has, to catch work that grows too quickly.
set -eu

example=$(dirname "$0")/../examples/conference.txt

expect_lines() {
  lines=$(wc -l < "$1")
  [ "$lines" -eq "$2" ] || { echo "expected $2 lines in $1, but got $lines"; exit 1; }
}

# To the example's 5 occurrences, this adds 20,000 sessions that have 4 each, a description of 5 MB,
# and a daily session with 20,160 exceptions.
{
  cat "$example"
  awk 'BEGIN {
    for (i = 0; i < 20000; i++) {
      printf "session: s%d\n  title: Zoë, part %d\n  start: 2027-03-26 09:00\n  end: 10:00\n", i, i
      printf "  repeat: daily; 5 times\n  skip: 2027-03-27\n  change: 2027-03-28\n    start: 15:00\n"
    }
    printf "session: wordy\n  start: 2030-01-01\n  description: "
    for (i = 0; i < 500000; i++) printf "山田, é"
    printf "\nsession: daily\n  start: 2030-01-01 09:00\n  repeat: daily\n"
    for (year = 2030; year < 2090; year++) for (month = 1; month <= 12; month++) for (day = 1; day <= 28; day++)
      printf "  %s: %d-%02d-%02d\n", (day % 2 ? "skip" : "change"), year, month, day
  }'
} > large.txt

"$PROGRAM" export large.txt -o large.ics
"$PROGRAM" import large.ics -o back.txt
"$PROGRAM" expand large.txt --from 2027-01-01 --to 2027-12-31 -o before
"$PROGRAM" expand back.txt --from 2027-01-01 --to 2027-12-31 -o after
cmp before after
expect_lines after 80005

# Every change is in Roof, without its series. Then 10,080 of them leave it.
sed 's/^  change: .*[02468]$/&\n    room: Roof/' large.txt > rooms.txt
"$PROGRAM" expand rooms.txt --room Roof --from 2027-01-01 --to 2099-12-31 -o sheet
expect_lines sheet 30081
"$PROGRAM" export rooms.txt --room Roof -o roof.ics
"$PROGRAM" expand roof.ics --from 2027-01-01 --to 2099-12-31 | cmp - sheet
"$PROGRAM" export rooms.txt --room Roof --since roof.ics -o roof.ics 2> report
expect_lines report 0
sed '/^session: daily/,$s/Roof/Lawn/' rooms.txt |
  "$PROGRAM" export - --room Roof --since roof.ics -o roof.ics 2> report
[ "$(cat report)" = 'confcal: withdrawn daily' ]

# The rest leave it too.
sed 's/Roof/Lawn/' rooms.txt | "$PROGRAM" export - --room Roof --since roof.ics -o roof.ics 2> report
grep '^confcal: withdrawn ' report > withdrawn
expect_lines withdrawn 20001

# Every change is taken back, half of the 20,000 are deleted, and the zone is corrected.
awk '/^session:/ { is_deleted = /s[0-9]*[13579]$/ } !is_deleted && !/^  change: 20[3-9]|^  change: 2027-03-28|^    start: 15:00/' large.txt |
  sed 's/daylight: CEST/daylight: MESZ/' > edited.txt
"$PROGRAM" export edited.txt --since large.ics -o large.ics 2> report
expect_lines report 20004
"$PROGRAM" export edited.txt --since large.ics -o again.ics 2> report
expect_lines report 0
"$PROGRAM" expand again.ics --from 2027-01-01 --to 2027-12-31 | grep 'changed$' > put_back
expect_lines put_back 10000

# A calendar for each of 2,000 talks, joined into one file, defines its zone 2,000 times.
awk '{ lines[NR] = $0 } END {
  for (i = 0; i < 2000; i++) for (n = 1; n <= NR; n++) { line = lines[n]; sub(/@/, i "@", line); print line }
}' "${example%.txt}.ics" > joined.ics
"$PROGRAM" expand joined.ics --from 2027-01-01 --to 2027-12-31 -o joined
expect_lines joined 10000

# These 20,000 calendars each mean another zone by the same name.
awk 'BEGIN {
  for (i = 0; i < 20000; i++) {
    offset = sprintf("+%02d%02d%02d", i / 3600, i / 60 % 60, i % 60)
    printf "BEGIN:VCALENDAR\nBEGIN:VTIMEZONE\nTZID:Z\nBEGIN:STANDARD\nDTSTART:16010101T000000\n"
    printf "TZOFFSETFROM:%s\nTZOFFSETTO:%s\nEND:STANDARD\nEND:VTIMEZONE\n", offset, offset
    printf "BEGIN:VEVENT\nUID:%d\nDTSTART;TZID=Z:20270503T090000\nEND:VEVENT\nEND:VCALENDAR\n", i
  }
}' > clashing.ics
"$PROGRAM" expand clashing.ics --from 2027-01-01 --to 2027-12-31 2> warnings | cut -f 1 | sort -u > starts
expect_lines starts 20000
expect_lines warnings 19999

# All but one are withdrawn, and keep their zones.
printf 'session: 0\n  start: 2027-05-03\n' | "$PROGRAM" export - --since clashing.ics 2> report | grep ^TZID > kept
expect_lines kept 19999

# Every day that the calendar has. The last occurrence ends in the year 10000.
printf 'session: a\n  start: 0000-01-01 23:00 UTC\n  duration: 2h\n  repeat: daily\n' > forever.txt
"$PROGRAM" expand forever.txt --from 0000-01-01 --to 9999-12-31 | cut -f 2 > ends
expect_lines ends 3652425
[ "$(tail -n 1 ends)" = '10000-01-01 01:00 UTC' ]
