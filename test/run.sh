#!/bin/sh
# Tests the output and exit codes of the built program, $PROGRAM. It runs in an empty folder.
set -eu

# Runs a command, saves what it prints in the files out and err, and checks its exit code.
expect_exit() {
  expected_code=$1
  shift
  code=0
  "$@" > out 2> err || code=$?
  if [ "$code" != "$expected_code" ]; then
    echo "$*: expected exit code $expected_code, but got $code: $(cat err)"
    exit 1
  fi
}

expect_text() {
  grep -qF -- "$2" "$1" || { echo "expected '$2' in $1, but got: $(cat "$1")"; exit 1; }
}

example=$(dirname "$0")/../examples/conference.txt
march='--from 2027-03-01 --to 2027-03-31'

expect_exit 0 "$PROGRAM" expand "$example" $march
expect_text out 'moved from 2027-03-29 08:00 +02:00'
mv out expected

"$PROGRAM" export "$example" | "$PROGRAM" import - > back.txt
expect_exit 0 "$PROGRAM" expand back.txt $march
diff expected out

expect_exit 1 "$PROGRAM" import "$example"
expect_text err 'expected BEGIN:VCALENDAR'

expect_exit 2 "$PROGRAM" expand missing $march
expect_text err 'no such file or folder'

# However the input and --out name one file, no command replaces it.
for command in export import "expand $march"; do
  original=$example
  [ "$command" != import ] || original=${example%.txt}.ics
  cp "$original" input
  ln -sf input soft
  ln -f input hard
  for file in input soft hard /dev/stdin -; do
    for output in input soft hard; do
      expect_exit 2 "$PROGRAM" $command $file -o $output < input
      expect_text err 'would overwrite the input'
      cmp "$original" input
    done
  done

  # Another file is still written, whether or not it exists.
  rm -f other
  expect_exit 0 "$PROGRAM" $command - -o other < input
  expect_exit 0 "$PROGRAM" $command - -o other < input
  [ -s other ]
done

# --out may name the published calendar, however that's read, but still not the timetable.
cp "$example" input
for published in site.ics -; do
  printf 'BEGIN:VCALENDAR\nEND:VCALENDAR\n' > site.ics
  expect_exit 2 "$PROGRAM" export input --since $published -o soft < site.ics
  cmp "$example" input
  expect_exit 0 "$PROGRAM" export input --since $published -o site.ics < site.ics
  expect_text err 'confcal: added yoga@spring.example'
  expect_text site.ics 'UID:yoga@spring.example'
done

expect_exit 2 "$PROGRAM" export input --since .

expect_exit 0 "$PROGRAM" --help
expect_text out usage
