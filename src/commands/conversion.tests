// `export` and `import`, and calendars from other programs.
import server/scenarios { CommandResult, read_file, run_command, write_file }
import /src/ical/sample_calendars { calendar_of }
import /src/main { with_tool }
import ./fixtures { example_ics, example_listing, in_place, march, with_published, year }

const outlook: [u8] = embed "../../examples/outlook.ics"

test "export writes iCalendar, stamped with the time" with scenarios {
  with_tool(() => {
    expect run_command("export in.txt") == CommandResult { stdout: example_ics.utf8_lossy() }
  })
}

test "the example comes back from iCalendar as the same schedule" with scenarios {
  with_tool(() => {
    write_file("in.ics", example_ics)
    expect run_command("expand in.ics {march}") == CommandResult { stdout: example_listing }
    expect run_command("import in.ics -o back.txt") == CommandResult {}
    expect run_command("expand back.txt {march}") == CommandResult { stdout: example_listing }
  })
}

test "a cancelled session's changes are exported as cancelled, and still come back" with scenarios {
  timetable = """
    timezone: UTC

    session: lab
      title: Lab
      start: 2027-05-03 09:00
      end: 10:00
      status: cancelled
      repeat: daily; 3 times
      change: 2027-05-04 09:00
        start: 2027-05-04 14:00
        status: tentative
      change: 2027-05-05 09:00
        start: 2027-05-05 15:00
        status: confirmed

    """

  with_tool(() => {
    write_file("lab.txt", timetable)
    expect run_command("export lab.txt -o lab.ics") == CommandResult {}
    exported = read_file("lab.ics") else ""
    expect exported.count("BEGIN:VEVENT") == 3
    expect exported.count("\r\nSTATUS:CANCELLED\r\n") == 3
    expect run_command("import lab.ics") == CommandResult { stdout: timetable }
  })
}

test "import lists a session's exceptions by date" with scenarios {
  timetable = """
    session: a
      start: 2027-01-01
      repeat: daily
      change: 2027-01-02
      change: 2027-01-03
      skip: 2027-01-04

    """

  with_tool(() => {
    exported = run_command("export -", input: timetable).stdout
    expect run_command("import -", input: exported) == CommandResult { stdout: timetable }
  })
}

test "import only writes all-day for a change in a session that has a time of day" with scenarios {
  calendar = calendar_of([
    "UID:lab SUMMARY:Lab DTSTART:20270503T090000Z DURATION:PT1H RRULE:FREQ=DAILY;COUNT=2",
    "UID:lab SUMMARY:Lab RECURRENCE-ID:20270504T090000Z DTSTART;VALUE=DATE:20270507",
    "UID:fair SUMMARY:Fair DTSTART;VALUE=DATE:20270510 RRULE:FREQ=DAILY;COUNT=2",
    "UID:fair SUMMARY:Fair RECURRENCE-ID;VALUE=DATE:20270511 DTSTART;VALUE=DATE:20270514",
  ])

  timetable = """
    timezone: UTC

    session: lab
      title: Lab
      start: 2027-05-03 09:00
      end: 10:00
      repeat: daily; 2 times
      change: 2027-05-04 09:00
        start: 2027-05-07 all-day

    session: fair
      title: Fair
      start: 2027-05-10
      repeat: daily; 2 times
      change: 2027-05-11
        start: 2027-05-14

    """

  with_tool(() => {
    expect run_command("import -", input: calendar) == CommandResult { stdout: timetable }
  })
}

test "import mends folded names, and warns about what it leaves out" with scenarios {
  input = concat([
    "BEGIN:VCALENDAR\r\nBEGIN:VEVENT\r\nUID:a\r\nDTSTART:20270301T090000Z\r\nDURATION:PT1H\r\n",
    "CONTACT:Zo",
    [0xc3],
    "\r\n ",
    [0xab],
    "\r\nDESCRIPTION:One\\, two\\n three\r\nRRULE:FREQ=MONTHLY;BYDAY=1MO\r\n",
    "BEGIN:VALARM\r\nEND:VALARM\r\nEND:VEVENT\r\nEND:VCALENDAR\r\n",
  ])

  timetable = """
    timezone: UTC

    session: a
      start: 2027-03-01 09:00
      end: 10:00
      speaker: Zoë
      description:
        | One, two
        | " three"
      repeat: monthly; on 1st mon

    """

  with_tool(() => {
    write_file("in.ics", input)
    expect run_command("import in.ics") == CommandResult {
      stdout: timetable,
      stderr: "confcal: in.ics:10: warning: VALARM is left out\n",
    }
  })
}

test "a calendar in Outlook's manner is read" with scenarios {
  listed = """
    2027-02-26 16:00 +01:00\t2027-02-26 17:00 +01:00\tMonthly review\t\t\treview\t
    2027-04-01 08:00 UTC\t2027-04-01 10:00 UTC\tQuarterly review\t\t\treview\tmoved from 2027-03-31 16:00 +02:00
    2027-05-31 16:00 +02:00\t2027-05-31 17:00 +02:00\tMonthly review\t\t\treview\t

    """

  warned = """
    confcal: in.ics:24: warning: the LANGUAGE parameter of SUMMARY is left out (and 1 more like it)
    confcal: in.ics:34: warning: X-MICROSOFT-CDO-IMPORTANCE in VEVENT is left out

    """

  with_tool(() => {
    write_file("in.ics", outlook)
    expect run_command("expand in.ics --from 2027-01-01 --to 2027-12-31")
      == CommandResult { stdout: listed, stderr: warned }
  })
}

test "a calendar with no events can still be imported and listed" with scenarios {
  with_tool(() => {
    timetable = run_command("import -", input: "BEGIN:VCALENDAR\nEND:VCALENDAR").stdout
    expect run_command("expand - {march}", input: timetable) == CommandResult {}
  })
}

test "an undefined zone doesn't drop a session for a part that's left out anyway" with scenarios {
  events: List<Text> = [
    "UID:a DTSTART:20270503T100000Z X-ORIGINAL-START;TZID=Europe/Paris:20270503T110000",
    "UID:b DTSTART;TZID=Europe/Paris:20270504T100000 DTEND;TZID={each("UTC", "Etc/UTC")}:20270504T110000",
  ]

  listed = """
    2027-05-03 10:00 UTC\t2027-05-03 10:00 UTC\t\t\t\ta\t
    2027-05-04 10:00\t2027-05-04 10:00\t\t\t\tb\t

    """

  stderr = """
    confcal: site.ics:6: warning: X-ORIGINAL-START in VEVENT is left out
    confcal: site.ics:10: warning: the zone `Europe/Paris` isn't defined in this file, so its times are read as floating
    confcal: site.ics:11: warning: a DTEND that isn't the same kind of time as its DTSTART is left out

    """

  with_published("", calendar_of(events), () => {
    expect run_command("expand site.ics {year}") == CommandResult { stdout: listed, stderr }
    expect run_command("import site.ics -o program.txt") == CommandResult { stderr }
    expect run_command(in_place) == CommandResult { stderr }
    expect run_command("expand site.ics {year}") == CommandResult { stdout: listed }
  })
}
