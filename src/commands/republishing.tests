// `export --since`, for a whole conference.
import server/scenarios { CommandResult, read_file, run_command, write_file }
import /src/ical/sample_calendars { calendar_of, fixed_zone, written_out }
import /src/main { with_tool }
import ./fixtures { in_place, talk_event, talk_timetable, with_published, year }

test "a new session is exported as it is without --since, and reported" with scenarios {
  with_published(talk_timetable, calendar_of([]), () => {
    expect run_command("export program.txt --since site.ics") == CommandResult {
      stdout: run_command("export program.txt").stdout,
      stderr: "confcal: added talk\n",
    }

    expect run_command("export program.txt --since site.ics -o nowhere/new.ics") == CommandResult {
      exit_code: 3,
      stderr: "confcal: nowhere/new.ics: no such file or folder\n",
    }
  })
}

test "a republished calendar has every kind of edit, and a second run changes nothing"
    with scenarios {
  timetable = """
    conference: Spring
    timezone: UTC

    session: keynote
      title: Keynote
      start: 2027-05-03 09:00
      duration: 1h

    session: talk
      title: Talk
      start: 2027-05-03 10:00
      end: 11:00
      room: Hall B

    session: poster
      title: Posters
      start: 2027-05-03 11:30
      end: 12:30
      revision: 9

    session: panel
      title: Panel
      start: 2027-05-04 10:00
      end: 11:00

    session: yoga
      title: Yoga
      start: 2027-05-03 08:00
      end: 09:00
      repeat: daily; 4 times
      change: 2027-05-05
        room: Roof
      skip: 2027-05-06

    """

  events: List<Text> = [
    "UID:lab SUMMARY:Lab DTSTART:20270503T140000Z DURATION:PT1H RRULE:FREQ=DAILY;COUNT=2",
    "UID:lab SUMMARY:Lab RECURRENCE-ID:20270504T140000Z DTSTART:20270504T160000Z DURATION:PT1H STATUS:TENTATIVE SEQUENCE:3",
    "UID:keynote SUMMARY:Keynote DTSTART:20270503T090000Z DTEND:20270503T100000Z SEQUENCE:2",
    "UID:talk SUMMARY:Talk DTSTART:20270503T100000Z DURATION:PT1H LOCATION:Hall_A",
    "UID:poster SUMMARY:Posters DTSTART:20270503T110000Z DURATION:PT1H SEQUENCE:1",
    "UID:tour SUMMARY:Tour DTSTART:20270505T150000Z DURATION:PT1H STATUS:CANCELLED SEQUENCE:6",
    "UID:yoga SUMMARY:Yoga DTSTART:20270503T080000Z DURATION:PT1H RRULE:FREQ=DAILY;COUNT=4 SEQUENCE:1",
    "UID:yoga SUMMARY:Yoga RECURRENCE-ID:20270504T080000Z DTSTART:20270504T173000Z DURATION:PT1H SEQUENCE:4",
    "UID:yoga SUMMARY:Yoga RECURRENCE-ID:20270505T080000Z DTSTART:20270505T080000Z DURATION:PT1H LOCATION:Roof SEQUENCE:1",
    "UID:yoga SUMMARY:Yoga RECURRENCE-ID:20270506T080000Z DTSTART:20270506T120000Z DURATION:PT1H SEQUENCE:1",
  ]

  imported = """
    conference: Spring
    timezone: UTC

    session: keynote
      title: Keynote
      start: 2027-05-03 09:00
      end: 10:00
      revision: 2

    session: talk
      title: Talk
      start: 2027-05-03 10:00
      end: 11:00
      room: Hall B
      revision: 1

    session: poster
      title: Posters
      start: 2027-05-03 11:30
      end: 12:30
      revision: 9

    session: panel
      title: Panel
      start: 2027-05-04 10:00
      end: 11:00

    session: yoga
      title: Yoga
      start: 2027-05-03 08:00
      end: 09:00
      revision: 5
      repeat: daily; 4 times
      change: 2027-05-04 08:00
      change: 2027-05-05 08:00
        room: Roof
      skip: 2027-05-06 08:00

    session: lab
      title: Lab
      start: 2027-05-03 14:00
      end: 15:00
      status: cancelled
      revision: 4
      repeat: daily; 2 times
      change: 2027-05-04 14:00
        start: 2027-05-04 16:00
        status: tentative

    session: tour
      title: Tour
      start: 2027-05-05 15:00
      end: 16:00
      status: cancelled
      revision: 6

    """

  reported = """
    confcal: revised talk
    confcal: revised poster
    confcal: added panel
    confcal: revised yoga
    confcal: withdrawn lab

    """

  with_published(timetable, calendar_of(events, written_out("X-WR-CALNAME:Draft")), () => {
    expect run_command(in_place) == CommandResult { stderr: reported }
    first = read_file("site.ics")
    expect run_command(in_place) == CommandResult {}
    expect read_file("site.ics") == first
    expect run_command("import site.ics") == CommandResult { stdout: imported }
  })
}

test "a corrected zone revises its sessions, and a withdrawn one keeps the old zone"
    with scenarios {
  timetable = """
    timezone: Venue

    session: talk
      title: Talk
      start: 2027-05-03 10:00
      end: 11:00

    session: desk
      title: Desk
      start: 2027-05-03 08:00
      end: 09:00
      repeat: daily; 2 times

    session: stream
      title: Stream
      start: 2027-05-03 12:00 UTC
      end: 13:00
      revision: 3
      repeat: daily; 2 times
      change: 2027-05-04 12:00
        start: 2027-05-04 13:00

    session: fair
      title: Fair
      start: 2027-05-05

    zone: Venue
      standard:
        start: 1970-01-01 00:00
        from: +02:00
        to: +02:00

    """

  events: List<Text> = [
    "UID:talk SUMMARY:Talk DTSTART;TZID=Venue:20270503T100000 DURATION:PT1H",
    "UID:dinner SUMMARY:Dinner DTSTART;TZID=Venue:20270503T190000 DURATION:PT1H SEQUENCE:1",
    "UID:desk SUMMARY:Desk DTSTART;TZID=Venue:20270503T080000 DURATION:PT1H RRULE:FREQ=DAILY;COUNT=2",
    "UID:desk SUMMARY:Desk RECURRENCE-ID;TZID=Venue:20270504T080000 DTSTART;TZID=Venue:20270504T070000 DURATION:PT1H",
    "UID:stream SUMMARY:Stream DTSTART:20270503T120000Z DURATION:PT1H RRULE:FREQ=DAILY;COUNT=2 SEQUENCE:1",
    "UID:stream SUMMARY:Stream RECURRENCE-ID:20270504T120000Z DTSTART:20270504T130000Z DURATION:PT1H SEQUENCE:5",
    "UID:fair SUMMARY:Fair DTSTART;VALUE=DATE:20270505 STATUS:CANCELLED SEQUENCE:2",
  ]

  imported = """
    timezone: Venue

    session: talk
      title: Talk
      start: 2027-05-03 10:00
      end: 11:00
      revision: 1

    session: desk
      title: Desk
      start: 2027-05-03 08:00
      end: 09:00
      revision: 1
      repeat: daily; 2 times
      change: 2027-05-04 08:00

    session: stream
      title: Stream
      start: 2027-05-03 12:00 UTC
      end: 13:00
      revision: 3
      repeat: daily; 2 times
      change: 2027-05-04 12:00
        start: 2027-05-04 13:00
        revision: 5

    session: fair
      title: Fair
      start: 2027-05-05
      revision: 3

    session: dinner
      title: Dinner
      start: 2027-05-03 19:00 Venue (2)
      end: 20:00
      status: cancelled
      revision: 2

    zone: Venue
      standard:
        start: 1970-01-01 00:00
        from: +02:00
        to: +02:00

    zone: Venue (2)
      standard:
        start: 1970-01-01 00:00
        from: +01:00
        to: +01:00

    """

  reported = """
    confcal: standard input: warning: the timetable defines the zone `Venue` differently, so this one is named `Venue (2)`
    confcal: revised talk
    confcal: revised desk
    confcal: revised fair
    confcal: withdrawn dinner

    """

  calendar = calendar_of(events, fixed_zone("Venue", "+0100") + fixed_zone("Spare", "-0500"))
  with_tool(() => {
    write_file("program.txt", timetable)
    expect run_command("export program.txt --since - -o new.ics", input: calendar)
      == CommandResult { stderr: reported }
    expect run_command("import new.ics") == CommandResult { stdout: imported }
  })
}

test "either input may be standard input, and the calendar's warnings are given" with scenarios {
  calendar = calendar_of(["{talk_event} PRIORITY:1"])
  warning = "8: warning: PRIORITY in VEVENT is left out\n"
  with_published(talk_timetable, calendar, () => {
    stdout = run_command("export program.txt").stdout
    expect run_command("export - --since site.ics", input: talk_timetable)
      == CommandResult { stdout, stderr: "confcal: site.ics:{warning}" }
    expect run_command("export program.txt --since -", input: calendar)
      == CommandResult { stdout, stderr: "confcal: standard input:{warning}" }
  })
}

test "a wrong command line with --since is exit 2" with scenarios {
  (command, message) = each(
    ("export - --since -", "FILE and --since can't both be standard input"),
    ("export program.txt --since missing.ics", "missing.ics: no such file or folder"),
    ("export program.txt --since site.ics -o program.txt", "--out would overwrite the input"),
    ("import site.ics --since site.ics", "--since"),
    ("expand site.ics {year} --since site.ics", "--since"),
  )

  with_published(talk_timetable, calendar_of([talk_event]), () => {
    ran = run_command(command, input: talk_timetable)
    expect ran.exit_code == 2 and ran.stdout == "" and ran.stderr.contains(message)
    expect read_file("program.txt") == talk_timetable
  })
}

test "a published calendar that can't be followed is kept, with no report" with scenarios {
  shuttle = "UID:shuttle SUMMARY:Shuttle DTSTART:20270503T080000Z RRULE:FREQ=HOURLY;COUNT=8"
  (calendar, message) = each(
    ("", "site.ics:1: expected BEGIN:VCALENDAR"),
    (talk_timetable, "site.ics:1: expected BEGIN:VCALENDAR"),
    (
      calendar_of([talk_event]).replace("END:VCALENDAR", ""),
      "site.ics:1: the file ends before this VCALENDAR does",
    ),
    (
      calendar_of(["UID:gala SUMMARY:Gala DTSTART:20260503T190000Z DURATION:PT1H"]),
      "site.ics: it has no session in common with the timetable. Is it the wrong file?",
    ),
    (
      calendar_of([talk_event, shuttle]),
      "site.ics:13: warning: the session `shuttle` is left out: FREQ=HOURLY isn't supported\n"
        + "confcal: site.ics: without the session `shuttle`, there's no telling what attendees have",
    ),
  )

  with_published(talk_timetable + "session: new\n  start: 2027-05-04", calendar, () => {
    expect run_command(each(in_place, "export program.txt --since site.ics"))
      == CommandResult { exit_code: 1, stderr: "confcal: {message}\n" }
    expect read_file("site.ics") == calendar
  })
}

test "an empty timetable can't be republished" with scenarios {
  (calendar, message) = each(
    (calendar_of([talk_event]), "no session in common"),
    (calendar_of([]), "program.txt has no sessions"),
  )

  with_published("", calendar, () => {
    ran = run_command(in_place)
    expect ran.exit_code == 1 and ran.stderr.contains(message)
    expect read_file("site.ics") == calendar
  })
}

test "a revision that can't be raised stops republishing, with no report" with scenarios {
  calendar = calendar_of(["{talk_event} LOCATION:Hall SEQUENCE:2147483647"])
  with_published("session: new\n  start: 2027-05-04\n" + talk_timetable, calendar, () => {
    expect run_command(in_place) == CommandResult {
      exit_code: 1,
      stderr: "confcal: site.ics: the revision of `talk` can't be raised past 2147483647, iCalendar's limit\n",
    }

    expect read_file("site.ics") == calendar
  })
}

test "whatever fails, the published calendar is replaced whole or not at all" with scenarios {
  with_published(talk_timetable, calendar_of(["{talk_event} LOCATION:Hall"]), () => {
    scenarios.check_all_or_nothing(in_place, reads: ["import site.ics"])
  })
}
