// These tests run the real main on a simulated machine.
import server/scenarios { CommandResult, read_file, run_command, start_command, write_file }
import ./commands/fixtures {
  calendar_of, example_ics, example_listing, in_place, march, with_published, year,
}

pub const example: [u8] = embed "../examples/conference.txt"

pub fn with_tool(scene: fn()) {
  scenarios.run(main, autostart: false, () => {
    write_file("in.txt", example)
    scene()
  })
}

test "expand lists a timetable's occurrences" with scenarios {
  with_tool(() => {
    expect run_command("expand in.txt {march}") == CommandResult { stdout: example_listing }
    expect run_command("expand in.txt {march} -o list") == CommandResult {}
    expect read_file("list") == example_listing
  })
}

test "dates, floating times and UTC are listed as they're written" with scenarios {
  input = """
    session: a
      start: 2027-03-01
      duration: 2d
      status: tentative
    session: b
      start: 2027-03-02 23:30 floating
      duration: 1h
      change: 2027-03-02
        room: Hall
    session: c
      start: 2027-03-03 09:00 UTC
    """

  listed = """
    2027-03-01\t2027-03-02\t\t\t\ta\ttentative
    2027-03-02 23:30\t2027-03-03 00:30\t\tHall\t\tb\tchanged
    2027-03-03 09:00 UTC\t2027-03-03 09:00 UTC\t\t\t\tc\t

    """

  with_tool(() => {
    expect run_command("expand - {march}", input: input) == CommandResult { stdout: listed }
  })
}

test "each exit code" with scenarios {
  with_tool(() => {
    expect run_command("expand - {march}", input: "\nhello") == CommandResult {
      exit_code: 1,
      stderr: "confcal: standard input:2: expected a line like `key: value`\n",
    }

    expect run_command("expand x {march}")
      == CommandResult { exit_code: 2, stderr: "confcal: x: no such file or folder\n" }
    expect run_command("expand in.txt {march} -o in.txt")
      == CommandResult { exit_code: 2, stderr: "confcal: --out would overwrite the input\n" }
    expect run_command("expand in.txt --from 2027-03-02 --to 2027-03-01").exit_code == 2
    expect run_command("expand in.txt {march} -o nowhere/list").exit_code == 3
    expect run_command("--help").stdout.contains("usage")
  })
}

test "a reader that goes away ends the tool with 141" with scenarios {
  with_tool(() => {
    process = start_command("expand in.txt {march}")
    process.close_output()
    expect process.wait_for_exit(1m) == 141
  })
}

test "export writes iCalendar, stamped with the time" with scenarios {
  with_tool(() => {
    expect run_command("export in.txt") == CommandResult { stdout: example_ics.utf8_lossy() }
  })
}

test "whatever fails, --out holds the old file or the new one" with scenarios {
  with_tool(() => {
    write_file("list", "old")
    scenarios.check_all_or_nothing("expand in.txt {march} -o list")
  })
}

test "a mistake in the input leaves --out as it was" with scenarios {
  with_tool(() => {
    write_file("out.ics", "old")
    expect run_command(
      "export - -o out.ics",
      input: concat([example, "oops"]).utf8_lossy(),
    ).exit_code == 1
    expect read_file("out.ics") == "old"
  })
}

test "the example comes back from iCalendar as the same schedule" with scenarios {
  with_tool(() => {
    write_file("in.ics", example_ics)
    expect run_command("expand in.ics {march}") == CommandResult { stdout: example_listing }
    expect run_command("import in.ics -o back.txt") == CommandResult {}
    expect run_command("expand back.txt {march}") == CommandResult { stdout: example_listing }
  })
}

test "import mends folded names, and warns about what it leaves out" with scenarios {
  input = concat([
    "BEGIN:VCALENDAR\r\nBEGIN:VEVENT\r\nUID:a\r\nDTSTART:20270301T090000Z\r\nDURATION:PT1H\r\n",
    "CONTACT:Zo",
    [0xc3],
    "\r\n ",
    [0xab],
    "\r\nDESCRIPTION:One\\, two\\n three\r\nRRULE:FREQ=MONTHLY;BYDAY=1MO\r\n",
    "BEGIN:VALARM\r\nEND:VALARM\r\nEND:VEVENT\r\nEND:VCALENDAR\r\n",
  ])

  timetable = """
    timezone: UTC

    session: a
      start: 2027-03-01 09:00
      end: 10:00
      speaker: Zoë
      description:
        | One, two
        | " three"
      repeat: monthly; on 1st mon

    """

  with_tool(() => {
    write_file("in.ics", input)
    expect run_command("import in.ics") == CommandResult {
      stdout: timetable,
      stderr: "confcal: in.ics:10: warning: VALARM is left out\n",
    }
  })
}

test "empty input, or the wrong format, is refused" with scenarios {
  with_tool(() => {
    write_file("in.ics", example_ics)
    write_file("empty", "")
    (command, message) = each(
      ("import in.txt", "in.txt:1: expected BEGIN:VCALENDAR"),
      ("import empty", "empty:1: expected BEGIN:VCALENDAR"),
      ("export in.ics", "in.ics is already iCalendar. Did you mean `import`?"),
      ("export empty", "empty has no sessions, and iCalendar can't be empty"),
    )

    expect run_command(command) == CommandResult { exit_code: 1, stderr: "confcal: {message}\n" }
  })
}

test "import lists a session's exceptions by date" with scenarios {
  timetable = """
    session: a
      start: 2027-01-01
      repeat: daily
      change: 2027-01-02
      change: 2027-01-03
      skip: 2027-01-04

    """

  with_tool(() => {
    exported = run_command("export -", input: timetable).stdout
    expect run_command("import -", input: exported) == CommandResult { stdout: timetable }
  })
}

const outlook: [u8] = embed "../examples/outlook.ics"

test "a calendar in Outlook's manner is read" with scenarios {
  listed = """
    2027-02-26 16:00 +01:00\t2027-02-26 17:00 +01:00\tMonthly review\t\t\treview\t
    2027-04-01 08:00 UTC\t2027-04-01 10:00 UTC\tQuarterly review\t\t\treview\tmoved from 2027-03-31 16:00 +02:00
    2027-05-31 16:00 +02:00\t2027-05-31 17:00 +02:00\tMonthly review\t\t\treview\t

    """

  warned = """
    confcal: in.ics:24: warning: the LANGUAGE parameter of SUMMARY is left out (and 1 more like it)
    confcal: in.ics:34: warning: X-MICROSOFT-CDO-IMPORTANCE in VEVENT is left out

    """

  with_tool(() => {
    write_file("in.ics", outlook)
    expect run_command("expand in.ics --from 2027-01-01 --to 2027-12-31")
      == CommandResult { stdout: listed, stderr: warned }
  })
}

test "an empty download doesn't replace a good listing" with scenarios {
  with_tool(() => {
    write_file("list", "old")
    expect run_command("expand - {march} -o list")
      == CommandResult { exit_code: 1, stderr: "confcal: standard input is empty\n" }
    expect read_file("list") == "old"
  })
}

test "no command takes a calendar that's cut short, wherever the cut is" with scenarios {
  whole = concat([each("", "\u{feff}", "\r\n"), example_ics.trim_end()])
  command = each("import -", "export -", "expand - {march}")
  with_tool(() => {
    write_file("out", "old")
    for size in 0..whole.size {
      expect run_command("{command} -o out", input: whole[..size]).exit_code == 1
    }

    expect read_file("out") == "old"
  })
}

test "a calendar with no events can still be imported and listed" with scenarios {
  with_tool(() => {
    timetable = run_command("import -", input: "BEGIN:VCALENDAR\nEND:VCALENDAR").stdout
    expect run_command("expand - {march}", input: timetable) == CommandResult {}
  })
}

test "changing an extra occurrence's room or end leaves it on the session's clock" with scenarios {
  session = """
    session: late
      start: 2027-04-01 01:30
      also: 2027-04-05 23:30 UTC
      change: 2027-04-06
        room: Roof
        end: 02:15
    """

  with_tool(() => {
    expect run_command("expand - --from 2027-04-06 --to 2027-04-06", input: concat([
      example,
      session,
    ]))
      == CommandResult {
        stdout: "2027-04-06 01:30 +02:00\t2027-04-06 02:15 +02:00\t\tRoof\t\tlate\tchanged\n",
      }
  })
}

test "a cancelled session's changes are exported as cancelled, and still come back" with scenarios {
  timetable = """
    timezone: UTC

    session: lab
      title: Lab
      start: 2027-05-03 09:00
      end: 10:00
      status: cancelled
      repeat: daily; 3 times
      change: 2027-05-04 09:00
        start: 2027-05-04 14:00
        status: tentative
      change: 2027-05-05 09:00
        start: 2027-05-05 15:00
        status: confirmed

    """

  with_tool(() => {
    write_file("lab.txt", timetable)
    expect run_command("export lab.txt -o lab.ics") == CommandResult {}
    exported = read_file("lab.ics") else ""
    expect exported.count("BEGIN:VEVENT") == 3
    expect exported.count("\r\nSTATUS:CANCELLED\r\n") == 3
    expect run_command("import lab.ics") == CommandResult { stdout: timetable }
  })
}

test "an occurrence that's moved to another day keeps its time, unless it's all-day"
    with scenarios {
  timetable = """
    timezone: Europe/Berlin

    session: yoga
      title: Yoga
      start: 2027-03-25 08:00
      duration: 45m
      repeat: daily; 3 times
      also: 2027-03-24 18:00
      change: 2027-03-24
        start: 2027-03-31
        end: 19:30
      change: 2027-03-26
        start: 2027-03-29
      change: 2027-03-27
        start: 2027-03-30 all-day

    zone: Europe/Berlin
      daylight: CEST
        start: 1981-03-29 02:00
        from: +01:00
        to: +02:00
        repeat: yearly; in mar; on last sun
      standard: CET
        start: 1996-10-27 03:00
        from: +02:00
        to: +01:00
        repeat: yearly; in oct; on last sun
    """

  listed = """
    2027-03-25 08:00 +01:00\t2027-03-25 08:45 +01:00\tYoga\t\t\tyoga\t
    2027-03-29 08:00 +02:00\t2027-03-29 08:45 +02:00\tYoga\t\t\tyoga\tmoved from 2027-03-26 08:00 +01:00
    2027-03-30\t2027-03-30\tYoga\t\t\tyoga\tmoved from 2027-03-27 08:00 +01:00
    2027-03-31 18:00 +02:00\t2027-03-31 19:30 +02:00\tYoga\t\t\tyoga\tmoved from 2027-03-24 18:00 +01:00

    """

  with_tool(() => {
    expect run_command("expand - {year}", input: timetable) == CommandResult { stdout: listed }
  })
}

test "a change that keeps its time of day can't end on a bare date" with scenarios {
  timetable = """
    timezone: UTC

    session: lab
      title: Lab
      start: 2027-05-03 09:00
      end: 10:00
      repeat: daily; 2 times
      change: 2027-05-04
        start: 2027-05-07
        end: 2027-05-08
    """

  with_tool(() => {
    expect run_command("expand - {year}", input: timetable) == CommandResult {
      exit_code: 1,
      stderr: "confcal: standard input:10: `end` has to be the same kind as the start: a date, a floating time or a time in a zone\n",
    }
  })
}

test "import only writes all-day for a change in a session that has a time of day" with scenarios {
  events = [
    "UID:lab SUMMARY:Lab DTSTART:20270503T090000Z DURATION:PT1H RRULE:FREQ=DAILY;COUNT=2",
    "UID:lab SUMMARY:Lab RECURRENCE-ID:20270504T090000Z DTSTART;VALUE=DATE:20270507",
    "UID:fair SUMMARY:Fair DTSTART;VALUE=DATE:20270510 RRULE:FREQ=DAILY;COUNT=2",
    "UID:fair SUMMARY:Fair RECURRENCE-ID;VALUE=DATE:20270511 DTSTART;VALUE=DATE:20270514",
  ]

  body = events.map(event => "BEGIN:VEVENT {event} END:VEVENT").join(" ")
  calendar = "BEGIN:VCALENDAR VERSION:2.0 {body} END:VCALENDAR ".replace(" ", "\r\n")
  timetable = """
    timezone: UTC

    session: lab
      title: Lab
      start: 2027-05-03 09:00
      end: 10:00
      repeat: daily; 2 times
      change: 2027-05-04 09:00
        start: 2027-05-07 all-day

    session: fair
      title: Fair
      start: 2027-05-10
      repeat: daily; 2 times
      change: 2027-05-11
        start: 2027-05-14

    """

  with_tool(() => {
    expect run_command("import -", input: calendar) == CommandResult { stdout: timetable }
  })
}

// A calendar with these events. If there's an offset, it defines Customized Time Zone as that.
fn hub(offset: Str, events: [Text]) -> Text {
  zone = """
    BEGIN:VTIMEZONE
    TZID:Customized Time Zone
    BEGIN:STANDARD
    DTSTART:16010101T000000
    TZOFFSETFROM:{offset}
    TZOFFSETTO:{offset}
    END:STANDARD
    END:VTIMEZONE

    """

  body = events.map(event => "BEGIN:VEVENT\n{event}\nEND:VEVENT\n").join("")
  head = "BEGIN:VCALENDAR\nVERSION:2.0\n{if offset.is_empty() { "" } else { zone }}"
  "{head}{body}END:VCALENDAR\n".replace("\n", "\r\n")
}

fn hub_event(id: Str, title: Str, start: Str) -> Text {
  "UID:{id}\nSUMMARY:{title}\nDTSTART;TZID=Customized Time Zone:{start}\nDURATION:PT1H"
}

test "joined calendars keep their own zones" with scenarios {
  calendars = [
    hub("+0900", [
      hub_event("tokyo", "Tokyo hub", "20270503T090000"),
      hub_event("osaka", "Osaka hub", "20270503T110000"),
    ]),
    hub("-0500", [hub_event("lima", "Lima hub", "20270503T090000")]),
    hub("", [hub_event("kyoto", "Kyoto hub", "20270503T130000")]),
    hub("-0500", [hub_event("cusco", "Cusco hub", "20270503T110000")]),
  ]

  listed = """
    2027-05-03 09:00 +09:00\t2027-05-03 10:00 +09:00\tTokyo hub\t\t\ttokyo\t
    2027-05-03 11:00 +09:00\t2027-05-03 12:00 +09:00\tOsaka hub\t\t\tosaka\t
    2027-05-03 13:00 +09:00\t2027-05-03 14:00 +09:00\tKyoto hub\t\t\tkyoto\t
    2027-05-03 09:00 -05:00\t2027-05-03 10:00 -05:00\tLima hub\t\t\tlima\t
    2027-05-03 11:00 -05:00\t2027-05-03 12:00 -05:00\tCusco hub\t\t\tcusco\t

    """

  timetable = """
    timezone: Customized Time Zone

    session: tokyo
      title: Tokyo hub
      start: 2027-05-03 09:00
      end: 10:00

    session: osaka
      title: Osaka hub
      start: 2027-05-03 11:00
      end: 12:00

    session: lima
      title: Lima hub
      start: 2027-05-03 09:00 Customized Time Zone (2)
      end: 10:00

    session: kyoto
      title: Kyoto hub
      start: 2027-05-03 13:00
      end: 14:00

    session: cusco
      title: Cusco hub
      start: 2027-05-03 11:00 Customized Time Zone (2)
      end: 12:00

    zone: Customized Time Zone
      standard:
        start: 1601-01-01 00:00
        from: +09:00
        to: +09:00

    zone: Customized Time Zone (2)
      standard:
        start: 1601-01-01 00:00
        from: -05:00
        to: -05:00

    """

  warned = "confcal: hubs.ics:26: warning: an earlier calendar defines the zone `Customized Time Zone` differently, so this one is named `Customized Time Zone (2)`\n"
  with_tool(() => {
    write_file("hubs.ics", calendars.join(""))
    expect run_command("expand hubs.ics {year}") == CommandResult { stdout: listed, stderr: warned }
    expect run_command("import hubs.ics") == CommandResult { stdout: timetable, stderr: warned }
  })
}

test "a change in another calendar is read by that calendar's zone" with scenarios {
  series = hub_event("standup", "Stand-up", "20270503T090000") + "\nRRULE:FREQ=DAILY;COUNT=3"
  change = hub_event("standup", "Stand-up", "20270504T100000")
    + "\nRECURRENCE-ID;TZID=Customized Time Zone:20270504T020000"
  listed = """
    2027-05-03 09:00 +09:00\t2027-05-03 10:00 +09:00\tStand-up\t\t\tstandup\t
    2027-05-04 10:00 +02:00\t2027-05-04 11:00 +02:00\tStand-up\t\t\tstandup\tmoved from 2027-05-04 09:00 +09:00
    2027-05-05 09:00 +09:00\t2027-05-05 10:00 +09:00\tStand-up\t\t\tstandup\t

    """

  with_tool(() => {
    ran = run_command("expand - {year}", input: hub("+0900", [series]) + hub("+0200", [change]))
    expect ran.exit_code == 0
    expect ran.stdout == listed
  })
}

test "a description's lines don't join the key above when `description:` is commented out"
    with scenarios {
  timetable = """
    timezone: UTC

    session: yoga
      title: Yoga
      start: 2027-05-03 08:00
      room: Garden
      speaker: Zoë Müller
      # description:
        | Bring a mat.
        | And water.
    """

  with_tool(() => {
    write_file("program.txt", timetable)
    expect run_command(each("export program.txt", "expand program.txt {year}")) == CommandResult {
      exit_code: 1,
      stderr: "confcal: program.txt:9: `speaker` already has text on its own line, so a `|` line can't follow it\n",
    }
  })
}

test "an undefined zone doesn't drop a session for a part that's left out anyway" with scenarios {
  events: List<Text> = [
    "UID:a DTSTART:20270503T100000Z X-ORIGINAL-START;TZID=Europe/Paris:20270503T110000",
    "UID:b DTSTART;TZID=Europe/Paris:20270504T100000 DTEND;TZID={each("UTC", "Etc/UTC")}:20270504T110000",
  ]

  listed = """
    2027-05-03 10:00 UTC\t2027-05-03 10:00 UTC\t\t\t\ta\t
    2027-05-04 10:00\t2027-05-04 10:00\t\t\t\tb\t

    """

  stderr = """
    confcal: site.ics:6: warning: X-ORIGINAL-START in VEVENT is left out
    confcal: site.ics:10: warning: the zone `Europe/Paris` isn't defined in this file, so its times are read as floating
    confcal: site.ics:11: warning: a DTEND that isn't the same kind of time as its DTSTART is left out

    """

  with_published("", calendar_of(events), () => {
    expect run_command("expand site.ics {year}") == CommandResult { stdout: listed, stderr }
    expect run_command("import site.ics -o program.txt") == CommandResult { stderr }
    expect run_command(in_place) == CommandResult { stderr }
    expect run_command("expand site.ics {year}") == CommandResult { stdout: listed }
  })
}

test "a change to another kind of start is a move, and the same instant in another zone isn't"
    with scenarios {
  timetable = """
    timezone: LA

    session: yoga
      start: 2027-06-01 17:00
      repeat: weekly; 3 times
      change: 2027-06-01
        start: 2027-06-02 all-day
      change: 2027-06-08
        start: 2027-06-09 00:00 floating
      change: 2027-06-15
        start: 2027-06-16 00:00 UTC

    session: expo
      start: 2027-07-02
      repeat: weekly; 2 times
      change: 2027-07-02
        start: 2027-07-01 17:00 LA

    zone: LA
      standard:
        start: 2000-01-01 00:00
        from: -07:00
        to: -07:00
    """

  listed = """
    2027-06-02\t2027-06-02\t\t\t\tyoga\tmoved from 2027-06-01 17:00 -07:00
    2027-06-09 00:00\t2027-06-09 00:00\t\t\t\tyoga\tmoved from 2027-06-08 17:00 -07:00
    2027-06-16 00:00 UTC\t2027-06-16 00:00 UTC\t\t\t\tyoga\tchanged
    2027-07-01 17:00 -07:00\t2027-07-01 17:00 -07:00\t\t\t\texpo\tmoved from 2027-07-02
    2027-07-09\t2027-07-09\t\t\t\texpo\t

    """

  with_tool(() => {
    calendar = run_command("export -", input: timetable).stdout
    expect run_command("expand - {year}", input: each(timetable, calendar))
      == CommandResult { stdout: listed }
  })
}

test "a skip by date also removes an extra start on that day" with scenarios {
  timetable = """
    session: yoga
      title: Yoga
      start: 2027-05-03 08:00 UTC
      duration: 45m
      repeat: daily; 3 times
      also: 2027-05-05 15:00
      change: 2027-05-03
        start: 08:00 floating
      change: 2027-05-04
        start: 2027-05-04 all-day
      skip: 2027-05-05
    """

  listed = """
    2027-05-03 08:00\t2027-05-03 08:45\tYoga\t\t\tyoga\tmoved from 2027-05-03 08:00 UTC
    2027-05-04\t2027-05-04\tYoga\t\t\tyoga\tmoved from 2027-05-04 08:00 UTC

    """

  with_tool(() => {
    expect run_command("expand - {year}", input: timetable) == CommandResult { stdout: listed }
  })
}
