// `expand --room` and `export --room`.
import server/scenarios { CommandResult, read_file, run_command, write_file }
import /src/ical/sample_calendars { calendar_of }
import /src/main { example, with_tool }
import ./fixtures {
  example_ics, example_listing, march, spring, talk_event, talk_timetable, without, year,
}

fn example_sheet(room: Str) -> Text {
  example_listing.lines().filter(line => line.contains("\t{room}\t")).join("\n") + "\n"
}

test "expand --room lists just that room, and an empty name picks what has none" with scenarios {
  hall = """
    2027-05-03 08:00 +02:00\t2027-05-03 08:45 +02:00\tYoga\tHall A\t\tyoga\t
    2027-05-03 09:00 +02:00\t2027-05-03 10:00 +02:00\tKeynote\tHall A\t\tkeynote\t
    2027-05-05 17:30 +02:00\t2027-05-05 18:15 +02:00\tYoga\tHall A\t\tyoga\tmoved from 2027-05-05 08:00 +02:00

    """

  lunch = "2027-05-03 12:00 +02:00\t2027-05-03 13:00 +02:00\tLunch\t\t\tlunch\t\n"
  with_tool(() => {
    expect run_command("expand - {year} --room 'Hall A'", input: spring)
      == CommandResult { stdout: hall }
    expect run_command("expand - {year} --room ''", input: spring)
      == CommandResult { stdout: lunch }
  })
}

test "a room's name is matched once it's unescaped, and other rooms' warnings are given"
    with scenarios {
  input = calendar_of([
    "UID:lab SUMMARY:Lab DTSTART:20270503T090000Z DURATION:PT1H LOCATION:Saal_1 BEGIN:VALARM ACTION:DISPLAY TRIGGER:-PT5M END:VALARM",
    "{talk_event} LOCATION:Saal_1\\, __Süd",
  ])

  with_tool(() => {
    expect run_command("expand - {year} --room 'Saal 1, Süd'", input: input) == CommandResult {
      stdout: "2027-05-03 10:00 UTC\t2027-05-03 11:00 UTC\tTalk\tSaal 1, Süd\t\ttalk\t\n",
      stderr: "confcal: standard input:9: warning: VALARM is left out\n",
    }
  })
}

test "a changed occurrence is on the sheet of its own room" with scenarios {
  room = each("Garden", "Roof")
  with_tool(() => {
    expect run_command("expand - {march} --room {room}", input: each(example, example_ics))
      == CommandResult { stdout: example_sheet(room) }
  })
}

test "a room with nothing in the period, or only what's cancelled, has an empty sheet"
    with scenarios {
  (lines, period) = each(
    ("  room: Roof", march),
    ("  room: Roof\n  status: cancelled", year),
    ("  change: 2027-05-03\n    room: Roof\n    status: cancelled", year),
    ("  room: Roof\n  change: 2027-05-03\n    room: Lawn", year),
  )

  with_tool(() => {
    expect run_command("expand - {period} --room Roof", input: talk_timetable + lines)
      == CommandResult {}
  })
}

test "export --room writes that room's events, with the name and all the zones" with scenarios {
  with_tool(() => {
    expect run_command("export - --room 'Hall A' -o a.ics", input: spring) == CommandResult {}
    expect run_command("import a.ics")
      == CommandResult { stdout: without(spring, ["panel", "stream", "lunch"]) }
  })
}

test "a changed occurrence is in the calendar of its own room, and no other" with scenarios {
  (room, line) = each(("Garden", "EXDATE"), ("Roof", "RECURRENCE-ID"))
  with_tool(() => {
    calendar = run_command("export in.txt --room {room}").stdout
    expect calendar.count("BEGIN:VEVENT") == 1
    expect calendar.contains("{line};TZID=Europe/Berlin:20270329T080000")
    expect run_command("expand - {march}", input: calendar)
      == CommandResult { stdout: example_sheet(room) }
  })
}

test "a change is cancelled in its room's calendar if its session is cancelled in another"
    with scenarios {
  timetable = talk_timetable
    + "  status: cancelled\n  change: 2027-05-03\n    room: Roof\n    status: confirmed"
  with_tool(() => {
    calendar = run_command("export - --room Roof", input: timetable).stdout
    expect calendar.count("BEGIN:VEVENT") == 1 and calendar.contains("\nSTATUS:CANCELLED")
    expect run_command("expand - {year}", input: calendar) == CommandResult {}
  })
}

test "a room that nothing has is refused, and so is a mistake in another room" with scenarios {
  command = each("expand - {year}", "export -")
  room = each("Hall", "HALL A", "Hall A ", "Hall  A")
  with_tool(() => {
    write_file("a.ics", "old")
    expect run_command("{command} --room '{room}' -o a.ics", input: spring) == CommandResult {
      exit_code: 1,
      stderr: "confcal: standard input: nothing is in the room `{room}`\n",
    }

    mistaken = spring.replace("end: 11:00", "end: 09:00")
    expect run_command("{command} --room 'Hall A' -o a.ics", input: mistaken) == CommandResult {
      exit_code: 1,
      stderr: "confcal: standard input:13: this is before the start\n",
    }

    expect read_file("a.ics") == "old"
  })
}

test "import doesn't take --room" with scenarios {
  with_tool(() => {
    ran = run_command("import - --room Garden", input: example_ics)
    expect ran.exit_code == 2 and ran.stdout == "" and ran.stderr.contains("--room")
  })
}
