// `export --room` with `--since`.
import server/scenarios { CommandResult, read_file, run_command, write_file }
import /src/ical/sample_calendars { calendar_of }
import /src/main { with_tool }
import ./fixtures {
  cancelled_yoga, in_place, roof_talk, roof_talk_event, spring, with_published, without, year,
}

const keynote_session = """
  session: keynote
    title: Keynote
    start: 2027-05-03 09:00
    room: Hall

  """

const party_session = """
  session: party
    title: Party
    start: 2027-05-03 19:00
    room: Roof

  """

const two_rooms = "timezone: UTC\n\n{keynote_session}\n{party_session}"
const keynote_event = "UID:keynote SUMMARY:Keynote DTSTART:20270503T090000Z LOCATION:Hall"
const party_event = "UID:party SUMMARY:Party DTSTART:20270503T190000Z LOCATION:Roof"

fn another_room(id: Str) -> CommandResult {
  CommandResult {
    exit_code: 1,
    stderr: "confcal: site.ics: `{id}` has an event in another room. Is it the wrong file?\n",
  }
}

// What a day's timetable says of a session's room.
table Place   | lines: Str {
  deleted     | ""
  hall        | "  room: Hall\n"
  roof        | "  room: Roof\n"
  visits_roof | "  room: Hall\n  change: 2027-05-03\n    room: Roof\n"
}

fn Place.is_on_roof(self) -> Bool { self is :roof | :visits_roof }

fn timetable_of(places: [Place]) -> Text {
  var text = "conference: Spring\n"
  for id, place in places {
    if place != :deleted {
      text.add("session: {id}\n  start: 2027-05-03\n{place.lines}")
    }
  }

  text
}

type Days = List<[Place; 2]> where it.size <= 5

test "a session that's given another room is withdrawn, and one that's new to it is added"
    with scenarios {
  edited =
    spring.replace("10:00\n  room: Hall A", "10:00\n  room: Hall B").replace("Hall A2", "Hall A")
  withdrawn = """
    session: keynote
      title: Keynote
      start: 2027-05-03 09:00
      end: 10:00
      room: Hall A
      status: cancelled
      revision: 1
    """

  imported = without(edited, ["keynote", "stream", "lunch"])
    .replace("\nzone: Venue", "\n{withdrawn}\n\nzone: Venue")
  with_tool(() => {
    expect run_command("export - --room 'Hall A' -o a.ics", input: spring) == CommandResult {}
    expect run_command("export - --room 'Hall A' --since a.ics -o a.ics", input: edited)
      == CommandResult { stderr: "confcal: added panel\nconfcal: withdrawn keynote\n" }
    expect run_command("import a.ics") == CommandResult { stdout: imported }
  })
}

test "a room's only session can be moved away or replaced" with scenarios {
  moved = two_rooms.replace("Roof", "Hall")
  stars = party_session.replace("party", "stars").replace("Party", "Stars").replace("19:", "22:")
  replaced = two_rooms.replace(party_session, stars)
  days: List<(Text, Text)> = each(
    [(moved, "confcal: withdrawn party\n"), (moved, ""), (replaced, "confcal: added stars\n")],
    [(replaced, "confcal: added stars\nconfcal: withdrawn party\n")],
  )

  with_published(two_rooms, calendar_of([party_event]), () => {
    for (timetable, stderr) in days {
      write_file("program.txt", timetable)
      expect run_command("{in_place} --room Roof") == CommandResult { stderr }
    }

    expect run_command("import site.ics") == CommandResult {
      stdout: "timezone: UTC\n\n{stars}\n{party_session}  status: cancelled\n  revision: 1\n",
    }
  })
}

test "a room's calendar follows the timetable, whatever is left in the room" (days: Days)
    with scenarios {
  with_tool(() => {
    var before: [Place; 2] = [:roof, :deleted], published = Set.of([0])
    expect run_command("export - --room Roof -o roof.ics", input: timetable_of(before))
      == CommandResult {}

    // A session's series and its change each stay in the calendar, once they've been published.
    var with_series = Set.of([0]), with_change = Set<Int>()
    for places in days {
      var reported = List<Text>(), listed = List<Text>()
      for id, place in places {
        if place.is_on_roof() {
          listed.push("{id}")
          news = if published.add(id) { "added" } else { "revised" }
          gains_event = if place == :roof { with_series.add(id) } else { with_change.add(id) }
          if gains_event or not before[id].is_on_roof() { reported.push("confcal: {news} {id}") }
        } else if before[id].is_on_roof() {
          reported.push("confcal: withdrawn {id}")
          with_series.add(id)
        }
      }

      ran = run_command(
        "export - --room Roof --since roof.ics -o roof.ics",
        input: timetable_of(places),
      )
      expect ran.stderr.lines().sorted().join("\n") == reported.sorted().join("\n")
      expect ran.exit_code == 0
      sheet = run_command("expand roof.ics {year}").stdout
      expect sheet.lines().map(line => line.split('\t').list()[5]).join(" ") == listed.join(" ")
      expect run_command("import roof.ics").stdout.count("session: ") == published.size
      before = places
    }
  })
}

test "a timetable with no sessions withdraws a room's, unless it's blank" with scenarios {
  with_published("\n", calendar_of([roof_talk_event, cancelled_yoga]), () => {
    // PUBLISHED isn't even looked for.
    expect run_command("export program.txt --room Roof --since {each("site.ics", "missing.ics")}")
      == CommandResult {
        exit_code: 1,
        stderr: "confcal: program.txt: nothing is in the room `Roof`\n",
      }

    write_file("program.txt", "conference: Spring\n")
    expect run_command("{in_place} --room Roof")
      == CommandResult { stderr: "confcal: withdrawn talk\n" }
  })
}

test "an empty file doesn't withdraw a room's sessions" with scenarios {
  calendar = calendar_of([party_event])
  with_published(each("", "\u{feff}\n"), calendar, () => {
    expect run_command("{in_place} --room Roof") == CommandResult {
      exit_code: 1,
      stderr: "confcal: program.txt: nothing is in the room `Roof`\n",
    }

    expect read_file("site.ics") == calendar
  })
}

test "a room that neither file has, or another room's calendar, isn't republished" with scenarios {
  (room, message) = each(
    ("roof", "program.txt: nothing is in the room `roof`"),
    ("Hall A", "site.ics: `panel` has an event in another room. Is it the wrong file?"),
  )

  calendar = calendar_of(["UID:panel DTSTART:20270503T100000Z LOCATION:Roof"])
  with_published(spring, calendar, () => {
    expect run_command("{in_place} --room '{room}'")
      == CommandResult { exit_code: 1, stderr: "confcal: {message}\n" }
    expect read_file("site.ics") == calendar
  })
}

test "a room's calendar doesn't replace the conference's" with scenarios {
  calendar = calendar_of(["{keynote_event} SEQUENCE:3", party_event])
  with_published(two_rooms, calendar, () => {
    expect run_command("{in_place} --room Roof") == another_room("keynote")
    expect read_file("site.ics") == calendar
  })
}

test "a room's calendar doesn't replace that of a room with which it shares a session"
    with scenarios {
  (published, asked) = each(("Garden", "Roof"), ("Roof", "Garden"))
  with_tool(() => {
    expect run_command("export in.txt --room {published} -o site.ics") == CommandResult {}
    calendar = read_file("site.ics")
    expect run_command("export in.txt --room {asked} --since site.ics -o site.ics")
      == another_room("yoga@spring.example")
    expect read_file("site.ics") == calendar
  })
}

test "an event in another room doesn't count if it's left out" with scenarios {
  left_out = each(
    party_event.replace("Roof", "Hall"),
    "UID:party RECURRENCE-ID:20270504T190000Z LOCATION:Hall",
  )

  with_published(two_rooms, calendar_of([left_out, party_event]), () => {
    ran = run_command("export program.txt --room Roof --since site.ics")
    expect ran.exit_code == 0 and ran.stderr.contains("warning")
    expect ran.stdout == run_command("export program.txt --room Roof").stdout
  })
}

test "an emptied room is only republished against a calendar of its own" with scenarios {
  unused = CommandResult {
    exit_code: 1,
    stderr: "confcal: program.txt: nothing is in the room `Roof`\n",
  }

  (calendar, expected) = each(
    (calendar_of([]), unused),
    (calendar_of([party_event, keynote_event]), another_room("keynote")),
  )

  with_published(two_rooms.replace("Roof", "Hall"), calendar, () => {
    expect run_command("{in_place} --room Roof") == expected
    expect read_file("site.ics") == calendar
  })
}

test "of several reasons to refuse a calendar, the first is given" with scenarios {
  hall = "UID:gala DTSTART:20270503T190000Z LOCATION:Hall SEQUENCE:2147483647"
  roof = hall.replace("Hall", "Roof")
  hourly = "UID:shuttle DTSTART:20270503T080000Z RRULE:FREQ=HOURLY"
  (events, options, message): (List<Text>, Text, Text) = each(
    ([hourly, hall], "--room Lawn", "program.txt: nothing is in the room `Lawn`"),
    ([hourly, hall], "--room Roof", "site.ics: `gala` has an event in another room"),
    ([hourly, roof], "--room Roof", "site.ics: without the session `shuttle`"),
    ([hourly, hall], "", "site.ics: without the session `shuttle`"),
    ([hall], "", "site.ics: it has no session in common"),
    ([roof], "--room Roof", "site.ics: the revision of `gala` can't be raised"),
  )

  with_published(roof_talk, calendar_of(events), () => {
    ran = run_command("{in_place} {options}")
    expect ran.exit_code == 1
      and ran.stderr.lines().last()?.starts_with("confcal: {message}") == true
  })
}
