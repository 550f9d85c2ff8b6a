// Importing and republishing changes whose series isn't in the calendar.
import server/scenarios { CommandResult, read_file, run_command }
import /src/ical/sample_calendars { calendar_of }
import ./fixtures { cancelled_yoga, in_place, roof_talk, roof_talk_event, with_published }

const yoga_head = """
  session: yoga
    title: Yoga
    start: 2027-05-04 08:00
    end: 09:00
    room: Roof
  """

const yoga_change = "  change: 2027-05-04 08:00\n    start: 2027-05-04 17:30\n"

const lone_changes: List<Text> = [
  "UID:yoga SUMMARY:Newest RECURRENCE-ID:20270505T080000Z LOCATION:Roof SEQUENCE:2",
  "UID:yoga SUMMARY:Earliest RECURRENCE-ID:20270504T080000Z LOCATION:Roof SEQUENCE:1",
]

test "a deleted session that's only cancelled changes is still withdrawn" with scenarios {
  with_published(roof_talk, calendar_of([roof_talk_event, cancelled_yoga]), () => {
    expect run_command(in_place) == CommandResult { stderr: "confcal: withdrawn yoga\n" }
    expect run_command("import site.ics") == CommandResult {
      stdout: "{roof_talk}\n{yoga_head}\n  status: cancelled\n  revision: 3\n{yoga_change}",
    }
  })
}

test "in a room's calendar, a deleted session that's only cancelled changes is carried over"
    with scenarios {
  with_published(roof_talk, calendar_of([roof_talk_event, cancelled_yoga]), () => {
    expect run_command("{in_place} --room Roof") == CommandResult {}
    expect read_file("site.ics")?.count("BEGIN:VEVENT") == 2
    expect run_command("import site.ics") == CommandResult {
      stdout: "{roof_talk}\n{yoga_head}\n  revision: 2\n{yoga_change}    status: cancelled\n",
    }
  })
}

test "changes without their series are imported under the newest, and republish unrevised"
    with scenarios {
  timetable = """
    timezone: UTC

    session: yoga
      title: Newest
      start: 2027-05-05 08:00
      room: Roof
      revision: 2
      also: 2027-05-04 08:00
      change: 2027-05-04 08:00
        title: Earliest
        revision: 1
      change: 2027-05-05 08:00

    """

  with_published(timetable, calendar_of(lone_changes), () => {
    expect run_command("import site.ics") == CommandResult { stdout: timetable }
    expect run_command("export program.txt --since site.ics")
      == CommandResult { stdout: run_command("export program.txt").stdout }
  })
}

test "changes without their series are withdrawn from a room under the earliest" with scenarios {
  timetable = """
    conference: Spring
    timezone: UTC

    session: yoga
      title: Earliest
      start: 2027-05-04 08:00
      room: Roof
      status: cancelled
      revision: 3
      also: 2027-05-05 08:00
      change: 2027-05-04 08:00
        status: confirmed
      change: 2027-05-05 08:00
        title: Newest
        status: confirmed

    """

  with_published("conference: Spring\n", calendar_of(lone_changes), () => {
    expect run_command("{in_place} --room Roof")
      == CommandResult { stderr: "confcal: withdrawn yoga\n" }
    expect run_command("import site.ics") == CommandResult { stdout: timetable }
  })
}
