// Input that no command accepts.
import server/scenarios { CommandResult, read_file, run_command, write_file }
import /src/main { example, with_tool }
import ./fixtures { example_ics, march, year }

test "empty input, or the wrong format, is refused" with scenarios {
  with_tool(() => {
    write_file("in.ics", example_ics)
    write_file("empty", "")
    (command, message) = each(
      ("import in.txt", "in.txt:1: expected BEGIN:VCALENDAR"),
      ("import empty", "empty:1: expected BEGIN:VCALENDAR"),
      ("export in.ics", "in.ics is already iCalendar. Did you mean `import`?"),
      ("export empty", "empty has no sessions, and iCalendar can't be empty"),
    )

    expect run_command(command) == CommandResult { exit_code: 1, stderr: "confcal: {message}\n" }
  })
}

test "an empty download doesn't replace a good listing" with scenarios {
  with_tool(() => {
    write_file("list", "old")
    expect run_command("expand - {march} -o list")
      == CommandResult { exit_code: 1, stderr: "confcal: standard input is empty\n" }
    expect read_file("list") == "old"
  })
}

test "no command takes a calendar that's cut short, wherever the cut is" with scenarios {
  whole = concat([each("", "\u{feff}", "\r\n"), example_ics.trim_end()])
  command = each("import -", "export -", "expand - {march}")
  with_tool(() => {
    write_file("out", "old")
    for size in 0..whole.size {
      expect run_command("{command} -o out", input: whole[..size]).exit_code == 1
    }

    expect read_file("out") == "old"
  })
}

test "a mistake in the input leaves --out as it was" with scenarios {
  with_tool(() => {
    write_file("out.ics", "old")
    expect run_command(
      "export - -o out.ics",
      input: concat([example, "oops"]).utf8_lossy(),
    ).exit_code == 1
    expect read_file("out.ics") == "old"
  })
}

test "a change that keeps its time of day can't end on a bare date" with scenarios {
  timetable = """
    timezone: UTC

    session: lab
      title: Lab
      start: 2027-05-03 09:00
      end: 10:00
      repeat: daily; 2 times
      change: 2027-05-04
        start: 2027-05-07
        end: 2027-05-08
    """

  with_tool(() => {
    expect run_command("expand - {year}", input: timetable) == CommandResult {
      exit_code: 1,
      stderr: "confcal: standard input:10: `end` has to be the same kind as the start: a date, a floating time or a time in a zone\n",
    }
  })
}

test "a description's lines don't join the key above when `description:` is commented out"
    with scenarios {
  timetable = """
    timezone: UTC

    session: yoga
      title: Yoga
      start: 2027-05-03 08:00
      room: Garden
      speaker: Zoë Müller
      # description:
        | Bring a mat.
        | And water.
    """

  with_tool(() => {
    write_file("program.txt", timetable)
    expect run_command(each("export program.txt", "expand program.txt {year}")) == CommandResult {
      exit_code: 1,
      stderr: "confcal: program.txt:9: `speaker` already has text on its own line, so a `|` line can't follow it\n",
    }
  })
}
