// What `expand` lists.
import server/scenarios { CommandResult, read_file, run_command }
import /src/main { example, with_tool }
import ./fixtures { example_listing, march, year }

test "expand lists a timetable's occurrences" with scenarios {
  with_tool(() => {
    expect run_command("expand in.txt {march}") == CommandResult { stdout: example_listing }
    expect run_command("expand in.txt {march} -o list") == CommandResult {}
    expect read_file("list") == example_listing
  })
}

test "dates, floating times and UTC are listed as they're written" with scenarios {
  input = """
    session: a
      start: 2027-03-01
      duration: 2d
      status: tentative
    session: b
      start: 2027-03-02 23:30 floating
      duration: 1h
      change: 2027-03-02
        room: Hall
    session: c
      start: 2027-03-03 09:00 UTC
    """

  listed = """
    2027-03-01\t2027-03-02\t\t\t\ta\ttentative
    2027-03-02 23:30\t2027-03-03 00:30\t\tHall\t\tb\tchanged
    2027-03-03 09:00 UTC\t2027-03-03 09:00 UTC\t\t\t\tc\t

    """

  with_tool(() => {
    expect run_command("expand - {march}", input: input) == CommandResult { stdout: listed }
  })
}

test "a skip by date also removes an extra start on that day" with scenarios {
  timetable = """
    session: yoga
      title: Yoga
      start: 2027-05-03 08:00 UTC
      duration: 45m
      repeat: daily; 3 times
      also: 2027-05-05 15:00
      change: 2027-05-03
        start: 08:00 floating
      change: 2027-05-04
        start: 2027-05-04 all-day
      skip: 2027-05-05
    """

  listed = """
    2027-05-03 08:00\t2027-05-03 08:45\tYoga\t\t\tyoga\tmoved from 2027-05-03 08:00 UTC
    2027-05-04\t2027-05-04\tYoga\t\t\tyoga\tmoved from 2027-05-04 08:00 UTC

    """

  with_tool(() => {
    expect run_command("expand - {year}", input: timetable) == CommandResult { stdout: listed }
  })
}

test "changing an extra occurrence's room or end leaves it on the session's clock" with scenarios {
  session = """
    session: late
      start: 2027-04-01 01:30
      also: 2027-04-05 23:30 UTC
      change: 2027-04-06
        room: Roof
        end: 02:15
    """

  with_tool(() => {
    expect run_command("expand - --from 2027-04-06 --to 2027-04-06", input: concat([
      example,
      session,
    ]))
      == CommandResult {
        stdout: "2027-04-06 01:30 +02:00\t2027-04-06 02:15 +02:00\t\tRoof\t\tlate\tchanged\n",
      }
  })
}

test "an occurrence that's moved to another day keeps its time, unless it's all-day"
    with scenarios {
  timetable = """
    timezone: Europe/Berlin

    session: yoga
      title: Yoga
      start: 2027-03-25 08:00
      duration: 45m
      repeat: daily; 3 times
      also: 2027-03-24 18:00
      change: 2027-03-24
        start: 2027-03-31
        end: 19:30
      change: 2027-03-26
        start: 2027-03-29
      change: 2027-03-27
        start: 2027-03-30 all-day

    zone: Europe/Berlin
      daylight: CEST
        start: 1981-03-29 02:00
        from: +01:00
        to: +02:00
        repeat: yearly; in mar; on last sun
      standard: CET
        start: 1996-10-27 03:00
        from: +02:00
        to: +01:00
        repeat: yearly; in oct; on last sun
    """

  listed = """
    2027-03-25 08:00 +01:00\t2027-03-25 08:45 +01:00\tYoga\t\t\tyoga\t
    2027-03-29 08:00 +02:00\t2027-03-29 08:45 +02:00\tYoga\t\t\tyoga\tmoved from 2027-03-26 08:00 +01:00
    2027-03-30\t2027-03-30\tYoga\t\t\tyoga\tmoved from 2027-03-27 08:00 +01:00
    2027-03-31 18:00 +02:00\t2027-03-31 19:30 +02:00\tYoga\t\t\tyoga\tmoved from 2027-03-24 18:00 +01:00

    """

  with_tool(() => {
    expect run_command("expand - {year}", input: timetable) == CommandResult { stdout: listed }
  })
}

test "a change to another kind of start is a move, and the same instant in another zone isn't"
    with scenarios {
  timetable = """
    timezone: LA

    session: yoga
      start: 2027-06-01 17:00
      repeat: weekly; 3 times
      change: 2027-06-01
        start: 2027-06-02 all-day
      change: 2027-06-08
        start: 2027-06-09 00:00 floating
      change: 2027-06-15
        start: 2027-06-16 00:00 UTC

    session: expo
      start: 2027-07-02
      repeat: weekly; 2 times
      change: 2027-07-02
        start: 2027-07-01 17:00 LA

    zone: LA
      standard:
        start: 2000-01-01 00:00
        from: -07:00
        to: -07:00
    """

  listed = """
    2027-06-02\t2027-06-02\t\t\t\tyoga\tmoved from 2027-06-01 17:00 -07:00
    2027-06-09 00:00\t2027-06-09 00:00\t\t\t\tyoga\tmoved from 2027-06-08 17:00 -07:00
    2027-06-16 00:00 UTC\t2027-06-16 00:00 UTC\t\t\t\tyoga\tchanged
    2027-07-01 17:00 -07:00\t2027-07-01 17:00 -07:00\t\t\t\texpo\tmoved from 2027-07-02
    2027-07-09\t2027-07-09\t\t\t\texpo\t

    """

  with_tool(() => {
    calendar = run_command("export -", input: timetable).stdout
    expect run_command("expand - {year}", input: each(timetable, calendar))
      == CommandResult { stdout: listed }
  })
}
