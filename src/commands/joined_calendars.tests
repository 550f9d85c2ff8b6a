// Several calendars in one file.
import server/scenarios { CommandResult, run_command, write_file }
import /src/ical/sample_calendars { calendar_of, fixed_zone }
import /src/main { with_tool }
import ./fixtures { year }

// Each hub's calendar means its own zone by this name.
fn hub_zone(offset: Str) -> Text { fixed_zone("Customized Time Zone", offset, year: 1601) }

fn hub_event(id: Str, title: Str, start: Str) -> Text {
  "UID:{id} SUMMARY:{title} DTSTART;TZID=Customized_Time_Zone:{start} DURATION:PT1H"
}

test "joined calendars keep their own zones" with scenarios {
  japan = [
    hub_event("tokyo", "Tokyo_hub", "20270503T090000"),
    hub_event("osaka", "Osaka_hub", "20270503T110000"),
  ]

  calendars = [
    calendar_of(japan, hub_zone("+0900")),
    calendar_of([hub_event("lima", "Lima_hub", "20270503T090000")], hub_zone("-0500")),
    calendar_of([hub_event("kyoto", "Kyoto_hub", "20270503T130000")]),
    calendar_of([hub_event("cusco", "Cusco_hub", "20270503T110000")], hub_zone("-0500")),
  ]

  listed = """
    2027-05-03 09:00 +09:00\t2027-05-03 10:00 +09:00\tTokyo hub\t\t\ttokyo\t
    2027-05-03 11:00 +09:00\t2027-05-03 12:00 +09:00\tOsaka hub\t\t\tosaka\t
    2027-05-03 13:00 +09:00\t2027-05-03 14:00 +09:00\tKyoto hub\t\t\tkyoto\t
    2027-05-03 09:00 -05:00\t2027-05-03 10:00 -05:00\tLima hub\t\t\tlima\t
    2027-05-03 11:00 -05:00\t2027-05-03 12:00 -05:00\tCusco hub\t\t\tcusco\t

    """

  timetable = """
    timezone: Customized Time Zone

    session: tokyo
      title: Tokyo hub
      start: 2027-05-03 09:00
      end: 10:00

    session: osaka
      title: Osaka hub
      start: 2027-05-03 11:00
      end: 12:00

    session: lima
      title: Lima hub
      start: 2027-05-03 09:00 Customized Time Zone (2)
      end: 10:00

    session: kyoto
      title: Kyoto hub
      start: 2027-05-03 13:00
      end: 14:00

    session: cusco
      title: Cusco hub
      start: 2027-05-03 11:00 Customized Time Zone (2)
      end: 12:00

    zone: Customized Time Zone
      standard:
        start: 1601-01-01 00:00
        from: +09:00
        to: +09:00

    zone: Customized Time Zone (2)
      standard:
        start: 1601-01-01 00:00
        from: -05:00
        to: -05:00

    """

  warned = "confcal: hubs.ics:26: warning: an earlier calendar defines the zone `Customized Time Zone` differently, so this one is named `Customized Time Zone (2)`\n"
  with_tool(() => {
    write_file("hubs.ics", calendars.join(""))
    expect run_command("expand hubs.ics {year}") == CommandResult { stdout: listed, stderr: warned }
    expect run_command("import hubs.ics") == CommandResult { stdout: timetable, stderr: warned }
  })
}

test "a change in another calendar is read by that calendar's zone" with scenarios {
  series = hub_event("standup", "Stand-up", "20270503T090000") + " RRULE:FREQ=DAILY;COUNT=3"
  change = hub_event("standup", "Stand-up", "20270504T100000")
    + " RECURRENCE-ID;TZID=Customized_Time_Zone:20270504T020000"
  listed = """
    2027-05-03 09:00 +09:00\t2027-05-03 10:00 +09:00\tStand-up\t\t\tstandup\t
    2027-05-04 10:00 +02:00\t2027-05-04 11:00 +02:00\tStand-up\t\t\tstandup\tmoved from 2027-05-04 09:00 +09:00
    2027-05-05 09:00 +09:00\t2027-05-05 10:00 +09:00\tStand-up\t\t\tstandup\t

    """

  with_tool(() => {
    joined = calendar_of([series], hub_zone("+0900")) + calendar_of([change], hub_zone("+0200"))
    ran = run_command("expand - {year}", input: joined)
    expect ran.exit_code == 0
    expect ran.stdout == listed
  })
}
