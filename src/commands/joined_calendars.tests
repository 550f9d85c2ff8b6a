// Several calendars in one file.
import server/scenarios { CommandResult, run_command, write_file }
import /src/main { with_tool }
import ./fixtures { year }

// A calendar with these events. If there's an offset, it defines Customized Time Zone as that.
fn hub(offset: Str, events: [Text]) -> Text {
  zone = """
    BEGIN:VTIMEZONE
    TZID:Customized Time Zone
    BEGIN:STANDARD
    DTSTART:16010101T000000
    TZOFFSETFROM:{offset}
    TZOFFSETTO:{offset}
    END:STANDARD
    END:VTIMEZONE

    """

  body = events.map(event => "BEGIN:VEVENT\n{event}\nEND:VEVENT\n").join("")
  head = "BEGIN:VCALENDAR\nVERSION:2.0\n{if offset.is_empty() { "" } else { zone }}"
  "{head}{body}END:VCALENDAR\n".replace("\n", "\r\n")
}

fn hub_event(id: Str, title: Str, start: Str) -> Text {
  "UID:{id}\nSUMMARY:{title}\nDTSTART;TZID=Customized Time Zone:{start}\nDURATION:PT1H"
}

test "joined calendars keep their own zones" with scenarios {
  calendars = [
    hub("+0900", [
      hub_event("tokyo", "Tokyo hub", "20270503T090000"),
      hub_event("osaka", "Osaka hub", "20270503T110000"),
    ]),
    hub("-0500", [hub_event("lima", "Lima hub", "20270503T090000")]),
    hub("", [hub_event("kyoto", "Kyoto hub", "20270503T130000")]),
    hub("-0500", [hub_event("cusco", "Cusco hub", "20270503T110000")]),
  ]

  listed = """
    2027-05-03 09:00 +09:00\t2027-05-03 10:00 +09:00\tTokyo hub\t\t\ttokyo\t
    2027-05-03 11:00 +09:00\t2027-05-03 12:00 +09:00\tOsaka hub\t\t\tosaka\t
    2027-05-03 13:00 +09:00\t2027-05-03 14:00 +09:00\tKyoto hub\t\t\tkyoto\t
    2027-05-03 09:00 -05:00\t2027-05-03 10:00 -05:00\tLima hub\t\t\tlima\t
    2027-05-03 11:00 -05:00\t2027-05-03 12:00 -05:00\tCusco hub\t\t\tcusco\t

    """

  timetable = """
    timezone: Customized Time Zone

    session: tokyo
      title: Tokyo hub
      start: 2027-05-03 09:00
      end: 10:00

    session: osaka
      title: Osaka hub
      start: 2027-05-03 11:00
      end: 12:00

    session: lima
      title: Lima hub
      start: 2027-05-03 09:00 Customized Time Zone (2)
      end: 10:00

    session: kyoto
      title: Kyoto hub
      start: 2027-05-03 13:00
      end: 14:00

    session: cusco
      title: Cusco hub
      start: 2027-05-03 11:00 Customized Time Zone (2)
      end: 12:00

    zone: Customized Time Zone
      standard:
        start: 1601-01-01 00:00
        from: +09:00
        to: +09:00

    zone: Customized Time Zone (2)
      standard:
        start: 1601-01-01 00:00
        from: -05:00
        to: -05:00

    """

  warned = "confcal: hubs.ics:26: warning: an earlier calendar defines the zone `Customized Time Zone` differently, so this one is named `Customized Time Zone (2)`\n"
  with_tool(() => {
    write_file("hubs.ics", calendars.join(""))
    expect run_command("expand hubs.ics {year}") == CommandResult { stdout: listed, stderr: warned }
    expect run_command("import hubs.ics") == CommandResult { stdout: timetable, stderr: warned }
  })
}

test "a change in another calendar is read by that calendar's zone" with scenarios {
  series = hub_event("standup", "Stand-up", "20270503T090000") + "\nRRULE:FREQ=DAILY;COUNT=3"
  change = hub_event("standup", "Stand-up", "20270504T100000")
    + "\nRECURRENCE-ID;TZID=Customized Time Zone:20270504T020000"
  listed = """
    2027-05-03 09:00 +09:00\t2027-05-03 10:00 +09:00\tStand-up\t\t\tstandup\t
    2027-05-04 10:00 +02:00\t2027-05-04 11:00 +02:00\tStand-up\t\t\tstandup\tmoved from 2027-05-04 09:00 +09:00
    2027-05-05 09:00 +09:00\t2027-05-05 10:00 +09:00\tStand-up\t\t\tstandup\t

    """

  with_tool(() => {
    ran = run_command("expand - {year}", input: hub("+0900", [series]) + hub("+0200", [change]))
    expect ran.exit_code == 0
    expect ran.stdout == listed
  })
}
