// What the tests of several of the commands' subjects share.
import server/scenarios { write_file }
import /src/main { with_tool }

pub const march = "--from 2027-03-01 --to 2027-03-31"
pub const year = "--from 2027-01-01 --to 2027-12-31"
pub const example_ics: [u8] = embed "../../examples/conference.ics"
pub const example_listing = """
  2027-03-26 08:00 +01:00\t2027-03-26 08:45 +01:00\tMorning yoga\tGarden\t\tyoga@spring.example\t
  2027-03-26 10:00 +01:00\t2027-03-26 11:00 +01:00\tClocks, calendars; other lies\tGroßer Saal\tZoë Müller, 山田 太郎\tkeynote@spring.example\t
  2027-03-28 08:00 +02:00\t2027-03-28 08:45 +02:00\tMorning yoga\tGarden\t\tyoga@spring.example\t
  2027-03-29 17:30 +02:00\t2027-03-29 18:15 +02:00\tMorning yoga\tRoof\t\tyoga@spring.example\tmoved from 2027-03-29 08:00 +02:00
  2027-03-30 08:00 +02:00\t2027-03-30 08:45 +02:00\tMorning yoga\tGarden\t\tyoga@spring.example\t

  """

pub const talk_timetable = """
  timezone: UTC

  session: talk
    title: Talk
    start: 2027-05-03 10:00
    end: 11:00

  """

pub const talk_event = "UID:talk SUMMARY:Talk DTSTART:20270503T100000Z DURATION:PT1H"
pub const roof_talk = talk_timetable + "  room: Roof\n"
pub const roof_talk_event = "{talk_event} LOCATION:Roof"

// This change has no series.
pub const cancelled_yoga = "UID:yoga SUMMARY:Yoga RECURRENCE-ID:20270504T080000Z DTSTART:20270504T173000Z DURATION:PT1H LOCATION:Roof STATUS:CANCELLED SEQUENCE:2"

pub const spring = """
  conference: Spring
  timezone: Venue

  session: keynote
    title: Keynote
    start: 2027-05-03 09:00
    end: 10:00
    room: Hall A

  session: panel
    title: Panel
    start: 2027-05-03 10:00
    end: 11:00
    room: Hall A2

  session: yoga
    title: Yoga
    start: 2027-05-03 08:00
    end: 08:45
    room: Hall A
    repeat: daily; 3 times
    skip: 2027-05-04 08:00
    change: 2027-05-05 08:00
      start: 2027-05-05 17:30

  session: stream
    title: Stream
    start: 2027-05-03 07:00 Remote
    end: 08:00
    room: hall a

  session: lunch
    title: Lunch
    start: 2027-05-03 12:00
    end: 13:00

  session: tour
    title: Tour
    start: 2027-05-04 15:00
    end: 16:00
    room: Hall A
    status: cancelled

  zone: Venue
    standard:
      start: 1970-01-01 00:00
      from: +02:00
      to: +02:00

  zone: Remote
    standard:
      start: 1970-01-01 00:00
      from: -05:00
      to: -05:00

  """

pub const in_place = "export program.txt --since site.ics -o site.ics"

pub fn with_published(timetable: Str, calendar: Str, scene: fn()) {
  with_tool(() => {
    write_file("program.txt", timetable)
    write_file("site.ics", calendar)
    scene()
  })
}

// The timetable's blocks, without the sessions that have these ids.
pub fn without(timetable: Str, ids: [Str]) -> Text {
  blocks = timetable.split_text("\n\n").list()
  blocks.filter(block => not ids.any(id => block.starts_with("session: {id}\n"))).join("\n\n")
}
