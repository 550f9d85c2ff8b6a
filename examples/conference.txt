# The clocks in Berlin go forward on Sunday 2027-03-28.
conference: Spring Systems Conference
timezone: Europe/Berlin

session: keynote@spring.example
  title: Clocks, calendars; other lies
  start: 2027-03-26 10:00
  end: 11:00
  room: Großer Saal
  speaker: Zoë Müller
  speaker: 山田 太郎
  description:
    | Why nine o'clock isn't always 24 hours after nine o'clock.
    | Bring questions.

session: yoga@spring.example
  title: Morning yoga
  start: 2027-03-26 08:00
  duration: 45m
  room: Garden
  repeat: daily; until 2027-03-30
  skip: 2027-03-27
  change: 2027-03-29
    start: 17:30
    room: Roof

zone: Europe/Berlin
  daylight: CEST
    start: 1981-03-29 02:00
    from: +01:00
    to: +02:00
    repeat: yearly; in mar; on last sun
  standard: CET
    start: 1996-10-27 03:00
    from: +02:00
    to: +01:00
    repeat: yearly; in oct; on last sun
