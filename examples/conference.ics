BEGIN:VCALENDAR
VERSION:2.0
PRODID:-//confcal//EN
NAME:Spring Systems Conference
X-WR-CALNAME:Spring Systems Conference
BEGIN:VTIMEZONE
TZID:Europe/Berlin
BEGIN:DAYLIGHT
DTSTART:19810329T020000
TZOFFSETFROM:+0100
TZOFFSETTO:+0200
TZNAME:CEST
RRULE:FREQ=YEARLY;BYMONTH=3;BYDAY=-1SU
END:DAYLIGHT
BEGIN:STANDARD
DTSTART:19961027T030000
TZOFFSETFROM:+0200
TZOFFSETTO:+0100
TZNAME:CET
RRULE:FREQ=YEARLY;BYMONTH=10;BYDAY=-1SU
END:STANDARD
END:VTIMEZONE
BEGIN:VEVENT
UID:keynote@spring.example
DTSTAMP:20270301T090000Z
DTSTART;TZID=Europe/Berlin:20270326T100000
DTEND;TZID=Europe/Berlin:20270326T110000
SUMMARY:Clocks\, calendars\; other lies
LOCATION:Großer Saal
CONTACT:Zoë Müller
CONTACT:山田 太郎
DESCRIPTION:Speakers: Zoë Müller\, 山田 太郎\n\nWhy nine o'clock isn'
 t always 24 hours after nine o'clock.\nBring questions.
END:VEVENT
BEGIN:VEVENT
UID:yoga@spring.example
DTSTAMP:20270301T090000Z
DTSTART;TZID=Europe/Berlin:20270326T080000
DTEND;TZID=Europe/Berlin:20270326T084500
SUMMARY:Morning yoga
LOCATION:Garden
RRULE:FREQ=DAILY;UNTIL=20270330T060000Z
EXDATE;TZID=Europe/Berlin:20270327T080000
END:VEVENT
BEGIN:VEVENT
UID:yoga@spring.example
DTSTAMP:20270301T090000Z
DTSTART;TZID=Europe/Berlin:20270329T173000
DTEND;TZID=Europe/Berlin:20270329T181500
SUMMARY:Morning yoga
LOCATION:Roof
RECURRENCE-ID;TZID=Europe/Berlin:20270329T080000
END:VEVENT
END:VCALENDAR
