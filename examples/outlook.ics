BEGIN:VCALENDAR
METHOD:PUBLISH
PRODID:-//Example//In the manner of Outlook//EN
VERSION:2.0
CALSCALE:GREGORIAN
X-WR-CALNAME:Working group
BEGIN:VTIMEZONE
TZID:(UTC+01:00) Amsterdam\, Berlin
BEGIN:STANDARD
DTSTART:16010101T030000
TZOFFSETFROM:+0200
TZOFFSETTO:+0100
RRULE:FREQ=YEARLY;INTERVAL=1;BYDAY=-1SU;BYMONTH=10
END:STANDARD
BEGIN:DAYLIGHT
DTSTART:16010101T020000
TZOFFSETFROM:+0100
TZOFFSETTO:+0200
RRULE:FREQ=YEARLY;INTERVAL=1;BYDAY=-1SU;BYMONTH=3
END:DAYLIGHT
END:VTIMEZONE
BEGIN:VEVENT
UID:review
SUMMARY;LANGUAGE=en-US:Monthly review
DTSTART;TZID="(UTC+01:00) Amsterdam, Berlin":20270226T160000
DTEND;TZID="(UTC+01:00) Amsterdam, Berlin":20270226T170000
RRULE:FREQ=MONTHLY;UNTIL=20270531T140000Z;BYDAY=MO,TU,WE,TH,FR;BYSETPOS=-1
 ;WKST=SU
EXDATE:20270430T140000Z
CLASS:PUBLIC
TRANSP:OPAQUE
STATUS:CONFIRMED
SEQUENCE:1
X-MICROSOFT-CDO-IMPORTANCE:1
END:VEVENT
BEGIN:VEVENT
UID:review
RECURRENCE-ID:20270331T140000Z
SUMMARY;LANGUAGE=en-US:Quarterly review
DTSTART:20270401T080000Z
DURATION:PT2H
END:VEVENT
END:VCALENDAR
