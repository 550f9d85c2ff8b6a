// Writes iCalendar for tests. Where a function takes `short` lines, a space ends each line, and _
// stands for a space. What they return is real iCalendar, with CR LF after each line.

pub fn written_out(short: Str) -> Text { "{short} ".replace(" ", "\r\n").replace("_", " ") }

// The parts start on line 3.
pub fn calendar(parts: [Text]) -> Text {
  written_out("BEGIN:VCALENDAR VERSION:2.0") + parts.join("") + written_out("END:VCALENDAR")
}

// A calendar with events that have these short lines, after a head that's already written out.
pub fn calendar_of(events: [Text], head: Str = "") -> Text {
  calendar([copy head] + events.map(short => event(short)))
}

pub fn event(short: Str) -> Text { written_out("BEGIN:VEVENT {short} END:VEVENT") }

// A zone with one observance, which has these short lines.
pub fn zone(name: Str, short: Str) -> Text {
  id = "TZID:{name.replace(" ", "_")}"
  written_out("BEGIN:VTIMEZONE {id} BEGIN:STANDARD {short} END:STANDARD END:VTIMEZONE")
}

pub fn fixed_zone(name: Str, offset: Str, year: Int = 1970) -> Text {
  zone(name, "DTSTART:{year}0101T000000 TZOFFSETFROM:{offset} TZOFFSETTO:{offset}")
}
