# Notes

## Open questions
- Should an empty file withdraw a room's sessions, as any other wrong timetable does? It's what a failed
  command leaves, so by rule 6 it's still refused, with `nothing is in the room`. A timetable that isn't
  blank does withdraw them, even if it has no sessions.

## Rules that must always hold
1. A moved session appears exactly once, at its new time.
2. An excluded session never appears.
3. Every other occurrence appears once, on the day that its rule gives and at the same local time,
   even across a daylight saving change.
4. Names and other text come through intact, wherever a line was folded.
5. Exporting a timetable and importing it again gives the same schedule.
6. Nothing that's left out goes without a warning, and damaged input never replaces a good file.
7. No occurrence of a cancelled session is published as going ahead.
8. If calendars define their own zones and share no UID, joining them moves no occurrence.
9. No published revision ever goes down, and a session whose times or details differ from those
   published gets a higher one.
10. A republished calendar lists the same occurrences as the timetable, apart from the note `changed` on
    those put back. With `--room`, those are the room's.
11. Republishing the same timetable against the result changes nothing but DTSTAMP, and reports nothing.
12. A room's sheet and calendar show nothing from another room.
13. Republishing, with or without `--room`, never drops a session that PUBLISHED has.
14. Every timetable that `import` has written still opens, with the same meaning.
15. A property, parameter or component that the timetable has no place for, and that has no bearing on
    dates, never removes or moves a session.

## Other rules that a user would notice
- A session's start is always the first occurrence, and counts toward a rule's count, even if the rule wouldn't
  pick that day. That gets a warning.
- An excluded occurrence still counts toward a rule's count.
- An occurrence that's both excluded and moved is excluded, with a warning.
- An occurrence at a time that the clocks skip is kept and put off, as erratum 4271 to RFC 5545 says,
  and isn't dropped.
- A skip or an EXDATE that's only a date excludes every occurrence first planned for that day, and not
  one that was moved there.
- A skip or a change that names no occurrence is a mistake in a timetable. In iCalendar it's left out,
  with a warning.
- In a session that has a time of day, an `also` or an RDATE that's only a date takes that time. In one
  that has a zone, a floating time is read in that zone, unless it's a change's new start.
- If a change's `start` has a zone of its own, its `end` is in that zone too, and it's listed on that
  clock, which can put it on another day.
- A change whose `start` is only a time of day stays on the day for which the session's own clock had
  it planned.
- A change whose `start` is only a date keeps the time of day that the session's own clock had planned,
  even for an extra start in another zone. If the clocks put 02:30 off to 03:30, it keeps 02:30.
- `import` writes `all-day` for an all-day change in a session that has a time of day, and nowhere else.
- A change with no `start` or DTSTART stays where it was, on the session's clock. The exception is an
  extra start that's written in another zone and falls in the second pass of a repeated hour. The
  session's clock can't name that, so it keeps the zone in which it was written.
- An all-day event's RDATE loses any time of day, with a warning.
- UNTIL is exported in local time, and not in UTC, if a rule ends on a day that its zone skips whole.
  In UTC it would take in the next day too.
- Cancelling a session cancels its changed occurrences too.
- X-CONFCAL-STATUS is only read if both the change and its series have STATUS:CANCELLED. Anywhere else
  it's left out, with a warning, so it can't bring back an occurrence that's cancelled.
- A changed occurrence in iCalendar takes nothing from its series, so one with no SUMMARY has no title.
- Of two events with the same UID and RECURRENCE-ID, the higher SEQUENCE wins, and then the later one.
  The other isn't read, unless its RECURRENCE-ID has another value, zone or RANGE.
- A session only uses a zone if one of the local times that are read from it has that TZID. So a TZID
  doesn't count on a date, a time that ends in Z, a second DTSTART, or a change's RDATE or EXDATE.
- Changed occurrences whose series isn't in the file make up a session of their own.
- Two ATTENDEEs with one name are two speakers, unless they have the same real address. One who's
  also a CONTACT is listed once.
- An event with no UID gets an id from its line number.
- A session with no end takes no time, or one day if it's all-day.
- An end is kept as a length, so one that was given in another zone comes back in the start's zone.
- Definitions of one zone name that would be imported as the same lines are one zone, with no warning.
- A zone's new name passes over any that the file defines or uses, even in a part that's left out.
- Within one calendar, a second, different definition of a zone is left out, with a warning.
- A calendar whose own definition of a zone is left out doesn't get another calendar's, by rule 8. For
  it the zone is undefined, and if another calendar does define it, warnings call it `NAME (left out)`.
  UTC and Etc/UTC are the exception, since they need no definition.
- TZID=UTC and TZID=Etc/UTC need no definition. In a timetable, a zone that's itself named UTC or
  floating is used by putting its name in quotes.
- If a zone's `start` isn't on a day that its rule picks, the clocks change on that day too. There's no
  warning, since Outlook writes all its zones that way.
- Before a zone's first change, its offset is that change's `from`. Of two changes at the same instant,
  the later in the file counts.
- Dates and floating times are sorted among the others as if they were in UTC.
- A key's `""` counts as text on its own line, so a `|` line under it is a mistake too.
- A control character is a mistake in a timetable. In iCalendar it becomes a space, with a warning.
- Text that isn't UTF-8, a bad date, an end before its start, an empty file or a calendar that's cut
  short stops the command, and nothing is written. A timetable has no mark at its end, so one that's
  cut short is read as far as it goes, if that much makes sense.
- A calendar with nothing in it is imported as a bare `conference:` line.
- `export` refuses a timetable with no sessions or zones, unless it's republishing a room.
- `-o` can't name FILE, even if that's read by `- < FILE`. It may name PUBLISHED, however that's read.
- A published change is only put back if the timetable plans an occurrence at its original start. A date
  never matches a time of day. A floating time is read on the session's clock, and a zone that the
  timetable doesn't define is read by PUBLISHED's definition.
- An occurrence that's put back keeps its event in later calendars, for as long as it's planned and not
  skipped.
- An extra start that the session's clock can't name is put back like any other, as an empty change. So
  it's at the same instant, but listed in the zone in which it was written, which rule 10 allows.
- A cancelled session in PUBLISHED counts as already cancelled, and keeps its revisions, even if one of its
  changes isn't marked as cancelled, as in older exports. Every event is written as cancelled, but apps may
  pass that over until its `revision` is raised in the timetable.
- Events that `import` leaves out count toward a session's highest revision in PUBLISHED, since apps may
  have them.
- A withdrawn session's changes keep their own status in X-CONFCAL-STATUS, even if it's `confirmed`.
- A deleted session's zone is never given a name that the timetable defines, or that PUBLISHED defines or
  uses. Renaming it doesn't revise a session that's carried over.
- `--since` won't raise a published revision past 2147483647, even to one that the timetable gives. One
  that's past it already can stay as it is, and a new session's isn't checked.
- The report comes after the calendar has been written, so there's none if writing fails.
- An occurrence is in the room that its change gives, or else in its session's. A room's calendar excludes
  one that a change takes elsewhere, by rules 1 and 12.
- A change that's written without its series names its original start on the session's clock. If that clock
  can't name it, `expand` of the room's calendar may give the session's `moved from` notes on another.
- If its session is cancelled, such a change is written as cancelled, and doesn't keep its own status.
- For `nothing is in the room`, a series counts even if all its occurrences are skipped or elsewhere.
  What's left out with a warning doesn't count.
- A change that brings an occurrence into a room is written alone, unless it's withdrawn, or PUBLISHED had a
  series or another change that has left the room, which apps would keep. The session then gets a series of
  just its occurrences in the room, with the first one's details, and keeps it in later calendars.
- A room that neither file has gets `nothing is in the room`, even if PUBLISHED has events in other rooms.
