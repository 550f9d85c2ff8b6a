# Notes

## Rules that must always hold
1. A moved session appears exactly once, at its new time.
2. An excluded session never appears.
3. Every other occurrence appears once, on the day that its rule gives and at the same local time,
   even across a daylight saving change.
4. Names and other text come through intact, wherever a line was folded.
5. Exporting a timetable and importing it again gives the same schedule.
6. Nothing that's left out goes without a warning, and damaged input never replaces a good file.
7. No occurrence of a cancelled session is published as going ahead.
8. If calendars define their own zones and share no UID, joining them moves no occurrence.
9. No published revision ever goes down, and a session whose times or details differ from those
   published gets a higher one.
10. A republished calendar lists the same occurrences as the timetable, apart from the note `changed` on
    those put back. With `--room`, those are the room's.
11. Republishing the same timetable against the result changes nothing but DTSTAMP, and reports nothing.
12. A room's sheet and calendar show nothing from another room.
13. Republishing, with or without `--room`, never drops a session that PUBLISHED has.
14. Every timetable that `import` has written still opens, with the same meaning.
15. A property, parameter or component that the timetable has no place for, and that has no bearing on
    dates, never removes or moves a session.

## Other rules that a user would notice
These are the ones that neither SPEC.md nor README.md gives.

### Repeats and skips
- A session's start is always its first occurrence, even if the rule wouldn't pick that day, which gets a
  warning. It counts toward a rule's count, and so does an excluded occurrence.
- A skip or an EXDATE that's only a date excludes every occurrence first planned for that day, and not
  one that was moved there.
- An occurrence that's both excluded and changed gets a warning.
- A skip or a change that names no occurrence is a mistake in a timetable. In iCalendar it's left out,
  with a warning.
- In a session that has a time of day, an `also` or an RDATE that's only a date takes that time. An all-day
  event's RDATE loses any time of day, with a warning.
- UNTIL is exported in local time, and not in UTC, if a rule ends on a day that its zone skips whole.
  In UTC it would take in the next day too.

### Starts and ends
- A session with no end takes no time, or one day if it's all-day.
- An end that was given in another zone comes back in the start's zone.
- In a session that has a zone, a floating time is read in that zone, unless it's a change's new start.
- If a change's `start` has a zone of its own, its `end` is in that zone too, and it's listed on that
  clock, which can put it on another day.
- The day or the time of day that a change's `start` leaves out is the one that the session's own clock had
  planned, even for an extra start in another zone. If the clocks put 02:30 off to 03:30, it keeps 02:30.
- A change with no `start` or DTSTART stays where it was, on the session's clock. A change that's written
  without its series names its original start on that clock too.
- The session's clock can't name an extra start that's written in another zone and falls in the second pass
  of a repeated hour. Such a start keeps its instant and the zone in which it was written: in a change with
  no start, in an occurrence that's put back (which rule 10 allows), and in a change that's written without
  its series. So `expand` of a room's calendar may give that session's `moved from` notes on another clock.
- `import` writes `all-day` for an all-day change in a session that has a time of day, and nowhere else.

### Zones
- If a zone's `start` isn't on a day that its rule picks, the clocks change on that day too. There's no
  warning, since Outlook writes all its zones that way.
- Before a zone's first change, its offset is that change's `from`. Of two changes at the same instant,
  the later in the file counts.
- TZID=UTC and TZID=Etc/UTC need no definition, even where a calendar's own is left out. In a timetable, a
  zone that's itself named UTC or floating is used by putting its name in quotes.
- A session only uses a zone if one of the local times that are read from it has that TZID. So a TZID
  doesn't count on a date, a time that ends in Z, a second DTSTART, or a change's RDATE or EXDATE.
- Definitions of one zone name that would be imported as the same lines are one zone, with no warning.
  Within one calendar, a second, different definition is left out, with a warning.
- If a calendar's own definition of a zone is left out, and a calendar that it's joined to defines that name,
  warnings call it `NAME (left out)`.
- A zone's new name passes over any that the calendar's file defines or uses, even in a part that's left
  out. A deleted session's zone also passes over those that the timetable defines.

### Reading iCalendar
- An event with no UID gets an id from its line number.
- Of two events with the same UID and RECURRENCE-ID, the higher SEQUENCE wins, and then the later one.
  The other isn't read, unless its RECURRENCE-ID has another value, zone or RANGE.
- A changed occurrence takes nothing from its series, so one with no SUMMARY has no title.
- Two ATTENDEEs with one name are two speakers, unless they have the same real address. One who's
  also a CONTACT is listed once.
- X-CONFCAL-STATUS is only read if both the change and its series have STATUS:CANCELLED. Anywhere else
  it's left out, with a warning, so it can't bring back an occurrence that's cancelled.
- A calendar with nothing in it is imported as a bare `conference:` line.

### Changes without their series
- Changed occurrences whose series isn't in the file make up a session of their own. `import` gives it a
  series of just those occurrences, with the newest change's details, and never cancels that series.
  Without `--room`, `--since` reads it in the same way.
- A change that brings an occurrence into a room is written alone, unless it's withdrawn, or PUBLISHED had a
  series or another change that has left the room, which apps would keep. The session then gets a series of
  just its occurrences in the room, with the earliest one's details, and keeps it in later calendars.
- If its session is cancelled, such a change is written as cancelled, and doesn't keep its own status. With
  `--room`, a session that's only changes counts as cancelled if they all are.

### Republishing
- A published change is only put back if the timetable plans an occurrence at its original start. A date
  never matches a time of day. A floating time is read on the session's clock, and a zone that the
  timetable doesn't define is read by PUBLISHED's definition.
- An occurrence that's put back keeps its event in later calendars, for as long as it's planned and not
  skipped.
- A session whose series is cancelled in PUBLISHED counts as already cancelled, even if one of its changes
  isn't marked so. Every event is written as cancelled, but apps may pass that over until its `revision` is
  raised in the timetable.
- A withdrawn session's changes keep their own status in X-CONFCAL-STATUS, even if it's `confirmed`.
- Renaming a deleted session's zone doesn't revise a session that's carried over.
- Events that `import` leaves out count toward a session's highest revision in PUBLISHED, since apps may
  have them.
- The limit of 2147483647 holds even for a revision that the timetable gives. A published one that's past it
  already can stay as it is, and a new session's isn't checked.

### Mistakes and refusals
- Text that isn't UTF-8, a bad date, an end before its start, an empty file or a calendar that's cut
  short stops the command, and nothing is written. A timetable has no mark at its end, so one that's
  cut short is read as far as it goes, if that much makes sense.
- A control character is a mistake in a timetable. In iCalendar it becomes a space, with a warning.
- A key's `""` counts as text on its own line, so a `|` line under it is a mistake too.
- No command's `-o` can name FILE, even if that's read by `- < FILE`. It may name PUBLISHED, however that's
  read.
- A blank file withdraws nothing, and is refused, since it's what a failed command leaves. With `--room` it
  gets `nothing is in the room`. Any other timetable can withdraw a room's sessions, even if it has none.
- Otherwise `export` refuses a timetable with no sessions or zones.
- For `nothing is in the room`, a series counts even if all its occurrences are skipped or elsewhere, and
  what's left out with a warning doesn't. That refusal comes first, even if PUBLISHED has events in other
  rooms.
