# Reviews

## 2027-01-06, after `--room`

Two small bugs. Neither loses a session or puts one at the wrong time.

**Tried,** on the built program:
- Over a thousand random histories of edits, republished with and without `--room`, across both clock
  changes. Each calendar was checked against the sheet, the last one's revisions, a second run, an import,
  and a simple model of an app that keeps old events.
- About 5,000 altered calendars, folded at random bytes, with odd text, huge numbers and the years 0000 and
  9999. Those that were accepted went through both formats and were republished. None caused a panic.
- Odd room names, a calendar inside a description, rooms' calendars joined, the wrong PUBLISHED, a timetable
  cut short, `-o` through links, and a full disk.
- 50,000 sessions, 50,000 changes in one session, and a description of 500,000 lines. No run took 2 s.

No real calendar app was tried. Below, "an app that keeps old events" is that model, or `expand` of the
calendars joined.

### Bugs

**1. An occurrence that's moved to another day can be noted as `changed`, and not as moved.**

```
timezone: LA
session: yoga
  start: 2027-06-01 17:00
  repeat: weekly; 2 times
  change: 2027-06-01
    start: 2027-06-02 all-day
zone: LA
  standard:
    start: 2000-01-01 00:00
    from: -07:00
    to: -07:00
```

Run `expand FILE --from 2027-06-01 --to 2027-06-02`. The line for June 2 should end in
`moved from 2027-06-01 17:00 -07:00`, since both its day and its time are new, and README.md gives that note
for a move. With 18:00 for 17:00, it does get the note. The program prints `changed`, so nothing tells a
reader that June 1's session has moved. The same happens with `start: 2027-06-02 00:00 floating`, and when an
all-day occurrence on June 2 is moved to `2027-06-01 17:00`.

**2. A valid `SEQUENCE:+1` stops the whole file.**

```
BEGIN:VCALENDAR
BEGIN:VEVENT
UID:a
DTSTART:20270501T100000Z
SEQUENCE:+1
END:VEVENT
END:VCALENDAR
```

`expand` over May 2027 should list the event, since an integer may have a plus sign (RFC 5545, section
3.3.8), and README.md doesn't have it among what's left out. The program exits 1 with
`SEQUENCE needs a whole number`. This was made by hand, and I know of no app that writes it.

### For the owner to decide

Each was seen, and follows from a ticket, README.md or NOTES.md. The likeliest to hurt come first.

1. **A room's calendar can replace the wrong file.** `export FILE --room Roof --since site.ics -o site.ics`
   cuts the whole conference's calendar down to Roof, with warnings but exit 0. The other sessions'
   revisions are gone with them. With the example's garden.ics in place of site.ics, there's no warning,
   just `revised yoga@spring.example`, and Garden's calendar becomes Roof's. Should either be refused?
2. **Someone who has two rooms' calendars can lose a session.** Move `a` from Roof to Hall and republish
   both. Roof's has it cancelled at revision 1, and Hall's has it at revision 0, under the same id. Joined,
   they don't list it, with a warning. The example's Garden and Roof lose the yoga on March 29 when joined,
   too. Should README.md say to keep rooms' calendars apart in an app?
3. **A small room can get stuck.** Delete Roof's only session and add a new one there, and `--since` refuses
   with `no session in common`, though NOTES.md says that all of a room's sessions can be replaced at once.
   Leaving the old one in as cancelled for one run gets around it. Moving the only session elsewhere is
   refused too (NOTES.md's first question). Either way the crew keeps a session that's gone.
4. **Renaming a room while deleting one of its sessions never withdraws that session.** It's dropped from
   the calendar with a warning, and the crew keeps it (NOTES.md's second question).
5. **An old change can come back in an app that keeps old events.** Publish a move to 17:30, replace it
   with a `skip`, and then remove the `skip`. The third calendar doesn't put the occurrence back, so such
   an app shows 17:30 again. A change also gets no replacement if it's removed as an all-day series is given
   a time of day.
6. **A timetable that's cut short between sessions withdraws the rest** under `--since`, with exit 0. The
   `withdrawn` lines come only once the calendar has been replaced.
7. **A sheet can miss an occurrence without a warning:** if a change says `room: garden` for `Garden`, or
   if a changed event in iCalendar has no LOCATION.
8. **All-day lines can be out of order for a reader.** At -07:00, June 2's all-day session is listed before
   June 1's dinner at 19:00.
