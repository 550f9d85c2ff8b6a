# Reviews

## 2027-01-06, after `--room`

Two small bugs. Neither loses a session or puts one at the wrong time.

**Tried,** on the built program:
- Over a thousand random histories of edits, republished with and without `--room`, across both clock
  changes. Each calendar was checked against the sheet, the last one's revisions, a second run, an import,
  and a simple model of an app that keeps old events.
- About 5,000 altered calendars, folded at random bytes, with odd text, huge numbers and the years 0000 and
  9999. Those that were accepted went through both formats and were republished. None caused a panic.
- Odd room names, a calendar inside a description, rooms' calendars joined, the wrong PUBLISHED, a timetable
  cut short, `-o` through links, and a full disk.
- 50,000 sessions, 50,000 changes in one session, and a description of 500,000 lines. No run took 2 s.

No real calendar app was tried. Below, "an app that keeps old events" is that model, or `expand` of the
calendars joined.

### Bugs

**1. An occurrence that's moved to another day can be noted as `changed`, and not as moved.**

```
timezone: LA
session: yoga
  start: 2027-06-01 17:00
  repeat: weekly; 2 times
  change: 2027-06-01
    start: 2027-06-02 all-day
zone: LA
  standard:
    start: 2000-01-01 00:00
    from: -07:00
    to: -07:00
```

Run `expand FILE --from 2027-06-01 --to 2027-06-02`. The line for June 2 should end in
`moved from 2027-06-01 17:00 -07:00`, since both its day and its time are new, and README.md gives that note
for a move. With 18:00 for 17:00, it does get the note. The program prints `changed`, so nothing tells a
reader that June 1's session has moved. The same happens with `start: 2027-06-02 00:00 floating`, and when an
all-day occurrence on June 2 is moved to `2027-06-01 17:00`.

**2. A valid `SEQUENCE:+1` stops the whole file.**

```
BEGIN:VCALENDAR
BEGIN:VEVENT
UID:a
DTSTART:20270501T100000Z
SEQUENCE:+1
END:VEVENT
END:VCALENDAR
```

`expand` over May 2027 should list the event, since an integer may have a plus sign (RFC 5545, section
3.3.8), and README.md doesn't have it among what's left out. The program exits 1 with
`SEQUENCE needs a whole number`. This was made by hand, and I know of no app that writes it.

### For the owner to decide

Each was seen, and follows from a ticket, README.md or NOTES.md. The likeliest to hurt come first.

1. **A room's calendar can replace the wrong file.** `export FILE --room Roof --since site.ics -o site.ics`
   cuts the whole conference's calendar down to Roof, with warnings but exit 0. The other sessions'
   revisions are gone with them. With the example's garden.ics in place of site.ics, there's no warning,
   just `revised yoga@spring.example`, and Garden's calendar becomes Roof's. Should either be refused?
2. **Someone who has two rooms' calendars can lose a session.** Move `a` from Roof to Hall and republish
   both. Roof's has it cancelled at revision 1, and Hall's has it at revision 0, under the same id. Joined,
   they don't list it, with a warning. The example's Garden and Roof lose the yoga on March 29 when joined,
   too. Should README.md say to keep rooms' calendars apart in an app?
3. **A small room can get stuck.** Delete Roof's only session and add a new one there, and `--since` refuses
   with `no session in common`, though NOTES.md says that all of a room's sessions can be replaced at once.
   Leaving the old one in as cancelled for one run gets around it. Moving the only session elsewhere is
   refused too (NOTES.md's first question). Either way the crew keeps a session that's gone.
4. **Renaming a room while deleting one of its sessions never withdraws that session.** It's dropped from
   the calendar with a warning, and the crew keeps it (NOTES.md's second question).
5. **An old change can come back in an app that keeps old events.** Publish a move to 17:30, replace it
   with a `skip`, and then remove the `skip`. The third calendar doesn't put the occurrence back, so such
   an app shows 17:30 again. A change also gets no replacement if it's removed as an all-day series is given
   a time of day.
6. **A timetable that's cut short between sessions withdraws the rest** under `--since`, with exit 0. The
   `withdrawn` lines come only once the calendar has been replaced.
7. **A sheet can miss an occurrence without a warning:** if a change says `room: garden` for `Garden`, or
   if a changed event in iCalendar has no LOCATION.
8. **All-day lines can be out of order for a reader.** At -07:00, June 2's all-day session is listed before
   June 1's dinner at 19:00.

## 2027-01-06, a second look at the same code

One more small bug. It drops a session, but with a warning. The two above are still open.

**Tried,** on the built program, where the review above didn't look:
- The recorded clock changes of 550 real zones, with a daily series across each change, and its UNTIL, EXDATE
  and RECURRENCE-ID in UTC. All 160,510 starts and ends matched Python's zoneinfo, also after an import and
  an export. Republishing them revised nothing.
- 2,000 timetables with quotes, escapes, Unicode spaces and the formats' own words in every text, ids and
  zones' names included. All came back whole, and adding one character to a detail or a zone's name raised
  the revision.
- Mistyped rules and lengths, lines commented out, and hand-made calendars with other programs' habits, as
  input and as PUBLISHED.
- Pipes, closed streams, hard links, odd file names, two runs at once, and 80 runs sent SIGINT or SIGKILL at
  different moments. The calendar was always whole, and no temporary file was left.
- 20,000 joined calendars, 100,000 versions of an event, a 50 MB attachment and 300,000 nested components.
  None took a second. A thousand different definitions of a zone took 6 s. See also case 8 below.

No real calendar app was tried.

### Bug

**A zone that's named only in an `X-` property drops the whole session.**

```
BEGIN:VCALENDAR
BEGIN:VEVENT
UID:a
DTSTART:20270503T100000Z
X-ORIGINAL-START;TZID=Europe/Paris:20270503T110000
END:VEVENT
END:VCALENDAR
```

`expand` over 2027 should list `a` on May 3 at 10:00 UTC, and warn of the property. README.md says of other
programs' `X-` properties that just that part is left out, and none of the session's own times is in the
undefined zone. The program lists nothing, with exit 0, and warns that the session `mixes zones`. `import`
drops it too, and `--since` refuses the file. This was made by hand.

A session with `DTSTART;TZID=Europe/Paris:20270503T100000` and `DTEND;TZID=UTC:20270503T110000` is dropped
with the same warning, though README.md says that a DTEND in UTC is left out by itself. With
`DTEND:20270503T110000Z` it's kept.

### For the owner to decide

Each was seen, and none is ruled out by SPEC.md, README.md or NOTES.md. The likeliest to hurt come first.

1. **A `skip` by date also removes an `also` on that day,** with no warning. In a daily session at 10:00,
   `skip: 2027-05-04` and `also: 2027-05-04 15:00` read like a move, but leave nothing on May 4. Should a
   skipped `also` get a warning, as a skipped `change` does?
2. **Forgetting `--since` once loses the revisions.** `export program.txt -o site.ics` replaces a calendar at
   revision 1 with one at 0, with no warning, so apps may pass over later edits. `-o` also replaces a
   timetable that it doesn't know as its input, as in `cat program.txt | confcal export - -o program.txt`.
3. **Commenting out `description:` can withdraw a session.** Its `|` lines then join the key above. After
   `room: Garden`, `| Bring a mat.` becomes part of the room. The session leaves Garden's sheet with no
   warning, and `--room Garden --since` reports it as withdrawn. Should a room have to be on one line?
4. **A door sheet misses a session that's under way.** An all-day workshop from May 3 to 5 isn't on its
   room's sheet for May 4, since only starts count.
5. **An `end` in a repeating session doesn't keep its local time.** A daily session in Berlin from March 27,
   2027 at 22:00 to March 28 at 06:00 ends at 05:00 on the later nights. That's what RFC 5545 says of DTEND,
   but may not be what a timetable's author means.
6. **Other programs' calendars can change meaning.** An event under `METHOD:CANCEL` with no STATUS is exported
   as going ahead, and the warning only says that METHOD is left out. With no warning,
   `CONTACT:Front desk\, +1-555-1234` becomes a speaker, and so does an ATTENDEE with `CUTYPE=ROOM` and
   `invalid:nomail`. Of two versions with one SEQUENCE, the later in the file wins, even if its DTSTAMP is
   older.
7. **Taking over another program's calendar can alter events without revising them.** Import it, and export
   with it as PUBLISHED. A start in an undefined `TZID=Europe/Berlin` becomes floating, with a warning, and an
   ATTENDEE speaker is added to the description, with none. Both keep their SEQUENCE, so old and new
   subscribers may see different things.
8. **A room's sheet costs as much as the whole site's.** With 30 endless daily sessions in Hall and one talk
   on the Roof, `expand --from 2027-01-01 --to 9999-12-31 --room Roof` took 41 s and 4 GB to print one line.
