# confcal

confcal is for conference organizers who keep their timetable in a plain text file. It turns that file into
an iCalendar (RFC 5545) file for attendees' calendar apps, and keeps the calendar up to date as the timetable
is edited. It can also turn a calendar back into a timetable, and list what's on over a period, with
repeats, exclusions and moves worked out.

## A first example

Build the program with `stet release -o out/confcal`. Then write a timetable, and **export** it as a calendar:

```sh
cat > program.txt <<'END'
conference: Spring Systems Conference
timezone: UTC

session: keynote@spring.example
  title: Keynote
  start: 2027-03-26 10:00
  end: 11:00
  room: Hall
  speaker: Zoë Müller

session: yoga@spring.example
  title: Yoga
  start: 2027-03-26 08:00
  duration: 45m
  room: Garden
  repeat: daily; 3 times
  skip: 2027-03-27
END
out/confcal export program.txt -o site.ics
```

That prints nothing, and site.ics is the file to publish. **List** what attendees will see in it:

```sh
out/confcal expand site.ics --from 2027-03-26 --to 2027-03-28
```
```text
2027-03-26 08:00 UTC	2027-03-26 08:45 UTC	Yoga	Garden		yoga@spring.example
2027-03-26 10:00 UTC	2027-03-26 11:00 UTC	Keynote	Hall	Zoë Müller	keynote@spring.example
2027-03-28 08:00 UTC	2027-03-28 08:45 UTC	Yoga	Garden		yoga@spring.example
```

Now **edit** the timetable to move the last yoga to the evening, and **republish** it. With `--since`, the program
compares it with the published calendar, and raises the revision of each session that has changed, so that
apps take up the edit.

```sh
cat >> program.txt <<'END'
  change: 2027-03-28
    start: 17:30
    room: Roof
END
out/confcal export program.txt --since site.ics -o site.ics
out/confcal expand site.ics --from 2027-03-28 --to 2027-03-28
```
```text
confcal: revised yoga@spring.example
2027-03-28 17:30 UTC	2027-03-28 18:15 UTC	Yoga	Roof		yoga@spring.example	moved from 2027-03-28 08:00 UTC
```

Before you publish a real calendar, read the [limits](#limits), and [what's proved](#whats-proved-and-whats-tested).

## The commands

| Command | What it does |
|-|-|
| `export FILE` | It turns a timetable into iCalendar. It takes `--since PUBLISHED` and `--room NAME`. |
| `import FILE` | It turns iCalendar into a timetable. |
| `expand FILE --from DATE --to DATE` | It lists the occurrences in either format. It takes `--room NAME`. |

A file of `-` is standard input, and output goes to standard output unless there's a `-o`. Warnings go
to standard error. The exit code is 0 for success, even with warnings, 1 for a mistake in the input,
2 for a wrong command line or a file that can't be read, and 3 if the output can't be written.

`expand` lists the occurrences that start on the days from `--from` to `--to`, both included, each by its own
clock. They're in order of start, with dates and floating times taken as UTC. The columns have tabs between
them, and are the start, end, title, room, speakers, id and notes.

A start is all-day, floating, or in a zone or UTC, and a change from one of those three kinds to another is
always noted as a move. Any other change that keeps the same instant is noted as `changed`, even if it's in
another zone.

## The timetable

A timetable is UTF-8, with `key: value` lines that nest by indentation. A line that starts with `#` is a comment.
This one defines its own time zone, as examples/conference.txt does.

```
conference: Spring Systems Conference
timezone: Europe/Berlin

session: yoga@spring.example
  title: Morning yoga
  start: 2027-03-26 08:00
  duration: 45m
  room: Garden
  speaker: Zoë Müller
  description:
    | Text can run over
    | several lines.
  repeat: daily; until 2027-03-30
  skip: 2027-03-27
  change: 2027-03-29
    start: 17:30
    room: Roof

zone: Europe/Berlin
  daylight: CEST
    start: 1981-03-29 02:00
    from: +01:00
    to: +02:00
    repeat: yearly; in mar; on last sun
  standard: CET
    start: 1996-10-27 03:00
    from: +02:00
    to: +01:00
    repeat: yearly; in oct; on last sun
```

A session's id becomes its UID, which calendar apps expect to be unique in the world, so put your
domain in it.

| In a session | Meaning |
|-|-|
| `start` | A date and a time, or just a date for an all-day session. It's the only key that's required |
| `end` or `duration` | `11:00`, a date and a time, or an all-day session's last day. Or `45m`, `1h30m`, `2d` |
| `title`, `room`, `description`, `url` | Text |
| `speaker`, `tag` | Text, with a line for each |
| `status` | `confirmed`, `tentative` or `cancelled`. `expand` doesn't list what's cancelled, and cancelling a session cancels its changes too |
| `revision` | A number to raise when you publish a change, so that apps take it up. `--since` does that for you |
| `repeat` | A rule, as below |
| `also` | One more start |
| `skip` | An occurrence to exclude, by its original date, or date and time |
| `change` | An occurrence to move or alter, named the same way. Under it go any of the keys from `start` to `revision`, and the rest stay as in the session. A key that takes text is cleared if it has none |

**A change's `start`** can be just a time of day, which keeps the occurrence's day, or just a date, which
keeps the time of day for which it was planned. To make the occurrence all-day, write
`start: 2027-03-29 all-day`. No other line takes that word.

A bare date there used to mean all-day, and **existing timetables take the new meaning.** So in a session
that has a time of day, add `all-day` to any change that should stay that way.

**Times** are in the file's `timezone`, or inside a session in the zone of its start. To use another,
put it after the time: a `zone` that the file defines, `UTC`, or `floating` for whatever the reader's
local time is. A time that the clocks skip is kept, and put off by the size of the jump, as erratum 4271 to
the RFC says. One that they repeat is the first of the two. `1d` runs to the same local time on the next day,
and `24h` is exact.

**A zone** lists its clock changes, each with the local time at which it first happens, the offsets
before and after, and a yearly `repeat` or `also` lines for later ones. A zone with no daylight saving
needs one `standard`, with the same `from` and `to`.

**A rule** starts with `daily`, `weekly`, `monthly`, `yearly` or words like `every 2 weeks`. Any of
these can follow, each after a semicolon. A date that doesn't exist, such as February 30, is passed over.

| Part | In iCalendar |
|-|-|
| `10 times` or `until 2027-12-31`, which includes that day | COUNT, UNTIL |
| `on mon, wed` or `on 2nd tue, last fri, 2nd-last sun` | BYDAY |
| `on the 1st, 15th, last` | BYMONTHDAY |
| `in mar, oct` | BYMONTH |
| `pick 1st, last`, of the days that each week, month or year would have | BYSETPOS |
| `weeks start on sun` | WKST |

**Text** is taken as it's written. To keep spaces at its ends, put all of it in quotes, and double any
quotes inside. So a title that should keep its own outer quotes is written `"""Like this"""`.

Any text but a URL or a zone's name can run over several lines if they're all `|` lines, under a key that
has nothing after its colon. Only a `description` can start on its key's line and then go on. Under any
other key that has text on its own line, a `|` line is a mistake.

Speakers are exported as CONTACT, and also head the description, where apps show them. An import
takes that heading off again. It also reads an ATTENDEE as a speaker if they're the chair, or have the
address `invalid:nomail`, as conference tools write.

Every event of a cancelled session is exported with STATUS:CANCELLED. A change that has another `status`
keeps it in X-CONFCAL-STATUS, which apps pass over and an import reads back.

## Republishing

Attendees' apps take up an edit only if its revision is higher. So export once, and after each edit
republish against the calendar that you last published, as the first example does.

`--since PUBLISHED` is read as `import` reads it, with its warnings, and sessions are matched by id.
Once the calendar has been written, standard error gets a line such as `confcal: revised ID` for each of the
first three kinds below, in the output's order. A mistyped id shows up as one that's `added` and one that's
`withdrawn`.

| A session that's | Is exported |
|-|-|
| `added` | As it is without `--since` |
| `revised`, since its events or a zone that they use differ, revisions aside | With one revision for all its events: one more than its highest in PUBLISHED, or its highest in the timetable if that's higher |
| `withdrawn`, since only PUBLISHED has it | As it was published, but cancelled, and revised in the same way |
| the same as it was | With the higher of each event's published revision and the timetable's |
| only in PUBLISHED, and already cancelled | As it was published, with the same revisions |

**A change that you take back** is exported as an empty `change` would be, so that apps put the
occurrence back, and `expand` notes it as `changed`. Its original start is read by the timetable's
definition of the zone, if there's one. If it's now skipped or no longer planned, it gets no event.

**Deleted sessions** follow the timetable's, in PUBLISHED's order, and keep their own zones. If the
timetable defines a name differently, theirs becomes `NAME (2)`, with a warning. PUBLISHED's other
zones and its name are dropped.

`-o` may name PUBLISHED, which is replaced whole or not at all, but not the timetable. It isn't locked,
so run one at a time. Either input may be `-`, but not both. The exit code is 1, with nothing written and
no report, if PUBLISHED is damaged or isn't iCalendar, if one of its sessions would be left out whole,
if it has sessions and none in common with the timetable (except with `--room`), or if a revision would have
to be raised past 2147483647.

## One room

`--room NAME` makes a sheet for a room's door, or a calendar for its crew:

    out/confcal expand examples/conference.txt --from 2027-03-26 --to 2027-03-30 --room Garden
    out/confcal export examples/conference.txt --room Garden -o garden.ics
    out/confcal export examples/conference.txt --room Garden --since garden.ics -o garden.ics

`expand` prints just that room's lines. `export` writes just its events, cancelled ones included, under
the same ids, and with the conference's name and all its zones. The whole file is still read, with its
mistakes and warnings. `import` doesn't take the option.

NAME is the room's whole text, with the same case and spaces, once the file's quotes and escapes are
undone. `--room ''` picks what has no room. If nothing in the file or in PUBLISHED has that room, even
counting what's cancelled, the exit code is 1 and nothing is written.

**A change with a `room` of its own** takes its occurrence there. In the example, Garden's calendar
excludes the yoga on March 29, and Roof's has that one changed event, without its series.

**With `--since`,** PUBLISHED is that room's last calendar. A session that has left the room is
`withdrawn`, one that's new to it is `added`, and one that has gained or lost some occurrences is
`revised`. The room may be left empty, and needn't keep any of its sessions. So **the wrong timetable
withdraws a room's sessions,** until you republish the right one.

If PUBLISHED has an event in another room, even a cancelled one, the exit code is 1, with nothing written
and no report. Events that `import` leaves out don't count.

**A renamed room** looks like another one, so it's refused too. Republish its calendar under the old name,
which withdraws its sessions, and start a new calendar under the new name, without `--since`.

**Keep rooms' calendars apart in an app.** They share ids, so a session that's withdrawn or excluded in one
can hide the same session in another.

## Joined calendars

Several calendars in one file are read as one, and events with one UID are one session, whichever
calendars they're in. Each calendar's times are read by its own definition of a zone, or if it gives none,
by the file's first. If calendars define one name differently, the first keeps it, and the others are
named `NAME (2)`, `NAME (3)` and so on, each with a warning.

## What's left out

Each of these gets a warning, with its line.

- **Just that part is left out:** to-dos, journals, free/busy times, alarms, organizers, other
  attendees, attachments, other programs' `X-` properties, and any other component, property or parameter that the
  timetable has no place for.
- **The whole session is left out,** since its dates would be wrong: rules more frequent than daily,
  BYYEARDAY, BYWEEKNO, RSCALE, a BYHOUR, BYMINUTE or BYSECOND that differs from the start, a rule that
  the RFC forbids, EXRULE, a second RRULE, an RDATE that's a period, RANGE=THISANDFUTURE, no DTSTART,
  and an exception that can't be placed on the session's clock.
- **Zones that the file doesn't define** aren't looked up anywhere, and a zone whose rule isn't yearly
  counts as undefined. Their times are read as floating, or if the session also uses another zone,
  it's left out. The zone of a property that's left out anyway doesn't count. A DTEND in UTC, whether by
  `Z`, `TZID=UTC` or `TZID=Etc/UTC`, is left out by itself, and an UNTIL in UTC is read as local time, which
  can end the series one occurrence early or late. A calendar whose own definition can't be followed
  doesn't get that of a calendar it's joined to.

Only a file's own bookkeeping is dropped silently: PRODID, DTSTAMP, CREATED, LAST-MODIFIED, TZURL,
X-LIC-LOCATION, and a CALSCALE, METHOD, CLASS or TRANSP that says the usual thing. A timetable's comments
and layout don't survive a round trip.

## Limits

- **No real calendar app has been tried.**
- An export without `--since` replaces the published revisions, with no warning. Apps may then pass over
  later edits.
- A `skip` by date also removes an `also` on that day, with no warning. To move an occurrence, use a `change`.
- An `end` in a repeating session is an exact length, so a first night across a clock change sets the later
  ones. If that night runs from 22:00 to 06:00 as the clocks go forward an hour, the later ones end at 05:00.
- If you publish a move, then a `skip` in its place, and then no `skip`, an app that keeps old events can show
  the old move.
- Taking over another program's calendar, by importing it and republishing against it, can alter an event and
  keep its SEQUENCE. For example, a start in a zone that the file doesn't define becomes floating. Old and
  new subscribers may then see different things.
- `SEQUENCE:+1` is refused, though the RFC allows it.
- There's no limit on input, and odd zones can take gigabytes. One that changes its clocks every day takes
  about 70 MB. An ordinary one with daylight saving takes 0.4 MB, for each different definition in the file.

## What's proved, and what's tested

The main steps are proved: working out the occurrences, numbering revisions, picking out a room, and writing
single values so that they read back. A proof holds for every input, but it covers just one step, and doesn't
rule out a crash.

**Reading a whole file, passing it from step to step and printing the result are only tested,** apart from the
pieces that are named below. So it's tested, and not proved, that a whole schedule survives an export and an
import. What the proofs mean by a date, a rule, a clock and an occurrence is defined in src/specs/.

### Occurrences

These are proved:
- Each occurrence in the period is listed exactly once, in order of start, unless it's skipped or cancelled.
  A moved one appears only at its new time, if that's in the period. Nothing else appears.
- A rule gives just the days that RFC 5545 does. It stops at its count or its last day, and no sooner.
- In both formats, a skip or a change applies to just the occurrences that it names, in whichever zone it's
  written, and a skip wins over a change.
- A change starts when it says, or else stays where it was. In a timetable, one that gives only a date keeps
  its time of day.

Each line's end, text and notes are only tested, and so are a change's other details. It's also only tested
that a valid session is accepted, that its lines and times are read correctly, and that the right one of
several versions of an event wins.

### Zones

These are proved:
- A zone has just the clock changes that its definition gives.
- A time that the clocks repeat is the first of the two, and one that they skip is put off by the size of the
  jump.
- A zone that's added from a joined calendar keeps its definition, and alters no earlier zone.

It's only tested which of two changes at the same instant counts, and that each joined calendar's times use the
right zone, so that joining moves nothing.

### Writing and reading back

These are proved:
- In both formats, a date, time, offset, length, end or rule is read back just as this program wrote it. So is
  a line of a timetable's text, and a description under its speakers.
- A line that's folded anywhere, even inside a character, is rejoined byte for byte. Unescaping undoes
  escaping.
- Every event that's exported for a cancelled session is marked as cancelled.

Other ways to write those values are only tested. So are a zone's name in iCalendar, the end of a zone's rule,
a timetable's text that runs over several lines, and the escapes in tags and parameters. It's also only tested
that all text is folded and escaped, that folds are at 75 bytes, and that a change's own status comes back in
an import.

### Republishing

These are proved:
- No published session is lost, and no revision goes down.
- If a session's times, details or zones have changed, all its events get a higher revision than any that it
  had. That's judged against PUBLISHED as it was read.
- A deleted session is cancelled, and its revision is raised too, unless it was cancelled already.
- The timetable's occurrences keep their times and details.

It's only tested that a change that you take back is undone, that a deleted session keeps its times and
details, that no revision is raised needlessly, and that a second run changes nothing. The report, the refusals
and the revisions of published events that are left out with a warning are only tested too.

### Rooms

These are proved:
- A room's sheet has just that room's occurrences, in the same order.
- Picking out a room's part of the schedule keeps just the occurrences that go ahead there, with their
  details, and keeps the conference's name and zones.
- A room's calendar has no event in another room, even with `--since`, and republishing it drops no published
  session.
- PUBLISHED is refused if one of the events that are read from it is in another room. Otherwise it's never
  refused as `another room` or `no session in common`.

It's only tested that the calendar has an event for each of the room's occurrences, cancelled ones included,
that an unknown room is refused, and that an emptied one isn't. With `--room`, the other rules for
republishing are proved only from the room's part of the timetable, and the step that gives a series to changes
that have none is only tested.

### Damaged input

These are proved:
- Nothing is written if a mistake is found in the input, or if PUBLISHED is refused.
- There's no report until the calendar is written.

It's only tested that all damage is noticed, that all that's left out gets a warning, and that `-o` isn't the
input.

### What the tests try

`stet prove` checks the proofs, and `stet test --scripts` runs the tests. Those that run whole commands are in
src/commands/, by subject, and in test/.

- All seven columns of `expand` are compared with the plain model in test/model.py, on random schedules, and so
  are a room's sheet and calendar. The test itself writes each schedule in both formats, and then converts it
  both ways. The model needs only Python, and is compared with dateutil and the time zone database where
  they're installed.
- Rules are compared with the RFC's examples. Zones are tried that skip a whole day or change twice within an
  hour.
- Generated schedules and zones have to come back the same from both formats, across both clock changes.
  Generated calendars with clashing zones have to list the same, alone or joined.
- Over random edits, each day's calendar and report are compared with the plain model in test/republishing.py.
  Over generated edits, the listing has to stay the timetable's, and a second run has to change nothing.
- Over generated moves between rooms, a room's published sessions have to be kept, their revisions have to
  rise, and a second run has to change nothing. Each day's report and sessions are checked too, even if the
  room is emptied.
- A property, parameter or component with no bearing on dates is added at every line of a calendar, on every
  kind of clock, and mustn't alter a session.
- Other tests try the warnings, damaged input, a calendar that's cut at any byte, `|` lines under every key,
  and the first example above. They also check that `-o` holds the old file or the new one, whatever fails.
- Large inputs are tried too. 20,000 sessions take under a second, or about one to republish, and a daily
  session over all 10,000 years takes three.
