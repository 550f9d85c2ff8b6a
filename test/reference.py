#!/usr/bin/env python3
"""Compares all that the built program lists with what model.py says.

It makes up schedules with extra starts, exclusions and moves, and writes each both as a timetable
and as iCalendar that's folded at random bytes. It expands those, and what each converts to and back.
It also deals the events out among joined calendars, which mean different zones by the same names.
Last, it picks out one room.
"""
import os
import random
import re
import subprocess
import sys
from dataclasses import dataclass, replace
from datetime import date, datetime, timedelta
from enum import Enum, auto

sys.dont_write_bytecode = True
from model import ALL_DAY, DAY, FLOATING, LAST_DAY, UNITS, UTC, ZONES, Clock, Rule, Zone, midnight

TEXTS = ["Zoë 山田 🎤", "Müller, Bo; Ann", ' "Quoted" ', '"A"', "C:\\new", "# 1 | 2", "Two\n lines", "a\tb"]


@dataclass
class Details:
    clock: Clock
    wall: datetime
    days: int
    minutes: int
    title: str
    room: str
    speakers: list
    status: str

    def start(self):
        return self.clock.instant(self.wall)

    def end(self):
        start = self.start()
        if self.days:
            start = self.clock.instant(self.clock.wall(start) + self.days * DAY)
        return start + timedelta(minutes=self.minutes)


def kind_of(clock):
    return UTC if isinstance(clock, Zone) else clock


def offset_text(minutes):
    return f"{'-' if minutes < 0 else '+'}{abs(minutes) // 60:02}:{abs(minutes) % 60:02}"


def listed_time(clock, instant):
    wall = clock.wall(instant)
    if clock is ALL_DAY:
        return f"{wall:%Y-%m-%d}"
    offset = offset_text((wall - instant) // timedelta(minutes=1))
    return f"{wall:%Y-%m-%d %H:%M}" + ("" if clock is FLOATING else " UTC" if clock is UTC else f" {offset}")


def row(uid, details, notes):
    """Returns a line of the listing, and the instant that it's sorted by."""
    end = details.end() - (DAY if details.clock is ALL_DAY else timedelta())
    texts = [details.title, details.room, ", ".join(details.speakers), uid]
    return "\t".join([listed_time(details.clock, details.start()), listed_time(details.clock, end)]
                     + [text.replace("\n", " ").replace("\t", " ") for text in texts]
                     + [", ".join(notes + ["tentative"] * (details.status == "tentative"))]), details.start()


def ical_time(name, clock, wall):
    if clock is ALL_DAY:
        return f"{name};VALUE=DATE:{wall:%Y%m%d}"
    zone = f";TZID={clock.name}" if isinstance(clock, Zone) else ""
    return f"{name}{zone}:{wall:%Y%m%dT%H%M%S}{'Z' if clock is UTC else ''}"


def ical_details(rng, uid, details):
    def escaped(text):
        return text.replace("\\", "\\\\").replace(",", "\\,").replace(";", "\\;").replace("\n", "\\n")

    length = f"DURATION:P{details.days}D" + (f"T{details.minutes}M" if details.minutes else "")
    if (details.clock is ALL_DAY or not details.days) and rng.random() < 0.5:
        length = ical_time("DTEND", UTC if isinstance(details.clock, Zone) else details.clock, details.end())
    return [f"UID:{uid}", ical_time("DTSTART", details.clock, details.wall), length,
            f"SUMMARY:{escaped(details.title)}", f"LOCATION:{escaped(details.room)}",
            f"STATUS:{details.status.upper()}"] + [f"CONTACT:{escaped(name)}" for name in details.speakers]


def timetable_time(clock, wall, default):
    if clock is ALL_DAY:
        return f"{wall:%Y-%m-%d}"
    return f"{wall:%Y-%m-%d %H:%M}" + ("" if clock is default else f" {clock.name}")


def timetable_text(key, text):
    lines = [line if line == line.strip(' "') else '"' + line.replace('"', '""') + '"' for line in text.split("\n")]
    return [f"{key}: {lines[0]}"] if len(lines) == 1 else [f"{key}:"] + [f"  | {line}" for line in lines]


def timetable_length(rng, details):
    clock, end = details.clock, details.end()
    if clock is ALL_DAY:
        return rng.choice([f"duration: {details.days}d", f"end: {end - DAY:%Y-%m-%d}"])
    wall = clock.wall(end)
    if details.days or clock.instant(wall) != end or rng.random() < 0.5:
        return f"duration: {details.days}d {details.minutes // 60}h {details.minutes % 60}m"
    return f"end: {wall:%H:%M}" if wall.date() == details.wall.date() else f"end: {wall:%Y-%m-%d %H:%M}"


def timetable_details(details, inherited):
    lines = [line for key in ("title", "room", "status") if getattr(details, key) != getattr(inherited, key)
             for line in timetable_text(key, getattr(details, key))]
    if details.speakers != inherited.speakers:
        lines += [line for name in details.speakers or [""] for line in timetable_text("speaker", name)]
    return lines


def indented(lines):
    return [f"  {line}" for line in lines]


def some(rng, choices):
    return tuple(rng.sample(list(choices), rng.randint(1, 3)))


class Days(Enum):
    """How a rule picks its days. A part that its frequency can't have is left off."""
    LIKE_THE_START = auto()
    WEEKDAYS = auto()
    NTH_WEEKDAYS = auto()
    MONTH_DAYS = auto()
    WEEKDAYS_BY_POSITION = auto()
    WEEKDAYS_ON_MONTH_DAYS = auto()


def random_rule(rng):
    rule = Rule(rng.choice(list(UNITS)), rng.choice([1, 1, 1, 2, 5]), rng.randrange(7))
    days = rng.choice(list(Days))
    if days in (Days.WEEKDAYS, Days.WEEKDAYS_BY_POSITION, Days.WEEKDAYS_ON_MONTH_DAYS):
        rule.weekdays = some(rng, [(0, day) for day in range(7)])
    if days is Days.NTH_WEEKDAYS and rule.frequency in ("monthly", "yearly"):
        rule.weekdays = some(rng, [(nth, day) for nth in (1, 2, 5, -1, -2) for day in range(7)])
    if days in (Days.MONTH_DAYS, Days.WEEKDAYS_ON_MONTH_DAYS) and rule.frequency != "weekly":
        rule.month_days = some(rng, [1, 13, 28, 29, 30, 31, -1, -31])
    if days is Days.WEEKDAYS_BY_POSITION and rule.frequency != "daily":
        rule.positions = some(rng, [1, 2, -1, -3])
    if rng.random() < 0.25:
        rule.months = some(rng, [1, 3, 5, 10, 12])
    return rule


def random_wall(rng, clock, day=None):
    hour, minute = rng.choice([(0, 0), (1, 30), (2, 0), (2, 15), (2, 30), (9, 0), (23, 30)])
    wall = midnight(day or date(2027, 1, 1) + rng.randrange(500) * DAY)
    return wall if clock is ALL_DAY else wall.replace(hour=hour, minute=minute)


def random_details(rng, clock, wall):
    days, minutes = (rng.randint(1, 3), 0) if clock is ALL_DAY else rng.choice([(0, 45), (0, 60), (0, 180), (1, 30)])
    return Details(clock, wall, days, minutes, rng.choice(TEXTS), rng.choice(TEXTS + [""]),
                   rng.sample(TEXTS, rng.randrange(3)), rng.choice(["confirmed"] * 12 + ["tentative"] * 3 + ["cancelled"]))


def random_clock(rng):
    return rng.choice(ZONES * 3 + [UTC, FLOATING, ALL_DAY])


def random_series(rng, clock):
    """Returns the times that a rule gives, and that rule in both formats."""
    days = []
    while not days:
        rule = random_rule(rng)
        days = rule.days(random_wall(rng, clock).date())
    start = random_wall(rng, clock, days[0])
    count, last = rng.randint(1, 300), start + min(rng.randrange(600) * DAY, LAST_DAY - days[0])

    # UNTIL can be anything from an occurrence's start to just before the next day's.
    until = ical_time("", UTC if isinstance(clock, Zone) else clock,
                      clock.instant(last) + timedelta(hours=rng.choice([0, 22]))).split(":")[1]
    days, ical, words = rng.choice([
        (days, "", ""),
        (days[:count], f";COUNT={count}", f"; {count} times"),
        ([day for day in days if day <= last.date()], f";UNTIL={until}", f"; until {last:%Y-%m-%d}"),
    ])
    return [datetime.combine(day, start.time()) for day in days], rule.icalendar() + ical, rule.words() + words


class Move(Enum):
    """What a change's `start` gives."""
    ANY_CLOCK = auto()
    NO_START = auto()
    TIME_ONLY = auto()
    DATE_AND_TIME = auto()
    DATE_ONLY = auto()
    SAME_INSTANT = auto()


def random_change(rng, session, wall):
    """Returns what becomes of the occurrence that's planned for `wall`, and the lines that say so."""
    move = rng.choice(list(Move))
    clock = random_clock(rng) if move is Move.ANY_CLOCK else session.clock
    moved = wall if move is Move.NO_START else random_wall(rng, clock, wall.date() if move is Move.TIME_ONLY else None)
    if move is Move.DATE_ONLY:
        moved = datetime.combine(moved.date(), wall.time())
    if move is Move.SAME_INSTANT:  # Any clock's time for the same instant, with dates and floating times taken as UTC.
        clock = rng.choice([rng.choice(ZONES), UTC, FLOATING, ALL_DAY])
        moved = clock.wall(session.clock.instant(wall))
        moved = midnight(moved) if clock is ALL_DAY else moved
    drawn = random_details(rng, clock, moved)
    change = replace(session, clock=clock, wall=moved)
    if (clock is ALL_DAY) != (session.clock is ALL_DAY):
        change.days, change.minutes = int(clock is ALL_DAY), 0
    for key in rng.sample(["title", "room", "speakers", "status"], 2):
        setattr(change, key, getattr(drawn, key))
    start = timetable_time(clock, moved, None)
    if move is Move.TIME_ONLY and clock is not ALL_DAY:
        start = f"{moved:%H:%M}"
    if move is Move.DATE_ONLY:
        start = f"{moved:%Y-%m-%d}"
    if clock is ALL_DAY and (session.clock is not ALL_DAY or rng.random() < 0.5):
        start += " all-day"
    lines = ([] if move is Move.NO_START else [f"start: {start}"]) + timetable_details(change, session)
    if rng.random() < 0.3:
        change.days, change.minutes = drawn.days, drawn.minutes
        lines.append(f"duration: {change.days}d{change.minutes}m")
    return change, lines


def random_session(rng, uid, default):
    """Returns a session's events, its lines in a timetable, and the rows that it's listed as."""
    clock = random_clock(rng)
    walls, rrule, repeat = random_series(rng, clock)
    session = random_details(rng, clock, walls[0])
    series = ical_details(rng, uid, session) + [f"RRULE:{rrule}"]
    lines = [f"start: {timetable_time(clock, walls[0], default)}", timetable_length(rng, session), f"repeat: {repeat}"]
    lines += timetable_details(session, replace(session, title="", room="", speakers=[], status="confirmed"))

    def on_either_clock(wall):
        return rng.choice([(clock, wall), (UTC, clock.instant(wall))]) if isinstance(clock, Zone) else (clock, wall)

    # One extra start is new, at a time that no zone skips. The other is one that the rule gives.
    extra = random_wall(rng, clock)
    extra = extra if clock is ALL_DAY else extra.replace(hour=rng.choice([0, 12, 22]), minute=7)
    for wall in rng.sample([extra, rng.choice(walls)], rng.randrange(3)):
        series.append(ical_time("RDATE", *on_either_clock(wall)))
        lines.append(f"also: {timetable_time(*on_either_clock(wall), clock)}")
        if wall not in walls:
            walls.append(wall)

    events, rows = [series], []
    for wall in walls:
        original, fate = clock.instant(wall), rng.random() / (5 if wall == extra else 1)
        details, notes = replace(session, wall=wall), []
        if fate < 0.1:
            is_alone = sum(other.date() == wall.date() for other in walls) == 1
            named = (ALL_DAY, wall) if is_alone and rng.random() < 0.3 else on_either_clock(wall)
            if fate < 0.05:
                series.append(ical_time("EXDATE", *named))
                lines.append(f"skip: {timetable_time(*named, clock)}")
                continue
            details, changed = random_change(rng, session, wall)
            event = ical_details(rng, uid, details) + [ical_time("RECURRENCE-ID", *named)]
            if details.clock is clock and details.wall == wall and rng.random() < 0.5:
                event = [line for line in event if not line.startswith("DTSTART")]
            events.append(event)
            lines += [f"change: {timetable_time(*named, clock)}"] + indented(changed)
            stays = kind_of(details.clock) is kind_of(clock) and details.start() == original
            notes = ["changed" if stays else f"moved from {listed_time(clock, original)}"]
        if "cancelled" not in (session.status, details.status):
            rows.append(row(uid, details, notes))
    return events, [f"session: {uid}"] + indented(lines), rows


def zone_texts(zone):
    """Returns a zone's lines in iCalendar and in a timetable."""
    ical, lines = ["BEGIN:VTIMEZONE", f"TZID:{zone.name}"], [f"zone: {zone.name}"]
    for season, start, rule, *offsets in zone.observances:
        before, after = map(offset_text, offsets)
        ical += [f"BEGIN:{season.upper()}", ical_time("DTSTART", FLOATING, start), f"RRULE:{rule.icalendar()}",
                 f"TZOFFSETFROM:{before.replace(':', '')}", f"TZOFFSETTO:{after.replace(':', '')}", f"END:{season.upper()}"]
        lines += indented([f"{season}:"] + indented(
            [f"start: {start:%Y-%m-%d %H:%M}", f"from: {before}", f"to: {after}", f"repeat: {rule.words()}"]))
    return ical + ["END:VTIMEZONE"], lines


def fold_anywhere(rng, line):
    data = line.encode()
    at = rng.randint(1, len(data))
    return data[:at] + rng.choice([b"", b"\r\n ", b"\r\n\t"]) + data[at:] + b"\r\n"


def calendar_lines(zones, events):
    lines = ["BEGIN:VCALENDAR", "VERSION:2.0"] + [line for ical, _ in zones for line in ical]
    for event in events:
        lines += ["BEGIN:VEVENT", *event, "END:VEVENT"]
    return lines + ["END:VCALENDAR"]


def joined_calendars(rng, zones, events):
    """Returns three calendars, each with a third of the events and its own names for the zones."""
    text = ""
    for third in range(3):
        names = dict(zip([zone.name for zone in ZONES], rng.sample(["A", "B", "A (2)", "C"], len(ZONES))))
        lines = calendar_lines(zones, events[third::3])
        text += re.sub("|".join(names), lambda found: names[found[0]], "\r\n".join(lines + [""]))
    return text.encode()


def run(data, *arguments, warning=None):
    done = subprocess.run([os.environ["PROGRAM"], *arguments, "-"], input=data, capture_output=True)
    unexpected = [line for line in done.stderr.splitlines() if not (warning and warning in line)]
    assert done.returncode == 0 and not unexpected, done.stderr.decode()
    return done.stdout


def check(seed):
    rng = random.Random(seed)
    default = rng.choice(ZONES)
    sessions = [random_session(rng, f"s{number}@example.org", default) for number in range(30)]
    events = [event for events, _, _ in sessions for event in events]
    rng.shuffle(events)
    zones = [zone_texts(zone) for zone in ZONES]
    calendar = b"".join(fold_anywhere(rng, line) for line in calendar_lines(zones, events))
    blocks = [lines for _, lines, _ in sessions] + [lines for _, lines in zones] + [[f"timezone: {default.name}"]]
    rng.shuffle(blocks)
    timetable = "".join(f"{line}\n" for block in blocks for line in block).encode()

    files = {"the calendar": calendar, "the timetable": timetable}
    files["the calendar, imported"] = imported = run(calendar, "import")
    files["the calendar, imported and exported"] = again = run(imported, "export")
    assert run(again, "import") == imported, f"seed {seed}: a second import differs"
    files["the timetable, exported"] = exported = run(timetable, "export")
    files["the timetable, exported and imported"] = run(exported, "import")
    joined = joined_calendars(rng, zones, events)
    files["the joined calendars, imported"] = run(joined, "import", warning=b"so this one is named")

    # The second period starts on the day into which Nuuk's skipped hour is put off.
    rows = [each for _, _, rows in sessions for each in rows]
    starts = dict(rows)
    for first, last in [("2027-01-01", "2029-12-01"), ("2028-03-26", "2028-10-28")]:
        expected = sorted(line for line, _ in rows if first <= line[:10] <= last)
        assert expected
        for name, data in files.items():
            actual = run(data, "expand", "--from", first, "--to", last).decode().splitlines()
            assert sorted(actual) == expected, f"seed {seed}, {name}: {sorted(set(actual) ^ set(expected))[:4]}"
            assert actual == sorted(actual, key=starts.get), f"seed {seed}, {name}: it isn't in order"

    # A room's sheet has its lines of the second period, and so does its calendar.
    room = rng.choice(TEXTS + [""])
    sheet = [line for line in expected if line.split("\t")[3] == re.sub("[\t\n]", " ", room)]
    picked = ["--room", room]
    for data, options in [(rng.choice([calendar, timetable]), picked), (run(timetable, "export", *picked), [])]:
        actual = run(data, "expand", "--from", first, "--to", last, *options).decode().splitlines()
        assert sorted(actual) == sheet, f"seed {seed}, {room!r}: {sorted(set(actual) ^ set(sheet))[:4]}"
        assert actual == sorted(actual, key=starts.get), f"seed {seed}, {room!r}: it isn't in order"


for seed in range(int(sys.argv[1]) if len(sys.argv) > 1 else 20):
    check(seed)
