#!/usr/bin/env python3
"""Compares the built program with dateutil's rules and the system's time zone data.

It makes up calendars with exclusions and moves, folds their lines at random bytes, and expands each
of them as it is, after an import, and after exporting that again.
"""
import os
import random
import subprocess
import sys
from datetime import datetime, timedelta, timezone

try:
    from zoneinfo import ZoneInfo
    from dateutil.rrule import rrulestr
    ZoneInfo("Europe/Berlin")
except (ImportError, KeyError):
    with open(os.environ["SKIP_FILE"], "w") as reason:
        reason.write("it needs Python's dateutil and the time zone database")
    sys.exit(0)

# Each zone's standard and summer offsets, and the start and rule of its two changes.
ZONES = {
    "Europe/Berlin": ("+0100", "+0200", "19810329T020000", "3;BYDAY=-1SU", "19961027T030000", "10;BYDAY=-1SU"),
    "America/New_York": ("-0500", "-0400", "20070311T020000", "3;BYDAY=2SU", "20071104T020000", "11;BYDAY=1SU"),
    # Its clocks move by half an hour, and its summer is in January.
    "Australia/Lord_Howe": ("+1030", "+1100", "20081005T020000", "10;BYDAY=1SU", "20080406T020000", "4;BYDAY=1SU"),
    # Its clocks skip the last hour of a day.
    "America/Nuuk": ("-0200", "-0100", "20240330T230000", "3;BYDAY=SA;BYMONTHDAY=24,25,26,27,28,29,30",
                     "20241027T000000", "10;BYDAY=-1SU"),
}
WEEKDAYS = ["MO", "TU", "WE", "TH", "FR", "SA", "SU"]
UTC = timezone.utc
HORIZON = datetime(2030, 1, 1, tzinfo=UTC)


def zone_lines(name):
    winter, summer, spring, spring_rule, autumn, autumn_rule = ZONES[name]
    lines = ["BEGIN:VTIMEZONE", f"TZID:{name}"]
    for kind, start, rule, before, after in [
        ("DAYLIGHT", spring, spring_rule, winter, summer),
        ("STANDARD", autumn, autumn_rule, summer, winter),
    ]:
        lines += [f"BEGIN:{kind}", f"DTSTART:{start}", f"RRULE:FREQ=YEARLY;BYMONTH={rule}",
                  f"TZOFFSETFROM:{before}", f"TZOFFSETTO:{after}", f"END:{kind}"]
    return lines + ["END:VTIMEZONE"]


def some(rng, choices):
    return ",".join(str(choice) for choice in rng.sample(choices, rng.randint(1, 3)))


def random_rule(rng):
    frequency = rng.choice(["DAILY", "WEEKLY", "MONTHLY", "YEARLY"])
    rule = f"FREQ={frequency};INTERVAL={rng.choice([1, 1, 1, 5])};WKST={rng.choice(WEEKDAYS)}"
    kind = rng.randrange(5)
    if kind == 1:
        rule += f";BYDAY={some(rng, WEEKDAYS)}"
    elif kind == 2 and frequency in ("MONTHLY", "YEARLY"):
        rule += f";BYDAY={some(rng, [f'{n}{day}' for n in (1, 2, 5, -1, -2) for day in WEEKDAYS])}"
    elif kind == 3 and frequency != "WEEKLY":
        rule += f";BYMONTHDAY={some(rng, [1, 13, 28, 29, 30, 31, -1, -31])}"
    elif kind == 4 and frequency in ("MONTHLY", "YEARLY"):
        rule += f";BYDAY={some(rng, WEEKDAYS)};BYSETPOS={some(rng, [1, 2, -1, -3])}"
    if rng.random() < 0.25:
        rule += f";BYMONTH={some(rng, [1, 3, 5, 10, 12])}"
    return rule


def random_time(rng, zone):
    hour, minute = rng.choice([(0, 0), (1, 30), (2, 0), (2, 15), (2, 30), (9, 0), (23, 30)])
    return datetime(2027, 1, 1, hour, minute, tzinfo=zone) + timedelta(days=rng.randrange(500))


def local(name, time):
    return f"{name};TZID={time.tzinfo.key}:{time:%Y%m%dT%H%M%S}"


def on_either_clock(rng, name, time):
    return rng.choice([local(name, time), f"{name}:{time.astimezone(UTC):%Y%m%dT%H%M%SZ}"])


def row(start, minutes, title):
    instant = start.astimezone(UTC)
    times = [(instant + timedelta(minutes=m)).astimezone(start.tzinfo) for m in (0, minutes)]
    return tuple(f"{time:%Y-%m-%d %H:%M} {time.isoformat()[-6:]}" for time in times) + (title,)


def random_session(rng, uid):
    """Returns a session's events, and the rows that it should be listed as."""
    zone = ZoneInfo(rng.choice(list(ZONES)))
    rule = random_rule(rng)
    start = next(iter(rrulestr(rule, dtstart=random_time(rng, zone))))
    until = (start + timedelta(days=rng.randrange(1, 600))).astimezone(UTC)
    rule += rng.choice(["", f";COUNT={rng.randint(1, 300)}", f";UNTIL={until:%Y%m%dT%H%M%SZ}"])
    minutes = rng.choice([45, 60, 180])
    common = [f"UID:{uid}", f"DURATION:PT{minutes}M"]
    title = f"{uid} Zoë 山田 🎤"
    series = common + [f"SUMMARY:{title}", local("DTSTART", start), f"RRULE:{rule}"]
    events, rows = [series], []
    for time in rrulestr(rule, dtstart=start):
        if time > HORIZON:
            break
        fate = rng.random()
        if fate < 0.05:
            series.append(on_either_clock(rng, "EXDATE", time))
        elif fate < 0.1:
            moved = random_time(rng, ZoneInfo(rng.choice(list(ZONES))))
            events.append(common + ["SUMMARY:Moved", local("DTSTART", moved),
                                    on_either_clock(rng, "RECURRENCE-ID", time)])
            rows.append(row(moved, minutes, "Moved"))
        else:
            rows.append(row(time, minutes, title))
    return events, rows


def fold_anywhere(rng, line):
    data = line.encode()
    at = rng.randint(1, len(data))
    return data[:at] + rng.choice([b"", b"\r\n ", b"\r\n\t"]) + data[at:] + b"\r\n"


def run(data, *arguments):
    done = subprocess.run([os.environ["PROGRAM"], *arguments, "-"], input=data, capture_output=True)
    assert done.returncode == 0 and not done.stderr, done.stderr.decode()
    return done.stdout


def check(seed):
    rng = random.Random(seed)
    sessions = [random_session(rng, uid) for uid in range(25)]
    events = [event for events, _ in sessions for event in events]
    rng.shuffle(events)
    lines = ["BEGIN:VCALENDAR", "VERSION:2.0"] + [line for name in ZONES for line in zone_lines(name)]
    for event in events:
        lines += ["BEGIN:VEVENT", *event, "END:VEVENT"]
    calendar = b"".join(fold_anywhere(rng, line) for line in lines + ["END:VCALENDAR"])
    timetable = run(calendar, "import")
    exported = run(timetable, "export")
    assert run(exported, "import") == timetable, f"seed {seed}: a second import differs"

    # The second period starts on the day into which Nuuk's skipped hour is put off.
    for first, last in [("2027-01-01", "2029-12-01"), ("2028-03-26", "2028-10-28")]:
        expected = sorted(each for _, rows in sessions for each in rows if first <= each[0][:10] <= last)
        assert expected
        for data in (calendar, timetable, exported):
            listing = run(data, "expand", "--from", first, "--to", last).decode()
            actual = sorted(tuple(line.split("\t")[:3]) for line in listing.splitlines())
            assert actual == expected, f"seed {seed}: {sorted(set(actual) ^ set(expected))[:4]}"


for seed in range(int(sys.argv[1]) if len(sys.argv) > 1 else 20):
    check(seed)
