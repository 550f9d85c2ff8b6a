#!/usr/bin/env python3
"""Edits a timetable at random, day after day, and republishes it with the built program.

A plain model says what each calendar should hold, as a timetable with every revision, empty change
and cancellation written out. Exporting that without --since has to give the same calendar.
"""
import os
import random
import re
import subprocess
import sys
from copy import deepcopy
from dataclasses import dataclass, field, replace
from enum import Enum, auto
from itertools import count

SKIP = None


@dataclass
class Event:
    clock: str
    hour: int
    room: str = "Hall"
    status: str = "confirmed"
    revision: int = field(default=0, compare=False)


@dataclass
class Session:
    """It repeats daily from May 1. Its exceptions are by day of the month, each an Event or SKIP."""
    series: Event
    days: int
    exceptions: dict

    def events(self):
        return [self.series] + [self.exceptions[day] for day in sorted(self.exceptions) if self.exceptions[day]]

    def clocks(self):
        return {event.clock for event in self.events()} - {"UTC"}

    def highest(self):
        return max(event.revision for event in self.events())

    def revise(self, published):
        revision = max(published.highest() + 1, self.highest())
        for event in self.events():
            event.revision = revision


def republish(sessions, zones, published, published_zones):
    """Returns the sessions, the zones and the report. A zone is its hours ahead of UTC."""
    sessions, zones, report = deepcopy(sessions), dict(zones), []
    offsets = {"UTC": 0, **published_zones, **zones}
    for uid, session in sessions.items():
        if uid not in published:
            report.append(f"added {uid}")
            continue
        old = published[uid]
        is_same_time = len({each.hour - offsets[each.clock] for each in (session.series, old.series)}) == 1
        for day, change in old.exceptions.items():
            if change and is_same_time and day <= session.days:
                session.exceptions.setdefault(day, replace(session.series))
        if session != old or any(zones[name] != published_zones[name] for name in session.clocks()):
            session.revise(old)
            report.append(f"revised {uid}")
        else:
            for event, earlier in zip(session.events(), old.events()):
                event.revision = max(event.revision, earlier.revision)

    deleted = {uid: deepcopy(old) for uid, old in published.items() if uid not in sessions}
    names = {"UTC": "UTC"}
    for name, hours in published_zones.items():
        if any(name in session.clocks() for session in deleted.values()):
            numbered = (f"{name} ({number})" for number in count(2))
            free = next(each for each in numbered if each not in zones and each not in published_zones)
            names[name] = name if zones.get(name, hours) == hours else free
            zones[names[name]] = hours
    for uid, session in deleted.items():
        for event in session.events():
            event.clock = names[event.clock]
        if session.series.status != "cancelled":
            session.series.status = "cancelled"
            session.revise(published[uid])
            report.append(f"withdrawn {uid}")
    return {**sessions, **deleted}, zones, report


def timetable(sessions, zones):
    def details(indent, event, day):
        return [f"{indent}start: 2027-05-0{day} {event.hour:02}:00 {event.clock}"] + [
            f"{indent}{key}: {getattr(event, key)}" for key in ("room", "status", "revision")]

    lines = []
    for uid, session in sessions.items():
        lines += [f"session: {uid}", f"  repeat: daily; {session.days} times"] + details("  ", session.series, 1)
        for day, change in session.exceptions.items():
            lines += [f"  {'change' if change else 'skip'}: 2027-05-0{day}"]
            lines += details("    ", change, day) if change else []
    for name, hours in zones.items():
        lines += [f"zone: {name}", "  standard:", "    start: 1970-01-01 00:00"]
        lines += [f"    {key}: +0{hours}:00" for key in ("from", "to")]
    return "".join(f"{line}\n" for line in lines)


def random_event(rng, zones):
    return Event(rng.choice([*zones, "UTC"]), rng.choice([8, 9]), rng.choice(["Hall", "Roof"]),
                 rng.choice(["confirmed"] * 4 + ["tentative", "cancelled"]), rng.choice([0, 0, 0, 3, 9]))


class Edit(Enum):
    DELETE = auto()
    REPLACE_SERIES = auto()
    RECOUNT = auto()
    RENUMBER = auto()
    DEFINE_ZONE = auto()
    CLEAR_EXCEPTIONS = auto()
    CHANGE_OR_SKIP = auto()


EDITS = list(Edit) + [Edit.CHANGE_OR_SKIP] * 2  # That one is drawn three times as often.


def edit(rng, sessions, zones):
    uid = f"s{rng.randrange(8)}"
    if uid not in sessions:
        sessions[uid] = Session(random_event(rng, zones), 3, {})
    session, kind = sessions[uid], rng.choice(EDITS)
    if kind is Edit.DELETE and uid == "s0":  # It stays, so that there's always a session in common.
        kind = Edit.CHANGE_OR_SKIP
    if kind is Edit.DELETE:
        del sessions[uid]
    elif kind is Edit.REPLACE_SERIES:
        session.series = random_event(rng, zones)
    elif kind is Edit.RECOUNT:
        session.days = rng.randint(1, 4)
        session.exceptions = {day: each for day, each in session.exceptions.items() if day <= session.days}
    elif kind is Edit.RENUMBER:
        rng.choice(session.events()).revision = rng.randrange(12)
    elif kind is Edit.DEFINE_ZONE:
        zones[rng.choice(["A", "B", "A (2)"])] = rng.randrange(3)
    elif kind is Edit.CLEAR_EXCEPTIONS:
        session.exceptions.clear()
    elif kind is Edit.CHANGE_OR_SKIP:
        session.exceptions[rng.randint(1, session.days)] = rng.choice([random_event(rng, zones)] * 3 + [SKIP])
    if rng.random() < 0.3:
        for name in set(zones).difference(*(each.clocks() for each in sessions.values())):
            del zones[name]


def export(text, *arguments):
    """Returns the calendar and the report."""
    done = subprocess.run([os.environ["PROGRAM"], "export", "-", *arguments], input=text, capture_output=True, text=True)
    assert done.returncode == 0, done.stderr
    report = [line for line in done.stderr.splitlines() if "so this one is named" not in line]
    return re.sub("DTSTAMP:.*\n", "", done.stdout), [line.removeprefix("confcal: ") for line in report]


def check(seed):
    rng = random.Random(seed)
    sessions, zones = {"s0": Session(Event("A", 8), 3, {})}, {"A": 1, "B": 2}
    published = deepcopy((sessions, zones))
    calendar, _ = export(timetable(*published))
    for day in range(20):
        for _ in range(rng.randrange(8)):
            edit(rng, sessions, zones)
        with open("site.ics", "w") as file:
            file.write(calendar)
        calendar, report = export(timetable(sessions, zones), "--since", "site.ics")
        *published, expected_report = republish(sessions, zones, *published)
        assert report == expected_report, f"seed {seed}, day {day}: {report} isn't {expected_report}"
        assert calendar == export(timetable(*published))[0], f"seed {seed}, day {day}: the calendar differs"


for seed in range(int(sys.argv[1]) if len(sys.argv) > 1 else 30):
    check(seed)
