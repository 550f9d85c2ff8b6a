"""A slow, plain model of rules and clocks, for reference.py. It needs only Python itself.

Where dateutil or the time zone database is installed, each answer is also compared with theirs.
Times are naive datetimes: a `wall` is what a clock shows, and an `instant` is in UTC.
"""
from calendar import monthrange
from dataclasses import dataclass
from datetime import date, datetime, timedelta, timezone
from functools import cached_property

try:
    from dateutil.rrule import rrulestr
except ImportError:
    rrulestr = None

DAY = timedelta(days=1)
WEEKDAYS = ["mon", "tue", "wed", "thu", "fri", "sat", "sun"]
MONTHS = ["jan", "feb", "mar", "apr", "may", "jun", "jul", "aug", "sep", "oct", "nov", "dec"]
UNITS = {"daily": "days", "weekly": "weeks", "monthly": "months", "yearly": "years"}
LAST_DAY = date(2030, 1, 1)  # The model looks no further.


def ordinal(n):
    if n < 0:
        return "last" if n == -1 else f"{ordinal(-n)}-last"
    return f"{n}{'th' if 11 <= n <= 13 else {1: 'st', 2: 'nd', 3: 'rd'}.get(n % 10, 'th')}"


@dataclass
class Rule:
    """A rule without its limit. A weekday is (nth or 0, 0 for Monday)."""
    frequency: str
    interval: int = 1
    week_start: int = 0
    months: tuple = ()
    month_days: tuple = ()
    weekdays: tuple = ()
    positions: tuple = ()

    def period(self, day):
        return {"daily": day.toordinal(), "weekly": (day.toordinal() - 1 - self.week_start) // 7,
                "monthly": day.year * 12 + day.month, "yearly": day.year}[self.frequency]

    def fits(self, start, day):
        size = monthrange(day.year, day.month)[1]
        if self.months and day.month not in self.months:
            return False
        if self.month_days and not {day.day, day.day - size - 1} & set(self.month_days):
            return False
        if self.weekdays:
            first, last = day.replace(day=1), day.replace(day=size)
            if self.frequency == "yearly" and not self.months:
                first, last = date(day.year, 1, 1), date(day.year, 12, 31)
            places = (0, (day - first).days // 7 + 1, -((last - day).days // 7 + 1))
            return any((place, day.weekday()) in self.weekdays for place in places)
        if self.month_days or self.frequency == "daily":
            return True
        if self.frequency == "weekly":
            return day.weekday() == start.weekday()
        return day.day == start.day and (self.frequency == "monthly" or self.months or day.month == start.month)

    def days(self, start):
        """Lists the days that it picks, from `start` on."""
        periods, day = {}, date(start.year, 1, 1) - 7 * DAY
        while day <= date(LAST_DAY.year, 12, 31):
            if (self.period(day) - self.period(start)) % self.interval == 0 and self.fits(start, day):
                periods.setdefault(self.period(day), []).append(day)
            day += DAY
        picked = [day for days in periods.values() for at, day in enumerate(days)
                  if start <= day <= LAST_DAY
                  and (not self.positions or {at + 1, at - len(days)} & set(self.positions))]

        # dateutil counts BYSETPOS from the start in a weekly rule's first week, and not from WKST. It
        # also searches to the year 9999 if a rule picks nothing.
        if rrulestr and picked and not (self.frequency == "weekly" and self.positions):
            theirs = rrulestr(self.icalendar(), dtstart=midnight(start))
            assert picked == [time.date() for time in theirs.between(midnight(start), midnight(LAST_DAY), True)]
        return picked

    def icalendar(self):
        codes = [name[:2].upper() for name in WEEKDAYS]
        lists = {"BYMONTH": self.months, "BYMONTHDAY": self.month_days, "BYSETPOS": self.positions,
                 "BYDAY": [f"{nth or ''}{codes[day]}" for nth, day in self.weekdays]}
        return ";".join([f"FREQ={self.frequency.upper()};INTERVAL={self.interval};WKST={codes[self.week_start]}"]
                        + [f"{key}={','.join(map(str, items))}" for key, items in lists.items() if items])

    def words(self):
        lists = {"pick": [ordinal(n) for n in self.positions], "on the": [ordinal(n) for n in self.month_days],
                 "on": [f"{ordinal(nth) if nth else ''} {WEEKDAYS[day]}" for nth, day in self.weekdays],
                 "in": [MONTHS[month - 1].title() for month in self.months]}
        head = self.frequency if self.interval == 1 else f"every {self.interval} {UNITS[self.frequency]}"
        return "; ".join([head, f"weeks start on {WEEKDAYS[self.week_start]}"]
                         + [f"{key} {', '.join(items)}" for key, items in lists.items() if items])


def midnight(day):
    return datetime(day.year, day.month, day.day)


@dataclass
class Clock:
    """UTC, floating or all-day, none of which ever changes."""
    name: str

    def wall(self, instant):
        return instant

    def instant(self, wall):
        return wall


@dataclass
class Zone(Clock):
    observances: list  # Each is (season, start, rule, minutes before, minutes after).

    @cached_property
    def changes(self):
        return sorted((datetime.combine(day, start.time()) - timedelta(minutes=before), timedelta(minutes=after))
                      for _, start, rule, before, after in self.observances for day in rule.days(start.date()))

    @cached_property
    def database(self):
        try:
            from zoneinfo import ZoneInfo
            return ZoneInfo(self.name)
        except (ImportError, KeyError):
            return None

    def offset(self, instant):
        return next(offset for at, offset in reversed(self.changes) if at <= instant)

    def wall(self, instant):
        wall = instant + self.offset(instant)
        if self.database:
            assert wall == instant.replace(tzinfo=timezone.utc).astimezone(self.database).replace(tzinfo=None)
        return wall

    def instant(self, wall):
        before, after = (wall - self.offset(wall + days * DAY) for days in (-2, 2))
        instant = min([each for each in (before, after) if self.wall(each) == wall] or [before])
        if self.database:
            assert instant == wall - wall.replace(tzinfo=self.database).utcoffset()
        return instant


def zone(name, winter, summer, spring, spring_rule, autumn, autumn_rule):
    return Zone(name, [("daylight", datetime.fromisoformat(spring), spring_rule, winter, summer),
                       ("standard", datetime.fromisoformat(autumn), autumn_rule, summer, winter)])


def sunday(nth, month):
    return Rule("yearly", months=(month,), weekdays=((nth, 6),))


UTC, FLOATING, ALL_DAY = Clock("UTC"), Clock("floating"), Clock("all day")
ZONES = [
    zone("Europe/Berlin", 60, 120, "1981-03-29 02:00", sunday(-1, 3), "1996-10-27 03:00", sunday(-1, 10)),
    zone("America/New_York", -300, -240, "2007-03-11 02:00", sunday(2, 3), "2007-11-04 02:00", sunday(1, 11)),
    # Its clocks move by half an hour, and its summer is in January.
    zone("Australia/Lord_Howe", 630, 660, "2008-10-05 02:00", sunday(1, 10), "2008-04-06 02:00", sunday(1, 4)),
    # Its clocks skip the last hour of a day.
    zone("America/Nuuk", -120, -60,
         "2024-03-30 23:00", Rule("yearly", months=(3,), month_days=tuple(range(24, 31)), weekdays=((0, 5),)),
         "2024-10-27 00:00", sunday(-1, 10)),
]
