"""The city's clocks and days, for the scripts. The built server reads the real time."""
from datetime import datetime, timedelta, timezone

# The city's clocks show about 17:00, so that no day begins while this runs.
NOW = datetime.now(timezone.utc)
OFFSET = (17 - NOW.hour + 12) % 24 - 12
ZONE = f"Etc/GMT{-OFFSET:+d}"


def day_of(at):
    return (at + timedelta(hours=OFFSET - 5)).date()


def start_of(date):
    return NOW.replace(date.year, date.month, date.day, 5, 0, 0) - timedelta(hours=OFFSET)


def is_working(date):
    return date.weekday() < 5


RECENT = [day_of(NOW) - timedelta(days=ago) for ago in range(28, 0, -1)]
COMPARABLE = [date for date in RECENT if is_working(date) == is_working(day_of(NOW) + timedelta(days=1))]
