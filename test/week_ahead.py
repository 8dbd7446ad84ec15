#!/usr/bin/env python3
"""Prints a week ahead each day for eight weeks, with a forecast that covers only five days.

With --assume-sea, far fewer seats should see a repeat, and no show plays in seas beyond its limit.
"""
import os
import random

from helpers import date, dates, lounge

DAYS = 56

rng = random.Random(1)
limits = {f"Act{show}": None if show < 2 else rng.choice([2.5, 3, 4]) for show in range(10)}
seas = [rng.choice([1, 1, 1, 1, 2, 2, 2, 3.5, 5]) for _ in range(DAYS + 5)]
groups = {day: rng.randint(300, 1500) for day in range(-3, DAYS + 7, 3)}


def share_of_repeats(*options):
    for show, limit in limits.items():
        lounge("show", show, *(["--max-sea", limit] if limit else []))
    for day, people in groups.items():
        lounge("board", f"G{day}", "--people", people, "--on", date(day), "--until", date(day + 7))
    for day in range(4):
        lounge("sea", date(day), seas[day])

    seats = repeats = 0
    for day in range(DAYS):
        lounge("sea", date(day + 4), seas[day + 4])
        tonight = lounge("print", dates(day, day + 6), *options).splitlines()[1]
        _, _, aboard, _, show, seen, _ = tonight.replace(",", "").split()
        assert limits[show] is None or seas[day] <= limits[show], tonight
        seats += int(aboard)
        repeats += int(seen)
        lounge("played", date(day), show)
    return repeats / seats


cautious = share_of_repeats()
os.remove("lounge.json")
hopeful = share_of_repeats("--assume-sea", 2.5)
print(f"{hopeful:.0%} of seats saw a repeat, against {cautious:.0%} without --assume-sea")
assert hopeful < cautious / 3
