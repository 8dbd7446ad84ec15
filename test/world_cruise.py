#!/usr/bin/env python3
"""Plans a week in the middle of long cruises, which has to take under five seconds."""
import itertools
import os
import random
import resource

from helpers import date, dates, lounge

MAX_SECONDS = 5


def processor_seconds():
    usage = resource.getrusage(resource.RUSAGE_CHILDREN)
    return usage.ru_utime + usage.ru_stime


def plan_in_time(*arguments):
    """Returns each evening's Expected. Other scripts run alongside, so this ignores the clock."""
    start = processor_seconds()
    report = lounge("plan", *arguments)
    seconds = processor_seconds() - start
    print(f"plan {' '.join(arguments)} took {seconds:.1f} s")
    assert seconds < MAX_SECONDS
    return [line.split()[-1] for line in report.splitlines() if " draft " in line]


def check_twelve_leg_cruise():
    """It's sold in 12 legs, with a group for each pair of ports, so 42 are aboard halfway."""
    for show in range(40):
        songs = [f"--song=song{(show * 37 + n * n * 11 + show * n) % 307}" for n in range(1, 16)]
        lounge("show", f"S{show}", "-p", f"P{show % 10}", *songs)
    for on, until in itertools.combinations(range(0, 121, 10), 2):
        people = 20 + (on * 7 + until * 3) % 61
        lounge("board", f"G{on}-{until}", "--people", people, "--on", date(on), "--until", date(until))
    for day in range(60):
        lounge("played", date(day), f"S{day % 40}")
    performers = [f"P{number}" for number in range(10)]
    lounge("available", dates(0, 119), *performers[:5])
    lounge("available", dates(60, 66), *performers[5:])

    assert plan_in_time(dates(60, 60)) == ["894"]
    assert plan_in_time(dates(60, 66)) == ["894"] * 7
    lounge("available", dates(0, 119), *performers)
    assert plan_in_time(dates(60, 66)) == ["894"] * 7


def check_drawn_cruise(rng):
    """It's about as large, and its legs, shows, forecast, performers and printed evenings vary."""
    ports = [0, *sorted(rng.sample(range(1, 120), 11)), 120]
    today = rng.randint(40, 80)
    for show in range(40):
        songs = [f"--song=song{song}" for song in rng.sample(range(300), rng.randint(5, 20))]
        limit = ["--max-sea", 2.5] if show >= 10 and rng.random() < 0.5 else []
        lounge("show", f"S{show}", "-p", f"P{show % 10}", *songs, *limit)
    for on, until in itertools.combinations(ports, 2):
        group = f"G{on}-{until}"
        lounge("board", group, "--people", rng.randint(20, 80), "--on", date(on), "--until", date(until))
        if until - on > 20 and rng.random() < 0.1:
            ashore = rng.randint(on + 1, until - 5)
            lounge("split", group, f"{group} overland", "--people", 10)
            lounge("leave", f"{group} overland", date(ashore))
            lounge("rejoin", f"{group} overland", "--on", date(ashore + 3), "--until", date(until))
    for day in range(today):
        lounge("played", date(day), f"S{rng.randrange(40)}")
    for number in range(10):
        notice = rng.choice([0, 6, 119 - today]) if number > 2 else 119 - today
        lounge("available", dates(today, today + notice), f"P{number}")
    lounge("sea", dates(today, today + rng.randrange(14)), 1)
    for day in rng.sample(range(today + 7, 120), 10):
        lounge("print", date(day), "--show", f"S{rng.randrange(3)}")

    assert len(plan_in_time(dates(today, today + 6), "--assume-sea", "2")) == 7


for seed in range(4):
    check_drawn_cruise(random.Random(seed))
    os.remove("lounge.json")
check_twelve_leg_cruise()
