#!/usr/bin/env python3
"""Plans a week in the middle of a world cruise, which has to take under five seconds."""
import datetime
import itertools
import os
import resource
import subprocess

MAX_SECONDS = 5


def lounge(*arguments):
    command = [os.environ["PROGRAM"], *map(str, arguments)]
    return subprocess.run(command, check=True, stdout=subprocess.PIPE, text=True).stdout


def date(day):
    return datetime.date(2025, 1, 1) + datetime.timedelta(day)


def dates(first, last):
    return f"{date(first)}..{date(last)}"


def processor_seconds():
    usage = resource.getrusage(resource.RUSAGE_CHILDREN)
    return usage.ru_utime + usage.ru_stime


def plan_in_time(*arguments):
    """Returns each evening's Expected. Other scripts run alongside, so this ignores the clock."""
    start = processor_seconds()
    report = lounge("plan", *arguments)
    seconds = processor_seconds() - start
    print(f"plan {' '.join(arguments)} took {seconds:.1f} s")
    assert seconds < MAX_SECONDS
    return [line.split()[-1] for line in report.splitlines() if " draft " in line]


def check_reviewed_cruise():
    """It's sold in 12 legs, with a group for each pair of ports, so 42 are aboard halfway."""
    for show in range(40):
        songs = [f"--song=song{(show * 37 + n * n * 11 + show * n) % 307}" for n in range(1, 16)]
        lounge("show", f"S{show}", "-p", f"P{show % 10}", *songs)
    for on, until in itertools.combinations(range(0, 121, 10), 2):
        people = 20 + (on * 7 + until * 3) % 61
        lounge("board", f"G{on}-{until}", "--people", people, "--on", date(on), "--until", date(until))
    for day in range(60):
        lounge("played", date(day), f"S{day % 40}")
    performers = [f"P{number}" for number in range(10)]
    lounge("available", dates(0, 119), *performers[:5])
    lounge("available", dates(60, 66), *performers[5:])

    assert plan_in_time(dates(60, 60)) == ["894"]
    assert plan_in_time(dates(60, 66)) == ["894"] * 7
    lounge("available", dates(0, 119), *performers)
    assert plan_in_time(dates(60, 66)) == ["894"] * 7


check_reviewed_cruise()
