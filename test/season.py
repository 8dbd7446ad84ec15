#!/usr/bin/env python3
"""Runs the built program through a season, a day at a time, and then prints a month ahead.

Groups board every fifth day and stay for ten, and there are storms. The director only knows the
coming week, and yet passengers should see far fewer repeats than if the shows just took turns.
"""
import random

from helpers import date, dates, lounge

DAYS = 60
SHOWS = 12

rng = random.Random(1)
limits = [5 if show < 3 else 2 for show in range(SHOWS)]
seas = [rng.choice([1, 1, 1, 4]) for _ in range(DAYS + 7)]
groups = {day: rng.randint(300, 1500) for day in range(0, DAYS + 7, 5)}


def repeats(played, show):
    """Counts those who'd know this show on the evening after the ones in `played`."""
    return sum(
        people
        for boards, people in groups.items()
        if boards <= len(played) < boards + 10 and show in played[boards:]
    )


def announce(day):
    lounge("sea", date(day), seas[day])
    lounge("available", date(day), "Band")
    if day in groups:
        lounge("board", day, "--people", groups[day], "--on", date(day), "--until", date(day + 10))


for show, limit in enumerate(limits):
    songs = [f"--song={song}" for song in rng.sample(range(400), 10)]
    lounge("show", show, *songs, "--performer", "Band", "--max-sea", limit)
for day in range(7):
    announce(day)

chosen, in_turn = [], []
chosen_repeats = in_turn_repeats = 0
for day in range(DAYS):
    *_, show, seen, _ = lounge("print", date(day)).splitlines()[1].split()
    assert seen == f"{repeats(chosen, int(show)):,}", (day, show, seen)
    chosen_repeats += repeats(chosen, int(show))
    chosen.append(int(show))
    lounge("played", date(day), show)
    announce(day + 7)

    last_played = {show: at for at, show in enumerate(in_turn)}
    possible = [show for show in range(SHOWS) if seas[day] <= limits[show]]
    stalest = min(possible, key=lambda show: last_played.get(show, -1))
    in_turn_repeats += repeats(in_turn, stalest)
    in_turn.append(stalest)

print(f"{chosen_repeats} repeats, against {in_turn_repeats} by taking turns")
assert chosen_repeats < 0.75 * in_turn_repeats

month = dates(DAYS, DAYS + 29)
lounge("board", "World", "--people", 1000000, "--on", date(0), "--until", date(DAYS + 30))
lounge("sea", month, 1)
lounge("available", month, "Band")
assert lounge("print", month).count("printed") == 30
