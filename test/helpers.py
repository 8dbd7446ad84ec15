"""What the scripts share: running the built program, and writing dates."""
import datetime
import os
import subprocess


def lounge(*arguments):
    """Runs a command that has to succeed, and returns what it printed."""
    command = [os.environ["PROGRAM"], *map(str, arguments)]
    return subprocess.run(command, check=True, stdout=subprocess.PIPE, text=True).stdout


def date(day):
    return datetime.date(2025, 1, 1) + datetime.timedelta(day)


def dates(first, last):
    return f"{date(first)}..{date(last)}"
