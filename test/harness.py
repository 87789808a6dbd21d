# What the scripts share: running the built program, and reading its report.
import os
import resource
import subprocess
import sys
from collections import namedtuple
from decimal import Decimal
from pathlib import Path

# `sizes` and `losses` have each row's other cells under its link's name, in the table's order.
Report = namedtuple("Report", "summary sizes losses note")


def national_network(links):
    generator = Path(__file__).parent / "../bench/national.py"
    return subprocess.check_output([sys.executable, generator, str(links)], text=True)


# Returns what the program prints, with its line breaks as they are. Fails unless it exits with 0.
def run(arguments, network="", cpu_seconds=None):
    def limit_time():
        if cpu_seconds is not None:
            resource.setrlimit(resource.RLIMIT_CPU, (cpu_seconds, cpu_seconds))

    command = [os.environ["PROGRAM"], *arguments]
    return subprocess.check_output(command, input=network.encode(), preexec_fn=limit_time).decode()


# No name may have a space.
def read_report(text):
    summary, sizes, losses, note = text.split("\n\n")
    return Report(summary, read_table(sizes), read_table(losses), note)


def read_table(text):
    _title, _headings, *lines = text.splitlines()
    rows = {name: cells for name, *cells in map(str.split, lines)}
    assert len(rows) == len(lines), "a link has two rows"
    return rows


# Checks that a cell has the value, rounded to this many places.
def expect_shown(cell, value, places):
    assert abs(Decimal(cell.strip("~%")) - Decimal(value)) <= 0.5001 * 10**-places, (cell, value)
