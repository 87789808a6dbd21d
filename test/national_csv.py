#!/usr/bin/env python3
# Reads the CSV for 100,000 links by 168 hours with Python's own reader, and checks it against the
# input and against the report with the same options.
import csv
import io
import os
import re
import subprocess
import sys
from decimal import Decimal
from pathlib import Path

FORMS = {
    "modules": r"\d+",
    "module": r"\d+",
    "circuits": r"\d+",
    "extra": r"-?\d+",
    "cost": r"\d+\.\d\d",
    "erlangs": r"\d+\.\d\d",
    "peakedness": r"\d+\.\d\d",
    "blocking": r"0\.\d{9}",
    "target": r"0\.\d*[1-9]",
}


def output(*command):
    return subprocess.run(command, stdout=subprocess.PIPE, check=True).stdout.decode()


network = output(sys.executable, Path(__file__).parent / "../bench/national.py")
Path("national.csv").write_text(network)
routes = [line.split(",", 2)[:2] for line in network.splitlines()[1:]]
fed = {onto for _, onto in routes}

for options in [], ["--bursts", "--target", "0.003"]:
    command = [os.environ["PROGRAM"], "national.csv", *options]
    summary, sizes, _, _ = output(*command).split("\n\n")
    headings, *cells = csv.reader(io.StringIO(output(*command, "--csv")), strict=True)
    rows = [dict(zip(headings, row, strict=True)) for row in cells]
    assert [[row["link"], row["overflow"]] for row in rows] == routes

    for row, line in zip(rows, sizes.splitlines()[2:], strict=True):
        shown = dict(zip(headings, line.replace(" x ", " ").split()))
        assert all(row[column] == shown[column] for column in ("link", "circuits", "cost")), row
        assert all(re.fullmatch(FORMS[column], row[column]) for column in FORMS.keys() & row), row
        assert Decimal(row["blocking"]) <= Decimal(row["target"]), row
        assert ("approximate" in row["note"]) == (row["link"] in fed), row

    totals = dict(line.split()[:2] for line in summary.splitlines())
    assert totals["Circuits"] == f"{sum(int(row['circuits']) for row in rows):,}"
    assert totals["Cost"] == f"{sum(Decimal(row['cost']) for row in rows):,}"
