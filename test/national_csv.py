#!/usr/bin/env python3
# Reads the CSV for 100,000 links by 168 hours with Python's own reader, and checks it against the
# input and against the report with the same options.
import csv
import io
import re
from decimal import Decimal
from pathlib import Path

from harness import national_network, read_report, run

FORMS = {
    "modules": r"\d+",
    "module": r"\d+",
    "circuits": r"\d+",
    "extra": r"-?\d+",
    "cost": r"\d+\.\d\d",
    "erlangs": r"\d+\.\d\d",
    "peakedness": r"\d+\.\d\d",
    "blocking": r"0\.\d{9}",
    "target": r"0\.\d*[1-9]",
}

network = national_network(100_000)
Path("national.csv").write_text(network)
routes = [line.split(",", 2)[:2] for line in network.splitlines()[1:]]
fed = {onto for _, onto in routes}

for options in [], ["--bursts", "--target", "0.003"]:
    arguments = ["national.csv", *options]
    summary, sizes, _, _ = read_report(run(arguments))
    headings, *cells = csv.reader(io.StringIO(run([*arguments, "--csv"])), strict=True)
    rows = [dict(zip(headings, row, strict=True)) for row in cells]
    assert [[row["link"], row["overflow"]] for row in rows] == routes

    for row, (link, words) in zip(rows, sizes.items(), strict=True):
        shown = dict(zip(headings, [link, *(word for word in words if word != "x")]))
        assert all(row[column] == shown[column] for column in ("link", "circuits", "cost")), row
        assert all(re.fullmatch(FORMS[column], row[column]) for column in FORMS.keys() & row), row
        assert Decimal(row["blocking"]) <= Decimal(row["target"]), row
        assert ("approximate" in row["note"]) == (row["link"] in fed), row

    totals = dict(line.split()[:2] for line in summary.splitlines())
    assert totals["Circuits"] == f"{sum(int(row['circuits']) for row in rows):,}"
    assert totals["Cost"] == f"{sum(Decimal(row['cost']) for row in rows):,}"
