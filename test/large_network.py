#!/usr/bin/env python3
# Runs the built program, and so this processor's real vector instructions, on 5,000 links and 24
# hours. Checks every size that it prints, and a sample of outages, against the textbook recurrence.
import os
import random
import subprocess

LINKS, HOURS = 5000, 24


def blocking(circuits, load):
    share = 1.0 if load > 0 else 0.0
    for n in range(1, circuits + 1):
        share = load * share / (n + load * share)
    return share


def expect_shown(cell, value, places):
    assert abs(float(cell.strip("~%")) - value) <= 0.5001 * 10**-places, (cell, value)


# A link only overflows onto one with a lower number. The file lists them in random order.
rng = random.Random(1)
overflow = [rng.randrange(i) if i and rng.random() < 0.9 else None for i in range(LINKS)]
module = [rng.choice([1, 12, 24, 30]) for _ in range(LINKS)]
target = [rng.choice([0.001, 0.01, 0.02, 0.2]) for _ in range(LINKS)]
peaks = [1000 * rng.random() ** 6 for _ in range(LINKS)]
loads = [[round(0.01 + peak * rng.random(), 2) for _ in range(HOURS)] for peak in peaks]

lines = ["link,overflow,module,price,target," + ",".join(f"h{hour}" for hour in range(HOURS))]
for i in rng.sample(range(LINKS), LINKS):
    onto = "" if overflow[i] is None else overflow[i]
    lines.append(f"{i},{onto},{module[i]},12.50,{target[i]}," + ",".join(map(str, loads[i])))

report = subprocess.run(
    [os.environ["PROGRAM"]], input="\n".join(lines), capture_output=True, text=True, check=True
).stdout
summary, sizes, outages, note = report.split("\n\n")
sizes, outages = (
    {int(line.split()[0]): line.split()[1:] for line in table.splitlines()[2:]}
    for table in (sizes, outages)
)
assert len(sizes) == len(outages) == LINKS and "approximate" in note

circuits = [0] * LINKS
for i in reversed(range(LINKS)):
    _, modules, _, _, count, cost, busiest, erlangs, blocked, _ = sizes[i]
    circuits[i] = int(count)
    shares = [blocking(circuits[i], load) for load in loads[i]]
    peak = max(loads[i])
    assert circuits[i] == int(modules) * module[i] and float(cost) == int(modules) * 12.5, i
    assert max(shares) <= target[i] * (1 + 1e-12) < blocking(circuits[i] - module[i], peak), i
    assert busiest == f"h{loads[i].index(peak)}", i
    expect_shown(erlangs, peak, 2)
    expect_shown(blocked, 100 * max(shares), 3)
    if overflow[i] is not None:
        for hour in range(HOURS):
            loads[overflow[i]][hour] += loads[i][hour] * shares[hour]

assert f"{sum(circuits):,}" in summary

for lost in range(0, LINKS, 50):
    extra = [load * (1 - blocking(circuits[lost], load)) for load in loads[lost]]
    over_target, i = 0, overflow[lost]
    while i is not None:
        raised = [load + more for load, more in zip(loads[i], extra)]
        over_target += blocking(circuits[i], max(raised)) > target[i] * (1 + 1e-12)
        extra = [
            new * blocking(circuits[i], new) - old * blocking(circuits[i], old)
            for new, old in zip(raised, loads[i])
        ]
        i = overflow[i]

    expect_shown(outages[lost][0], sum(extra), 2)
    expect_shown(outages[lost][2], max(extra), 2)
    assert int(outages[lost][3]) == over_target, lost
