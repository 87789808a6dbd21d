#!/usr/bin/env python3
# Runs the built program, and so this processor's real vector instructions, on 5,000 links and 24
# hours. Checks every size that it prints, and a sample of outages, against the textbook recurrence.
import random

from harness import expect_shown, read_report, run

LINKS, HOURS = 5000, 24


def blocking(circuits, load):
    share = 1.0 if load > 0 else 0.0
    for n in range(1, circuits + 1):
        share = load * share / (n + load * share)
    return share


# A link only overflows onto one with a lower number. The file lists them in random order.
rng = random.Random(1)
overflow = [rng.randrange(i) if i and rng.random() < 0.9 else None for i in range(LINKS)]
module = [rng.choice([1, 12, 24, 30]) for _ in range(LINKS)]
target = [rng.choice([0.001, 0.01, 0.02, 0.2]) for _ in range(LINKS)]
peaks = [1000 * rng.random() ** 6 for _ in range(LINKS)]
loads = [[round(0.01 + peak * rng.random(), 2) for _ in range(HOURS)] for peak in peaks]

lines = ["link,overflow,module,price,target," + ",".join(f"h{hour}" for hour in range(HOURS))]
for i in rng.sample(range(LINKS), LINKS):
    onto = "" if overflow[i] is None else overflow[i]
    lines.append(f"{i},{onto},{module[i]},12.50,{target[i]}," + ",".join(map(str, loads[i])))

summary, sizes, outages, note = read_report(run([], "\n".join(lines)))
assert len(sizes) == len(outages) == LINKS and "approximate" in note

circuits = [0] * LINKS
for i in reversed(range(LINKS)):
    _, modules, _, _, count, cost, busiest, erlangs, blocked, _ = sizes[str(i)]
    circuits[i] = int(count)
    shares = [blocking(circuits[i], load) for load in loads[i]]
    peak = max(loads[i])
    assert circuits[i] == int(modules) * module[i] and float(cost) == int(modules) * 12.5, i
    assert max(shares) <= target[i] * (1 + 1e-12) < blocking(circuits[i] - module[i], peak), i
    assert busiest == f"h{loads[i].index(peak)}", i
    expect_shown(erlangs, peak, 2)
    expect_shown(blocked, 100 * max(shares), 3)
    if overflow[i] is not None:
        for hour in range(HOURS):
            loads[overflow[i]][hour] += loads[i][hour] * shares[hour]

assert f"{sum(circuits):,}" in summary

for lost in range(0, LINKS, 50):
    extra = [load * (1 - blocking(circuits[lost], load)) for load in loads[lost]]
    over_target, i = 0, overflow[lost]
    while i is not None:
        raised = [load + more for load, more in zip(loads[i], extra)]
        over_target += blocking(circuits[i], max(raised)) > target[i] * (1 + 1e-12)
        extra = [
            new * blocking(circuits[i], new) - old * blocking(circuits[i], old)
            for new, old in zip(raised, loads[i])
        ]
        i = overflow[i]

    total, _, erlangs, links_over_target, _, _ = outages[str(lost)]
    expect_shown(total, sum(extra), 2)
    expect_shown(erlangs, max(extra), 2)
    assert int(links_over_target) == over_target, lost
