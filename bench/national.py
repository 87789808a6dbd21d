#!/usr/bin/env python3
# Prints a national network's week of hourly traffic, to time the program on.
#
#     bench/national.py [LINKS] > national.csv
import math
import random
import sys

LINKS = int(sys.argv[1]) if len(sys.argv) > 1 else 100_000
HOURS = 168
DAYS = ["mon", "tue", "wed", "thu", "fri", "sat", "sun"]

# Each tier overflows onto the one before it: name, share of links, peaks, modules and target.
TIERS = [
    ("final", 0.002, (1000, 5000), [30, 120], "0.005"),
    ("regional", 0.01, (300, 2000), [30], ""),
    ("tandem", 0.1, (50, 600), [30], "0.02"),
    ("direct", 0.888, (5, 300), [24, 30], "0.1"),
]

rng = random.Random(1)
rows, above = [], [""]
for tier, share, (low, high), modules, target in TIERS:
    names = [f"{tier}-{i}" for i in range(max(1, round(LINKS * share)))]
    for name in names:
        peak = low + (high - low) * rng.random() ** (3 if tier == "direct" else 1)
        peak_hour = rng.uniform(9, 21)
        curve = (0.525 + 0.475 * math.cos((hour - peak_hour) * math.tau / 24) for hour in range(HOURS))
        traffic = ",".join(f"{peak * level * rng.uniform(0.85, 1):.2f}" for level in curve)
        module = rng.choice(modules)
        rows.append(f"{name},{rng.choice(above)},{module},{module * 41.25:.2f},{target},{traffic}")
    above = names

rng.shuffle(rows)
hours = (f"{DAYS[hour // 24]}-{hour % 24:02}" for hour in range(HOURS))
print("link,overflow,module,price,target," + ",".join(hours))
print("\n".join(rows))
