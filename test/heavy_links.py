#!/usr/bin/env python3
# Runs the built program, with all its shortcuts, on links of up to a billion erlangs. Checks each
# size and outage against a sum of Poisson terms, which shares nothing with the recurrence.
from harness import expect_shown, read_report, run

# Feeders come first. Some hours are too close for an F32 to tell apart, and one is quiet.
LINKS = [
    ("a", "hub", 30, 0.000001, [999_999_990, 1e9, 999_999_999, 900_000_000]),
    ("b", "hub", 1, 0.01, [20_000.25, 20_000, 19_000, 20_000.5]),
    ("hub", "", 1, 0.00003, [999_999_980, 999_999_965, 999_999_975, 999_000_000]),
]


# 1/B = 1 + N/A + N (N - 1)/A^2 + ...
def blocking(circuits, load):
    total = term = 1.0
    for n in range(circuits, 0, -1):
        term *= n / load
        total += term
        if term < 1e-20 * total or total > 1e100:
            break
    return 1 / total


def overflow(circuits, load):
    return load * blocking(circuits, load)


lines = ["link,overflow,module,price,target,0,1,2,3"]
for name, onto, module, target, traffic in LINKS:
    lines.append(f"{name},{onto},{module},1,{target:.9f}," + ",".join(map(str, traffic)))

_, sizes, outages, _ = read_report(run([], "\n".join(lines)))

circuits, loads = {}, {link[0]: link[4] for link in LINKS}
for name, onto, module, target, _ in LINKS:
    count, _, busiest, erlangs, blocked, _ = sizes[name][4:]
    circuits[name], peak = int(count), max(loads[name])
    assert blocking(int(count), peak) <= target < blocking(int(count) - module, peak), name
    assert int(busiest) == loads[name].index(peak), name
    expect_shown(erlangs, peak, 2)
    expect_shown(blocked, 100 * blocking(int(count), peak), 4)
    if onto:
        loads[onto] = [had + overflow(int(count), load) for had, load in zip(loads[onto], loads[name])]

for name, onto, *_ in LINKS:
    total, worst_hour, erlangs, _, worst_hit, blocked = outages[name]
    extra = [load - overflow(circuits[name], load) for load in loads[name]]
    if onto:
        raised = [load + more for load, more in zip(loads[onto], extra)]
        assert worst_hit == onto, name
        expect_shown(blocked, 100 * blocking(circuits[onto], max(raised)), 4)
        extra = [
            overflow(circuits[onto], new) - overflow(circuits[onto], old)
            for new, old in zip(raised, loads[onto])
        ]

    expect_shown(total, sum(extra), 2)
    expect_shown(erlangs, max(extra), 2)
    assert int(worst_hour) == extra.index(max(extra)), name
