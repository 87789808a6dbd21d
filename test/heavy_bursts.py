#!/usr/bin/env python3
# Runs the built program with --bursts on links of up to a billion erlangs. Checks each size and
# outage against the method's own formulas, in 60 digits, since in floats they lose the variance.
import functools
from decimal import Decimal, getcontext

from harness import expect_shown, read_report, run

getcontext().prec = 60

# Feeders come first. They're overloaded, just full, and so far from full that nothing's blocked.
LINKS = [
    ("half", "tandem", 1, "0.5", [1_000_000_000, 999_999_000]),
    ("full", "side", 30, "0.00002", [1_000_000_000, 0]),
    ("roomy", "side", 1_000_000_000, "0.01", [5, 0]),
    ("side", "final", 1, "0.1", [0, 60_000]),
    ("tandem", "final", 1, "0.0001", [0, 0]),
    ("final", "", 1, "0.000000001", [3, 0]),
]
HOURS = range(2)


# Returns the mean and variance of the overflow. A huge link's recurrence starts late, from a guess
# that's too high and from one that's too low, which have to end up the same.
@functools.cache
def overflow(n, mean, variance):
    if mean < Decimal("0.001"):
        variance = mean
    if mean == 0 or n == 0:
        return mean, variance

    z = variance / mean
    a = variance + 3 * z * (z - 1)
    ahead = a * (mean + z) / (mean + z - 1) - mean - 1 if z != 1 else 0
    start = max(int(min(n, mean) - min(14 * a.sqrt(), 100 * a / max(mean - n, 1))), 0)
    m, low = mean, mean - start
    for k in range(start + 1, n + 1):
        m, low = a * m / (ahead + k + m), a * low / (ahead + k + low)
        if m.adjusted() < -400:
            return m, m

    assert m - low <= m * Decimal("1e-30")
    return m, m * (1 - m + a / (ahead + n + 1 + m - a))


def blocking(n, load):
    return overflow(n, *load)[0] / load[0] if load[0] else 0


# Returns each link's hourly loads, and under "" what the network loses.
def settle(circuits):
    loads = {link[0]: [(Decimal(own), Decimal(own)) for own in link[4]] for link in LINKS}
    loads[""] = [(0, 0) for _ in HOURS]
    for name, onto, *_ in LINKS:
        for hour in HOURS:
            mean, variance = overflow(circuits[name], *loads[name][hour])
            loads[onto][hour] = (loads[onto][hour][0] + mean, loads[onto][hour][1] + variance)
    return loads


lines = ["link,overflow,module,price,target,0,1"]
for name, onto, module, target, traffic in LINKS:
    lines.append(f"{name},{onto},{module},1,{target}," + ",".join(map(str, traffic)))

_, sizes, outages, _ = read_report(run(["-b"], "\n".join(lines)))

circuits = {name: int(cells[4]) for name, cells in sizes.items()}
usual = settle(circuits)
for name, _, module, target, _ in LINKS:
    worst, erlangs, peakedness, blocked, _ = sizes[name][8:]
    shares = [blocking(circuits[name], load) for load in usual[name]]
    assert max(shares) <= Decimal(target), name
    assert any(blocking(circuits[name] - module, load) > Decimal(target) for load in usual[name]), name
    assert int(worst) == shares.index(max(shares)), name
    mean, variance = usual[name][int(worst)]
    expect_shown(erlangs, mean, 2)
    expect_shown(peakedness, variance / mean, 2)
    expect_shown(blocked, 100 * max(shares), 7)

for name, *_ in LINKS:
    total, worst_hour, erlangs, over_target, worst_hit, blocked = outages[name]
    loads = settle({**circuits, name: 0})
    extra = [max(loads[""][hour][0] - usual[""][hour][0], 0) for hour in HOURS]
    expect_shown(total, sum(extra), 2)
    expect_shown(erlangs, max(extra), 2)
    assert worst_hour == (str(extra.index(max(extra))) if max(extra) else "-"), name

    overloads = {}
    for other, _, _, target, _ in LINKS:
        share = max(blocking(circuits[other], load) for load in loads[other])
        if share > Decimal(target):
            overloads[other] = share

    assert int(over_target) == len(overloads), name
    if overloads:
        assert worst_hit == max(overloads, key=overloads.get), name
        expect_shown(blocked, 100 * overloads[worst_hit], 7)
