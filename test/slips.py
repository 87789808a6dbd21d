#!/usr/bin/env python3
# Checks that a slip, which is one huge cell, doesn't make a network slow to work out.
import itertools
import random
import resource

from harness import national_network, run

HUGE = 30_000_000

# A run with this limit takes under a second, or a few with a development build.
CPU_SECONDS = 20


# Returns the output and the CPU seconds. A run that passes `limit` is stopped, and fails.
def run_timed(options, network, limit=None):
    before = resource.getrusage(resource.RUSAGE_CHILDREN).ru_utime
    output = run(options, network, cpu_seconds=limit)
    return output, resource.getrusage(resource.RUSAGE_CHILDREN).ru_utime - before


# Each link is its first five cells and its traffic.
def network_of(links):
    hours = [f"h{hour + 1}" for hour in range(len(links[0][1]))]
    rows = [("link,overflow,module,price,target", hours), *links]
    return "".join(f"{cells},{','.join(map(str, traffic))}\n" for cells, traffic in rows)


# Compares the time with that for 0.01 erlangs in each idle hour. Returns the output.
def run_as_fast_as_if_busy(options, links):
    busy = [(cells, [max(erlangs, 0.01) for erlangs in traffic]) for cells, traffic in links]
    _, if_busy = run_timed(options, network_of(busy))
    output, seconds = run_timed(options, network_of(links))
    assert seconds < 2 * if_busy + 1, f"{options} took {seconds:.1f} s, and {if_busy:.1f} s if busy"
    return output


def check_hub_with_many_feeders():
    hub = ("hub,,30,1,", [10_000_000] + [1000] * 167)
    feeders = [(f"{i + 1},hub,30,1,", [20] * 168) for i in range(5000)]
    report, _ = run_timed([], network_of([hub, *feeders]), CPU_SECONDS)
    assert report.splitlines()[0].split() == ["Links", "5,001"]


# The slip is a module or an hour's traffic, in each tier of a national network.
def check_each_tier():
    module, first_hour = 2, 5
    network, rng = national_network(3000), random.Random(1)
    for tier in ["final", "regional", "tandem", "direct"]:
        for column in [module, first_hour + rng.randrange(168)]:
            rows = [line.split(",") for line in network.splitlines()]
            slipped = rng.choice([row for row in rows if row[0].startswith(tier)])
            slipped[column] = str(HUGE)
            print("The slip is in", rows[0][column], "of", slipped[0], flush=True)
            for options in [[], ["--bursts"]]:
                run_timed(options, "\n".join(map(",".join, rows)), CPU_SECONDS)


def check_idle_overflow_link():
    links = [("a,b,30,900,", [200_000_000] + [20] * 2015), ("b,,30,900,", [0] * 2016)]
    assert run_as_fast_as_if_busy(["--csv"], links).splitlines() == [
        "link,overflow,modules,module,circuits,cost,busiest hour,erlangs,blocking,target,note",
        "a,b,6600004,30,198000120,5940003600.00,h1,200000000.00,0.009999895,0.01,",
        "b,,66003,30,1980090,59402700.00,h1,1999979.00,0.009993890,0.01,"
        "approximate: figures rest on overflow; may be far too small without --bursts",
    ]


# The slip is in an hour or in the module, and the link's other hours are idle, light or spread over
# its whole range. The next link is idle in one hour or in all, or has too little to hide overflow.
def check_drawn_idle_hours():
    hours, rng = 4000, random.Random(1)
    options = [[], ["--csv"], ["--bursts"], ["--bursts", "--csv"]]
    lulls = [(1, 0), (hours, 0), (9, 1e-300)]
    for most, (idle_hours, trace) in itertools.product([0, 20, HUGE], lulls):
        for module, peak in [(30, HUGE), (HUGE, 20)]:
            feeder = [rng.randint(0, most) for _ in range(hours)]
            feeder[rng.randrange(hours)] = peak
            fed = [trace] * idle_hours + [5] * (hours - idle_hours)
            rng.shuffle(fed)
            links = [(f"a,b,{module},1,", feeder), ("b,c,30,1,", fed), ("c,,30,1,", [0] * hours)]
            run_as_fast_as_if_busy(rng.choice(options), links)


check_hub_with_many_feeders()
check_each_tier()
check_idle_overflow_link()
check_drawn_idle_hours()
