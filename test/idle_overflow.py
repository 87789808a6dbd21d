#!/usr/bin/env python3
# Checks that a huge cell takes about as long whether or not the links after it have idle hours.
import itertools
import os
import random
import resource
import subprocess


# Each link is its first five cells and its traffic. Returns the output and the CPU seconds.
def run(options, links):
    hours = [f"h{hour + 1}" for hour in range(len(links[0][1]))]
    rows = [("link,overflow,module,price,target", hours), *links]
    network = "".join(f"{cells},{','.join(map(str, traffic))}\n" for cells, traffic in rows)
    before = resource.getrusage(resource.RUSAGE_CHILDREN).ru_utime
    output = subprocess.check_output([os.environ["PROGRAM"], *options], input=network, text=True)
    return output, resource.getrusage(resource.RUSAGE_CHILDREN).ru_utime - before


# Compares the time with that for 0.01 erlangs in each idle hour. Returns the output.
def run_as_fast(options, links):
    busy = [(cells, [max(erlangs, 0.01) for erlangs in traffic]) for cells, traffic in links]
    _, usual = run(options, busy)
    output, seconds = run(options, links)
    assert seconds < 2 * usual + 1, f"{options} took {seconds:.1f} s, and {usual:.1f} s if busy"
    return output


slipped = [("a,b,30,900,", [200_000_000] + [20] * 2015), ("b,,30,900,", [0] * 2016)]
assert run_as_fast(["--csv"], slipped).splitlines() == [
    "link,overflow,modules,module,circuits,cost,busiest hour,erlangs,blocking,target,note",
    "a,b,6600004,30,198000120,5940003600.00,h1,200000000.00,0.009999895,0.01,",
    "b,,66003,30,1980090,59402700.00,h1,1999979.00,0.009993890,0.01,"
    "approximate: figures rest on overflow; may be far too small without --bursts",
]

# The slip is in an hour or in the module, and the link's other hours are idle, light or spread over
# its whole range. The next link is idle in one hour or in all, or has too little to hide overflow.
HUGE, HOURS = 30_000_000, 4000
OPTIONS = [[], ["--csv"], ["--bursts"], ["--bursts", "--csv"]]
rng = random.Random(1)
for most, (idle_hours, trace) in itertools.product([0, 20, HUGE], [(1, 0), (HOURS, 0), (9, 1e-300)]):
    for module, peak in [(30, HUGE), (HUGE, 20)]:
        feeder = [rng.randint(0, most) for _ in range(HOURS)]
        feeder[rng.randrange(HOURS)] = peak
        fed = [trace] * idle_hours + [5] * (HOURS - idle_hours)
        rng.shuffle(fed)
        links = [(f"a,b,{module},1,", feeder), ("b,c,30,1,", fed), ("c,,30,1,", [0] * HOURS)]
        run_as_fast(rng.choice(OPTIONS), links)
