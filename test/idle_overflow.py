#!/usr/bin/env python3
# Checks that a huge cell takes about as long whether or not the links after it have idle hours.
import os
import resource
import subprocess


# Each link is its first five cells and its traffic. Returns the output and the CPU seconds.
def run(options, links):
    hours = [f"h{hour + 1}" for hour in range(len(links[0][1]))]
    rows = [("link,overflow,module,price,target", hours), *links]
    network = "".join(f"{cells},{','.join(map(str, traffic))}\n" for cells, traffic in rows)
    before = resource.getrusage(resource.RUSAGE_CHILDREN).ru_utime
    output = subprocess.check_output([os.environ["PROGRAM"], *options], input=network, text=True)
    return output, resource.getrusage(resource.RUSAGE_CHILDREN).ru_utime - before


# Compares the time with that for 0.01 erlangs in each idle hour. Returns the output.
def run_as_fast(options, links):
    busy = [(cells, [max(erlangs, 0.01) for erlangs in traffic]) for cells, traffic in links]
    _, usual = run(options, busy)
    output, seconds = run(options, links)
    assert seconds < 2 * usual + 1, f"{options} took {seconds:.1f} s, and {usual:.1f} s if busy"
    return output


slipped = [("a,b,30,900,", [200_000_000] + [20] * 2015), ("b,,30,900,", [0] * 2016)]
assert run_as_fast(["--csv"], slipped).splitlines() == [
    "link,overflow,modules,module,circuits,cost,busiest hour,erlangs,blocking,target,note",
    "a,b,6600004,30,198000120,5940003600.00,h1,200000000.00,0.009999895,0.01,",
    "b,,66003,30,1980090,59402700.00,h1,1999979.00,0.009993890,0.01,"
    "approximate: figures rest on overflow; may be far too small without --bursts",
]
