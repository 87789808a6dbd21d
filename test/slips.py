#!/usr/bin/env python3
# Checks that one huge cell doesn't make a network slow to work out, whichever tier it's in, and
# whether it's a module or an hour's traffic. A run takes 0.2 s of CPU time, or 3 s with --dev.
import os
import random
import resource
import subprocess
import sys

CPU_SECONDS = 20
MODULE, FIRST_HOUR = 2, 5

generator = os.path.join(os.path.dirname(__file__), "../bench/national.py")
network = subprocess.check_output([sys.executable, generator, "3000"], text=True)
rng = random.Random(1)


def limit_time():
    resource.setrlimit(resource.RLIMIT_CPU, (CPU_SECONDS, CPU_SECONDS))


failed = []
for tier in ["final", "regional", "tandem", "direct"]:
    for column in [MODULE, FIRST_HOUR + rng.randrange(168)]:
        rows = [line.split(",") for line in network.splitlines()]
        slipped = rng.choice([row for row in rows if row[0].startswith(tier)])
        slipped[column] = "30000000"
        for options in [[], ["--bursts"]]:
            run = subprocess.run(
                [os.environ["PROGRAM"], *options],
                input="\n".join(map(",".join, rows)),
                stdout=subprocess.DEVNULL,
                text=True,
                preexec_fn=limit_time,
            )
            if run.returncode != 0:
                failed.append((slipped[0], rows[0][column], options, run.returncode))

assert not failed, failed
