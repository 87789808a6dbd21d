#!/usr/bin/env python3
# Prints a network of one of the odd shapes in the README's table of speeds.
#
#     bench/shapes.py random|chain|hub [LINKS] > network.csv
import random
import sys

rng = random.Random(1)


# Each shape yields its links: name, overflow link, target and hourly traffic.
def random_routes(count=200_000):
    for i in range(count):
        peak = 100 * rng.random()
        yield i, rng.randrange(i) if i else "", "", [peak * rng.random() for _ in range(24)]


def chain(count=5000):
    for i in range(count):
        yield i, i - 1 if i else "", "0.9", [rng.uniform(90, 110) for _ in range(24)]


def hub(count=5000):
    yield "hub", "", "", [1e9] * 168
    for i in range(count):
        yield i, "hub", "", [rng.uniform(10, 30) for _ in range(168)]


shape = {"random": random_routes, "chain": chain, "hub": hub}[sys.argv[1]]
links = list(shape(*map(int, sys.argv[2:])))
print("link,overflow,module,price,target," + ",".join(f"h{h}" for h in range(len(links[0][3]))))
for name, onto, target, traffic in links:
    print(f"{name},{onto},1,50,{target}," + ",".join(f"{erlangs:.2f}" for erlangs in traffic))
