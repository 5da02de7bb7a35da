#!/usr/bin/env python3
"""Checks the built program against Python's own half floats and exact fractions."""
import os
import random
import struct
import subprocess
from fractions import Fraction

PROGRAM = os.environ["PROGRAM"]
METRICS = ["pages", "api", "login", "search", "database", "cache"]
HEADER = b"CANARY v1\n"
rng = random.Random(1)


def bits_of(number):
    return struct.unpack("<H", struct.pack("<e", number))[0]


def value_of(bits):
    return Fraction(struct.unpack("<e", struct.pack("<H", bits))[0])


def pack(rows, path):
    text = "".join(f"{name} {' '.join(map(repr, values))}\n" for name, values in rows)
    packed = subprocess.run([PROGRAM, "pack"], input=text.encode(), stdout=subprocess.PIPE, check=True)
    expected = (struct.pack("<H4e", METRICS.index(name) + 1, *values) for name, values in rows)
    assert packed.stdout == HEADER + b"".join(expected), text
    with open(path, "wb") as file:
        file.write(packed.stdout)


def possible_means(numbers):
    """Returns the lowest and highest mean, and whether the mean can be just those."""
    codes = [bits_of(number) for number in numbers]
    edges = [(value_of(code) + value_of(code + step)) / 2 for step in (-1, 1) for code in codes]
    count = len(codes)
    ties_stay = all(bits_of(float(edge)) == code for edge, code in zip(edges, codes * 2))
    return sum(edges[:count]) / count, sum(edges[count:]) / count, ties_stay


def is_below(a, b):
    return a[1] < b[0] or (a[1] == b[0] and not (a[2] and b[2]))


def verdict(name, baseline, canary):
    found = set()
    for index in range(4):
        old, new = (
            possible_means([values[index] for metric, values in rows if metric == name])
            for rows in (baseline, canary)
        )
        if is_below(old, new):
            found.add("better" if index == 3 else "worse")
        if is_below(new, old):
            found.add("worse" if index == 3 else "better")
    return "worse" if "worse" in found else "better" if found else "indistinguishable"


def random_rows(centers):
    """Values lie within a step or two of a center, where rounding decides the verdict."""
    return [
        (name, [center * (1 + rng.randint(-3, 3) / 4096) for center in centers])
        for name in METRICS
        for _ in range(rng.randint(1, 3))
    ]


os.mkdir("old")
os.mkdir("new")
seen = set()
for _ in range(100):
    centers = [rng.choice(choices) for choices in ([16, 12.3], [2048, 65000], [1e-6, 0.5], [1024, 777])]
    baseline, canary = random_rows(centers), random_rows(centers)
    pack(baseline, "old/a.snap")
    pack(canary, "new/a.snap")
    result = subprocess.run([PROGRAM, "compare", "old", "new"], stdout=subprocess.PIPE, text=True)
    got = [line.split()[1] for line in result.stdout.splitlines() if line.split(":")[0] in METRICS]
    expected = [verdict(name, baseline, canary) for name in METRICS]
    assert got == expected, (baseline, canary, result.stdout)
    assert result.returncode == int("worse" in expected)
    seen.update(expected)

assert len(seen) == 3
