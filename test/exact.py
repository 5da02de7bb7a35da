"""What tolerances.py and suggest.py share: drawn records, their exact bounds, and a way to compare them."""
import os
import random
import shutil
import struct
import subprocess
from fractions import Fraction

PROGRAM = os.environ["PROGRAM"]
MEASURES = ["median", "tail", "errors", "throughput"]
ONE, INFINITY = 0x3C00, 0x7C00
rng = random.Random(1)


def value_of(bits):
    return Fraction(65536 if bits >= INFINITY else struct.unpack("<e", struct.pack("<H", bits))[0])


def bounds(rows, index):
    """Returns the bounds on the true mean. A huge number stands in for no limit."""
    column = [row[index] for row in rows]
    low = sum((value_of(max(bits - 1, 0)) + value_of(bits)) / 2 for bits in column)
    high = sum(1 if (index, bits) == (2, ONE) else (value_of(bits) + value_of(bits + 1)) / 2 for bits in column)
    return low / len(rows), Fraction(10**90 if INFINITY in column else high) / len(rows)


def draw_centers():
    return [rng.choice([0, 0x400, ONE, 0x6800, 0x7BFF, rng.randrange(INFINITY)]) for _ in MEASURES]


def draw_rows(centers, steps, largest):
    tops = [largest, largest, ONE, largest]
    return [
        [min(max(center + rng.choice(steps), 0), top) for center, top in zip(centers, tops)]
        for _ in range(rng.choice([1, 1, 2, 3]))
    ]


def write_folder(name, machines):
    shutil.rmtree(name, ignore_errors=True)
    os.mkdir(name)
    for number, rows in enumerate(machines):
        with open(f"{name}/{number}.snap", "wb") as file:
            file.write(b"CANARY v1\n" + b"".join(struct.pack("<5H", 2, *row) for row in rows))


def compare(text):
    """Returns the exit code, the api's four verdicts and the reasons under its table."""
    with open("limits.txt", "w") as file:
        file.write(text)
    command = [PROGRAM, "compare", "--tolerances", "limits.txt", "old", "new"]
    result = subprocess.run(command, stdout=subprocess.PIPE, text=True)
    lines = [line.split() for line in result.stdout.splitlines() if line.startswith(" ")]
    return result.returncode, [words[-1] for words in lines[1:5]], [words[0][:-1] for words in lines[5:]]
