#!/usr/bin/env python3
"""Checks the built program's tolerances and suggestions against exact fractions."""
import bisect
import itertools
import os
import random
import shutil
import struct
import subprocess
from decimal import Decimal
from fractions import Fraction

PROGRAM = os.environ["PROGRAM"]
MEASURES = ["median", "tail", "errors", "throughput"]
ONE, INFINITY = 0x3C00, 0x7C00
TWO_DIGITS = [Decimal(digits).scaleb(power) for power in range(-9, 4) for digits in range(10, 100)]
rng = random.Random(1)


def value_of(bits):
    return Fraction(65536 if bits >= INFINITY else struct.unpack("<e", struct.pack("<H", bits))[0])


def bounds(rows, index):
    """Returns the bounds on the true mean. A huge number stands in for no limit."""
    column = [row[index] for row in rows]
    low = sum((value_of(max(bits - 1, 0)) + value_of(bits)) / 2 for bits in column)
    high = sum(1 if (index, bits) == (2, ONE) else (value_of(bits) + value_of(bits + 1)) / 2 for bits in column)
    return low / len(rows), Fraction(10**90 if INFINITY in column else high) / len(rows)


def extremes(rows, index):
    """Returns the lowest and highest true mean, just inside the bounds if it can't reach them."""
    low, high = bounds(rows, index)
    inset = Fraction(any(row[index] % 2 for row in rows), 10**90)
    return low + inset, high - inset


def judge(baseline, canary, index, percent, amount):
    """Returns a measure's verdict, and why it can't be judged, if it can't."""
    corners = [
        (old - new if index == 3 else new - old, Fraction(amount) + Fraction(percent) / 100 * old)
        for old in extremes(baseline, index)
        for new in extremes(canary, index)
    ]
    if all(loss > allowance for loss, allowance in corners):
        return "worse", None
    verdict = "better" if all(-loss > allowance for loss, allowance in corners) else "indistinguishable"
    if all(loss < allowance for loss, allowance in corners):
        return verdict, None
    if any(row[index] == INFINITY for row in baseline + canary):
        return verdict, "overflow"
    return verdict, "rounding" if all(loss > 0 for loss, _ in corners) else None


def draw_centers():
    return [rng.choice([0, 0x400, ONE, 0x6800, 0x7BFF, rng.randrange(INFINITY)]) for _ in MEASURES]


def draw_rows(centers, steps, largest):
    tops = [largest, largest, ONE, largest]
    return [
        [min(max(center + rng.choice(steps), 0), top) for center, top in zip(centers, tops)]
        for _ in range(rng.choice([1, 1, 2, 3]))
    ]


def draw_tolerance(baseline, canary, index):
    """The amount mostly puts the allowance at an extreme of the change, or a last digit away."""
    percent = rng.choice(["0", "0", "0.01", "25", "100", "150"])
    old, new = rng.choice(bounds(baseline, index)), rng.choice(bounds(canary, index))
    amount = abs(new - old) - Fraction(percent) / 100 * old
    if not 0 < amount < 10**6:
        return percent, "0"
    places = 20 - len(str(int(amount) + 1))
    digits = max(int(amount * 10**places) + rng.choice([-1, 0, 0, 1]), 0)
    return percent, f"{Decimal(digits).scaleb(-places):f}"


def write_folder(name, machines):
    shutil.rmtree(name, ignore_errors=True)
    os.mkdir(name)
    for number, rows in enumerate(machines):
        with open(f"{name}/{number}.snap", "wb") as file:
            file.write(b"CANARY v1\n" + b"".join(struct.pack("<5H", 2, *row) for row in rows))


def compare(text):
    """Returns the exit code, the api's four verdicts and the reasons under its table."""
    with open("limits.txt", "w") as file:
        file.write(text)
    command = [PROGRAM, "compare", "--tolerances", "limits.txt", "old", "new"]
    result = subprocess.run(command, stdout=subprocess.PIPE, text=True)
    lines = [line.split() for line in result.stdout.splitlines() if line.startswith(" ")]
    return result.returncode, [words[-1] for words in lines[1:5]], [words[0][:-1] for words in lines[5:]]


def file_of(tolerances):
    return "".join(f"api {name} {percent}% + {amount}\n" for name, (percent, amount) in zip(MEASURES, tolerances))


seen = set()
for _ in range(500):
    centers = draw_centers()
    baseline, canary = (draw_rows(centers, [-600, -2, -1, 0, 0, 0, 1, 2], INFINITY) for _ in range(2))
    write_folder("old", [baseline])
    write_folder("new", [canary])
    tolerances = [draw_tolerance(baseline, canary, index) for index in range(4)]
    if Decimal(tolerances[2][1]) >= 1:
        assert compare(file_of(tolerances)) == (2, [], []), tolerances
        tolerances[2] = tolerances[2][0], "0." + "9" * 19
    verdicts, doubts = zip(*(judge(baseline, canary, index, *tolerances[index]) for index in range(4)))
    doubts = [doubt for doubt in doubts if doubt]
    code = 1 if "worse" in verdicts else 3 if doubts else 0
    assert compare(file_of(tolerances)) == (code, list(verdicts), doubts), (baseline, canary, tolerances)
    seen.update([code, *verdicts, *doubts])

    # Raising a tolerance never fails a canary that passed.
    if code == 0:
        raised = [(Decimal(percent) + rng.choice([0, 1, 75, 100]), amount) for percent, amount in tolerances]
        assert compare(file_of(raised))[0] == 0, (baseline, canary, raised)

assert len(seen) == 8, seen

for _ in range(20):
    centers, steps = draw_centers(), rng.choice([[0], [-1, 0, 1], range(-3000, 3000)])
    machines = [draw_rows(centers, steps, INFINITY - 1) for _ in range(5)]
    write_folder("all", machines)
    result = subprocess.run([PROGRAM, "suggest", "all"], stdout=subprocess.PIPE, text=True)
    text, expected = result.stdout, ""
    for index, name in enumerate(MEASURES):
        lows, highs = zip(*(bounds(rows, index) for rows in machines))
        amount = TWO_DIGITS[bisect.bisect_right(TWO_DIGITS, max(highs) - min(lows))]
        if name == "errors" and amount >= 1:
            expected += "# api errors: machines differ too much\n"
        else:
            expected += f"api {name} {amount.normalize():f}\n"
    assert (text, result.returncode) == (expected, 3 if "#" in expected else 0), (machines, text, expected)

    # However the machines are split, the suggestion passes them, and calls nothing better.
    for sides in itertools.product(["old", "new"], repeat=5):
        if len(set(sides)) == 2:
            for name in ["old", "new"]:
                write_folder(name, [rows for rows, side in zip(machines, sides) if side == name])
            code, verdicts, doubts = compare(text)
            if result.returncode == 0:
                assert (code, verdicts, doubts) == (0, ["indistinguishable"] * 4, []), (machines, sides)
            else:  # Errors got no tolerance.
                assert (verdicts[:2] + verdicts[3:], doubts) == (["indistinguishable"] * 3, []), (machines, sides)
