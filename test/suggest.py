#!/usr/bin/env python3
"""Checks the built program's suggestions against exact fractions."""
import bisect
import itertools
import subprocess
from decimal import Decimal

from exact import INFINITY, MEASURES, PROGRAM, bounds, compare, draw_centers, draw_rows, rng, write_folder

TWO_DIGITS = [Decimal(digits).scaleb(power) for power in range(-9, 4) for digits in range(10, 100)]

for _ in range(20):
    centers, steps = draw_centers(), rng.choice([[0], [-1, 0, 1], range(-3000, 3000)])
    machines = [draw_rows(centers, steps, INFINITY - 1) for _ in range(5)]
    write_folder("all", machines)
    result = subprocess.run([PROGRAM, "suggest", "all"], stdout=subprocess.PIPE, text=True)
    text, expected = result.stdout, ""
    for index, name in enumerate(MEASURES):
        lows, highs = zip(*(bounds(rows, index) for rows in machines))
        amount = TWO_DIGITS[bisect.bisect_right(TWO_DIGITS, max(highs) - min(lows))]
        if name == "errors" and amount >= 1:
            expected += "# api errors: machines differ too much\n"
        else:
            expected += f"api {name} {amount.normalize():f}\n"
    assert (text, result.returncode) == (expected, 3 if "#" in expected else 0), (machines, text, expected)

    # However the machines are split, the suggestion passes them, and calls nothing better.
    for sides in itertools.product(["old", "new"], repeat=5):
        if len(set(sides)) == 2:
            for name in ["old", "new"]:
                write_folder(name, [rows for rows, side in zip(machines, sides) if side == name])
            code, verdicts, doubts = compare(text)
            if result.returncode == 0:
                assert (code, verdicts, doubts) == (0, ["indistinguishable"] * 4, []), (machines, sides)
            else:  # Errors got no tolerance.
                assert (verdicts[:2] + verdicts[3:], doubts) == (["indistinguishable"] * 3, []), (machines, sides)
