#!/usr/bin/env python3
"""Checks the built program's tolerances against exact fractions."""
from decimal import Decimal
from fractions import Fraction

from exact import INFINITY, MEASURES, bounds, compare, draw_centers, draw_rows, rng, write_folder


def extremes(rows, index):
    """Returns the lowest and highest true mean, just inside the bounds if it can't reach them."""
    low, high = bounds(rows, index)
    inset = Fraction(any(row[index] % 2 for row in rows), 10**90)
    return low + inset, high - inset


def judge(baseline, canary, index, percent, amount):
    """Returns a measure's verdict, and why it can't be judged, if it can't."""
    corners = [
        (old - new if index == 3 else new - old, Fraction(amount) + Fraction(percent) / 100 * old)
        for old in extremes(baseline, index)
        for new in extremes(canary, index)
    ]
    if all(loss > allowance for loss, allowance in corners):
        return "worse", None
    verdict = "better" if all(-loss > allowance for loss, allowance in corners) else "indistinguishable"
    if all(loss < allowance for loss, allowance in corners):
        return verdict, None
    if any(row[index] == INFINITY for row in baseline + canary):
        return verdict, "overflow"
    return verdict, "rounding" if all(loss > 0 for loss, _ in corners) else None


def draw_tolerance(baseline, canary, index):
    """The amount mostly puts the allowance at an extreme of the change, or a last digit away."""
    percent = rng.choice(["0", "0", "0.01", "25", "100", "150"])
    old, new = rng.choice(bounds(baseline, index)), rng.choice(bounds(canary, index))
    amount = abs(new - old) - Fraction(percent) / 100 * old
    if not 0 < amount < 10**6:
        return percent, "0"
    places = 20 - len(str(int(amount) + 1))
    digits = max(int(amount * 10**places) + rng.choice([-1, 0, 0, 1]), 0)
    return percent, f"{Decimal(digits).scaleb(-places):f}"


def file_of(tolerances):
    return "".join(f"api {name} {percent}% + {amount}\n" for name, (percent, amount) in zip(MEASURES, tolerances))


seen = set()
for _ in range(500):
    centers = draw_centers()
    baseline, canary = (draw_rows(centers, [-600, -2, -1, 0, 0, 0, 1, 2], INFINITY) for _ in range(2))
    write_folder("old", [baseline])
    write_folder("new", [canary])
    tolerances = [draw_tolerance(baseline, canary, index) for index in range(4)]
    if Decimal(tolerances[2][1]) >= 1:
        assert compare(file_of(tolerances)) == (2, [], []), tolerances
        tolerances[2] = tolerances[2][0], "0." + "9" * 19
    verdicts, doubts = zip(*(judge(baseline, canary, index, *tolerances[index]) for index in range(4)))
    doubts = [doubt for doubt in doubts if doubt]
    code = 1 if "worse" in verdicts else 3 if doubts else 0
    assert compare(file_of(tolerances)) == (code, list(verdicts), doubts), (baseline, canary, tolerances)
    seen.update([code, *verdicts, *doubts])

    # Raising a tolerance never fails a canary that passed.
    if code == 0:
        raised = [(Decimal(percent) + rng.choice([0, 1, 75, 100]), amount) for percent, amount in tolerances]
        assert compare(file_of(raised))[0] == 0, (baseline, canary, raised)

assert len(seen) == 8, seen
