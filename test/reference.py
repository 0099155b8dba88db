#!/usr/bin/env python3
"""Compares the built program with a slow model that tries every pair of bars, on random tables."""
import os
import random
import re
import subprocess
from decimal import Decimal, getcontext
from fractions import Fraction

getcontext().prec = 120
INFINITY = float("inf")
TITLES = {"plain": "plain values", "ln": "logarithms", "reciprocal": "reciprocals"}
TO_ASCII = str.maketrans("−⁻⁰¹²³⁴⁵⁶⁷⁸⁹", "--0123456789")


def bar(name, x, y, u):
    """Returns (x, bottom, top) for a positive reading."""
    low, high = y - u, y + u
    if name == "plain":
        return Fraction(x), Fraction(low), Fraction(high)
    if name == "ln":
        hair = Fraction(1, 10**100)  # So that the model's own rounding doesn't break a tie.
        bottom = Fraction(low.ln()) - hair if low > 0 else -INFINITY
        return Fraction(x), bottom, Fraction(high.ln()) + hair
    return Fraction(x), 1 / Fraction(high), 1 / Fraction(low) if low > 0 else INFINITY


def slope_range(bars):
    """Returns the least and greatest slopes through every bar, or None if there are none."""
    least, greatest = -INFINITY, INFINITY
    for x1, bottom, _ in bars:
        for x2, _, top in bars:
            if bottom == -INFINITY or top == INFINITY:
                continue
            if x1 < x2:
                greatest = min(greatest, (top - bottom) / (x2 - x1))
            elif x1 > x2:
                least = max(least, (top - bottom) / (x2 - x1))
            elif bottom > top:
                return None
    return (least, greatest) if least <= greatest else None


def printed(report, pattern):
    """Returns the numbers on a line of the report, with all of their printed digits."""
    digits, _, power = re.search(pattern, report)[1].translate(TO_ASCII).partition(" × 10")
    return [Decimal(f"{n}e{power or 0}") for n in digits.strip("()").split(" ± ")]


def half_step(number):
    return Fraction(10) ** number.as_tuple().exponent / 2 * (1 + Fraction(1, 10**15))


def check(rows, name):
    table = "".join(f"{x},{y},{u}\n" for x, y, u in rows)
    command = [os.environ["PROGRAM"], "-t", name]
    run = subprocess.run(command, input=table, capture_output=True, encoding="utf-8")
    report, context = run.stderr, f"{name}\n{table}{run.stderr}"
    bars = [bar(name, *row) for row in rows]
    limits = slope_range(bars)
    if limits and (limits[0] == -INFINITY or limits[1] == INFINITY):
        assert run.returncode == 1 and "too many bars reach zero" in report, context
        return "unlimited"

    assert run.returncode == 0, context
    if limits is None:
        groups = re.findall(r"No line touches the bars of readings ([^(]*)", report)
        assert groups, context
        for group in groups:
            assert slope_range([bars[int(n) - 1] for n in re.findall(r"\d+", group)]) is None, context
        return "conflict"

    assert re.search(TITLES[name] + " +a line touches every bar", report), context
    [steepest] = printed(report, "steepest line +(.*)")
    [shallowest] = printed(report, "shallowest line +(.*)")
    assert abs(steepest) >= abs(shallowest), context
    for shown, exact in zip(sorted([steepest, shallowest]), limits):
        assert abs(Fraction(shown) - exact) <= half_step(shown), context

    slope, uncertainty = printed(report, "slope = (.*)")
    error = half_step(slope)
    assert error == half_step(uncertainty), context
    assert abs(Fraction(uncertainty) - (limits[1] - limits[0]) / 2) <= error, context
    assert limits[0] - error <= Fraction(slope) <= limits[1] + error, context
    return "fit"


def random_rows():
    x_power, y_power = random.choices([0, -2, -7, 5, -300, 300], [12, 6, 6, 6, 1, 1], k=2)
    curve = random.choice([lambda t: 100 - 9 * t, lambda t: 100 * 0.7**t, lambda t: 100 / (1 + t)])
    times = [0, 9] + [random.randint(0, 9) for _ in range(random.randint(0, 7))]
    random.shuffle(times)
    return [
        (
            Decimal(t).scaleb(x_power),
            Decimal(max(1, round(curve(t)) + random.randint(-3, 3))).scaleb(y_power),
            Decimal(random.randint(1, 6)).scaleb(y_power),
        )
        for t in times
    ]


random.seed(1)
outcomes = {check(rows, name) for rows in (random_rows() for _ in range(120)) for name in TITLES}
assert outcomes == {"fit", "conflict", "unlimited"}, outcomes
