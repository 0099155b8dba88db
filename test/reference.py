#!/usr/bin/env python3
"""Compares the built program with a slow model that tries every pair of bars, on random tables."""
import html
import os
import random
import re
import subprocess
from contextlib import contextmanager
from decimal import Context, Decimal, getcontext
from fractions import Fraction
from itertools import combinations

getcontext().prec = 120
INFINITY = float("inf")
TITLES = {"plain": "plain values", "ln": "logarithms", "reciprocal": "reciprocals"}
ORDERS = {"plain": "zero", "ln": "first", "reciprocal": "second"}
TO_ASCII = str.maketrans("−⁻⁰¹²³⁴⁵⁶⁷⁸⁹", "--0123456789")


def are_above_zero(rows):
    return all(y + u > 0 for _, y, u in rows) and len({x for x, y, _ in rows if y > 0}) >= 2


def bar(name, x, y, u, above_zero):
    """Returns (x, bottom, top) for a reading that has this transformation."""
    low, high = y - u, y + u
    if name == "plain":
        return Fraction(x), Fraction(low), Fraction(high)
    if name == "ln":
        hair = Fraction(1, 10**100)  # So that the model's own rounding doesn't break a tie.
        bottom = Fraction(low.ln()) - hair if low > 0 else -INFINITY
        return Fraction(x), bottom, Fraction(high.ln()) + hair
    if above_zero and y <= 0:
        return Fraction(x), 1 / Fraction(high), INFINITY
    bottom = -INFINITY if y < 0 <= high else 1 / Fraction(high)
    return Fraction(x), bottom, INFINITY if low <= 0 < y else 1 / Fraction(low)


def point(name, x, y, u):
    """Returns (x, y, weight), where the weight is 1 / spread²."""
    image = y if name == "plain" else y.ln() if name == "ln" else 1 / Fraction(y)
    stretch = abs(Fraction(y)) ** {"plain": 0, "ln": -1, "reciprocal": -2}[name]
    return Fraction(x), Fraction(image), (Fraction(u) * stretch) ** -2


def slope_range(bars):
    """Returns the least and greatest slopes through every bar, or None if there are none."""
    least, greatest = -INFINITY, INFINITY
    for x1, bottom, _ in bars:
        for x2, _, top in bars:
            if bottom == -INFINITY or top == INFINITY:
                continue
            if x1 < x2:
                greatest = min(greatest, (top - bottom) / (x2 - x1))
            elif x1 > x2:
                least = max(least, (top - bottom) / (x2 - x1))
            elif bottom > top:
                return None
    return (least, greatest) if least <= greatest else None


def best_fit(points, bars):
    """Returns (χ², slope, intercept) of the best line through the bars. It grazes 0 to 2 ends."""

    def pivoted(px, py):
        rise = sum(w * (x - px) * (y - py) for x, y, w in points)
        return px, py, rise / sum(w * (x - px) ** 2 for x, _, w in points)

    total = sum(w for _, _, w in points)
    center = [sum(p[axis] * p[2] for p in points) / total for axis in (0, 1)]
    ends = [(x, y) for x, *both in bars for y in both if abs(y) != INFINITY]
    lines = [pivoted(*pivot) for pivot in [center] + ends]
    lines += [(*a, (b[1] - a[1]) / (b[0] - a[0])) for a, b in combinations(ends, 2) if a[0] != b[0]]
    return min(
        (sum(w * (py + slope * (x - px) - y) ** 2 for x, y, w in points), slope, py - slope * px)
        for px, py, slope in lines
        if all(bottom <= py + slope * (x - px) <= top for x, bottom, top in bars)
    )


def without(bars, numbers):
    return [bar for number, bar in enumerate(bars, 1) if number not in numbers]


def lacking(name, rows):
    """Returns the numbers of the readings that don't have this transformation."""
    lacks = {"plain": lambda y: False, "ln": lambda y: y <= 0, "reciprocal": lambda y: y == 0}
    return [number for number, (_, y, _) in enumerate(rows, 1) if lacks[name](y)]


class Trial:
    """What one transformation should make of a table."""

    def __init__(self, name, rows):
        self.name, self.title = name, TITLES[name]
        undefined = lacking(name, rows)
        above_zero = are_above_zero(rows)
        if undefined and not above_zero:
            self.outcome = "undefined"
            self.skip = f"reading {undefined[0]} has no {self.title[:-1]}"
            return

        self.bars = bars = [bar(name, *row, above_zero) for row in rows]
        self.limits = slope_range(bars)
        if self.limits and (self.limits[0] == -INFINITY or self.limits[1] == INFINITY):
            self.outcome, self.skip = "unlimited", "too many bars reach zero"
            return

        self.outcome, self.skip = "fit" if self.limits else "conflict", None
        suspects = [] if self.limits else range(1, len(bars) + 1)
        self.spoilers = [number for number in suspects if slope_range(without(bars, [number]))]
        dotted = [row for row in rows if name == "plain" or row[1] > 0 or not above_zero]
        self.lacks_dots = len(dotted) < len(rows)
        points = [point(name, *row) for row in dotted]
        scatter, self.slope, self.intercept = best_fit(points, bars if self.limits else [])
        rounded = Context(prec=12).divide(scatter.numerator, scatter.denominator)
        self.rank = (not self.limits, not self.spoilers, rounded)


def printed(report, pattern):
    """Returns the numbers on a line of the report, with all of their printed digits."""
    digits, _, power = re.search(pattern, report)[1].translate(TO_ASCII).partition(" × 10")
    return [Decimal(f"{n}e{power or 0}") for n in digits.strip("()").split(" ± ")]


def half_step(number):
    return Fraction(10) ** number.as_tuple().exponent / 2 * (1 + Fraction(1, 10**15))


def listed(items):
    *first, last = map(str, items)
    return f"{', '.join(first)} and {last}" if first else last


def fitting(trials):
    return [trial.title for trial in trials if trial.outcome in ["fit", "unlimited"]]


def headline(trials, charted):
    titles = fitting(trials)
    if not titles:
        return "No straight line passes through every error bar"
    if len(titles) > 1:
        return f"Several transformations fit: {listed(titles)}"
    if titles == [charted.title]:
        return f"The {charted.title} give a straight line"
    return f"The {charted.title} don't give a straight line, but the {titles[0]} do"


def numbers(text):
    return [int(number) for number in re.findall(r"\d+", text)]


def amounts(rows, final):
    if not final:
        return rows
    value, uncertainty = final
    sign = -1 if min(rows, key=lambda row: row[0])[1] < value else 1
    return [(x, sign * (y - value), u + uncertainty) for x, y, u in rows]


def some_line_fits(rows):
    if len({x for x, _, _ in rows}) < 2:
        return False
    above_zero = are_above_zero(rows)
    names = [name for name in TITLES if above_zero or not lacking(name, rows)]
    return any(slope_range([bar(name, *row, above_zero) for row in rows]) for name in names)


def readings_to_check(rows, final=None):
    """Deletes each row in turn, and starts again from the rest as they were written."""
    if some_line_fits(amounts(rows, final)):
        return []
    rests = [amounts(without(rows, [number]), final) for number in range(1, len(rows) + 1)]
    return [
        number
        for number, rest in enumerate(rests, 1)
        if some_line_fits(rest) and not (final and any(y + u <= 0 for _, y, u in rest))
    ]


def check_conflicts(trial, trials, to_check, report):
    groups = list(map(numbers, re.findall(r"No line touches the bars of readings ([^(]*)", report)))
    named = sum(groups, [])
    assert 1 <= len(groups) <= 3 and len(named) == len(set(named))
    for group in groups:
        assert slope_range([trial.bars[number - 1] for number in group]) is None

    has_more = slope_range(without(trial.bars, named)) is None
    assert ("Other readings conflict too." in report) == has_more
    assert len(groups) == 3 or not has_more
    advice = re.findall(r"Check readings? ([^:]*): without .*, a line fits the rest", report)
    assert advice == ([listed(to_check)] if to_check else [])
    assert "slope" not in report
    is_excused = fitting(trials) and trial.spoilers
    kind = "another fits" if is_excused else f"{min(len(to_check), 2)} to check"
    return kind, "more" if has_more else "conflict"


def check_slope(trial, report):
    limits = trial.limits
    [steepest] = printed(report, "steepest line +(.*)")
    [shallowest] = printed(report, "shallowest line +(.*)")
    assert abs(steepest) >= abs(shallowest)
    for shown, exact in zip(sorted([steepest, shallowest]), limits):
        assert abs(Fraction(shown) - exact) <= half_step(shown)

    slope, uncertainty = printed(report, "slope = (.*)")
    error = half_step(slope)
    assert error == half_step(uncertainty)
    assert abs(Fraction(uncertainty) - (limits[1] - limits[0]) / 2) <= error
    assert limits[0] - error <= Fraction(slope) <= limits[1] + error
    assert abs(Fraction(slope) - trial.slope) <= error
    return ["fit"]


def as_csv(rows):
    return "".join(f"{x},{y},{u}\n" for x, y, u in rows)


def run_on(rows, options):
    command = [os.environ["PROGRAM"]] + options
    return subprocess.run(command, input=as_csv(rows), capture_output=True, encoding="utf-8")


@contextmanager
def checked_run(rows, options):
    """Runs the program, and shows that run if a check of it fails."""
    run = run_on(rows, options)
    try:
        yield run
    except AssertionError as error:
        raise AssertionError(f"{options}\n{as_csv(rows)}{run.stderr}") from error


def check_findings(trials, to_check, requested, report, chart):
    """Checks all but a reaction's blocks, and returns the kinds of case that this was."""
    charted = requested or min((t for t in trials if not t.skip), key=lambda trial: trial.rank)
    assert f">{charted.title} (charted)<" in chart
    assert report.startswith(f"{headline(trials, charted)}.\n")
    assert f">{headline(trials, charted)}</text>" in html.unescape(chart)
    for trial in trials:
        status = re.search(f"^  {trial.title} +(.*)", report, re.MULTILINE)[1]
        if trial.skip:
            assert status == f"skipped, as {trial.skip}"
        elif trial.limits:
            assert status == "a line touches every bar"
        else:
            assert slope_range([trial.bars[number - 1] for number in numbers(status)]) is None

    no_dots = "Readings at or below zero have a bar but no dot."
    assert (no_dots in report) == (f">{no_dots}</text>" in chart) == charted.lacks_dots
    assert report.partition("\n\n")[0].endswith(no_dots) == charted.lacks_dots

    if charted.limits:
        kinds = check_slope(charted, report)
    else:
        kinds = check_conflicts(charted, trials, to_check, report)
    if charted.lacks_dots:
        kinds = [*kinds, f"{charted.name} without dots for a {charted.outcome}"]
    return [*kinds, "requested" if requested else f"{charted.name} for a {charted.outcome}"]


def check_table(rows):
    """Asks for each transformation and for none, and yields the kinds of case that these were."""
    trials = [Trial(name, rows) for name in TITLES]
    to_check = readings_to_check(rows)
    for requested in trials + [None]:
        with checked_run(rows, ["-t", requested.name] if requested else []) as run:
            if requested and requested.skip:
                assert run.returncode == 1 and requested.skip in run.stderr
                yield requested.outcome
            else:
                assert run.returncode == 0
                yield from check_findings(trials, to_check, requested, run.stderr, run.stdout)


def corner_lines(bars):
    """Returns (slope, intercept) for each line that touches every bar and grazes two ends."""
    ends = [(x, y) for x, *both in bars for y in both if abs(y) != INFINITY]
    slopes = [(*a, (b[1] - a[1]) / (b[0] - a[0])) for a, b in combinations(ends, 2) if a[0] != b[0]]
    lines = {(slope, y - slope * x) for x, y, slope in slopes}
    return [(m, c) for m, c in lines if all(low <= m * x + c <= high for x, low, high in bars)]


def decimal(fraction):
    return Decimal(fraction.numerator) / fraction.denominator


def rate(name, slope, intercept):
    """Returns k, the starting value and the half-life that one line gives."""
    k, height = abs(decimal(slope)), decimal(intercept)
    if name == "plain":
        return k, height, height / (2 * k)
    if name == "ln":
        return k, height.exp(), Decimal(2).ln() / k
    return k, 1 / height if height > 0 else Decimal(INFINITY), height / k


def check_estimate(line, label, best, values):
    least, greatest, best = Fraction(min(values)), Fraction(max(values)), Fraction(best)
    if greatest - least < greatest / 10**80:
        [value] = printed(line, f"^  {label} = (.*)")
        assert len(value.as_tuple().digits) == 3 and abs(Fraction(value) - best) <= half_step(value)
        return f"one {label}"

    value, uncertainty = printed(line, rf"^  {label} = (.*) \(")
    [low], [high] = printed(line, r" \(([^(]*) to "), printed(line, r" to (.*)\)$")
    gap = (greatest - least) / 2
    for shown, exact in [(value, best), (uncertainty, gap), (low, least), (high, greatest)]:
        assert abs(Fraction(shown) - exact) <= half_step(shown)

    step = half_step(value)
    assert step == half_step(uncertainty) == 10 * half_step(low) == 10 * half_step(high)
    assert 2 <= gap * (1 + Fraction(1, 10**80)) / Fraction(10) ** value.as_tuple().exponent < 20
    return f"{label} with a range"


def check_order(trial, largest, lines):
    if trial.outcome == "unlimited":
        assert lines == ["  no rate constant, as too many bars reach zero"]
        return ["unlimited k"]

    corners = corner_lines(trial.bars)
    if any(slope <= 0 if trial.name == "reciprocal" else slope >= 0 for slope, _ in corners):
        assert lines == ["  no rate constant, as the amount may not be falling"]
        return ["not falling"]

    best = rate(trial.name, trial.slope, trial.intercept)
    ks, starts, half_lives = zip(*(rate(trial.name, *line) for line in corners))
    kinds = [check_estimate(lines.pop(0), "k", best[0], ks)]
    is_late = max(starts) > 1000 * largest * (1 + Decimal("1e-80"))
    if is_late:
        assert lines.pop(0) == "  no starting value, as the readings begin too late"
        kinds.append(f"late {trial.name}")
    else:
        kinds.append(check_estimate(lines.pop(0), "starting value", best[1], starts))

    if trial.name == "ln" or not is_late:
        label = "half-life" if trial.name == "ln" else "first half-life"
        kinds.append(check_estimate(lines.pop(0), label, best[2], half_lives))
        if min(half_lives) < half_lives[ks.index(max(ks))] * (1 - Decimal("1e-80")):
            kinds.append("shortest half-life isn't the steepest line's")

    assert lines == []
    return kinds


def check_reaction(rows, to_check, run):
    """Returns the kinds of case that this run was. The rows are the amounts."""
    for number, (x, y, u) in enumerate(rows, 1):
        if x < 0 or y + u <= 0:
            fault = "before time zero" if x < 0 else "past the reaction's end"
            assert (run.returncode, run.stderr) == (1, f"labgraph: reading {number} is {fault}\n")
            return [fault]

    assert run.returncode == 0
    trials = [Trial(name, rows) for name in TITLES]
    parts = run.stderr.rstrip("\n").split("\n\n")
    count = 3 if "slope = " in run.stderr else 2
    findings, blocks = "\n\n".join(parts[:count]), [part.split("\n") for part in parts[count:]]
    check_findings(trials, to_check, None, findings, run.stdout)
    for line in sum(blocks, []):
        assert f">{line.strip()}</text>" in run.stdout

    fits = [trial for trial in trials if trial.title in fitting(trials)]
    if not fits:
        assert blocks == [["No order can be given."]]
        return ["no order"]

    kinds, has_if = [], len(fits) > 1 or any(trial.skip for trial in trials)
    for trial, (heading, *lines) in zip(fits, blocks, strict=True):
        assert heading == f"{'if ' * has_if}{ORDERS[trial.name]} order".capitalize()
        kinds += check_order(trial, max(y for _, y, _ in rows), lines)
    return kinds


def check_kinetics(rows, final=None):
    options = ["--final", f"{final[0]}+-{final[1]}"] if final else ["--kinetics"]
    with checked_run(rows, options) as run:
        return check_reaction(amounts(rows, final), readings_to_check(rows, final), run)


def check_omitting(rows, strays, options):
    """Mixes the strays in and sets them aside. Only the numbers and one sentence may change."""
    everything = range(1, len(rows) + len(strays) + 1)
    omitted = random.sample(everything, len(strays))
    kept = [number for number in everything if number not in omitted]
    by_number = dict(zip(kept + omitted, rows + strays))
    omit = ["--omit", ",".join(map(str, omitted))]
    run = run_on([by_number[number] for number in everything], options + omit)
    deleted = run_on(rows, options)

    def renumbered(named):
        return re.sub(r"\d+", lambda number: str(kept[int(number[0]) - 1]), named[0])

    lines = re.sub(r"readings? \d+(, \d+)*( and \d+)?", renumbered, deleted.stderr).split("\n")
    if deleted.returncode == 0:
        omitted.sort()
        subject = f"Readings {listed(omitted)} are" if omitted[1:] else f"Reading {omitted[0]} is"
        sentence = f"{subject} set aside (x = {listed(by_number[n][0] for n in omitted)})."
        lines.insert(2 if "--final" in options else 1, sentence)
        assert sentence in " ".join(re.findall(">([^<]*)</text>", run.stdout)), sentence
        assert re.findall(r'"set-aside">.*?>(\d+)</text>', run.stdout) == list(map(str, omitted))
        assert run.stdout.count('"reading"') == deleted.stdout.count('"reading"')
        red = [re.findall(r'#c4122f">(\d+)<', each.stdout) for each in (run, deleted)]
        assert list(map(int, red[0])) == [kept[int(number) - 1] for number in red[1]]

    expected = deleted.returncode, "\n".join(lines)
    assert (run.returncode, run.stderr) == expected, (options + omit, by_number, run.stderr)
    return run.returncode


def random_rows():
    x_power, y_power = random.choices([0, -2, -7, 5, -300, 300], [12, 6, 6, 6, 1, 1], k=2)
    curve = random.choice([lambda t: 100 - 9 * t, lambda t: 100 * 0.7**t, lambda t: 100 / (1 + t)])
    times = [0, 9] + [random.randint(0, 9) for _ in range(random.randint(0, 7))]
    random.shuffle(times)
    return [
        (
            Decimal(t).scaleb(x_power),
            Decimal(max(1, round(curve(t)) + random.randint(-3, 3))).scaleb(y_power),
            Decimal(random.randint(1, 6)).scaleb(y_power),
        )
        for t in times
    ]


def negated(rows):
    return [(x, -y, u) for x, y, u in rows]


def around_zero():
    """Small readings of either sign, with ties, zeros and bars that reach zero."""
    times = [0, 4] + [random.randint(0, 4) for _ in range(random.randint(0, 10))]
    uncertainty = random.choice([["0.1"], ["0.5", "1", "2"], ["1", "3", "5"]])
    return [
        (Decimal(t), Decimal(random.randint(-5, 5)), Decimal(random.choice(uncertainty)))
        for t in times
    ]


def run_to_zero():
    """A decay that's followed until its errors take some readings to zero or below."""
    curve = random.choice([lambda t: 100 * 0.5**t, lambda t: 100 / (1 + 3 * t)])
    times = [0, 1] + [random.choice([1, 2, 3, 6, 20, 40]) for _ in range(random.randint(1, 6))]
    random.shuffle(times)
    rows = [(t, round(curve(t)) + random.randint(-4, 3), random.randint(3, 6)) for t in times]
    return [tuple(map(Decimal, row)) for row in rows]


def with_a_slip(rows):
    at = random.randrange(len(rows))
    x, y, u = rows[at]
    return rows[:at] + [(x, y * 2, u)] + rows[at + 1 :]


def coarse_decay():
    """Small whole numbers, so that bars often just meet. It may begin late, or hardly fall."""
    start = random.choice([-1, 0, 0, 0, 0, 1, 3, 40, 9000])
    curves = [lambda t: 12 - 3 * t, lambda t: 16 >> t, lambda t: 12 // (1 + t), lambda t: 9 - t]
    curve = random.choice(curves)
    times = [0, 4] + [random.randint(0, 4) for _ in range(random.randint(0, 4))]
    rows = [(start + t, curve(t) + random.randint(-1, 1), random.randint(1, 2)) for t in times]
    return [tuple(map(Decimal, row)) for row in rows]


def toward_a_final_value(rows):
    """Returns readings that rise or fall by these amounts, and the value that they end at."""
    unit, sign = rows[0][2], random.choice([-1, 1])
    value = random.randint(-30, 30) * unit
    final = value, unit * Decimal(random.choice(["0", "0.5"]))
    return [(x, value + sign * y, u) for x, y, u in rows], final


random.seed(1)
tables = [random_rows() for _ in range(120)]
tables += [negated(random_rows()) for _ in range(40)]
tables += [with_a_slip(random_rows()) for _ in range(60)]
tables += [around_zero() for _ in range(60)]
tables += [run_to_zero() for _ in range(100)]

# The tables have to reach every kind of case, or the checks of some would never run.
kinds = {kind for rows in tables for kind in check_table(rows)}
assert kinds == {
    *["fit", "conflict", "unlimited", "undefined", "more", "requested", "another fits"],
    *[f"{count} to check" for count in range(3)],
    *[f"{name} for a {outcome}" for name in TITLES for outcome in ["fit", "conflict"]],
    *[f"{name} without dots for a fit" for name in ["ln", "reciprocal"]],
    *[f"{name} without dots for a conflict" for name in ["ln", "reciprocal"]],
}, kinds

reactions = [make() for make in [random_rows, around_zero, run_to_zero] for _ in range(50)]
reactions += [coarse_decay() for _ in range(300)]
kinds = {kind for rows in reactions for kind in check_kinetics(rows)}
kinds |= {kind for rows in reactions[::3] for kind in check_kinetics(*toward_a_final_value(rows))}
labels = ["k", "starting value", "half-life", "first half-life"]
assert kinds == {
    *["before time zero", "past the reaction's end", "no order", "unlimited k", "not falling"],
    *[f"one {label}" for label in labels],
    *[f"{label} with a range" for label in labels],
    *[f"late {name}" for name in TITLES],
    "shortest half-life isn't the steepest line's",
}, kinds

# The strays come from other tables, so they may be early, negative or of quite another size.
exit_codes = set()
for rows in tables[::3] + reactions[::4]:
    strays = random.choices(random.choice([rows, random.choice(tables)]), k=random.randint(1, 4))
    readings, (value, uncertainty) = toward_a_final_value(rows)
    exit_codes |= {
        check_omitting(rows, strays, random.choice([[], ["-t", "ln"], ["-t", "reciprocal"]])),
        check_omitting(rows, strays, ["--kinetics"]),
        check_omitting(readings, strays, ["--final", f"{value}+-{uncertainty}"]),
    }
assert exit_codes == {0, 1}, exit_codes
