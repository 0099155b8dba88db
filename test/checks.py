"""Runs the built program on a table, and checks its report and its chart against the model."""
import html
import os
import random
import re
import subprocess
from contextlib import contextmanager
from decimal import Decimal
from fractions import Fraction

from model import (
    TITLES,
    Trial,
    amounts,
    corner_lines,
    fitting,
    headline,
    listed,
    rate,
    readings_to_check,
    slope_range,
    without,
)

ORDERS = {"plain": "zero", "ln": "first", "reciprocal": "second"}
TO_ASCII = str.maketrans("−⁻⁰¹²³⁴⁵⁶⁷⁸⁹", "--0123456789")


def as_csv(rows):
    return "".join(f"{x},{y},{u}\n" for x, y, u in rows)


def run_on(rows, options):
    command = [os.environ["PROGRAM"]] + options
    return subprocess.run(command, input=as_csv(rows), capture_output=True, encoding="utf-8")


@contextmanager
def checked_run(rows, options):
    """Runs the program, and shows that run if a check of it fails."""
    run = run_on(rows, options)
    try:
        yield run
    except AssertionError as error:
        raise AssertionError(f"{options}\n{as_csv(rows)}{run.stderr}") from error


def printed(report, pattern):
    """Returns the numbers on a line of the report, with all of their printed digits."""
    digits, _, power = re.search(pattern, report)[1].translate(TO_ASCII).partition(" × 10")
    return [Decimal(f"{n}e{power or 0}") for n in digits.strip("()").split(" ± ")]


def half_step(number):
    return Fraction(10) ** number.as_tuple().exponent / 2 * (1 + Fraction(1, 10**15))


def numbers(text):
    return [int(number) for number in re.findall(r"\d+", text)]


def check_conflicts(trial, trials, to_check, report):
    groups = list(map(numbers, re.findall(r"No line touches the bars of readings ([^(]*)", report)))
    named = sum(groups, [])
    assert 1 <= len(groups) <= 3 and len(named) == len(set(named))
    for group in groups:
        assert slope_range([trial.bars[number - 1] for number in group]) is None

    has_more = slope_range(without(trial.bars, named)) is None
    assert ("Other readings conflict too." in report) == has_more
    assert len(groups) == 3 or not has_more
    advice = re.findall(r"Check readings? ([^:]*): without .*, a line fits the rest", report)
    assert advice == ([listed(to_check)] if to_check else [])
    assert "slope" not in report
    is_excused = fitting(trials) and trial.spoilers
    kind = "another fits" if is_excused else f"{min(len(to_check), 2)} to check"
    return kind, "more" if has_more else "conflict"


def check_slope(trial, report):
    limits = trial.limits
    [steepest] = printed(report, "steepest line +(.*)")
    [shallowest] = printed(report, "shallowest line +(.*)")
    assert abs(steepest) >= abs(shallowest)
    for shown, exact in zip(sorted([steepest, shallowest]), limits):
        assert abs(Fraction(shown) - exact) <= half_step(shown)

    slope, uncertainty = printed(report, "slope = (.*)")
    error = half_step(slope)
    assert error == half_step(uncertainty)
    assert abs(Fraction(uncertainty) - (limits[1] - limits[0]) / 2) <= error
    assert limits[0] - error <= Fraction(slope) <= limits[1] + error
    assert abs(Fraction(slope) - trial.slope) <= error
    return ["fit"]


def check_findings(trials, to_check, requested, report, chart):
    """Checks all but a reaction's blocks, and returns the kinds of case that this was."""
    charted = requested or min((t for t in trials if not t.skip), key=lambda trial: trial.rank)
    assert f">{charted.title} (charted)<" in chart
    assert report.startswith(f"{headline(trials, charted)}.\n")
    assert f">{headline(trials, charted)}</text>" in html.unescape(chart)
    for trial in trials:
        status = re.search(f"^  {trial.title} +(.*)", report, re.MULTILINE)[1]
        if trial.skip:
            assert status == f"skipped, as {trial.skip}"
        elif trial.limits:
            assert status == "a line touches every bar"
        else:
            assert slope_range([trial.bars[number - 1] for number in numbers(status)]) is None

    no_dots = "Readings at or below zero have a bar but no dot."
    assert (no_dots in report) == (f">{no_dots}</text>" in chart) == charted.lacks_dots
    assert report.partition("\n\n")[0].endswith(no_dots) == charted.lacks_dots

    if charted.limits:
        kinds = check_slope(charted, report)
    else:
        kinds = check_conflicts(charted, trials, to_check, report)
    if charted.lacks_dots:
        kinds = [*kinds, f"{charted.name} without dots for a {charted.outcome}"]
    return [*kinds, "requested" if requested else f"{charted.name} for a {charted.outcome}"]


def check_table(rows):
    """Asks for each transformation and for none, and yields the kinds of case that these were."""
    trials = [Trial(name, rows) for name in TITLES]
    to_check = readings_to_check(rows)
    for requested in trials + [None]:
        with checked_run(rows, ["-t", requested.name] if requested else []) as run:
            if requested and requested.skip:
                assert run.returncode == 1 and requested.skip in run.stderr
                yield requested.outcome
            else:
                assert run.returncode == 0
                yield from check_findings(trials, to_check, requested, run.stderr, run.stdout)


def check_estimate(line, label, best, values):
    least, greatest, best = Fraction(min(values)), Fraction(max(values)), Fraction(best)
    if greatest - least < greatest / 10**80:
        [value] = printed(line, f"^  {label} = (.*)")
        assert len(value.as_tuple().digits) == 3 and abs(Fraction(value) - best) <= half_step(value)
        return f"one {label}"

    value, uncertainty = printed(line, rf"^  {label} = (.*) \(")
    [low], [high] = printed(line, r" \(([^(]*) to "), printed(line, r" to (.*)\)$")
    gap = (greatest - least) / 2
    for shown, exact in [(value, best), (uncertainty, gap), (low, least), (high, greatest)]:
        assert abs(Fraction(shown) - exact) <= half_step(shown)

    step = half_step(value)
    assert step == half_step(uncertainty) == 10 * half_step(low) == 10 * half_step(high)
    assert 2 <= gap * (1 + Fraction(1, 10**80)) / Fraction(10) ** value.as_tuple().exponent < 20
    return f"{label} with a range"


def check_order(trial, largest, lines):
    if trial.outcome == "unlimited":
        assert lines == ["  no rate constant, as too many bars reach zero"]
        return ["unlimited k"]

    corners = corner_lines(trial.bars)
    if any(slope <= 0 if trial.name == "reciprocal" else slope >= 0 for slope, _ in corners):
        assert lines == ["  no rate constant, as the amount may not be falling"]
        return ["not falling"]

    best = rate(trial.name, trial.slope, trial.intercept)
    ks, starts, half_lives = zip(*(rate(trial.name, *line) for line in corners))
    kinds = [check_estimate(lines.pop(0), "k", best[0], ks)]
    is_late = max(starts) > 1000 * largest * (1 + Decimal("1e-80"))
    if is_late:
        assert lines.pop(0) == "  no starting value, as the readings begin too late"
        kinds.append(f"late {trial.name}")
    else:
        kinds.append(check_estimate(lines.pop(0), "starting value", best[1], starts))

    if trial.name == "ln" or not is_late:
        label = "half-life" if trial.name == "ln" else "first half-life"
        kinds.append(check_estimate(lines.pop(0), label, best[2], half_lives))
        if min(half_lives) < half_lives[ks.index(max(ks))] * (1 - Decimal("1e-80")):
            kinds.append("shortest half-life isn't the steepest line's")

    assert lines == []
    return kinds


def check_reaction(rows, to_check, run):
    """Returns the kinds of case that this run was. The rows are the amounts."""
    for number, (x, y, u) in enumerate(rows, 1):
        if x < 0 or y + u <= 0:
            fault = "before time zero" if x < 0 else "past the reaction's end"
            assert (run.returncode, run.stderr) == (1, f"labgraph: reading {number} is {fault}\n")
            return [fault]

    assert run.returncode == 0
    trials = [Trial(name, rows) for name in TITLES]
    parts = run.stderr.rstrip("\n").split("\n\n")
    count = 3 if "slope = " in run.stderr else 2
    findings, blocks = "\n\n".join(parts[:count]), [part.split("\n") for part in parts[count:]]
    check_findings(trials, to_check, None, findings, run.stdout)
    for line in sum(blocks, []):
        assert f">{line.strip()}</text>" in run.stdout

    fits = [trial for trial in trials if trial.title in fitting(trials)]
    if not fits:
        assert blocks == [["No order can be given."]]
        return ["no order"]

    kinds, has_if = [], len(fits) > 1 or any(trial.skip for trial in trials)
    for trial, (heading, *lines) in zip(fits, blocks, strict=True):
        assert heading == f"{'if ' * has_if}{ORDERS[trial.name]} order".capitalize()
        kinds += check_order(trial, max(y for _, y, _ in rows), lines)
    return kinds


def check_kinetics(rows, final=None):
    options = ["--final", f"{final[0]}+-{final[1]}"] if final else ["--kinetics"]
    with checked_run(rows, options) as run:
        return check_reaction(amounts(rows, final), readings_to_check(rows, final), run)


def check_omitting(rows, strays, options):
    """Mixes the strays in and sets them aside. Only the numbers and one sentence may change."""
    everything = range(1, len(rows) + len(strays) + 1)
    omitted = random.sample(everything, len(strays))
    kept = [number for number in everything if number not in omitted]
    by_number = dict(zip(kept + omitted, rows + strays))
    omit = ["--omit", ",".join(map(str, omitted))]
    run = run_on([by_number[number] for number in everything], options + omit)
    deleted = run_on(rows, options)

    def renumbered(named):
        return re.sub(r"\d+", lambda number: str(kept[int(number[0]) - 1]), named[0])

    lines = re.sub(r"readings? \d+(, \d+)*( and \d+)?", renumbered, deleted.stderr).split("\n")
    if deleted.returncode == 0:
        omitted.sort()
        subject = f"Readings {listed(omitted)} are" if omitted[1:] else f"Reading {omitted[0]} is"
        sentence = f"{subject} set aside (x = {listed(by_number[n][0] for n in omitted)})."
        lines.insert(2 if "--final" in options else 1, sentence)
        assert sentence in " ".join(re.findall(">([^<]*)</text>", run.stdout)), sentence
        assert re.findall(r'"set-aside">.*?>(\d+)</text>', run.stdout) == list(map(str, omitted))
        assert run.stdout.count('"reading"') == deleted.stdout.count('"reading"')
        red = [re.findall(r'#c4122f">(\d+)<', each.stdout) for each in (run, deleted)]
        assert list(map(int, red[0])) == [kept[int(number) - 1] for number in red[1]]

    expected = deleted.returncode, "\n".join(lines)
    assert (run.returncode, run.stderr) == expected, (options + omit, by_number, run.stderr)
    return run.returncode
