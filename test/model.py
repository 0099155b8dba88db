"""A slow model of the program, which tries every pair of bars. A row is (x, y, uncertainty)."""
from decimal import Context, Decimal, getcontext
from fractions import Fraction
from itertools import combinations

getcontext().prec = 120
INFINITY = float("inf")
TITLES = {"plain": "plain values", "ln": "logarithms", "reciprocal": "reciprocals"}


def are_above_zero(rows):
    return all(y + u > 0 for _, y, u in rows) and len({x for x, y, _ in rows if y > 0}) >= 2


def bar(name, x, y, u, above_zero):
    """Returns (x, bottom, top) for a reading that has this transformation."""
    low, high = y - u, y + u
    if name == "plain":
        return Fraction(x), Fraction(low), Fraction(high)
    if name == "ln":
        hair = Fraction(1, 10**100)  # So that the model's own rounding doesn't break a tie.
        bottom = Fraction(low.ln()) - hair if low > 0 else -INFINITY
        return Fraction(x), bottom, Fraction(high.ln()) + hair
    if above_zero and y <= 0:
        return Fraction(x), 1 / Fraction(high), INFINITY
    bottom = -INFINITY if y < 0 <= high else 1 / Fraction(high)
    return Fraction(x), bottom, INFINITY if low <= 0 < y else 1 / Fraction(low)


def point(name, x, y, u):
    """Returns (x, y, weight), where the weight is 1 / spread²."""
    image = y if name == "plain" else y.ln() if name == "ln" else 1 / Fraction(y)
    stretch = abs(Fraction(y)) ** {"plain": 0, "ln": -1, "reciprocal": -2}[name]
    return Fraction(x), Fraction(image), (Fraction(u) * stretch) ** -2


def slope_range(bars):
    """Returns the least and greatest slopes through every bar, or None if there are none."""
    least, greatest = -INFINITY, INFINITY
    for x1, bottom, _ in bars:
        for x2, _, top in bars:
            if bottom == -INFINITY or top == INFINITY:
                continue
            if x1 < x2:
                greatest = min(greatest, (top - bottom) / (x2 - x1))
            elif x1 > x2:
                least = max(least, (top - bottom) / (x2 - x1))
            elif bottom > top:
                return None
    return (least, greatest) if least <= greatest else None


def best_fit(points, bars):
    """Returns (χ², slope, intercept) of the best line through the bars. It grazes 0 to 2 ends."""

    def pivoted(px, py):
        rise = sum(w * (x - px) * (y - py) for x, y, w in points)
        return px, py, rise / sum(w * (x - px) ** 2 for x, _, w in points)

    total = sum(w for _, _, w in points)
    center = [sum(p[axis] * p[2] for p in points) / total for axis in (0, 1)]
    ends = [(x, y) for x, *both in bars for y in both if abs(y) != INFINITY]
    lines = [pivoted(*pivot) for pivot in [center] + ends]
    lines += [(*a, (b[1] - a[1]) / (b[0] - a[0])) for a, b in combinations(ends, 2) if a[0] != b[0]]
    return min(
        (sum(w * (py + slope * (x - px) - y) ** 2 for x, y, w in points), slope, py - slope * px)
        for px, py, slope in lines
        if all(bottom <= py + slope * (x - px) <= top for x, bottom, top in bars)
    )


def without(bars, numbers):
    return [bar for number, bar in enumerate(bars, 1) if number not in numbers]


def lacking(name, rows):
    """Returns the numbers of the readings that don't have this transformation."""
    lacks = {"plain": lambda y: False, "ln": lambda y: y <= 0, "reciprocal": lambda y: y == 0}
    return [number for number, (_, y, _) in enumerate(rows, 1) if lacks[name](y)]


class Trial:
    """What one transformation should make of a table."""

    def __init__(self, name, rows):
        self.name, self.title = name, TITLES[name]
        undefined = lacking(name, rows)
        above_zero = are_above_zero(rows)
        if undefined and not above_zero:
            self.outcome = "undefined"
            self.skip = f"reading {undefined[0]} has no {self.title[:-1]}"
            return

        self.bars = bars = [bar(name, *row, above_zero) for row in rows]
        self.limits = slope_range(bars)
        if self.limits and (self.limits[0] == -INFINITY or self.limits[1] == INFINITY):
            self.outcome, self.skip = "unlimited", "too many bars reach zero"
            return

        self.outcome, self.skip = "fit" if self.limits else "conflict", None
        suspects = [] if self.limits else range(1, len(bars) + 1)
        self.spoilers = [number for number in suspects if slope_range(without(bars, [number]))]
        dotted = [row for row in rows if name == "plain" or row[1] > 0 or not above_zero]
        self.lacks_dots = len(dotted) < len(rows)
        points = [point(name, *row) for row in dotted]
        scatter, self.slope, self.intercept = best_fit(points, bars if self.limits else [])
        rounded = Context(prec=12).divide(scatter.numerator, scatter.denominator)
        self.rank = (not self.limits, not self.spoilers, rounded)


def fitting(trials):
    return [trial.title for trial in trials if trial.outcome in ["fit", "unlimited"]]


def listed(items):
    *first, last = map(str, items)
    return f"{', '.join(first)} and {last}" if first else last


def headline(trials, charted):
    titles = fitting(trials)
    if not titles:
        return "No straight line passes through every error bar"
    if len(titles) > 1:
        return f"Several transformations fit: {listed(titles)}"
    if titles == [charted.title]:
        return f"The {charted.title} give a straight line"
    return f"The {charted.title} don't give a straight line, but the {titles[0]} do"


def amounts(rows, final):
    if not final:
        return rows
    value, uncertainty = final
    sign = -1 if min(rows, key=lambda row: row[0])[1] < value else 1
    return [(x, sign * (y - value), u + uncertainty) for x, y, u in rows]


def some_line_fits(rows):
    if len({x for x, _, _ in rows}) < 2:
        return False
    above_zero = are_above_zero(rows)
    names = [name for name in TITLES if above_zero or not lacking(name, rows)]
    return any(slope_range([bar(name, *row, above_zero) for row in rows]) for name in names)


def readings_to_check(rows, final=None):
    """Deletes each row in turn, and starts again from the rest as they were written."""
    if some_line_fits(amounts(rows, final)):
        return []
    rests = [amounts(without(rows, [number]), final) for number in range(1, len(rows) + 1)]
    return [
        number
        for number, rest in enumerate(rests, 1)
        if some_line_fits(rest) and not (final and any(y + u <= 0 for _, y, u in rest))
    ]


def corner_lines(bars):
    """Returns (slope, intercept) for each line that touches every bar and grazes two ends."""
    ends = [(x, y) for x, *both in bars for y in both if abs(y) != INFINITY]
    slopes = [(*a, (b[1] - a[1]) / (b[0] - a[0])) for a, b in combinations(ends, 2) if a[0] != b[0]]
    lines = {(slope, y - slope * x) for x, y, slope in slopes}
    return [(m, c) for m, c in lines if all(low <= m * x + c <= high for x, low, high in bars)]


def decimal(fraction):
    return Decimal(fraction.numerator) / fraction.denominator


def rate(name, slope, intercept):
    """Returns k, the starting value and the half-life that one line gives."""
    k, height = abs(decimal(slope)), decimal(intercept)
    if name == "plain":
        return k, height, height / (2 * k)
    if name == "ln":
        return k, height.exp(), Decimal(2).ln() / k
    return k, 1 / height if height > 0 else Decimal(INFINITY), height / k
