"""Makes random tables. A row is (x, y, uncertainty)."""
import random
from decimal import Decimal


def random_rows():
    x_power, y_power = random.choices([0, -2, -7, 5, -300, 300], [12, 6, 6, 6, 1, 1], k=2)
    curve = random.choice([lambda t: 100 - 9 * t, lambda t: 100 * 0.7**t, lambda t: 100 / (1 + t)])
    times = [0, 9] + [random.randint(0, 9) for _ in range(random.randint(0, 7))]
    random.shuffle(times)
    return [
        (
            Decimal(t).scaleb(x_power),
            Decimal(max(1, round(curve(t)) + random.randint(-3, 3))).scaleb(y_power),
            Decimal(random.randint(1, 6)).scaleb(y_power),
        )
        for t in times
    ]


def negated(rows):
    return [(x, -y, u) for x, y, u in rows]


def around_zero():
    """Small readings of either sign, with ties, zeros and bars that reach zero."""
    times = [0, 4] + [random.randint(0, 4) for _ in range(random.randint(0, 10))]
    uncertainty = random.choice([["0.1"], ["0.5", "1", "2"], ["1", "3", "5"]])
    return [
        (Decimal(t), Decimal(random.randint(-5, 5)), Decimal(random.choice(uncertainty)))
        for t in times
    ]


def run_to_zero():
    """A decay that's followed until its errors take some readings to zero or below."""
    curve = random.choice([lambda t: 100 * 0.5**t, lambda t: 100 / (1 + 3 * t)])
    times = [0, 1] + [random.choice([1, 2, 3, 6, 20, 40]) for _ in range(random.randint(1, 6))]
    random.shuffle(times)
    rows = [(t, round(curve(t)) + random.randint(-4, 3), random.randint(3, 6)) for t in times]
    return [tuple(map(Decimal, row)) for row in rows]


def with_a_slip(rows):
    at = random.randrange(len(rows))
    x, y, u = rows[at]
    return rows[:at] + [(x, y * 2, u)] + rows[at + 1 :]


def coarse_decay():
    """Small whole numbers, so that bars often just meet. It may begin late, or hardly fall."""
    start = random.choice([-1, 0, 0, 0, 0, 1, 3, 40, 9000])
    curves = [lambda t: 12 - 3 * t, lambda t: 16 >> t, lambda t: 12 // (1 + t), lambda t: 9 - t]
    curve = random.choice(curves)
    times = [0, 4] + [random.randint(0, 4) for _ in range(random.randint(0, 4))]
    rows = [(start + t, curve(t) + random.randint(-1, 1), random.randint(1, 2)) for t in times]
    return [tuple(map(Decimal, row)) for row in rows]


def toward_a_final_value(rows):
    """Returns readings that rise or fall by these amounts, and the value that they end at."""
    unit, sign = rows[0][2], random.choice([-1, 1])
    value = random.randint(-30, 30) * unit
    final = value, unit * Decimal(random.choice(["0", "0.5"]))
    return [(x, value + sign * y, u) for x, y, u in rows], final
