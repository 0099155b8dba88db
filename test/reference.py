#!/usr/bin/env python3
"""Compares the built program with a slow model, on random tables.

The tables have to reach every kind of case, or the checks of some would never run.
"""
import random

from checks import check_kinetics, check_omitting, check_table
from model import TITLES
from tables import (
    around_zero,
    coarse_decay,
    negated,
    random_rows,
    run_to_zero,
    toward_a_final_value,
    with_a_slip,
)


def mixed_tables():
    tables = [random_rows() for _ in range(120)]
    tables += [negated(random_rows()) for _ in range(40)]
    tables += [with_a_slip(random_rows()) for _ in range(60)]
    tables += [around_zero() for _ in range(60)]
    tables += [run_to_zero() for _ in range(100)]
    return tables


def mixed_reactions():
    reactions = [make() for make in [random_rows, around_zero, run_to_zero] for _ in range(50)]
    reactions += [coarse_decay() for _ in range(300)]
    return reactions


def compare_graphs(tables):
    kinds = {kind for rows in tables for kind in check_table(rows)}
    assert kinds == {
        *["fit", "conflict", "unlimited", "undefined", "more", "requested", "another fits"],
        *[f"{count} to check" for count in range(3)],
        *[f"{name} for a {outcome}" for name in TITLES for outcome in ["fit", "conflict"]],
        *[f"{name} without dots for a fit" for name in ["ln", "reciprocal"]],
        *[f"{name} without dots for a conflict" for name in ["ln", "reciprocal"]],
    }, kinds


def compare_orders(reactions):
    kinds = {kind for rows in reactions for kind in check_kinetics(rows)}
    for rows in reactions[::3]:
        kinds.update(check_kinetics(*toward_a_final_value(rows)))

    labels = ["k", "starting value", "half-life", "first half-life"]
    assert kinds == {
        *["before time zero", "past the reaction's end", "no order", "unlimited k", "not falling"],
        *[f"one {label}" for label in labels],
        *[f"{label} with a range" for label in labels],
        *[f"late {name}" for name in TITLES],
        "shortest half-life isn't the steepest line's",
    }, kinds


def compare_omitting_with_deleting(tables, reactions):
    """The strays come from other tables, so they may be early, negative or of another size."""
    exit_codes = set()
    for rows in tables[::3] + reactions[::4]:
        source = random.choice([rows, random.choice(tables)])
        strays = random.choices(source, k=random.randint(1, 4))
        readings, (value, uncertainty) = toward_a_final_value(rows)
        options = random.choice([[], ["-t", "ln"], ["-t", "reciprocal"]])
        exit_codes |= {
            check_omitting(rows, strays, options),
            check_omitting(rows, strays, ["--kinetics"]),
            check_omitting(readings, strays, ["--final", f"{value}+-{uncertainty}"]),
        }
    assert exit_codes == {0, 1}, exit_codes


def main():
    random.seed(1)
    tables = mixed_tables()
    compare_graphs(tables)
    reactions = mixed_reactions()
    compare_orders(reactions)
    compare_omitting_with_deleting(tables, reactions)


if __name__ == "__main__":
    main()
