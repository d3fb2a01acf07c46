#!/usr/bin/env python3
"""Times ordinary 2,000-rack weeks, and an order, with the built program, $PROGRAM."""
import hashlib
import random
import sys

sys.dont_write_bytecode = True
from program import run
from sites import (
    campus, row_batteries, small_tanks, staggered, strips, with_modules, without_generators,
)

MOST_SECONDS = 60  # for any one run


def changed_campus(changes, halls=10):
    site = campus(halls, days=7)
    for change in changes:
        change(site)
    return site


def check_week(changes, kept, digest):
    """The digest is that of the report from when each trial ran through the whole site."""
    report, _ = run(changed_campus(changes), timeout=MOST_SECONDS)
    assert report.endswith(f"promises kept: {kept} of 2000\n"), report[-100:]
    assert hashlib.sha256(report.encode()).hexdigest().startswith(digest), changes


def check_order():
    """Ten halls run out of fuel, and the order is for an eleventh, which doesn't."""
    site = campus(halls=11, days=7)
    for at, generator in enumerate(site["generators"][:20]):
        generator["fuel_watt_hours"] = 2_000_000 + at * 700_000
    order = dict(site["racks"][-1], watts=250_000)
    del site["racks"][1999:]

    report, _ = run(site, order=order, timeout=MOST_SECONDS)
    lines = report.splitlines()
    assert lines[0] == "h10-r9-19: REFUSED (250000 W, platinum)", report
    assert [it for it in lines if "could have" in it] == ["  could have 100000 W at platinum"], report


def check_growth(seed):
    """Whatever is in the halls, five times as many may take only about five times as long."""
    every = [without_generators, staggered, strips, row_batteries, small_tanks, with_modules]
    drawn = random.Random(seed).sample(every, 3)
    changes = [change for change in every if change in drawn]
    _, few = run(changed_campus(changes, halls=2), timeout=MOST_SECONDS)
    _, many = run(changed_campus(changes, halls=10), timeout=MOST_SECONDS)
    names = ", ".join(change.__name__ for change in changes)
    assert many < 15 * few + 1, f"{names}: {many:.1f} s for ten halls, and {few:.1f} s for two"


def main():
    for seed in range(5):
        check_growth(seed)

    check_week([without_generators, with_modules], 995, "685d4d35478e2624")
    check_week([staggered, strips], 1990, "ebbeb057192315dc")
    check_week([staggered, with_modules], 1990, "cce341b52e5b3899")
    check_week([row_batteries, small_tanks], 199, "ffae82264bfc0210")
    check_order()


main()
