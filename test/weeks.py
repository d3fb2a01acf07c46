#!/usr/bin/env python3
"""Times ordinary 2,000-rack weeks, and an order, with the built program, $PROGRAM."""
import hashlib
import json
import os
import random
import subprocess
import sys
import tempfile

sys.dont_write_bytecode = True
from campus import campus, processor_seconds
from sharing import with_modules


def without_generators(site):
    """Takes the generators from half of the halls."""
    count = len(site["generators"]) // 2
    del site["generators"][:count]
    for ats in site["switches"][:count]:
        ats["from"].pop()


def staggered(site):
    """Gives each side of each hall its own grid connection and blackout times."""
    del site["feeds"][0]
    site["schedule"]["blackouts"] = []
    for at, ats in enumerate(site["switches"]):
        grid = ats["from"][0] = f"grid-{at}"
        site["feeds"].append({"name": grid, "watts": 3_000_000})
        site["schedule"]["blackouts"] += [
            {"start_minute": n * 480 + (at + n * 3) % 8 * 30, "minutes": 150, "feeds": [grid]}
            for n in range(21)
        ]


def strips(site):
    """Puts a power strip on each of a rack's cords."""
    for rack in site["racks"]:
        new = [{"name": f"{rack['name']}-{it}", "watts": 7000, "from": it} for it in rack["from"]]
        site["feeds"] += new
        rack["from"] = [strip["name"] for strip in new]


def row_batteries(site):
    """Gives each side of each row a UPS, and has the racks draw 2 to 5 kW."""
    for at, rack in enumerate(site["racks"]):
        rack["watts"] = 2000 + at * 7919 % 2999
    for board in site["feeds"][1:]:
        ups = {
            "name": board["name"] + "-ups", "from": board["from"].replace("ups", "ats"),
            "watts": 100_000, "watt_hours": 20_000, "charge_watts": 10_000,
        }
        site["batteries"].append(ups)
        board["from"] = ups["name"]


def small_tanks(site):
    """Has the fuel run out during the week, in all but the first hall."""
    for generator in site["generators"][2:]:
        generator["fuel_watt_hours"] = 5_000_000


def changed_campus(changes, halls=10):
    site = campus(halls, days=7)
    for change in changes:
        change(site)
    return site


def report_on(site, *flags):
    """Returns the report, which has to take under a minute, and the processor time that it took."""
    start = processor_seconds()
    run = subprocess.run(
        [os.environ["PROGRAM"], *flags],
        input=json.dumps(site), capture_output=True, text=True, timeout=60,
    )
    assert run.returncode == 1, run.stderr
    return run.stdout, processor_seconds() - start


def check_week(changes, kept, digest):
    """The digest is that of the report from when each trial ran through the whole site."""
    report, _ = report_on(changed_campus(changes))
    assert report.endswith(f"promises kept: {kept} of 2000\n"), report[-100:]
    assert hashlib.sha256(report.encode()).hexdigest().startswith(digest), changes


def check_order():
    """Ten halls run out of fuel, and the order is for an eleventh, which doesn't."""
    site = campus(halls=11, days=7)
    for at, generator in enumerate(site["generators"][:20]):
        generator["fuel_watt_hours"] = 2_000_000 + at * 700_000
    order = dict(site["racks"][-1], watts=250_000)
    del site["racks"][1999:]

    with tempfile.NamedTemporaryFile("w") as orders:
        json.dump([order], orders)
        orders.flush()
        report, _ = report_on(site, "--orders", orders.name)

    lines = report.splitlines()
    assert lines[0] == "h10-r9-19: REFUSED (250000 W, platinum)", report
    assert [it for it in lines if "could have" in it] == ["  could have 100000 W at platinum"], report


def check_growth(seed):
    """Whatever is in the halls, five times as many may take only about five times as long."""
    every = [without_generators, staggered, strips, row_batteries, small_tanks, with_modules]
    drawn = random.Random(seed).sample(every, 3)
    changes = [change for change in every if change in drawn]
    _, few = report_on(changed_campus(changes, halls=2))
    _, many = report_on(changed_campus(changes, halls=10))
    names = ", ".join(change.__name__ for change in changes)
    assert many < 15 * few + 1, f"{names}: {many:.1f} s for ten halls, and {few:.1f} s for two"


def main():
    for seed in range(5):
        check_growth(seed)

    check_week([without_generators, with_modules], 995, "685d4d35478e2624")
    check_week([staggered, strips], 1990, "ebbeb057192315dc")
    check_week([staggered, with_modules], 1990, "cce341b52e5b3899")
    check_week([row_batteries, small_tanks], 199, "ffae82264bfc0210")
    check_order()


main()
