#!/usr/bin/env python3
"""Grades a 2,000-rack week whose UPS modules share their load with the built program, $PROGRAM."""
import sys

sys.dont_write_bytecode = True
from campus import campus, check_grades

MODULES = 4


def with_modules(site, **changes):
    """Splits each battery into modules, which are joined by a sharing switch that takes its name."""
    batteries, site["batteries"] = site["batteries"], []
    for battery in batteries:
        module = {key: battery[key] // MODULES for key in ("watts", "watt_hours", "charge_watts")}
        names = [f"{battery['name']}-{number}" for number in range(MODULES)]
        site["batteries"] += [{**battery, **module, "name": name} for name in names]
        site["batteries"][-MODULES].update(changes)
        site["switches"].append({
            "name": battery["name"], "watts": battery["watts"], "from": names,
            "parallel": True, "share": True,
        })
    return site


def main():
    plain = check_grades(campus(halls=10, days=7))
    shared = check_grades(with_modules(campus(halls=10, days=7)))
    assert shared < 30 * plain, f"{shared:.1f} s with modules, and {plain:.1f} s without"

    # The first module of each switch is too small for its share.
    uneven = check_grades(with_modules(campus(halls=10, days=7), watts=50_000))
    assert uneven < 30 * plain, f"{uneven:.1f} s with small modules, and {plain:.1f} s without"


if __name__ == "__main__":
    main()
