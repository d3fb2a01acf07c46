#!/usr/bin/env python3
"""Answers the largest order for a 2,000-rack week with the built program, $PROGRAM."""
import json
import sys

sys.dont_write_bytecode = True
from program import check_grades, run
from sites import RACKS_PER_ROW, campus


def main():
    site = campus(halls=10, days=7)
    graded = sum(check_grades(site) for _ in range(20)) / 20  # one is too quick to time well

    row = site["racks"][-RACKS_PER_ROW:]
    output, answered = run(site, "--json", order=dict(row[0], name="new", watts=10**12))
    [answer] = json.loads(output)["answers"]

    # Either of the row's distribution boards has to carry all of it.
    assert answer["offer_watts"] == 100_000 - sum(rack["watts"] for rack in row), answer
    assert answer["offer_grade"] is None, answer
    assert answered < 45 * graded, f"{answered:.1f} s for an order, and {graded:.1f} s to grade"


main()
