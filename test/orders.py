#!/usr/bin/env python3
"""Answers the largest order for a 2,000-rack week with the built program, $PROGRAM."""
import json
import os
import subprocess
import sys
import tempfile

sys.dont_write_bytecode = True
from campus import RACKS_PER_ROW, campus, check_grades, processor_seconds


def answer_to(order, site):
    with tempfile.NamedTemporaryFile("w") as orders:
        json.dump([order], orders)
        orders.flush()
        run = subprocess.run(
            [os.environ["PROGRAM"], "--json", "--orders", orders.name],
            input=json.dumps(site), capture_output=True, text=True,
        )
    assert run.returncode == 1, run.stderr
    [answer] = json.loads(run.stdout)["answers"]
    return answer


def main():
    site = campus(halls=10, days=7)
    graded = sum(check_grades(site) for _ in range(20)) / 20  # one is too quick to time well

    row = site["racks"][-RACKS_PER_ROW:]
    start = processor_seconds()
    answer = answer_to(dict(row[0], name="new", watts=10**12), site)
    answered = processor_seconds() - start

    # Either of the row's distribution boards has to carry all of it.
    assert answer["offer_watts"] == 100_000 - sum(rack["watts"] for rack in row), answer
    assert answer["offer_grade"] is None, answer
    assert answered < 45 * graded, f"{answered:.1f} s for an order, and {graded:.1f} s to grade"


main()
