#!/usr/bin/env python3
"""Grades a 2,000-rack week whose UPS modules share their load with the built program, $PROGRAM."""
import sys

sys.dont_write_bytecode = True
from program import check_grades
from sites import campus, with_modules


def main():
    plain = check_grades(campus(halls=10, days=7))
    shared = check_grades(with_modules(campus(halls=10, days=7)))
    assert shared < 30 * plain, f"{shared:.1f} s with modules, and {plain:.1f} s without"

    # The first module of each switch is too small for its share.
    uneven = check_grades(with_modules(campus(halls=10, days=7), watts=50_000))
    assert uneven < 30 * plain, f"{uneven:.1f} s with small modules, and {plain:.1f} s without"


main()
