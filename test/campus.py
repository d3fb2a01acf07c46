#!/usr/bin/env python3
"""Grades a large campus with the built program, $PROGRAM, through days of three blackouts each.

usage: campus.py [HALLS [DAYS]]
"""
import sys

sys.dont_write_bytecode = True
from program import check_grades
from sites import campus, share_coolers_between_rows, with_backup_generators, with_rack_batteries


def main():
    halls = int(sys.argv[1]) if len(sys.argv) > 1 else 10
    days = int(sys.argv[2]) if len(sys.argv) > 2 else 7
    site = campus(halls, days)
    check_grades(site)
    share_coolers_between_rows(site)
    check_grades(site)
    check_grades(with_backup_generators(campus(halls, days)))

    alike = check_grades(with_rack_batteries(campus(1, days), spread=0))
    varied = check_grades(with_rack_batteries(campus(1, days), spread=10))
    assert varied < 5 * alike, f"{varied:.1f} s with varied loads, and {alike:.1f} s with equal ones"

    # With no fuel, every battery runs out, and no trial above silver can change a verdict.
    site = with_rack_batteries(campus(1, days), spread=10)
    for generator in site["generators"]:
        generator["fuel_watt_hours"] = 0
    stranded = check_grades(site, two_cords="bronze", one_cord="bronze")
    assert stranded < 5 * alike, f"{stranded:.1f} s with no fuel, and {alike:.1f} s with fuel"


main()
