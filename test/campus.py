#!/usr/bin/env python3
"""Grades a large campus with the built program, $PROGRAM, through days of three blackouts each.

usage: campus.py [HALLS [DAYS]]
"""
import json
import os
import random
import resource
import subprocess
import sys

ROWS_PER_HALL = 10
RACKS_PER_ROW = 20
KINDS = ["feed", "switch", "generator", "battery", "cooler"]


def campus(halls, days):
    site = {
        "feeds": [{"name": "substation", "watts": halls * 3_000_000}],
        "switches": [], "generators": [], "batteries": [], "coolers": [], "racks": [],
        "grades": [
            {"name": "bronze"},
            {"name": "silver", "blackouts": True},
            {"name": "gold", "failures": KINDS},
            {"name": "platinum", "blackouts": True, "failures": KINDS},
        ],
        "schedule": {
            "minutes": days * 1440,
            "blackouts": [{"start_minute": 60 + n * 480, "minutes": 240} for n in range(days * 3)],
        },
    }
    for hall in range(halls):
        add_hall(site, f"h{hall}", days, size=100 + hall)
    return site


def add_hall(site, hall, days, size):
    """Each hall is fully redundant but for one rack. Their stores differ, so events seldom coincide."""
    for side in "ab":
        site["generators"].append({
            "name": f"{hall}-gen-{side}", "watts": 2_000_000, "start_seconds": size // 4,
            "fuel_watt_hours": days * 24 * 2_000_000,
        })
        site["switches"].append({
            "name": f"{hall}-ats-{side}", "watts": 2_000_000,
            "from": ["substation", f"{hall}-gen-{side}"],
        })
        site["batteries"].append({
            "name": f"{hall}-ups-{side}", "watts": 1_500_000, "from": f"{hall}-ats-{side}",
            "watt_hours": size * 2000, "charge_watts": size * 1000,
        })

    coolers = [f"{hall}-crac-{n}" for n in range(6)]
    for name in coolers:
        site["coolers"].append({
            "name": name, "watts": 40_000, "from": [f"{hall}-ups-a", f"{hall}-ups-b"],
            "removes_watts": 200_000,
        })

    for row in range(ROWS_PER_HALL):
        cords = [f"{hall}-pdu-{row}{side}" for side in "ab"]
        for cord in cords:
            site["feeds"].append({"name": cord, "watts": 100_000, "from": f"{hall}-ups-{cord[-1]}"})
        for place in range(RACKS_PER_ROW):
            site["racks"].append({
                "name": f"{hall}-r{row}-{place}", "watts": 4000 + place,
                "from": cords[:1] if row == place == 0 else cords,
                "cooled_by": coolers, "promised": "platinum",
            })


def share_coolers_between_rows(site):
    """Puts each row between two coolers that can each take just one row, and shuffles the racks.

    Only one cooler on the whole campus is spare, so a failure moves the heat of many rows.
    """
    halls = [battery["name"].split("-")[0] for battery in site["batteries"][::2]]
    rows = len(site["racks"]) // RACKS_PER_ROW
    row_watts = sum(rack["watts"] for rack in site["racks"][:RACKS_PER_ROW])
    site["coolers"] = [
        {
            "name": f"crac-{n}", "watts": 20_000, "removes_watts": row_watts,
            "from": [f"{halls[n % len(halls)]}-ups-{side}" for side in "ab"],
        }
        for n in range(rows + 1)
    ]
    for at, rack in enumerate(site["racks"]):
        row = at // RACKS_PER_ROW
        rack["cooled_by"] = [f"crac-{row}", f"crac-{row + 1}"]
    random.Random(1).shuffle(site["racks"])


def with_rack_batteries(site, spread):
    """Replaces the halls' batteries with one on each of a rack's cords, but for the coolers.

    Each rack draws `spread` watts less than the one before, so their batteries fill at different
    times unless that's 0.
    """
    for feed in site["feeds"][1:]:
        feed["from"] = feed["from"].replace("-ups-", "-ats-")
    for at, rack in enumerate(site["racks"]):
        rack["watts"] = 4000 - at % 200 * spread
        for side, cord in enumerate(rack["from"]):
            site["batteries"].append({
                "name": f"{rack['name']}-ups-{side}", "watts": 8000, "from": cord,
                "watt_hours": 1000, "charge_watts": 100,
            })
        rack["from"] = [f"{rack['name']}-ups-{side}" for side in range(len(rack["from"]))]
    return site


def with_backup_generators(site):
    """Gives each generator a backup. The main ones run dry at a different time in each hall."""
    for at, (main, switch) in enumerate(zip(list(site["generators"]), site["switches"])):
        main["fuel_watt_hours"] = (at // 2 + 1) * 2_000_000
        name = f"{main['name']}-backup"
        site["generators"].append({"name": name, "watts": 2_000_000, "start_seconds": 120})
        switch["from"].append(name)
    return site


def processor_seconds():
    usage = resource.getrusage(resource.RUSAGE_CHILDREN)
    return usage.ru_utime + usage.ru_stime


def check_grades(site, two_cords="platinum", one_cord="silver"):
    """Returns the processor time that grading took."""
    start = processor_seconds()
    run = subprocess.run(
        [os.environ["PROGRAM"], "--json"], input=json.dumps(site), capture_output=True, text=True
    )
    assert run.returncode == 1, run.stderr

    verdicts = json.loads(run.stdout)
    assert [verdict["rack"] for verdict in verdicts] == [rack["name"] for rack in site["racks"]]
    for verdict, rack in zip(verdicts, site["racks"]):
        assert verdict["grade"] == (two_cords if len(rack["from"]) == 2 else one_cord), verdict
    return processor_seconds() - start


def main():
    halls = int(sys.argv[1]) if len(sys.argv) > 1 else 10
    days = int(sys.argv[2]) if len(sys.argv) > 2 else 7
    site = campus(halls, days)
    check_grades(site)
    share_coolers_between_rows(site)
    check_grades(site)
    check_grades(with_backup_generators(campus(halls, days)))

    alike = check_grades(with_rack_batteries(campus(1, days), spread=0))
    varied = check_grades(with_rack_batteries(campus(1, days), spread=10))
    assert varied < 5 * alike, f"{varied:.1f} s with varied loads, and {alike:.1f} s with equal ones"

    # With no fuel, every battery runs out, and no trial above silver can change a verdict.
    site = with_rack_batteries(campus(1, days), spread=10)
    for generator in site["generators"]:
        generator["fuel_watt_hours"] = 0
    stranded = check_grades(site, two_cords="bronze", one_cord="bronze")
    assert stranded < 5 * alike, f"{stranded:.1f} s with no fuel, and {alike:.1f} s with fuel"


if __name__ == "__main__":
    main()
