"""Builds large sites for the scripts here. `campus` makes one, and the others change it in place."""
import random

ROWS_PER_HALL = 10
RACKS_PER_ROW = 20
MODULES = 4
KINDS = ["feed", "switch", "generator", "battery", "cooler"]


def campus(halls, days):
    site = {
        "feeds": [{"name": "substation", "watts": halls * 3_000_000}],
        "switches": [], "generators": [], "batteries": [], "coolers": [], "racks": [],
        "grades": [
            {"name": "bronze"},
            {"name": "silver", "blackouts": True},
            {"name": "gold", "failures": KINDS},
            {"name": "platinum", "blackouts": True, "failures": KINDS},
        ],
        "schedule": {
            "minutes": days * 1440,
            "blackouts": [{"start_minute": 60 + n * 480, "minutes": 240} for n in range(days * 3)],
        },
    }
    for hall in range(halls):
        add_hall(site, f"h{hall}", days, size=100 + hall)
    return site


def add_hall(site, hall, days, size):
    """Each hall is fully redundant but for one rack. Their stores differ, so events seldom coincide."""
    for side in "ab":
        site["generators"].append({
            "name": f"{hall}-gen-{side}", "watts": 2_000_000, "start_seconds": size // 4,
            "fuel_watt_hours": days * 24 * 2_000_000,
        })
        site["switches"].append({
            "name": f"{hall}-ats-{side}", "watts": 2_000_000,
            "from": ["substation", f"{hall}-gen-{side}"],
        })
        site["batteries"].append({
            "name": f"{hall}-ups-{side}", "watts": 1_500_000, "from": f"{hall}-ats-{side}",
            "watt_hours": size * 2000, "charge_watts": size * 1000,
        })

    coolers = [f"{hall}-crac-{n}" for n in range(6)]
    for name in coolers:
        site["coolers"].append({
            "name": name, "watts": 40_000, "from": [f"{hall}-ups-a", f"{hall}-ups-b"],
            "removes_watts": 200_000,
        })

    for row in range(ROWS_PER_HALL):
        cords = [f"{hall}-pdu-{row}{side}" for side in "ab"]
        for cord in cords:
            site["feeds"].append({"name": cord, "watts": 100_000, "from": f"{hall}-ups-{cord[-1]}"})
        for place in range(RACKS_PER_ROW):
            site["racks"].append({
                "name": f"{hall}-r{row}-{place}", "watts": 4000 + place,
                "from": cords[:1] if row == place == 0 else cords,
                "cooled_by": coolers, "promised": "platinum",
            })


def share_coolers_between_rows(site):
    """Puts each row between two coolers that can each take just one row, and shuffles the racks.

    Only one cooler on the whole campus is spare, so a failure moves the heat of many rows.
    """
    halls = [battery["name"].split("-")[0] for battery in site["batteries"][::2]]
    rows = len(site["racks"]) // RACKS_PER_ROW
    row_watts = sum(rack["watts"] for rack in site["racks"][:RACKS_PER_ROW])
    site["coolers"] = [
        {
            "name": f"crac-{n}", "watts": 20_000, "removes_watts": row_watts,
            "from": [f"{halls[n % len(halls)]}-ups-{side}" for side in "ab"],
        }
        for n in range(rows + 1)
    ]
    for at, rack in enumerate(site["racks"]):
        row = at // RACKS_PER_ROW
        rack["cooled_by"] = [f"crac-{row}", f"crac-{row + 1}"]
    random.Random(1).shuffle(site["racks"])


def with_rack_batteries(site, spread):
    """Replaces the halls' batteries with one on each of a rack's cords, but for the coolers.

    Each rack draws `spread` watts less than the one before, so their batteries fill at different
    times unless that's 0.
    """
    for feed in site["feeds"][1:]:
        feed["from"] = feed["from"].replace("-ups-", "-ats-")
    for at, rack in enumerate(site["racks"]):
        rack["watts"] = 4000 - at % 200 * spread
        for side, cord in enumerate(rack["from"]):
            site["batteries"].append({
                "name": f"{rack['name']}-ups-{side}", "watts": 8000, "from": cord,
                "watt_hours": 1000, "charge_watts": 100,
            })
        rack["from"] = [f"{rack['name']}-ups-{side}" for side in range(len(rack["from"]))]
    return site


def with_backup_generators(site):
    """Gives each generator a backup. The main ones run dry at a different time in each hall."""
    for at, (main, switch) in enumerate(zip(list(site["generators"]), site["switches"])):
        main["fuel_watt_hours"] = (at // 2 + 1) * 2_000_000
        name = f"{main['name']}-backup"
        site["generators"].append({"name": name, "watts": 2_000_000, "start_seconds": 120})
        switch["from"].append(name)
    return site


def with_modules(site, **changes):
    """Splits each battery into modules, which are joined by a sharing switch that takes its name."""
    batteries, site["batteries"] = site["batteries"], []
    for battery in batteries:
        module = {key: battery[key] // MODULES for key in ("watts", "watt_hours", "charge_watts")}
        names = [f"{battery['name']}-{number}" for number in range(MODULES)]
        site["batteries"] += [{**battery, **module, "name": name} for name in names]
        site["batteries"][-MODULES].update(changes)
        site["switches"].append({
            "name": battery["name"], "watts": battery["watts"], "from": names,
            "parallel": True, "share": True,
        })
    return site


def without_generators(site):
    """Takes the generators from half of the halls."""
    count = len(site["generators"]) // 2
    del site["generators"][:count]
    for ats in site["switches"][:count]:
        ats["from"].pop()


def staggered(site):
    """Gives each side of each hall its own grid connection and blackout times."""
    del site["feeds"][0]
    site["schedule"]["blackouts"] = []
    for at, ats in enumerate(site["switches"]):
        grid = ats["from"][0] = f"grid-{at}"
        site["feeds"].append({"name": grid, "watts": 3_000_000})
        site["schedule"]["blackouts"] += [
            {"start_minute": n * 480 + (at + n * 3) % 8 * 30, "minutes": 150, "feeds": [grid]}
            for n in range(21)
        ]


def strips(site):
    """Puts a power strip on each of a rack's cords."""
    for rack in site["racks"]:
        new = [{"name": f"{rack['name']}-{it}", "watts": 7000, "from": it} for it in rack["from"]]
        site["feeds"] += new
        rack["from"] = [strip["name"] for strip in new]


def row_batteries(site):
    """Gives each side of each row a UPS, and has the racks draw 2 to 5 kW."""
    for at, rack in enumerate(site["racks"]):
        rack["watts"] = 2000 + at * 7919 % 2999
    for board in site["feeds"][1:]:
        ups = {
            "name": board["name"] + "-ups", "from": board["from"].replace("ups", "ats"),
            "watts": 100_000, "watt_hours": 20_000, "charge_watts": 10_000,
        }
        site["batteries"].append(ups)
        board["from"] = ups["name"]


def small_tanks(site):
    """Has the fuel run out during the week, in all but the first hall."""
    for generator in site["generators"][2:]:
        generator["fuel_watt_hours"] = 5_000_000
