{
  "feeds": [
    {"name": "substation", "watts": 200000},
    {"name": "eskom-a", "watts": 80000, "from": "substation"},
    {"name": "eskom-b", "watts": 80000, "from": "substation"},
    {"name": "pdu-1", "watts": 10000, "from": "ups-a"},
    {"name": "pdu-2", "watts": 10000, "from": "ups-a"}
  ],
  "generators": [
    {"name": "gen-a", "watts": 50000, "start_seconds": 45, "fuel_watt_hours": 900000},
    {"name": "gen-b", "watts": 50000, "start_seconds": 45, "fuel_watt_hours": 900000}
  ],
  "switches": [
    {"name": "ats-a", "watts": 60000, "from": ["eskom-a", "gen-a"]},
    {"name": "ats-b", "watts": 60000, "from": ["eskom-b", "gen-b"]}
  ],
  "batteries": [
    {"name": "ups-a", "watts": 30000, "from": "ats-a", "watt_hours": 8000, "charge_watts": 3000},
    {"name": "ups-b", "watts": 20000, "from": "ats-b", "watt_hours": 8000, "charge_watts": 3000},
    {"name": "ups-lab", "watts": 6000, "from": "eskom-b", "watt_hours": 12000, "charge_watts": 1500}
  ],
  "coolers": [
    {"name": "crac-1", "watts": 3000, "from": ["ups-a", "ups-b"], "removes_watts": 25000},
    {"name": "crac-2", "watts": 3000, "from": ["ups-a", "ups-b"], "removes_watts": 25000},
    {"name": "chiller", "watts": 2000, "from": ["ats-a"], "removes_watts": 8000},
    {"name": "crah", "watts": 500, "from": ["ups-a"], "removes_watts": 8000, "cooled_by": ["chiller"]},
    {"name": "crac-lab", "watts": 1000, "from": ["ups-lab"], "removes_watts": 4000}
  ],
  "racks": [
    {"name": "bank-1", "watts": 8000, "from": ["ups-a", "ups-b"], "cooled_by": ["crac-1", "crac-2"], "promised": "platinum"},
    {"name": "bank-2", "watts": 8000, "from": ["ups-a", "ups-b"], "cooled_by": ["crac-1", "crac-2"], "promised": "platinum"},
    {"name": "shop-1", "watts": 4000, "from": ["pdu-1", "pdu-2"], "cooled_by": ["crac-1", "crac-2"], "promised": "gold"},
    {"name": "shop-2", "watts": 3000, "from": ["ups-a", "ups-b"], "cooled_by": ["crah"], "promised": "silver"},
    {"name": "lab-1", "watts": 3000, "from": ["ups-lab"], "cooled_by": ["crac-lab"], "promised": "bronze"}
  ],
  "grades": [
    {"name": "bronze"},
    {"name": "silver", "blackouts": true},
    {"name": "gold", "failures": ["feed", "switch", "generator", "battery", "cooler"]},
    {"name": "platinum", "blackouts": true, "failures": ["feed", "switch", "generator", "battery", "cooler"]}
  ],
  "schedule": {
    "minutes": 1440,
    "blackouts": [
      {"start_minute": 120, "minutes": 150},
      {"start_minute": 600, "minutes": 150},
      {"start_minute": 960, "minutes": 150}
    ]
  }
}
