[
  {"name": "lab-2", "watts": 500, "from": ["ups-lab"], "cooled_by": ["crac-lab"], "promised": "bronze"},
  {"name": "bank-3", "watts": 7000, "from": ["ups-a", "ups-b"], "cooled_by": ["crac-1", "crac-2"], "promised": "platinum"},
  {"name": "bank-2", "watts": 6000, "from": ["ups-a", "ups-b"], "cooled_by": ["crac-1", "crac-2"], "promised": "platinum", "change": true}
]
