{
  "zones": [
    {"name": "North window", "desks": 16},
    {"name": "North middle", "desks": 14},
    {"name": "Library", "desks": 12},
    {"name": "Atrium", "desks": 18},
    {"name": "Kitchen side", "desks": 14},
    {"name": "South middle", "desks": 16},
    {"name": "South window", "desks": 14},
    {"name": "Annex", "desks": 12},
    {"name": "Stairs", "desks": 0}
  ],
  "walkways": [
    {"between": ["North window", "North middle"], "meters": 12},
    {"between": ["North middle", "Library"], "meters": 15},
    {"between": ["North middle", "Atrium"], "meters": 18},
    {"between": ["Atrium", "Kitchen side"], "meters": 10},
    {"between": ["Atrium", "South middle"], "meters": 18},
    {"between": ["Kitchen side", "South window"], "meters": 20},
    {"between": ["South middle", "South window"], "meters": 12},
    {"between": ["Library", "Stairs"], "meters": 8},
    {"between": ["South middle", "Stairs"], "meters": 30},
    {"between": ["Stairs", "Annex"], "meters": 20}
  ],
  "borders": [
    ["North window", "North middle"],
    ["North middle", "Library"],
    ["North middle", "Atrium"],
    ["Atrium", "Kitchen side"],
    ["Atrium", "South middle"],
    ["South middle", "South window"]
  ],
  "teams": [
    {"name": "Platform", "people": 9, "zone": "North window", "noise": "quiet"},
    {"name": "Finance", "people": 5, "zone": "North window", "noise": "quiet"},
    {"name": "Marketing", "people": 6, "zone": "North middle"},
    {"name": "Design", "people": 6, "zone": "North middle"},
    {"name": "Research", "people": 5, "zone": "Library", "noise": "quiet"},
    {"name": "People", "people": 4, "zone": "Library"},
    {"name": "Apps", "people": 10, "zone": "Atrium"},
    {"name": "Operations", "people": 5, "zone": "Atrium"},
    {"name": "Sales", "people": 10, "zone": "Kitchen side", "noise": "loud"},
    {"name": "Product", "people": 6, "zone": "South middle"},
    {"name": "Recruiting", "people": 4, "zone": "South middle", "noise": "loud"},
    {"name": "Testing", "people": 5, "zone": "South window"},
    {"name": "Support", "people": 8, "zone": "South window", "noise": "loud"},
    {"name": "Legal", "people": 3, "zone": "Annex", "noise": "quiet"},
    {"name": "Data", "people": 6, "zone": "Annex"}
  ],
  "contacts": [
    {"between": ["Product", "Design"], "trips": 60},
    {"between": ["Product", "Apps"], "trips": 45},
    {"between": ["Apps", "Testing"], "trips": 70},
    {"between": ["Apps", "Platform"], "trips": 40},
    {"between": ["Platform", "Data"], "trips": 50},
    {"between": ["Data", "Research"], "trips": 35},
    {"between": ["Design", "Research"], "trips": 20},
    {"between": ["Sales", "Marketing"], "trips": 55},
    {"between": ["Sales", "Support"], "trips": 30},
    {"between": ["Support", "Testing"], "trips": 20},
    {"between": ["Sales", "Legal"], "trips": 10},
    {"between": ["Finance", "Legal"], "trips": 30},
    {"between": ["Finance", "People"], "trips": 15},
    {"between": ["People", "Recruiting"], "trips": 40},
    {"between": ["Operations", "Finance"], "trips": 10},
    {"between": ["Marketing", "Design"], "trips": 15},
    {"between": ["Product", "Data"], "trips": 15}
  ]
}
