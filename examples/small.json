{
  "zones": [
    {"name": "West", "desks": 6}, {"name": "Middle", "desks": 4}, {"name": "East", "desks": 5}
  ],
  "walkways": [
    {"between": ["West", "Middle"], "meters": 10}, {"between": ["Middle", "East"], "meters": 20}
  ],
  "borders": [["West", "Middle"], ["Middle", "East"]],
  "teams": [
    {"name": "Sales", "people": 4, "zone": "West", "noise": "loud"},
    {"name": "Design", "people": 3, "zone": "Middle"},
    {"name": "Support", "people": 3, "zone": "East"},
    {"name": "Legal", "people": 2, "zone": "East", "noise": "quiet"}
  ],
  "contacts": [
    {"between": ["Sales", "Support"], "trips": 5}, {"between": ["Sales", "Legal"], "trips": 1}
  ]
}
