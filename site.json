{
  "tables": {
    "days_to_acclimatize": 7,
    "rows": [
      {"up_to_wbgt": 25.0, "accustomed": [60, 60, 60, 45], "newcomers": [60, 60, 45, 30]},
      {"up_to_wbgt": 28.0, "accustomed": [60, 60, 45, 30], "newcomers": [60, 45, 30, 15]},
      {"up_to_wbgt": 30.0, "accustomed": [60, 45, 30, 15], "newcomers": [45, 30, 15, 0]},
      {"up_to_wbgt": 31.5, "accustomed": [45, 30, 15, 0], "newcomers": [30, 15, 0, 0]},
      {"up_to_wbgt": 32.5, "accustomed": [30, 15, 0, 0], "newcomers": [15, 0, 0, 0]}
    ],
    "fallback": {
      "wbgt": 31.5,
      "max_age_minutes": 5,
      "coolest_credible_wbgt": 5.0,
      "hottest_credible_wbgt": 45.0
    }
  },
  "no_work_hours": {
    "utc_offset_minutes": 240,
    "periods": [
      {
        "from": "12:30",
        "until": "15:00",
        "first_day": {"month": 6, "day": 15},
        "last_day": {"month": 9, "day": 15}
      }
    ]
  },
  "tasks": {"survey": "light", "rebar": "moderate", "concrete": "heavy", "digging": "very_heavy"},
  "crews": ["steel-1", "steel-2", "concrete-1"],
  "sensors": ["deck-east", "deck-west", "basement"],
  "shelter_capacity": {"deck-cabin": 12, "ground-canteen": 20},
  "locations": {
    "deck": {
      "sensors": ["deck-east", "deck-west"],
      "metres_to_shelter": {"deck-cabin": 25, "ground-canteen": 180}
    },
    "basement": {
      "sensors": ["basement"],
      "metres_to_shelter": {"deck-cabin": 210, "ground-canteen": 40}
    }
  }
}
