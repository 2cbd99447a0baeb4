{
  "base": "Member",
  "first_month": 1,
  "tiers": [
    {"name": "Silver", "yearly": {"spend": 250, "visits": 1}, "lifetime": {"spend": 5000}},
    {"name": "Gold", "yearly": {"spend": 1000, "visits": 2}},
    {"name": "Platinum", "yearly": {"spend": 3000, "visits": 3}}
  ]
}
