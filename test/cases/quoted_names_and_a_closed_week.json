{
  "recipes_per_week": 1,
  "repeat_after_weeks": 1,
  "ingredients": [
    {"name": "tortillas, 8\"", "unit": "each", "case_size": 1200, "case_price": 310.5},
    {"name": "basil", "unit": "g", "case_size": 1000, "case_price": 24}
  ],
  "recipes": [
    {"name": "Fish tacos", "cuisine": "Mexican", "expected_orders": 2000, "uses": {"tortillas, 8\"": 3, "basil": 0.625}}
  ],
  "weeks": [
    {"name": "March 1, 2027"},
    {"name": "Closed", "demand_percent": 0}
  ]
}
