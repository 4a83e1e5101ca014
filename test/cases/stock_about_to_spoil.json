{
  "recipes_per_week": 1,
  "repeat_after_weeks": 3,
  "ingredients": [
    {"name": "basil", "unit": "g", "case_size": 1000, "case_price": 24},
    {"name": "cream", "unit": "l", "case_size": 12, "case_price": 54},
    {"name": "feta", "unit": "kg", "case_size": 10, "case_price": 90, "keeps_weeks": 4, "stock": {"amount": 7.5, "weeks_left": 1}}
  ],
  "recipes": [
    {"name": "Chicken korma", "cuisine": "Indian", "expected_orders": 100, "uses": {"cream": 0.1}},
    {"name": "Pesto pasta", "cuisine": "Italian", "expected_orders": 90, "uses": {"basil": 10}},
    {"name": "Greek salad", "cuisine": "Greek", "expected_orders": 70, "uses": {"feta": 0.1}}
  ],
  "weeks": [
    {"name": "1 March"},
    {"name": "8 March"},
    {"name": "15 March", "demand_percent": 115}
  ]
}
