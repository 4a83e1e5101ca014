{
  "recipes_per_week": 2,
  "repeat_after_weeks": 2,
  "max_per_cuisine": 1,
  "ingredients": [
    {"name": "basil", "unit": "g", "case_size": 1000, "case_price": 24},
    {"name": "cream", "unit": "l", "case_size": 12, "case_price": 54}
  ],
  "recipes": [
    {"name": "Pesto pasta", "cuisine": "Italian", "expected_orders": 60, "uses": {"basil": 10}},
    {"name": "Carbonara", "cuisine": "Italian", "expected_orders": 50, "uses": {}},
    {"name": "Chicken korma", "cuisine": "Indian", "expected_orders": 30, "uses": {"cream": 0.12}},
    {"name": "Basil beef", "cuisine": "Thai", "expected_orders": 40, "uses": {"basil": 10}}
  ],
  "weeks": [{"name": "1 March"}]
}
