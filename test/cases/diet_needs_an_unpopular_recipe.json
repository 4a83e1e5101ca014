{
  "recipes_per_week": 2,
  "repeat_after_weeks": 2,
  "diet_minimums": {"vegetarian": 1},
  "ingredients": [
    {"name": "basil", "unit": "g", "case_size": 1000, "case_price": 24},
    {"name": "cream", "unit": "l", "case_size": 12, "case_price": 54},
    {"name": "rice", "unit": "kg", "case_size": 25, "case_price": 40, "perishable": false}
  ],
  "recipes": [
    {"name": "Salad", "cuisine": "Greek", "diets": ["vegetarian"], "expected_orders": 1, "uses": {}},
    {"name": "Pesto pasta", "cuisine": "Italian", "diets": ["vegetarian"], "expected_orders": 60, "uses": {"basil": 10}},
    {"name": "Chicken korma", "cuisine": "Indian", "expected_orders": 50, "uses": {"cream": 0.12, "rice": 0.15}},
    {"name": "Mushroom stroganoff", "cuisine": "Russian", "expected_orders": 40, "uses": {"cream": 0.125, "rice": 0.15}},
    {"name": "Basil beef", "cuisine": "Thai", "expected_orders": 30, "uses": {"basil": 12, "rice": 0.15}}
  ],
  "weeks": [
    {"name": "1 March", "announced": ["Pesto pasta", "Chicken korma"]},
    {"name": "8 March", "demand_percent": 105}
  ]
}
