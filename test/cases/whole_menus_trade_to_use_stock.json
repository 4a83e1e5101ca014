{
  "recipes_per_week": 2,
  "repeat_after_weeks": 2,
  "max_per_cuisine": 1,
  "diet_minimums": {"vegetarian": 1},
  "ingredients": [
    {"name": "cream", "unit": "l", "case_size": 12, "case_price": 54, "stock": {"amount": 12, "weeks_left": 1}}
  ],
  "recipes": [
    {"name": "Pesto pasta", "cuisine": "Italian", "diets": ["vegetarian"], "expected_orders": 60, "uses": {}},
    {"name": "Chicken tikka", "cuisine": "Indian", "expected_orders": 50, "uses": {}},
    {"name": "Paneer korma", "cuisine": "Indian", "diets": ["vegetarian"], "expected_orders": 40, "uses": {"cream": 0.15}},
    {"name": "Carbonara", "cuisine": "Italian", "expected_orders": 30, "uses": {"cream": 0.2}}
  ],
  "weeks": [{"name": "1 March"}, {"name": "8 March"}, {"name": "15 March"}, {"name": "22 March"}]
}
