{
  "recipes_per_week": 2,
  "repeat_after_weeks": 2,
  "diet_minimums": {"vegetarian": 1},
  "ingredients": [
    {"name": "basil", "unit": "g", "case_size": 1000, "case_price": 24, "available": true},
    {"name": "cream", "unit": "l", "case_size": 12, "case_price": 54},
    {"name": "feta", "unit": "kg", "case_size": 10, "case_price": 90, "available": false},
    {"name": "rice", "unit": "kg", "case_size": 25, "case_price": 40, "perishable": false},
    {"name": "filo", "unit": "sheets", "case_size": 200, "case_price": 18, "perishable": false, "available": false}
  ],
  "recipes": [
    {"name": "Spanakopita", "cuisine": "Greek", "diets": ["vegetarian"], "expected_orders": 80, "uses": {"filo": 4, "feta": 0.1}},
    {"name": "Pesto pasta", "cuisine": "Italian", "diets": ["vegetarian"], "expected_orders": 60, "uses": {"basil": 10, "feta": 0}},
    {"name": "Chicken korma", "cuisine": "Indian", "expected_orders": 50, "uses": {"cream": 0.12, "rice": 0.15}},
    {"name": "Mushroom stroganoff", "cuisine": "Russian", "diets": ["vegetarian"], "expected_orders": 40, "uses": {"cream": 0.125, "rice": 0.15}},
    {"name": "Basil beef", "cuisine": "Thai", "expected_orders": 30, "uses": {"basil": 12, "rice": 0.15}},
    {"name": "Prawn saganaki", "cuisine": "Greek", "expected_orders": 70, "uses": {"basil": 4, "feta": 0.05}},
    {"name": "Chicken pie", "cuisine": "Greek", "expected_orders": 90, "uses": {"cream": 0.05, "filo": 3}}
  ],
  "weeks": [{"name": "1 March"}, {"name": "8 March", "demand_percent": 105}]
}
