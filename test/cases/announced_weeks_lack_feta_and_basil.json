{
  "recipes_per_week": 2,
  "repeat_after_weeks": 1,
  "max_per_cuisine": 1,
  "diet_minimums": {"vegetarian": 1},
  "ingredients": [
    {"name": "basil", "unit": "g", "case_size": 1000, "case_price": 24, "available": false},
    {"name": "cream", "unit": "l", "case_size": 12, "case_price": 54},
    {"name": "rice", "unit": "kg", "case_size": 25, "case_price": 40, "perishable": false},
    {"name": "feta", "unit": "kg", "case_size": 10, "case_price": 90, "available": false, "stock": {"amount": 3, "weeks_left": 1}}
  ],
  "recipes": [
    {"name": "Spanakopita", "cuisine": "Greek", "diets": ["vegetarian"], "expected_orders": 80, "uses": {"feta": 0.1}},
    {"name": "Prawn saganaki", "cuisine": "Greek", "expected_orders": 70, "uses": {"basil": 4, "feta": 0.05}},
    {"name": "Chicken korma", "cuisine": "Indian", "expected_orders": 50, "uses": {"cream": 0.12, "rice": 0.15}},
    {"name": "Mushroom stroganoff", "cuisine": "Russian", "diets": ["vegetarian"], "expected_orders": 40, "uses": {"cream": 0.125, "rice": 0.15}},
    {"name": "Basil beef", "cuisine": "Thai", "expected_orders": 30, "uses": {"basil": 12, "rice": 0.15}}
  ],
  "weeks": [
    {"name": "1 March", "announced": ["Basil beef", "Spanakopita"]},
    {"name": "8 March", "demand_percent": 105, "announced": ["Prawn saganaki", "Spanakopita"]}
  ]
}
