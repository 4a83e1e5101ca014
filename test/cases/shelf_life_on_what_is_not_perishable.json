{
  "recipes_per_week": 1,
  "repeat_after_weeks": 4,
  "ingredients": [
    {"name": "basil", "unit": "g", "case_size": 1000, "case_price": 24},
    {"name": "cream", "unit": "l", "case_size": 12, "case_price": 54, "keeps_weeks": 2},
    {"name": "feta", "unit": "kg", "case_size": 10, "case_price": 90, "keeps_weeks": 3},
    {"name": "basmati", "unit": "kg", "case_size": 25, "case_price": 40, "perishable": false, "keeps_weeks": 50}
  ],
  "recipes": [
    {"name": "Chicken korma", "cuisine": "Indian", "expected_orders": 100, "uses": {"cream": 0.06, "basmati": 0.15}},
    {"name": "Pesto pasta", "cuisine": "Italian", "expected_orders": 90, "uses": {"basil": 10}},
    {"name": "Mushroom stroganoff", "cuisine": "Russian", "expected_orders": 80, "uses": {"cream": 0.06, "basmati": 0.15}},
    {"name": "Greek salad", "cuisine": "Greek", "expected_orders": 70, "uses": {"feta": 0.1}}
  ],
  "weeks": [
    {"name": "1 March", "demand_percent": 110},
    {"name": "8 March", "demand_percent": 120},
    {"name": "15 March", "demand_percent": 80},
    {"name": "22 March", "demand_percent": 90}
  ]
}
