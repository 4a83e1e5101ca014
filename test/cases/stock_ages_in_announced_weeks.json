{
  "recipes_per_week": 1,
  "repeat_after_weeks": 1,
  "ingredients": [
    {"name": "feta", "unit": "kg", "case_size": 10, "case_price": 90.05, "keeps_weeks": 3, "stock": {"amount": 4, "weeks_left": 2}},
    {"name": "cream", "unit": "l", "case_size": 12, "case_price": 54, "keeps_weeks": 2, "stock": {"amount": 30, "weeks_left": 2}},
    {"name": "rice", "unit": "kg", "case_size": 25, "case_price": 40, "perishable": false, "stock": {"amount": 15}},
    {"name": "dill", "unit": "g", "case_size": 500, "case_price": 9, "keeps_weeks": 2}
  ],
  "recipes": [
    {"name": "Greek salad", "cuisine": "Greek", "expected_orders": 30, "uses": {"feta": 0.1}},
    {"name": "Chicken korma", "cuisine": "Indian", "expected_orders": 50, "uses": {"cream": 0.12, "rice": 0.15}}
  ],
  "weeks": [
    {"name": "1 March", "announced": ["Greek salad"]},
    {"name": "8 March", "announced": ["Greek salad"]},
    {"name": "15 March", "announced": ["Chicken korma"]},
    {"name": "22 March", "announced": ["Greek salad"]},
    {"name": "29 March", "announced": ["Chicken korma"], "demand_percent": 200},
    {"name": "5 April", "announced": ["Greek salad"]}
  ]
}
