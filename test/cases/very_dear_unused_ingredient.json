{
  "recipes_per_week": 1,
  "repeat_after_weeks": 12,
  "ingredients": [
    {"name": "basil", "unit": "g", "case_size": 5000, "case_price": 95},
    {"name": "coriander", "unit": "g", "case_size": 5000, "case_price": 62},
    {"name": "dill", "unit": "g", "case_size": 2500, "case_price": 48},
    {"name": "mint", "unit": "g", "case_size": 3000, "case_price": 57},
    {"name": "parsley", "unit": "g", "case_size": 5000, "case_price": 51},
    {"name": "cream", "unit": "l", "case_size": 48, "case_price": 196},
    {"name": "yogurt", "unit": "kg", "case_size": 30, "case_price": 84},
    {"name": "ricotta", "unit": "kg", "case_size": 24, "case_price": 171},
    {"name": "feta", "unit": "kg", "case_size": 20, "case_price": 188},
    {"name": "spinach", "unit": "kg", "case_size": 18, "case_price": 99},
    {"name": "limes", "unit": "limes", "case_size": 300, "case_price": 66},
    {"name": "rice", "unit": "kg", "case_size": 25, "case_price": 41, "perishable": false},
    {"name": "truffle", "unit": "g", "case_size": 1000, "case_price": 100000}
  ],
  "recipes": [
    {"name": "Courgette fritters", "cuisine": "Greek", "expected_orders": 180, "uses": {"feta": 0.08, "dill": 8, "yogurt": 0.1}},
    {"name": "Pork souvlaki", "cuisine": "Greek", "expected_orders": 140, "uses": {"yogurt": 0.15, "dill": 5, "mint": 5}},
    {"name": "Tuscan chicken", "cuisine": "Italian", "expected_orders": 120, "uses": {"cream": 0.15, "spinach": 0.08}},
    {"name": "Lamb kofta", "cuisine": "Lebanese", "expected_orders": 115, "uses": {"parsley": 15, "yogurt": 0.12}},
    {"name": "Prawn saganaki", "cuisine": "Greek", "expected_orders": 185, "uses": {"feta": 0.1, "parsley": 10}},
    {"name": "Sweetcorn tostadas", "cuisine": "Mexican", "expected_orders": 170, "uses": {"feta": 0.075, "coriander": 10, "limes": 0.5}},
    {"name": "Spinach cannelloni", "cuisine": "Italian", "expected_orders": 185, "uses": {"spinach": 0.15, "ricotta": 0.2, "basil": 5}},
    {"name": "Basil beef", "cuisine": "Thai", "expected_orders": 105, "uses": {"basil": 20, "rice": 0.15}},
    {"name": "Prawn pad thai", "cuisine": "Thai", "expected_orders": 205, "uses": {"coriander": 12, "limes": 1}},
    {"name": "Lemon ricotta gnocchi", "cuisine": "Italian", "expected_orders": 215, "uses": {"ricotta": 0.125, "parsley": 8}},
    {"name": "Tandoori salmon", "cuisine": "Indian", "expected_orders": 180, "uses": {"yogurt": 0.15, "mint": 8, "limes": 1}},
    {"name": "Saag paneer", "cuisine": "Indian", "expected_orders": 110, "uses": {"spinach": 0.25, "cream": 0.06}}
  ],
  "weeks": [
    {"name": "2027-03-01", "demand_percent": 115},
    {"name": "2027-03-08", "demand_percent": 90},
    {"name": "2027-03-15", "demand_percent": 100},
    {"name": "2027-03-22", "demand_percent": 120},
    {"name": "2027-03-29", "demand_percent": 105},
    {"name": "2027-04-05", "demand_percent": 80},
    {"name": "2027-04-12", "demand_percent": 130},
    {"name": "2027-04-19", "demand_percent": 70},
    {"name": "2027-04-26", "demand_percent": 95},
    {"name": "2027-05-03", "demand_percent": 85},
    {"name": "2027-05-10", "demand_percent": 125},
    {"name": "2027-05-17", "demand_percent": 75}
  ]
}
