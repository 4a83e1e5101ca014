{
  "recipes_per_week": 5,
  "repeat_after_weeks": 4,
  "max_per_cuisine": 2,
  "diet_minimums": {"vegetarian": 2, "gluten-free": 1},
  "ingredients": [
    {"name": "basil", "unit": "g", "case_size": 5000, "case_price": 95},
    {"name": "coriander", "unit": "g", "case_size": 5000, "case_price": 62},
    {"name": "dill", "unit": "g", "case_size": 2500, "case_price": 48},
    {"name": "mint", "unit": "g", "case_size": 3000, "case_price": 57},
    {"name": "parsley", "unit": "g", "case_size": 5000, "case_price": 51},
    {"name": "tarragon", "unit": "g", "case_size": 2000, "case_price": 74},
    {"name": "cream", "unit": "l", "case_size": 48, "case_price": 196},
    {"name": "crème fraîche", "unit": "kg", "case_size": 24, "case_price": 138},
    {"name": "yogurt", "unit": "kg", "case_size": 30, "case_price": 84},
    {"name": "ricotta", "unit": "kg", "case_size": 24, "case_price": 171},
    {"name": "feta", "unit": "kg", "case_size": 20, "case_price": 188},
    {"name": "spinach", "unit": "kg", "case_size": 18, "case_price": 99},
    {"name": "limes", "unit": "limes", "case_size": 300, "case_price": 66},
    {"name": "rice", "unit": "kg", "case_size": 25, "case_price": 41, "perishable": false}
  ],
  "recipes": [
    {"name": "Pesto linguine", "cuisine": "Italian", "diets": ["vegetarian"],
     "expected_orders": 165, "uses": {"basil": 25}},
    {"name": "Spinach cannelloni", "cuisine": "Italian", "diets": ["vegetarian"],
     "expected_orders": 185, "uses": {"spinach": 0.15, "ricotta": 0.2, "basil": 5}},
    {"name": "Tuscan chicken", "cuisine": "Italian", "diets": ["gluten-free"],
     "expected_orders": 120, "uses": {"cream": 0.15, "spinach": 0.08}},
    {"name": "Lemon ricotta gnocchi", "cuisine": "Italian", "diets": ["vegetarian"],
     "expected_orders": 215, "uses": {"ricotta": 0.125, "parsley": 8}},
    {"name": "Mushroom risotto", "cuisine": "Italian", "diets": ["vegetarian", "gluten-free"],
     "expected_orders": 240, "uses": {"rice": 0.16, "parsley": 10, "cream": 0.05}},
    {"name": "Meatballs al forno", "cuisine": "Italian",
     "expected_orders": 135, "uses": {"basil": 10, "ricotta": 0.06}},
    {"name": "Chicken korma", "cuisine": "Indian", "diets": ["gluten-free"],
     "expected_orders": 115, "uses": {"cream": 0.12, "coriander": 10, "rice": 0.15}},
    {"name": "Saag paneer", "cuisine": "Indian", "diets": ["vegetarian", "gluten-free"],
     "expected_orders": 110, "uses": {"spinach": 0.25, "cream": 0.06}},
    {"name": "Lamb biryani", "cuisine": "Indian", "diets": ["gluten-free"],
     "expected_orders": 95, "uses": {"mint": 10, "yogurt": 0.15, "rice": 0.18}},
    {"name": "Chana masala", "cuisine": "Indian", "diets": ["vegetarian"],
     "expected_orders": 215, "uses": {"coriander": 15, "yogurt": 0.1}},
    {"name": "Tandoori salmon", "cuisine": "Indian", "diets": ["gluten-free"],
     "expected_orders": 180, "uses": {"yogurt": 0.15, "mint": 8, "limes": 1}},
    {"name": "Basil beef", "cuisine": "Thai",
     "expected_orders": 105, "uses": {"basil": 20, "rice": 0.15}},
    {"name": "Green tofu curry", "cuisine": "Thai", "diets": ["vegetarian", "gluten-free"],
     "expected_orders": 160, "uses": {"basil": 10, "coriander": 10, "limes": 1}},
    {"name": "Pork larb", "cuisine": "Thai", "diets": ["gluten-free"],
     "expected_orders": 255, "uses": {"mint": 15, "limes": 2}},
    {"name": "Prawn pad thai", "cuisine": "Thai",
     "expected_orders": 205, "uses": {"coriander": 12, "limes": 1}},
    {"name": "Fish tacos", "cuisine": "Mexican", "diets": ["gluten-free"],
     "expected_orders": 175, "uses": {"coriander": 15, "limes": 2, "crème fraîche": 0.08}},
    {"name": "Bean enchiladas", "cuisine": "Mexican", "diets": ["vegetarian"],
     "expected_orders": 145, "uses": {"crème fraîche": 0.1, "coriander": 8}},
    {"name": "Chicken tinga", "cuisine": "Mexican",
     "expected_orders": 120, "uses": {"feta": 0.05, "limes": 1}},
    {"name": "Sweetcorn tostadas", "cuisine": "Mexican", "diets": ["vegetarian", "gluten-free"],
     "expected_orders": 170, "uses": {"feta": 0.075, "coriander": 10, "limes": 0.5}},
    {"name": "Tarragon chicken", "cuisine": "French", "diets": ["gluten-free"],
     "expected_orders": 155, "uses": {"tarragon": 8, "crème fraîche": 0.15}},
    {"name": "Steak béarnaise", "cuisine": "French", "diets": ["gluten-free"],
     "expected_orders": 95, "uses": {"tarragon": 10, "parsley": 5}},
    {"name": "Leek tart", "cuisine": "French", "diets": ["vegetarian"],
     "expected_orders": 170, "uses": {"crème fraîche": 0.12, "tarragon": 4}},
    {"name": "Salmon in dill sauce", "cuisine": "French",
     "expected_orders": 175, "uses": {"dill": 10, "cream": 0.15}},
    {"name": "Spanakopita", "cuisine": "Greek", "diets": ["vegetarian"],
     "expected_orders": 150, "uses": {"spinach": 0.25, "feta": 0.15, "dill": 10}},
    {"name": "Pork souvlaki", "cuisine": "Greek",
     "expected_orders": 140, "uses": {"yogurt": 0.15, "dill": 5, "mint": 5}},
    {"name": "Prawn saganaki", "cuisine": "Greek", "diets": ["gluten-free"],
     "expected_orders": 185, "uses": {"feta": 0.1, "parsley": 10}},
    {"name": "Courgette fritters", "cuisine": "Greek", "diets": ["vegetarian"],
     "expected_orders": 180, "uses": {"feta": 0.08, "dill": 8, "yogurt": 0.1}},
    {"name": "Falafel and tabbouleh", "cuisine": "Lebanese", "diets": ["vegetarian"],
     "expected_orders": 205, "uses": {"parsley": 40, "mint": 12}},
    {"name": "Lamb kofta", "cuisine": "Lebanese",
     "expected_orders": 115, "uses": {"parsley": 15, "yogurt": 0.12}},
    {"name": "Mujadara", "cuisine": "Lebanese", "diets": ["vegetarian", "gluten-free"],
     "expected_orders": 195, "uses": {"rice": 0.12, "yogurt": 0.1, "parsley": 10}}
  ],
  "weeks": [
    {"name": "2027-03-01", "announced": ["Pesto linguine", "Chicken korma", "Fish tacos", "Spanakopita", "Lamb kofta"]},
    {"name": "2027-03-08"},
    {"name": "2027-03-15"},
    {"name": "2027-03-22", "demand_percent": 85},
    {"name": "2027-03-29", "demand_percent": 80},
    {"name": "2027-04-05"},
    {"name": "2027-04-12"},
    {"name": "2027-04-19"},
    {"name": "2027-04-26"},
    {"name": "2027-05-03", "demand_percent": 110},
    {"name": "2027-05-10"},
    {"name": "2027-05-17"},
    {"name": "2027-05-24"}
  ]
}
