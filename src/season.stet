// A season to plan. Recipes, ingredients and weeks are known by their positions in its lists.

pub type Money = Decimal(2)
pub type Quantity = Decimal(3)

// These ranges keep a price times an amount within 64 bits.
pub type Price = Money where 0 <= it <= 1_000_000
pub type CaseSize = Quantity where 0 < it <= 1_000_000
pub type Portion = Quantity where 0 <= it <= 1_000_000
pub type Orders = Int where 0 <= it <= 100_000_000
pub type Percent = Int where 0 <= it <= 1000

pub type Positive = Int where it >= 1

// The recipes of one week.
pub type Menu = List<Size>

// What's on hand when the season starts. With 2 weeks left, it may be used in weeks 1 and 2.
pub data Stock { amount: Portion = 0, weeks_left: Positive = 1 }

// What isn't perishable keeps forever, so its `keeps_weeks` and `weeks_left` mean nothing.
pub data Ingredient {
  name: Text,
  unit: Text,
  case_size: CaseSize,
  case_price: Price,
  is_perishable: Bool,
  keeps_weeks: Positive = 1,  // with 3, a case bought for week 1 may be used in weeks 1 to 3
  stock: Stock = Stock {},
  is_available: Bool = true,
}

pub data Use { ingredient: Size, per_order: Portion }

pub data Recipe {
  name: Text,
  cuisine: Size,
  expected_orders: Orders,  // in a week of normal demand, which is also its popularity
  uses: List<Use>,
  weeks_since_served: Positive?,  // 1 if it was served in the week before the season
}

pub data Diet { name: Text, minimum: Size, recipes: Set<Size> }

pub data Week { name: Text, demand_percent: Percent, announced: Menu? }

// A serving is a recipe on the menu of a week that isn't closed. A closed week has a full menu too,
// and may be announced or unannounced.
pub fn Week.is_closed(self) -> Bool { @demand_percent == 0 }

pub data Season {
  recipes_per_week: Positive,
  repeat_after_weeks: Positive,  // with 4, a recipe of week 1 may return in week 5
  max_per_cuisine: Positive,
  diets: List<Diet>,
  cuisines: List<Text>,
  ingredients: List<Ingredient>,
  recipes: List<Recipe>,
  weeks: List<Week>,
}
