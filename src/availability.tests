import ./testing/samples {
  basil, beef, cream, korma, pesto, rice, set_portion, small, stroganoff, without,
}

expect remaining(small()) == [pesto, korma, stroganoff, beef]

test "every recipe that uses the ingredient is off, whether or not it's perishable" {
  expect remaining(without([basil], small())) == [korma, stroganoff]
  expect remaining(without([rice], small())) == [pesto]
  expect remaining(without([basil, cream], small())) == []
}

test "an amount of 0 isn't a use, and any more is, even with no orders" {
  var season = without([basil], small())
  season.recipes[pesto].expected_orders = 0
  set_portion(edit season, pesto, basil, 0.001)
  set_portion(edit season, beef, basil, 0)
  expect remaining(season) == [korma, stroganoff, beef]
}

test "stock doesn't keep a recipe on" {
  var season = without([rice], small())
  season.ingredients[rice].stock.amount = 1_000_000
  expect remaining(season) == [pesto]
}

test "the first that's lacking goes by the season's order of ingredients, and not the recipe's" {
  var season = without([cream, rice], small())
  season.recipes[korma].uses.reverse()
  expect [pesto, korma, stroganoff, beef].map(recipe => first_lacking(season, recipe))
    == [none, cream, cream, rice]
}
