// What --purchases prints.
import server/scenarios { CommandResult }
import /src/main { case, listing, run_on }
import /src/testing/samples { small_json }

const header = "week,ingredient,unit,needed,cases,cost,wasted,waste_cost,carried\n"

// A season with one week, in which one recipe is served.
fn single(ingredient: Str, orders: Int, per_order: Str, week: Str = `"w"`) -> List<u8> {
  concat([
    `{"recipes_per_week": 1, "repeat_after_weeks": 1, "weeks": [{"name": `,
    week,
    `}], "ingredients": [{"name": "salt", `,
    ingredient,
    `}], "recipes": [{"name": "Soup", "cuisine": "French", "expected_orders": `,
    "{orders}, \"uses\": \{\"salt\": {per_order}}}]}",
  ])
}

// What's bought, carried and wasted.

test "the list is for the report's menus, and has what isn't perishable too" with scenarios {
  rows = """
    1 March,basil,g,960,1,24.00,40,0.96,0
    1 March,rice,kg,4.5,1,40.00,0,0.00,20.5
    8 March,cream,l,11.61,1,54.00,0.39,1.76,0
    8 March,rice,kg,14.25,0,0.00,0,0.00,6.25

    """
  expect run_on(small_json, listing) == CommandResult { stdout: header + rows }
}

test "a season that needs nothing has only the header" with scenarios {
  season = single(`"unit": "g", "case_size": 1, "case_price": 1`, 0, "1")
  expect run_on(season, listing) == CommandResult { stdout: header }
}

test "a case that's shared across weeks is carried" with scenarios {
  rows = """
    1 March,basil,g,990,1,24.00,10,0.24,0
    8 March,feta,kg,8.4,1,90.00,0,0.00,1.6
    15 March,cream,l,3.84,1,54.00,0,0.00,8.16
    15 March,feta,kg,0,0,0.00,0,0.00,1.6
    15 March,rice,kg,9.6,1,40.00,0,0.00,15.4
    22 March,cream,l,5.4,0,0.00,2.76,12.42,0
    22 March,feta,kg,0,0,0.00,1.6,14.40,0
    22 March,rice,kg,13.5,0,0.00,0,0.00,1.9

    """
  expect run_on(case("case_shared_across_weeks"), listing)
    == CommandResult { stdout: header + rows }
}

test "stock and leftovers age through announced weeks" with scenarios {
  rows = """
    1 March,feta,kg,3,0,0.00,0,0.00,1
    1 March,cream,l,0,0,0.00,0,0.00,30
    1 March,rice,kg,0,0,0.00,0,0.00,15
    8 March,feta,kg,3,1,90.05,0,0.00,8
    8 March,cream,l,0,0,0.00,30,135.00,0
    8 March,rice,kg,0,0,0.00,0,0.00,15
    15 March,feta,kg,0,0,0.00,0,0.00,8
    15 March,cream,l,6,1,54.00,0,0.00,6
    15 March,rice,kg,7.5,0,0.00,0,0.00,7.5
    22 March,feta,kg,3,0,0.00,5,45.03,0
    22 March,cream,l,0,0,0.00,6,27.00,0
    22 March,rice,kg,0,0,0.00,0,0.00,7.5
    29 March,cream,l,12,1,54.00,0,0.00,0
    29 March,rice,kg,15,1,40.00,0,0.00,17.5
    5 April,feta,kg,3,1,90.05,7,63.04,0
    5 April,rice,kg,0,0,0.00,0,0.00,17.5

    """
  expect run_on(case("stock_ages_in_announced_weeks"), listing)
    == CommandResult { stdout: header + rows }
}

// Ingredients that aren't available.

test "the list buys none of what isn't available, and has no notes" with scenarios {
  rows = """
    1 March,basil,g,960,1,24.00,40,0.96,0
    1 March,rice,kg,4.5,1,40.00,0,0.00,20.5
    8 March,cream,l,11.61,1,54.00,0.39,1.76,0
    8 March,rice,kg,14.25,0,0.00,0,0.00,6.25

    """
  expect run_on(case("feta_unavailable"), listing) == CommandResult { stdout: header + rows }
}

test "stock of what isn't available is carried and wasted" with scenarios {
  rows = """
    1 March,basil,g,960,1,24.00,40,0.96,0
    1 March,feta,kg,0,0,0.00,0,0.00,9
    1 March,rice,kg,4.5,1,40.00,0,0.00,20.5
    8 March,cream,l,11.61,1,54.00,0.39,1.76,0
    8 March,feta,kg,0,0,0.00,9,81.00,0
    8 March,rice,kg,14.25,0,0.00,0,0.00,6.25

    """
  expect run_on(case("feta_unavailable_but_in_stock"), listing)
    == CommandResult { stdout: header + rows }
}

test "an announced week buys what isn't available as usual, stock first" with scenarios {
  rows = """
    1 March,basil,g,360,1,24.00,640,15.36,0
    1 March,rice,kg,4.5,1,40.00,0,0.00,20.5
    1 March,feta,kg,8,1,90.00,5,45.00,0
    8 March,cream,l,11.61,1,54.00,0.39,1.76,0
    8 March,rice,kg,14.25,0,0.00,0,0.00,6.25

    """
  expect run_on(case("announced_week_lacks_feta"), listing)
    == CommandResult { stdout: header + rows }
}

test "nothing is bought for a week that's announced and closed" with scenarios {
  rows = """
    1 March,basil,g,600,1,24.00,400,9.60,0
    1 March,cream,l,6,1,54.00,6,27.00,0
    1 March,rice,kg,7.5,1,40.00,0,0.00,17.5
    8 March,rice,kg,0,0,0.00,0,0.00,17.5

    """
  expect run_on(case("announced_closed_week_lacks_feta"), listing)
    == CommandResult { stdout: header + rows }
}

// Names.

test "a name is as given, and quoted only for a comma, a quote or a line break" with scenarios {
  (name, cell) = each(
    (`" =1+1; 'x'\t "`, " =1+1; 'x'\t "),
    (`"#é"`, "#é"),
    (`"a,b"`, `"a,b"`),
    (`"8\""`, `"8"""`),
    (`"a\nb"`, "\"a\nb\""),
    (`"a\rb"`, "\"a\rb\""),
  )
  season = single(`"unit": "", "case_size": 10, "case_price": 1`, 10, "1", week: name)
  expect run_on(season, listing).stdout == "{header}{cell},salt,,10,1,1.00,0,0.00,0\n"
}

test "names are quoted, and a closed week has no rows" with scenarios {
  rows = `"March 1, 2027","tortillas, 8""",each,6000,5,1552.50,0,0.00,0`
    + "\n"
    + `"March 1, 2027",basil,g,1250,2,48.00,750,18.00,0`
    + "\n"
  expect run_on(case("quoted_names_and_a_closed_week"), listing)
    == CommandResult { stdout: header + rows }
}

// The largest figures.

test "a figure may be exactly a million million" with scenarios {
  season = single(`"unit": "g", "case_size": 1, "case_price": 1`, 1_000_000, "1000000")
  expect run_on(season, listing).stdout
    == header + "w,salt,g,1000000000000,1000000000000,1000000000000.00,0,0.00,0\n"
}

test "any larger figure refuses the list with 2, and not the report" with scenarios {
  stock = `, "stock": {"amount": 1000000, "weeks_left": 1}`
  season = each(
    single(`"unit": "g", "case_size": 10, "case_price": 1`, 1_000_001, "1000000"),     // needed
    single(`"unit": "g", "case_size": 0.999, "case_price": 0`, 1_000_000, "1000000"),  // cases
    single(`"unit": "g", "case_size": 1, "case_price": 1.01`, 1_000_000, "1000000"),   // cost
    single(`"unit": "g", "case_size": 0.999, "case_price": 1000000` + stock, 0, "0"),  // waste_cost
    single(`"unit": "g", "case_size": 0.001, "case_price": 1000000`, 100_000_000, "1000000"),
  )
  problem = "a figure for salt in w is too large for the purchase list"
  expect run_on(season, listing) == CommandResult {
    exit_code: 2,
    stderr: "menus: {problem}, which goes up to 1,000,000,000,000\n",
  }

  expect run_on(season).exit_code == 0
}

test "the refusal of a figure names its ingredient and its week" with scenarios {
  problem = "a figure for basil in 1 March is too large for the purchase list"
  expect run_on(case("too_much_basil_to_list"), listing) == CommandResult {
    exit_code: 2,
    stderr: "menus: {problem}, which goes up to 1,000,000,000,000\n",
  }
}
