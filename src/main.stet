// menus [--effort N] [--purchases] SEASON
//
// Plans a season's weekly menus so that they use up perishable cases.
import cli
import io
import system
import ./legacy
import ./planner { Plan }
import ./purchases
import ./purchases_csv
import ./report
import ./season_file

type Effort = Int where 1 <= it <= 1_000_000_000

// Plans a season's weekly menus so that they use up perishable cases.
data Options {
  season: cli.File,  // a JSON file of rules, ingredients, recipes and weeks
  effort: Effort = planner.usual_effort,  // the moves to try for each place on a menu
  purchases: Bool,  // print what to buy each week, as CSV, in place of the report
}

Options is cli.Cli { season as "SEASON", effort as "--effort N" }

table Failure | exit_code: u8 {
  no_plan     | 1
  bad_input   | 2
  lost_output | 3
  python      | 4
}

data Stop { failure: Failure, message: Text }

// Only a plan's report or purchase list is printed, or the help.
claim never uses Stdout except [io.write_stdout, cli.read, cli.report]

claim before io.write_stdout(output) {
  (any report.render(_) returned text { output == text.bytes })
    or any purchases_csv.render(_) returned text { output == text.bytes }
}

fn python_stop(cause: legacy.KitchenError) -> Stop {
  Stop { failure: :python, message: "the Python module failed: {cause.message}" }
}

fn purchase_list(plan: Plan) -> Text {
  list = purchases.list_for(plan) catch e {
    fail match e {
      purchases.TooLarge(figure) => Stop {
        failure: :bad_input,
        message: "a figure for {figure.ingredient} in {figure.week} is too large for the purchase "
          + "list, which goes up to {legacy.largest_figure.with_commas()}",
      }
      legacy.KitchenError(cause) => python_stop(cause)
    }
  }

  purchases_csv.render(list)
}

fn run(options: Options) {
  // The plan that's printed is for the season in the file.
  claim before season_file.parse(source) {
    any io.read(path) returned contents { path == options.season.path() and contents == source }
  }

  claim before planner.plan(season, effort) {
    effort == options.effort
      and any season_file.parse(_) returned parsed { identical(parsed, season) }
  }

  claim before report.render(plan) {
    not options.purchases and any planner.plan(_, _) returned planned { identical(planned, plan) }
  }

  claim before purchases_csv.render(list) {
    options.purchases and any planner.plan(_, _) returned planned { identical(planned, list.plan) }
  }

  // A season that's read is planned, a plan is printed unless its list was asked for and refused,
  // and only the planner refuses for the rules.
  claim after season_file.parse(_) returned _ { planner.plan called }
  claim after planner.plan(_, _) returned _ {
    io.write_stdout called or (options.purchases and purchases.list_for failed _)
  }

  claim succeeds == (io.write_stdout returned _)
  claim (fails Stop { failure: :no_plan, .. }) == (planner.plan failed planner.NoPlan(_))

  source = io.read(options.season.path()) catch e {
    fail Stop { failure: :bad_input, message: "{e}" }
  }

  season = season_file.parse(source) catch e {
    fail Stop { failure: :bad_input, message: "{options.season}: {e.message}" }
  }

  plan = planner.plan(season, options.effort) catch e {
    fail match e {
      planner.NoPlan(reason) => Stop { failure: :no_plan, message: reason.describe(season) }
      legacy.KitchenError(cause) => python_stop(cause)
    }
  }

  output = if options.purchases { purchase_list(plan) } else { report.render(plan) }
  io.write_stdout(output) catch e {
    fail Stop { failure: :lost_output, message: "the output is incomplete: {e}" }
  }
}

fn main() -> u8 {
  options = cli.read<Options>("menus") catch e { return cli.report(e) }
  run(options) catch stop {
    return io.report(stop.failure.exit_code, "menus: {system.unquoted_line(stop.message)}")
  }

  0
}
