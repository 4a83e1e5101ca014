// menus [--effort N] SEASON
//
// Plans a season's weekly menus so that they use up perishable cases.
import cli
import io
import system
import ./legacy
import ./planner
import ./report
import ./season_file

type Effort = Int where 1 <= it <= 1_000_000_000

// Plans a season's weekly menus so that they use up perishable cases.
data Options {
  season: cli.File,                       // a JSON file of rules, ingredients, recipes and weeks
  effort: Effort = planner.usual_effort,  // the moves to try for each place on a menu
}

Options is cli.Cli { season as "SEASON", effort as "--effort N" }

table Failure | exit_code: u8 {
  no_plan     | 1
  bad_input   | 2
  lost_output | 3
  python      | 4
}

data Stop { failure: Failure, message: Text }

fn run(options: Options) {
  source = io.read(options.season.path()) catch e {
    fail Stop { failure: :bad_input, message: "{e}" }
  }

  season = season_file.parse(source) catch e {
    fail Stop { failure: :bad_input, message: "{options.season}: {e.message}" }
  }

  plan = planner.plan(season, options.effort) catch e {
    fail match e {
      planner.NoPlan(reason) => Stop { failure: :no_plan, message: reason.describe(season) }
      legacy.KitchenError(cause) => Stop {
        failure: :python,
        message: "the Python module failed: {cause.message}",
      }
    }
  }

  io.write_stdout(report.render(plan)) catch e {
    fail Stop { failure: :lost_output, message: "the output is incomplete: {e}" }
  }
}

fn main() -> u8 {
  options = cli.read<Options>("menus") catch e { return cli.report(e) }
  run(options) catch stop {
    return io.report(stop.failure.exit_code, "menus: {system.unquoted_line(stop.message)}")
  }

  0
}
