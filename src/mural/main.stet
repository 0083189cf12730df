// The command that drives the library. It reads the files and prints, and decides nothing.
import cli
import io
import json { Json }
import mural { Budget, Rates, Wall }
import system
import ./mistake

type WallFiles = List<cli.File> where it.size > 0

// Prints an itemized budget for each mural, and compares them. The files are JSON.
data Options {
  rates: cli.File,
  walls: WallFiles,
  as_json: Bool,  // print the budgets as a JSON list
}

Options is cli.Cli { rates as "RATES", walls as "WALL", as_json as "--json" }

data Failure { exit_code: u8, message: Text }

fn refusal(file: cli.File, reason: Str) -> Failure {
  Failure { exit_code: 1, message: "{file.text()}: {reason}" }
}

// A misspelled field is refused, since skipping it could leave a wall's windows out of its budget.
fn load<T: Json + Owned>(file: cli.File) -> T {
  contents = io.read(file.path()) catch e { fail Failure { exit_code: 2, message: e.unquoted() } }
  json.decode_strict<T>(contents) catch e { fail refusal(file, mistake.describe(e, contents)) }
}

fn budget_for(file: cli.File, prices: Rates) -> Budget {
  described = load<Wall>(file)
  mural.estimate(described, prices) catch e { fail refusal(file, "{e}") }
}

fn run(options: Options) {
  prices = load<Rates>(options.rates)
  budgets = options.walls.map(file => budget_for(file, prices))
  output = if options.as_json {
    json.pretty(json.encode(budgets)) + "\n"
  } else {
    mural.text_of(budgets)
  }

  io.with_stdout(add => add(output)) catch e {
    fail Failure { exit_code: 3, message: "the output is incomplete: {e}" }
  }
}

fn main() -> u8 {
  options = cli.read<Options>("mural") catch e { return cli.report(e) }
  run(options) catch failure {
    return io.report(failure.exit_code, "mural: {system.unquoted_line(failure.message)}")
  }

  0
}
