// The command's output, as text and as JSON, and its command line.
import json
import mural { Usd }
import server/scenarios { CommandResult, run_command }
import ./scenes { budget_printed, library, sample_rates, underpass, with_files }

const library_budget: Str = embed "../../examples/library.txt"
const daily_budget: Str = embed "../../test/saved/daily_budget.json"

with scenarios

test "prints an itemized budget" {
  with_files(sample_rates, library, () => {
    expect run_command("rates wall") == CommandResult { stdout: library_budget }
  })
}

test "several walls are compared" {
  with_files(sample_rates, library, () => {
    output = run_command("rates wall underpass").stdout
    expect output.starts_with("{library_budget}\n\nRail underpass\n")
    expect output.lines().last_items(3) == [
      "Wall              Sq ft  Days       Total  Per sq ft",
      "Branch library  1,034.5    18  $28,721.77     $27.76",
      "Rail underpass    1,532    20  $33,259.82     $21.71",
    ]
  })
}

test "--json gives the same budgets to other programs" {
  with_files(sample_rates, library, () => {
    output = json.parse(run_command("--json rates wall underpass").stdout)
    first = output.root().item(0)
    expect first.at("total").decode<Usd>() == 28_721.77
    expect first.at("items").at("paint").at("cans").int() == 8
    expect first.at("items").at("rentals").at("scissor lift").at("delivery").decode<Usd>() == 250
    expect first.at("strips").item(1).at("access").at("machine").text() == "scissor lift"
    expect output.root().item(1).at("total").decode<Usd>() == 33_259.82
  })
}

test "a budget that was saved with no bookings still opens, as booked by the day" {
  with_files(sample_rates, underpass, () => {
    expect json.decode<List<Budget>>(daily_budget) == [budget_printed()]
  })
}

test "a missing file or operand ends with 2" {
  with_files(sample_rates, library, () => {
    expect run_command("rates x")
      == CommandResult { exit_code: 2, stderr: "mural: x: no such file or folder\n" }
    expect run_command("rates").exit_code == 2
  })
}
