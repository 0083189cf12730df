// The equipment that's chosen for a wall, how it's booked, and what that costs.
import json
import mural { Booking, Rental, Setup, SquareFeet, Usd }
import server/scenarios { CommandResult, run_command }
import ../samples { access_in }
import ./scenes {
  above, budget_printed, library, plain_strip, sample_rates, underpass, wall_file, with_files,
  yard_rates,
}

const underpass_budget: Str = embed "../../examples/underpass_at_yard_rates.txt"

with scenarios

test "a strip goes to a dearer machine that has time left in its day" {
  wall = """
    \{"name": "Steps", "strips": [
      \{"width": 10, "height": 10, "surface": "concrete", "detail": "simple", "ground": "slope"},
      \{"width": 1, "height": 45, "surface": "concrete", "detail": "simple", "ground": "pavement"},
      \{"width": 2, "height": 20, "surface": "concrete", "detail": "simple", "ground": "pavement"}
    ]}
    """
  with_files(sample_rates, wall, () => {
    budget = budget_printed()
    expect access_in(budget)
      == [:machine("frame scaffold"), :machine("boom lift"), :machine("boom lift")]
    expect budget.items.rentals.values().map(rental => rental.days) == [1, 1]
    expect budget.total == 5885
  })
}

test "a month of a lift leaves no need for a ladder" {
  with_files(yard_rates, library, () => {
    budget = budget_printed()
    expect access_in(budget) == [:machine("scissor lift"), :machine("scissor lift"), :on_foot]
    lift = Rental { kind: :lift, days: 18, booked: Booking { months: 1 }, rent: 950, delivery: 250 }
    expect budget.items.rentals == Map.of_pairs([("scissor lift", lift)])
    expect budget.items.permit?.days == 18 and budget.items.permit?.cost == 750
    expect budget.subtotal == 24_747.70 and budget.total == 27_222.47
  })
}

test "bookings and setup are in the text and the JSON" {
  with_files(yard_rates, underpass, () => {
    expect run_command("rates wall") == CommandResult { stdout: underpass_budget }

    output = json.parse(run_command("--json rates wall").stdout)
    rentals = output.root().item(0).at("items").at("rentals")
    scaffold = rentals.at("frame scaffold")
    expect scaffold.at("days").int() == 8
    expect ["months", "weeks", "days"].map(period => scaffold.at("booked").at(period).int())
      == [0, 1, 3]
    expect scaffold.at("setup").at("sq_ft").decode<SquareFeet>() == 252
    expect scaffold.at("setup").at("cost").decode<Usd>() == 630
    expect not rentals.at("scissor lift").json().contains("setup")
  })
}

test "setup is rounded once for a machine, and not for each strip" {
  wall = """
    \{"name": "Stairs", "strips": [
      \{"width": 10.03, "height": 7.1, "surface": "concrete", "detail": "simple", "ground": "stairs",
       "openings": [\{"kind": "door", "width": 3, "height": 7, "painted": false}]},
      \{"width": 10.03, "height": 7.1, "surface": "concrete", "detail": "simple", "ground": "stairs"}
    ]}
    """
  with_files(yard_rates, wall, () => {
    budget = budget_printed()
    expect budget.items.rentals["frame scaffold"] == Rental {
      kind: :scaffold,
      days: 2,
      booked: Booking { days: 2 },
      rent: 170,
      delivery: 300,
      setup: Setup { sq_ft: 121.426, cost: 303.57 },
    }

    expect budget.total == 2748.94
  })
}

test "a rented week covers 5 working days, unless the rates say otherwise" {
  (field, period) =
    each(("", "8 days as 1 week + 3 days"), (`"days_per_week": 6,`, "8 days as 1 week + 2 days"))
  with_files(yard_rates.replace(`"days_per_week": 5,`, field), underpass, () => {
    expect run_command("rates wall").stdout.contains(period)
  })
}

test "the crew may change machines at midday" {
  strips = [plain_strip(15, 10), plain_strip(7.5, 20)].map(strip => above(:sidewalk, strip))
  with_files(yard_rates, wall_file(strips), () => {
    budget = budget_printed()
    expect access_in(budget) == [:machine("step ladder"), :machine("scissor lift")]
    expect budget.items.rentals.values().map(rental => rental.days) == [2, 2]
    expect budget.working_days == 3 and budget.items.permit?.days == 3 and budget.total == 5481.30
  })
}
