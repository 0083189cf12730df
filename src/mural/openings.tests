// Windows and doors, and whether they fit in their strip.
import json
import mural { Rates, SquareFeet, StripError, Usd }
import server/scenarios { run_command }
import ../samples { access_in, door, wall_of, window }
import ./scenes { above, budget_printed, refused, strip_with, wall_file, with_files, yard_rates }

const stucco_over_brick: Str = embed "../../examples/stucco_over_brick.json"

with scenarios

test "openings of one size are priced if they fit in rows" {
  (strip, area, total) = each(
    (strip_with(30, 20, [window(16, 12)]), SquareFeet(408), Usd(6979.83)),
    (strip_with(30, 20, [window(15, 9, count: 4)]), SquareFeet(60), Usd(1497.65)),
    (strip_with(30, 20, [window(15.01, 9, count: 2)]), SquareFeet(329.82), Usd(5716.40)),
    // These two would overlap, but they aren't the same size.
    (strip_with(10, 10, [window(6, 6), window(6, 5)]), SquareFeet(34), Usd(726.99)),
  )
  with_files(yard_rates, wall_file([strip]), () => {
    budget = budget_printed()
    expect budget.painted_sq_ft == area and budget.total == total
  })
}

test "more openings of one size than fit in rows are refused" {
  strip = each(
    strip_with(30, 20, [window(16, 12, count: 2)]),
    strip_with(30, 20, [window(16, 12, count: 3)]),
    strip_with(30, 20, [window(16, 12, count: Int.max_value())]),
    strip_with(30, 20, [window(16, 12), window(3, 3), door(16, 12, painted: true)]),
    strip_with(30, 20, [window(15.01, 9, count: 3)]),
    strip_with(10, 10, [window(6, 6, count: 2)]),
    strip_with(10, 10, [window(6, 4, count: 3)]),  // The third would fit on its side.
  )
  with_files(yard_rates, wall_file([strip]), () => {
    expect run_command("rates wall")
      == refused("wall: strip 1: its windows and doors don't fit in it")
  })

  prices = json.decode_strict<Rates>(yard_rates)
  expect mural.estimate(wall_of([strip]), prices) fails StripError {
    strip: 1,
    problem: :openings_dont_fit,
  }
}

test "a band that's described from the ground gets a machine that reaches it" {
  with_files(yard_rates, stucco_over_brick, () => {
    budget = budget_printed()
    expect access_in(budget) == [:machine("step ladder"), :machine("scissor lift")]
    expect budget.painted_sq_ft == 600 and budget.total == 10_437.35
  })
}

test "a machine has to reach the top of a strip, even if that's glass" {
  with_files(yard_rates, wall_file([strip_with(20, 14, [window(20, 4)])]), () => {
    budget = budget_printed()
    expect access_in(budget) == [:machine("scissor lift")] and budget.total == 3689.40
  })

  with_files(
    yard_rates,
    wall_file([above(:sidewalk, strip_with(20, 45, [window(20, 10)]))]),
    () => {
      expect run_command("rates wall")
        == refused("wall: strip 1: no equipment reaches 45 ft and stands on sidewalk")
    },
  )
}
