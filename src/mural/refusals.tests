// Walls that are read, and then can't be priced. Mistakes in a file are in mistake.tests.
import mural { Strip }
import server/scenarios { run_command }
import ../samples { window }
import ./scenes {
  above, library, plain_strip, refused, sample_rates, underpass, wall_file, with_files, yard_rates,
}

with scenarios

test "nothing is printed if a later wall is refused" {
  with_files(sample_rates, `{"name": "Gap", "strips": []}`, () => {
    expect run_command("rates underpass wall")
      == refused(`wall: "strips": needs at least one strip`)
  })
}

test "a wall that can't be priced is refused, with the place and the reason" {
  (right, wrong, message) = each(
    (
      `"height": 28`,
      `"height": 40.5`,
      "strip 2: no equipment reaches 40.5 ft and stands on sidewalk",
    ),
    (`"concrete"`, `"tin"`, `strip 3: the rates have no surface called "tin"`),
    (`"simple"`, `"fine"`, `strip 3: the rates have no level of detail called "fine"`),
    (`"count": 6`, `"count": 57`, "strip 2: its windows and doors don't fit in it"),
    (`"width": 24`, `"width": 24000000000000`, "the numbers are too large to work with"),
  )
  with_files(sample_rates, library.replace(right, wrong), () => {
    expect run_command("rates wall") == refused("wall: {message}")
  })
}

test "a strip is refused for its surface, then its detail, then its openings, then its machine" {
  one_problem = plain_strip(10, 10, "crane")
  two_problems = Strip { ..one_problem, openings: [window(6, 6, count: 2)] }
  three_problems = Strip { ..two_problems, detail: "fine" }
  (strip, message) = each(
    (Strip { ..three_problems, surface: "tin" }, `the rates have no surface called "tin"`),
    (three_problems, `the rates have no level of detail called "fine"`),
    (two_problems, "its windows and doors don't fit in it"),
    (one_problem, `the rates have no equipment called "crane"`),
  )
  with_files(yard_rates, wall_file([strip]), () => {
    expect run_command("rates wall") == refused("wall: strip 1: {message}")
  })
}

test "a machine that's too short and on the wrong ground is refused for its reach" {
  with_files(yard_rates, wall_file([above(:slope, plain_strip(10, 20, "step ladder"))]), () => {
    expect run_command("rates wall") == refused(`wall: strip 1: "step ladder" doesn't reach 20 ft`)
  })
}
