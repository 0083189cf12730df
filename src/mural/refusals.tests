// Walls that are read, and then can't be priced. Mistakes in a file are in mistake.tests.
import server/scenarios { run_command }
import ./scenes { library, refused, sample_rates, underpass, with_files }

with scenarios

test "nothing is printed if a later wall is refused" {
  with_files(sample_rates, `{"name": "Gap", "strips": []}`, () => {
    expect run_command("rates underpass wall")
      == refused(`wall: "strips": needs at least one strip`)
  })
}

test "a wall that can't be priced is refused, with the place and the reason" {
  (right, wrong, message) = each(
    (
      `"height": 28`,
      `"height": 40.5`,
      "strip 2: no equipment reaches 40.5 ft and stands on sidewalk",
    ),
    (`"concrete"`, `"tin"`, `strip 3: the rates have no surface called "tin"`),
    (`"simple"`, `"fine"`, `strip 3: the rates have no level of detail called "fine"`),
    (`"count": 6`, `"count": 57`, "strip 2: its windows and doors don't fit in it"),
    (`"width": 24`, `"width": 24000000000000`, "the numbers are too large to work with"),
  )
  with_files(sample_rates, library.replace(right, wrong), () => {
    expect run_command("rates wall") == refused("wall: {message}")
  })
}
