// Strips that name the machine to paint them from.
import json
import mural { Length, Permit, Strip, Usd, Wall }
import server/scenarios { run_command }
import ../samples { access_in, door }
import ./scenes {
  above, budget_printed, library, plain_strip, refused, sample_rates, underpass, wall_file,
  with_files, yard_rates,
}

with scenarios

// The same wall, where one strip names a machine. The first strip is number 1.
fn naming(machine: Str, wall_json: Str, strip: Int) -> Text {
  var wall = json.decode_strict<Wall>(wall_json)
  wall.strips[strip - 1].machine = machine
  json.encode(wall)
}

// The printed rows for equipment, with one space between words.
fn equipment_printed() -> List<Text> {
  run_command("rates wall").stdout
    .lines()
    .filter(line => ["Rental:", "Delivery:", "Setup:"].any(label => line.starts_with(label)))
    .map(line => line.words().list().join(" "))
}

test "a strip is painted from the machine that it names, though it costs more" {
  with_files(yard_rates, naming("step ladder", library, strip: 1), () => {
    budget = budget_printed()
    expect access_in(budget) == [:machine("step ladder"), :machine("scissor lift"), :on_foot]
    expect equipment_printed() == [
      "Rental: step ladder (ladder) 4 days as 1 week $36.00",
      "Delivery: step ladder $25.00",
      "Rental: scissor lift (lift) 14 days as 1 month $950.00",
      "Delivery: scissor lift $250.00",
    ]
    expect budget.total == 27_289.57
  })
}

test "a named machine has one rental for all of its strips" {
  with_files(sample_rates, naming("scissor lift", library, strip: 1), () => {
    budget = budget_printed()
    expect access_in(budget) == [:machine("scissor lift"), :machine("scissor lift"), :on_foot]
    expect equipment_printed()
      == ["Rental: scissor lift (lift) 18 days $2,880.00", "Delivery: scissor lift $250.00"]
    expect budget.total == 29_345.47
  })
}

test "a named machine has one booking and one setup for all of its strips" {
  with_files(yard_rates, naming("frame scaffold", underpass, strip: 1), () => {
    budget = budget_printed()
    expect access_in(budget) == [:machine("frame scaffold"), :machine("frame scaffold")]
    expect equipment_printed() == [
      "Rental: frame scaffold (scaffold) 20 days as 1 month $640.00",
      "Delivery: frame scaffold $300.00",
      "Setup: frame scaffold 1,532 sq ft $3,830.00",
    ]
    expect budget.total == 34_656.82
  })
}

test "a strip within reach on foot is painted from the machine that it names" {
  with_files(yard_rates, naming("frame scaffold", library, strip: 3), () => {
    budget = budget_printed()
    expect access_in(budget)
      == [:machine("scissor lift"), :machine("scissor lift"), :machine("frame scaffold")]
    expect equipment_printed().last_items(3) == [
      "Rental: frame scaffold (scaffold) 1 day $85.00",
      "Delivery: frame scaffold $300.00",
      "Setup: frame scaffold 62.5 sq ft $156.25",
    ]
    expect budget.total == 27_817.85
  })
}

test "a strip uses the spare time of a named machine, if it fits in that" {
  (width, machine, total) = each((5, "boom lift", Usd(2419.45)), (7, "step ladder", Usd(2737.35)))
  wall = wall_file([plain_strip(2, 20, "boom lift"), plain_strip(Length(width), 10)])
  with_files(yard_rates, wall, () => {
    budget = budget_printed()
    expect access_in(budget) == [:machine("boom lift"), :machine(machine)]
    expect budget.items.rentals.all((_, rental) => rental.days == 1)
    expect budget.items.rentals["boom lift"].rent == 420 and budget.total == total
  })
}

test "two strips that are alike may name different machines" {
  wall = wall_file([plain_strip(10, 10, "step ladder"), plain_strip(10, 10, "scissor lift")])
  with_files(yard_rates, wall, () => {
    budget = budget_printed()
    expect access_in(budget) == [:machine("step ladder"), :machine("scissor lift")]
    expect budget.items.rentals.values().map(rental => rental.days) == [1, 1]
    expect budget.total == 3554.10
  })
}

test "a strip with nothing to paint hires nothing by naming it" {
  doorway = Strip { ..plain_strip(10, 10, "boom lift"), openings: [door(10, 10)] }
  with_files(yard_rates, wall_file([plain_strip(10, 10), doorway]), () => {
    budget = budget_printed()
    expect access_in(budget) == [:machine("step ladder"), :nothing_to_paint]
    expect budget.items.rentals.keys() == ["step ladder"] and budget.total == 1641.75
  })
}

test "naming the machine that a strip gets anyway changes no byte of the output" {
  command = each("rates wall", "--json rates wall")
  with_files(yard_rates, naming("frame scaffold", underpass, strip: 2), () => {
    expect run_command(command) == run_command(command.replace("wall", "underpass"))
  })
}

test "a machine that's unknown or unsafe is refused, with the strip and the name" {
  (machine, message) = each(
    ("crane", `the rates have no equipment called "crane"`),
    ("Scissor Lift", `the rates have no equipment called "Scissor Lift"`),
    ("step ladder", `"step ladder" doesn't reach 28 ft`),
    ("boom lift", `"boom lift" can't stand on sidewalk`),
  )
  with_files(each(sample_rates, yard_rates), naming(machine, library, strip: 2), () => {
    expect run_command("rates wall") == refused("wall: strip 2: {message}")
  })
}

test "naming a machine can give a lower total than the cheapest ranking" {
  (named, first, total) = each<(Text?, Text, Usd)>(
    (none, "scissor lift", 71_490.10),
    ("scissor lift", "boom lift", 70_885.10),
  )
  wall =
    wall_file([plain_strip(40, 20), plain_strip(80, 30, named), above(:soil, plain_strip(40, 30))])
  with_files(yard_rates, wall, () => {
    budget = budget_printed()
    expect access_in(budget) == [:machine(first), :machine("scissor lift"), :machine("boom lift")]
    expect budget.total == total
  })
}

test "the permit covers the work above the sidewalk, and not a named machine's whole hire" {
  wall = wall_file([
    above(:sidewalk, plain_strip(10, 20, "frame scaffold")),
    above(:stairs, plain_strip(80, 20)),
  ])
  with_files(yard_rates, wall, () => {
    budget = budget_printed()
    expect equipment_printed()[0] == "Rental: frame scaffold (scaffold) 18 days as 1 month $640.00"
    expect budget.items.permit == Permit { days: 2, cost: 190 } and budget.total == 33_121.55
  })
}
