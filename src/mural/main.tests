// These tests run the real main on a simulated machine.
import json
import mural {
  Access, Booking, Count, Length, Opening, Rental, Setup, SquareFeet, Strip, StripError, Strips,
  Usd,
}
import server/scenarios { CommandResult, run_command }
import ../samples { access_in, door, wall_of, window }

const sample_rates: Str = embed "../../examples/rates.json"
const library: Str = embed "../../examples/library.json"
const underpass: Str = embed "../../examples/underpass.json"
const library_budget: Str = embed "../../examples/library.txt"
const yard_rates: Str = embed "../../examples/yard_rates.json"
const underpass_budget: Str = embed "../../examples/underpass_at_yard_rates.txt"
const stucco_over_brick: Str = embed "../../examples/stucco_over_brick.json"
const daily_budget: Str = embed "../../test/saved/daily_budget.json"

fn with_files(rates_json: Str, wall_json: Str, scene: fn()) {
  scenarios.run(
    main,
    autostart: false,
    files: [("rates", rates_json), ("wall", wall_json), ("underpass", underpass)],
    scene,
  )
}

fn refused(message: Str) -> CommandResult {
  CommandResult { exit_code: 1, stderr: "mural: {message}\n" }
}

fn budget_printed() -> Budget {
  json.parse(run_command("--json rates wall").stdout).root().item(0).decode<Budget>()
}

test "prints an itemized budget" with scenarios {
  with_files(sample_rates, library, () => {
    expect run_command("rates wall") == CommandResult { stdout: library_budget }
  })
}

test "several walls are compared" with scenarios {
  with_files(sample_rates, library, () => {
    output = run_command("rates wall underpass").stdout
    expect output.starts_with("{library_budget}\n\nRail underpass\n")
    expect output.lines().last_items(3) == [
      "Wall              Sq ft  Days       Total  Per sq ft",
      "Branch library  1,034.5    18  $28,721.77     $27.76",
      "Rail underpass    1,532    20  $33,259.82     $21.71",
    ]
  })
}

test "--json gives the same budgets to other programs" with scenarios {
  with_files(sample_rates, library, () => {
    output = json.parse(run_command("--json rates wall underpass").stdout)
    first = output.root().item(0)
    expect first.at("total").decode<Usd>() == 28_721.77
    expect first.at("items").at("paint").at("cans").int() == 8
    expect first.at("items").at("rentals").at("scissor lift").at("delivery").decode<Usd>() == 250
    expect first.at("strips").item(1).at("access").at("machine").text() == "scissor lift"
    expect output.root().item(1).at("total").decode<Usd>() == 33_259.82
  })
}

test "a strip goes to a dearer machine that has time left in its day" with scenarios {
  wall = """
    \{"name": "Steps", "strips": [
      \{"width": 10, "height": 10, "surface": "concrete", "detail": "simple", "ground": "slope"},
      \{"width": 1, "height": 45, "surface": "concrete", "detail": "simple", "ground": "pavement"},
      \{"width": 2, "height": 20, "surface": "concrete", "detail": "simple", "ground": "pavement"}
    ]}
    """
  with_files(sample_rates, wall, () => {
    budget = budget_printed()
    expect access_in(budget)
      == [:machine("frame scaffold"), :machine("boom lift"), :machine("boom lift")]
    expect budget.items.rentals.values().map(rental => rental.days) == [1, 1]
    expect budget.total == 5885
  })
}

test "a month of a lift leaves no need for a ladder" with scenarios {
  with_files(yard_rates, library, () => {
    budget = budget_printed()
    expect access_in(budget) == [:machine("scissor lift"), :machine("scissor lift"), :on_foot]
    lift = Rental { kind: :lift, days: 18, booked: Booking { months: 1 }, rent: 950, delivery: 250 }
    expect budget.items.rentals == Map.of_pairs([("scissor lift", lift)])
    expect budget.items.permit?.days == 18 and budget.items.permit?.cost == 750
    expect budget.subtotal == 24_747.70 and budget.total == 27_222.47
  })
}

test "bookings and setup are in the text and the JSON" with scenarios {
  with_files(yard_rates, underpass, () => {
    expect run_command("rates wall") == CommandResult { stdout: underpass_budget }

    output = json.parse(run_command("--json rates wall").stdout)
    rentals = output.root().item(0).at("items").at("rentals")
    scaffold = rentals.at("frame scaffold")
    expect scaffold.at("days").int() == 8
    expect ["months", "weeks", "days"].map(period => scaffold.at("booked").at(period).int())
      == [0, 1, 3]
    expect scaffold.at("setup").at("sq_ft").decode<SquareFeet>() == 252
    expect scaffold.at("setup").at("cost").decode<Usd>() == 630
    expect not rentals.at("scissor lift").json().contains("setup")
  })
}

test "setup is rounded once for a machine, and not for each strip" with scenarios {
  wall = """
    \{"name": "Stairs", "strips": [
      \{"width": 10.03, "height": 7.1, "surface": "concrete", "detail": "simple", "ground": "stairs",
       "openings": [\{"kind": "door", "width": 3, "height": 7, "painted": false}]},
      \{"width": 10.03, "height": 7.1, "surface": "concrete", "detail": "simple", "ground": "stairs"}
    ]}
    """
  with_files(yard_rates, wall, () => {
    budget = budget_printed()
    expect budget.items.rentals["frame scaffold"] == Rental {
      kind: :scaffold,
      days: 2,
      booked: Booking { days: 2 },
      rent: 170,
      delivery: 300,
      setup: Setup { sq_ft: 121.426, cost: 303.57 },
    }

    expect budget.total == 2748.94
  })
}

test "a rented week covers 5 working days, unless the rates say otherwise" with scenarios {
  (field, period) =
    each(("", "8 days as 1 week + 3 days"), (`"days_per_week": 6,`, "8 days as 1 week + 2 days"))
  with_files(yard_rates.replace(`"days_per_week": 5,`, field), underpass, () => {
    expect run_command("rates wall").stdout.contains(period)
  })
}

test "a budget that was saved with no bookings still opens, as booked by the day" with scenarios {
  with_files(sample_rates, underpass, () => {
    expect json.decode<List<Budget>>(daily_budget) == [budget_printed()]
  })
}

// The same wall, where one strip names a machine. The first strip is number 1.
fn naming(machine: Str, wall_json: Str, strip: Int) -> Text {
  var wall = json.decode_strict<Wall>(wall_json)
  wall.strips[strip - 1].machine = machine
  json.encode(wall)
}

// A strip of simple design on concrete above pavement.
fn plain_strip(width: Length, height: Length, take machine: Text? = none) -> Strip {
  Strip { width, height, surface: "concrete", detail: "simple", ground: :pavement, machine }
}

fn wall_file(take strips: Strips) -> Text { json.encode(wall_of(strips)) }

// The printed rows for equipment, with one space between words.
fn equipment_printed() -> List<Text> {
  run_command("rates wall").stdout
    .lines()
    .filter(line => ["Rental:", "Delivery:", "Setup:"].any(label => line.starts_with(label)))
    .map(line => line.words().list().join(" "))
}

test "a strip is painted from the machine that it names, though it costs more" with scenarios {
  with_files(yard_rates, naming("step ladder", library, strip: 1), () => {
    budget = budget_printed()
    expect access_in(budget) == [:machine("step ladder"), :machine("scissor lift"), :on_foot]
    expect equipment_printed() == [
      "Rental: step ladder (ladder) 4 days as 1 week $36.00",
      "Delivery: step ladder $25.00",
      "Rental: scissor lift (lift) 14 days as 1 month $950.00",
      "Delivery: scissor lift $250.00",
    ]
    expect budget.total == 27_289.57
  })
}

test "a named machine has one rental for all of its strips" with scenarios {
  with_files(sample_rates, naming("scissor lift", library, strip: 1), () => {
    budget = budget_printed()
    expect access_in(budget) == [:machine("scissor lift"), :machine("scissor lift"), :on_foot]
    expect equipment_printed()
      == ["Rental: scissor lift (lift) 18 days $2,880.00", "Delivery: scissor lift $250.00"]
    expect budget.total == 29_345.47
  })
}

test "a named machine has one booking and one setup for all of its strips" with scenarios {
  with_files(yard_rates, naming("frame scaffold", underpass, strip: 1), () => {
    budget = budget_printed()
    expect access_in(budget) == [:machine("frame scaffold"), :machine("frame scaffold")]
    expect equipment_printed() == [
      "Rental: frame scaffold (scaffold) 20 days as 1 month $640.00",
      "Delivery: frame scaffold $300.00",
      "Setup: frame scaffold 1,532 sq ft $3,830.00",
    ]
    expect budget.total == 34_656.82
  })
}

test "a strip within reach on foot is painted from the machine that it names" with scenarios {
  with_files(yard_rates, naming("frame scaffold", library, strip: 3), () => {
    budget = budget_printed()
    expect access_in(budget)
      == [:machine("scissor lift"), :machine("scissor lift"), :machine("frame scaffold")]
    expect equipment_printed().last_items(3) == [
      "Rental: frame scaffold (scaffold) 1 day $85.00",
      "Delivery: frame scaffold $300.00",
      "Setup: frame scaffold 62.5 sq ft $156.25",
    ]
    expect budget.total == 27_817.85
  })
}

test "a strip uses the spare time of a named machine, if it fits in that" with scenarios {
  (width, machine, total) = each((5, "boom lift", Usd(2419.45)), (7, "step ladder", Usd(2737.35)))
  wall = wall_file([plain_strip(2, 20, "boom lift"), plain_strip(Length(width), 10)])
  with_files(yard_rates, wall, () => {
    budget = budget_printed()
    expect access_in(budget) == [:machine("boom lift"), :machine(machine)]
    expect budget.items.rentals.all((_, rental) => rental.days == 1)
    expect budget.items.rentals["boom lift"].rent == 420 and budget.total == total
  })
}

test "two strips that are alike may name different machines" with scenarios {
  wall = wall_file([plain_strip(10, 10, "step ladder"), plain_strip(10, 10, "scissor lift")])
  with_files(yard_rates, wall, () => {
    budget = budget_printed()
    expect access_in(budget) == [:machine("step ladder"), :machine("scissor lift")]
    expect budget.items.rentals.values().map(rental => rental.days) == [1, 1]
    expect budget.total == 3554.10
  })
}

test "a strip with nothing to paint hires nothing by naming it" with scenarios {
  doorway = Strip { ..plain_strip(10, 10, "boom lift"), openings: [door(10, 10)] }
  with_files(yard_rates, wall_file([plain_strip(10, 10), doorway]), () => {
    budget = budget_printed()
    expect access_in(budget) == [:machine("step ladder"), :nothing_to_paint]
    expect budget.items.rentals.keys() == ["step ladder"] and budget.total == 1641.75
  })
}

test "naming the machine that a strip gets anyway changes no byte of the output" with scenarios {
  command = each("rates wall", "--json rates wall")
  with_files(yard_rates, naming("frame scaffold", underpass, strip: 2), () => {
    expect run_command(command) == run_command(command.replace("wall", "underpass"))
  })
}

test "a machine that's unknown or unsafe is refused, with the strip and the name" with scenarios {
  (machine, message) = each(
    ("crane", `the rates have no equipment called "crane"`),
    ("Scissor Lift", `the rates have no equipment called "Scissor Lift"`),
    ("step ladder", `"step ladder" doesn't reach 28 ft`),
    ("boom lift", `"boom lift" can't stand on sidewalk`),
  )
  with_files(each(sample_rates, yard_rates), naming(machine, library, strip: 2), () => {
    expect run_command("rates wall") == refused("wall: strip 2: {message}")
  })
}

fn strip_with(width: Length, height: Length, take openings: List<Opening>) -> Strip {
  Strip { ..plain_strip(width, height), openings }
}

test "openings of one size are priced if they fit in rows" with scenarios {
  (strip, area, total) = each(
    (strip_with(30, 20, [window(16, 12)]), SquareFeet(408), Usd(6979.83)),
    (strip_with(30, 20, [window(15, 9, count: 4)]), SquareFeet(60), Usd(1497.65)),
    (strip_with(30, 20, [window(15.01, 9, count: 2)]), SquareFeet(329.82), Usd(5716.40)),
    // These two would overlap, but they aren't the same size.
    (strip_with(10, 10, [window(6, 6), window(6, 5)]), SquareFeet(34), Usd(726.99)),
  )
  with_files(yard_rates, wall_file([strip]), () => {
    budget = budget_printed()
    expect budget.painted_sq_ft == area and budget.total == total
  })
}

test "more openings of one size than fit in rows are refused" with scenarios {
  strip = each(
    strip_with(30, 20, [window(16, 12, count: 2)]),
    strip_with(30, 20, [window(16, 12, count: 3)]),
    strip_with(30, 20, [window(16, 12, count: Int.max_value())]),
    strip_with(30, 20, [window(16, 12), window(3, 3), door(16, 12, painted: true)]),
    strip_with(30, 20, [window(15.01, 9, count: 3)]),
    strip_with(10, 10, [window(6, 6, count: 2)]),
    strip_with(10, 10, [window(6, 4, count: 3)]),  // The third would fit on its side.
  )
  with_files(yard_rates, wall_file([strip]), () => {
    expect run_command("rates wall")
      == refused("wall: strip 1: its windows and doors don't fit in it")
  })

  prices = json.decode_strict<Rates>(yard_rates)
  expect mural.estimate(wall_of([strip]), prices) fails StripError {
    strip: 1,
    problem: :openings_dont_fit,
  }
}

test "a band that's described from the ground gets a machine that reaches it" with scenarios {
  with_files(yard_rates, stucco_over_brick, () => {
    budget = budget_printed()
    expect access_in(budget) == [:machine("step ladder"), :machine("scissor lift")]
    expect budget.painted_sq_ft == 600 and budget.total == 10_437.35
  })
}

test "nothing is printed if a later wall is refused" with scenarios {
  with_files(sample_rates, `{"name": "Gap", "strips": []}`, () => {
    expect run_command("rates underpass wall")
      == refused(`wall: "strips": needs at least one strip`)
  })
}

test "a wall that can't be priced is refused, with the place and the reason" with scenarios {
  (right, wrong, message) = each(
    (
      `"height": 28`,
      `"height": 40.5`,
      "strip 2: no equipment reaches 40.5 ft and stands on sidewalk",
    ),
    (`"concrete"`, `"tin"`, `strip 3: the rates have no surface called "tin"`),
    (`"simple"`, `"fine"`, `strip 3: the rates have no level of detail called "fine"`),
    (`"count": 6`, `"count": 57`, "strip 2: its windows and doors don't fit in it"),
    (`"width": 24`, `"width": 24000000000000`, "the numbers are too large to work with"),
  )
  with_files(sample_rates, library.replace(right, wrong), () => {
    expect run_command("rates wall") == refused("wall: {message}")
  })
}

test "a mistake in a strip or an opening says which, counting from 1" with scenarios {
  (right, wrong, message) = each(
    (`"width": 24`, `"width": 0`, `strip 1: "width": must be more than 0`),
    (
      `"width": 24`,
      `"width": 24.125`,
      `strip 1: "width": must have at most 2 digits after the point`,
    ),
    (
      `"openings"`,
      `"opening"`,
      `strip 1: "opening": line 5: opening isn't allowed here. Did you mean openings?`,
    ),
    (`, "painted": false`, "", `strip 1, opening 1: "painted": is needed`),
    (`"width": 30`, `"width": -1`, `strip 2: "width": must be more than 0`),
    (`"width": 30`, `"width": 30, "width": 30`, `strip 2: "width": appears twice`),
    (
      `"height": 28, "surface": "brick", "detail": "moderate", "ground": "sidewalk"`,
      `"height": 28, "surface": "brick", "detail": "moderate"`,
      `strip 2: "ground": is needed`,
    ),
    (
      `"openings": [{"kind": "window"`,
      `"opening": [{"kind": "window"`,
      `strip 2: "opening": line 7: opening isn't allowed here. Did you mean openings?`,
    ),
    (
      `7, "painted": false}`,
      `7, "painted": false}, {"kind": "door", "width": 1, "height": 1, "count": 0, "painted": true}`,
      `strip 1, opening 2: "count": must be at least 1`,
    ),
    (
      `"count": 6`,
      `"color": 6`,
      `strip 2, opening 1: "color": line 7: the name at column 63 isn't allowed here`,
    ),
    (`"slope"}`, `"slope"}, null`, "strip 4: is null"),
    (`"slope"`, `"slope", "openings": [3]`, "strip 3, opening 1: must be an object"),
    (`"concrete"`, `"\ud83d"`, `strip 3: "surface": has half of a surrogate pair`),

    // An unknown name can't pass for a place.
    (
      `"width": 30`,
      `"openings[0].count": 30`,
      "strip 2: line 6: the name at column 6 isn't allowed here. Did you mean openings?",
    ),
    (
      `"name"`,
      `"strips[1].width": 1, "name"`,
      "line 2: the name at column 3 isn't allowed here. Did you mean strips?",
    ),
  )
  with_files(each(sample_rates, yard_rates), library.replace(right, wrong), () => {
    expect run_command("rates wall") == refused("wall: {message}")
  })
}

type Mistake = wrong | null | missing | misspelled | repeated

// Makes a mistake in one field of an object, whose text has to be unique in the source. Returns the
// new source, and the field's name as it's now spelled.
fn with_mistake(source: Str, object: json.Node, field: Str, mistake: Mistake) -> (Text, Text) {
  name: Text = if mistake == :misspelled { "{field}z" } else { field }
  members = object.entries().list().flat_map(member => {
    right = "\"{member.name}\":{member.value.json()}"
    if member.name != field { return [right] }

    written: List<Text> = match mistake {
      :wrong => ["\"{name}\":\{}"]
      :null => ["\"{name}\":null"]
      :missing => []
      :misspelled => ["\"{name}\":{member.value.json()}"]
      :repeated => [right, right]
    }

    written
  })

  expect source.count(object.json()) == 1
  (source.replace(object.json(), "\{{members.join(",")}}"), name)
}

// Names are made of pieces that could be taken for the file's own structure.
const name_pieces: List<Text> = [
  "lift",
  " ",
  ".",
  ".reach",
  "[0]",
  "[",
  "]",
  "\{",
  "}",
  ",",
  ":",
  "\"",
  "\\",
  "*",
  ", line 9",
  "é",
]

fn name_from(picks: [u8]) -> Text {
  picks.map(pick => name_pieces[Int(pick) % name_pieces.size]).join("")
}

type OpeningCount = Int where 0 <= it <= 11
type OpeningCounts = List<OpeningCount> where 1 <= it.size <= 12

test "any mistake in a strip or an opening is refused with that one's number" (
  opening_counts: OpeningCounts,
  name: [u8],
  picks: [u8; 3],
  mistake: Mistake,
  is_on_one_line: Bool,
) with scenarios {
  // No two strips or openings are the same size.
  strips = List.filled_by(opening_counts.size, strip => Strip {
    ..plain_strip(Length(strip + 1), 10, name_from(name)),
    openings: List.filled_by(
      opening_counts[strip],
      at => window(Length(strip + 1), Length(at + 1)),
    ),
  })

  source = json.encode(Wall { name: name_from(name), strips })
  document = json.parse(source)
  strip = Int(picks[0]) % strips.size
  opening = Int(picks[1]) % (opening_counts[strip] + 1)  // This is 0 for the strip itself.
  var object = document.at("strips").item(strip), place = "strip {strip + 1}"
  var fields: List<Text> = ["width", "height", "surface", "detail", "ground"]
  if opening > 0 {
    object = object.at("openings").item(opening - 1)
    place.add(", opening {opening}")
    fields = ["kind", "width", "height", "painted"]
  }

  (wall, field) = with_mistake(source, object, fields[Int(picks[2]) % fields.size], mistake)
  with_files(yard_rates, if is_on_one_line { wall } else { json.pretty(wall) }, () => {
    run = run_command("rates wall")
    expect run.exit_code == 1 and run.stdout == "" and not run.stderr.has('[')
    expect run.stderr.starts_with("mural: wall: {place}: \"{field}\": ")
  })
}

test "a file that isn't JSON is refused in the reader's own words" with scenarios {
  (right, wrong, message) = each(
    (`"count": 6`, `"count": 0,`, "must be JSON, but has a syntax error at line 7, column 74"),

    // The reader stops at this before it sees that the rest isn't JSON.
    (`"concrete"`, `"\ud83d" oops`, `"*": has half of a surrogate pair`),
  )
  with_files(yard_rates, library.replace(right, wrong), () => {
    expect run_command("rates wall") == refused("wall: {message}")
  })
}

test "a mistake in the rates says where it is" with scenarios {
  // Only a mistake in a machine, a surface or a level of detail has a line.
  (right, wrong, place, line, reason) = each<(Str, Str, Str, Int?, Str)>(
    (`"can_price": 32`, `"can_price": -32`, `"primer.can_price"`, none, "can't be negative"),
    (
      `"sq_ft_per_can": 350`,
      `"sq_ft_per_can": 0`,
      `"paint.sq_ft_per_can"`,
      none,
      "must be at least 1",
    ),
    (
      `"hours_per_day": 7.5`,
      `"hours_per_day": 0`,
      `"hours_per_day"`,
      none,
      "must be more than 0 and at most 24",
    ),
    (
      `"days_per_week": 5`,
      `"days_per_week": 0`,
      `"days_per_week"`,
      none,
      "must be a whole number from 1 to 7",
    ),
    (
      `"days_per_week": 5`,
      `"days_per_week": 8`,
      `"days_per_week"`,
      none,
      "must be a whole number from 1 to 7",
    ),
    (
      `"days_per_week": 5`,
      `"days_per_week": 5.5`,
      `"days_per_week"`,
      none,
      "must be a whole number",
    ),
    (
      `"weekly_rate": 400`,
      `"weekly_rate": -1`,
      `machine "scissor lift": "weekly_rate"`,
      21,
      "can't be negative",
    ),
    (
      `"monthly_rate": 950`,
      `"monthly_rate": -1`,
      `machine "scissor lift": "monthly_rate"`,
      21,
      "can't be negative",
    ),
    (
      `"reach": 32`,
      `"reach": 32, "setup_per_sq_ft": -0.01`,
      `machine "scissor lift": "setup_per_sq_ft"`,
      20,
      "can't be negative",
    ),
    (
      `"reach": 32`,
      `"reach": 32, "setup_per_sq_ft": 0.125`,
      `machine "scissor lift": "setup_per_sq_ft"`,
      20,
      "must have at most 2 digits after the point",
    ),
    (
      `"delivery": 250`,
      `"delivery": 250.125`,
      `machine "scissor lift": "delivery"`,
      21,
      "must have at most 2 digits after the point",
    ),
    (`"boom lift"`, `"scissor lift"`, `machine "scissor lift"`, 23, "appears twice"),
    (`"reach": 60,`, "", `machine "boom lift": "reach"`, 23, "is needed"),
    (
      `12, "stands_on": [`,
      `12, "stands_on": ["grass", `,
      `machine "step ladder": "stands_on", item 1`,
      18,
      "must be sidewalk, pavement, soil, slope or stairs",
    ),
    (`"texture": 1.3`, `"texture": -1`, `surface "brick": "texture"`, 4, "must be more than 0"),
    (`"stucco": {`, `"tin": 3, "stucco": {`, `surface "tin"`, 5, "must be an object"),
    (
      `"moderate": {"paint_coats": 2`,
      `"moderate": {"paint_coats": 1.5`,
      `level of detail "moderate": "paint_coats"`,
      9,
      "must be a whole number",
    ),
  )
  prices = yard_rates.replace(right, wrong)
  numbered: Text = if line is some(number) { "{place}, line {number}" } else { place }
  with_files(prices, library, () => {
    expect run_command("rates wall") == refused("rates: {numbered}: {reason}")
  })

  with_files(prices.replace("\n", " "), library, () => {
    expect run_command("rates wall") == refused("rates: {place}: {reason}")
  })
}

test "a misspelled field in the rates says whose it is, and what it might be" with scenarios {
  with_files(yard_rates.replace(`"texture": 1.3`, `"textur": 1.3`), library, () => {
    expect run_command("rates wall") == refused(
      `rates: surface "brick": "textur": line 4: textur isn't allowed here. Did you mean texture?`
    )
  })
}

table Section | noun: Str         | fields: [Str; 3] {
  equipment   | "machine"         | ["reach", "stands_on", "delivery"]
  surfaces    | "surface"         | ["preparation_per_sq_ft", "primer_coats", "texture"]
  details     | "level of detail" | ["paint_coats", "minutes_per_sq_ft", "artist_fee_per_sq_ft"]
}

test "any mistake in a machine, a surface or a level of detail is refused with that one's name" (
  section: Section,
  pieces: [u8],
  is_long: Bool,
  picks: [u8; 2],
  mistake: Mistake,
  is_on_one_line: Bool,
) with scenarios {
  // One of the yard's entries gets the name, and then the mistake.
  entries = json.parse(yard_rates).at(section.name).entries().map(entry => Text(entry.name))
  name = (if is_long { "long ".repeat(30) } else { "" }) + name_from(pieces)
  renamed = yard_rates.replace(json.quote(entries[Int(picks[0]) % entries.size]), json.quote(name))
  document = json.parse(renamed)
  (prices, field) = with_mistake(
    document.json(),
    document.at(section.name).at(name),
    section.fields[Int(picks[1]) % 3],
    mistake,
  )

  with_files(if is_on_one_line { prices } else { json.pretty(prices) }, library, () => {
    run = run_command("rates wall")
    expect run.exit_code == 1 and run.stdout == ""
    expect run.stderr.starts_with("mural: rates: {section.noun} \"{name}\": \"{field}\"")
    if not is_on_one_line {
      expect run.stderr.cut_text("\"{field}\"").1?.contains(" line ") == true
    }
  })
}

test "a missing file or operand ends with 2" with scenarios {
  with_files(sample_rates, library, () => {
    expect run_command("rates x")
      == CommandResult { exit_code: 2, stderr: "mural: x: no such file or folder\n" }
    expect run_command("rates").exit_code == 2
  })
}

test "a name can't send escapes to the terminal" with scenarios {
  with_files(
    sample_rates.replace("step", `\u001b[2J`),
    library.replace("Branch", `\u001b[2J`),
    () => {
      run = run_command("rates wall")
      expect run.exit_code == 0 and not run.stdout.has(27)
    },
  )
}

test "a title leaves out a direction mark, and the JSON keeps it" with scenarios {
  (name, title) = each(("Gan Meir\u{200f}", "Gan Meir"), ("a\tb", "a\u{fffd}b"))
  with_files(yard_rates, library.replace(`"Branch library"`, json.quote(name)), () => {
    expect run_command("rates wall").stdout.lines()[0] == title
    expect budget_printed().wall == name
  })
}
