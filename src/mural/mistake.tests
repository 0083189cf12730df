// The refusals of files that have a mistake: first by example, and then for generated mistakes.
import mural { Length, Strip, Wall }
import server/scenarios { run_command }
import ../samples { access_in, window }
import ./scenes {
  budget_printed, library, plain_strip, refused, sample_rates, wall_file, with_files, yard_rates,
}

with scenarios

test "a mistake in a strip or an opening says which, counting from 1" {
  (right, wrong, message) = each(
    (`"width": 24`, `"width": 0`, `strip 1: "width": must be more than 0`),
    (
      `"width": 24`,
      `"width": 24.125`,
      `strip 1: "width": must have at most 2 digits after the point`,
    ),
    (
      `"openings"`,
      `"opening"`,
      `strip 1: "opening": line 5: opening isn't allowed here. Did you mean openings?`,
    ),
    (`, "painted": false`, "", `strip 1, opening 1: "painted": is needed`),
    (`"width": 30`, `"width": -1`, `strip 2: "width": must be more than 0`),
    (`"width": 30`, `"width": 30, "width": 30`, `strip 2: "width": appears twice`),
    (
      `"height": 28, "surface": "brick", "detail": "moderate", "ground": "sidewalk"`,
      `"height": 28, "surface": "brick", "detail": "moderate"`,
      `strip 2: "ground": is needed`,
    ),
    (
      `"openings": [{"kind": "window"`,
      `"opening": [{"kind": "window"`,
      `strip 2: "opening": line 7: opening isn't allowed here. Did you mean openings?`,
    ),
    (
      `7, "painted": false}`,
      `7, "painted": false}, {"kind": "door", "width": 1, "height": 1, "count": 0, "painted": true}`,
      `strip 1, opening 2: "count": must be at least 1`,
    ),
    (
      `"count": 6`,
      `"color": 6`,
      `strip 2, opening 1: "color": line 7: the name at column 63 isn't allowed here`,
    ),
    (`"slope"}`, `"slope"}, null`, "strip 4: is null"),
    (`"slope"`, `"slope", "openings": [3]`, "strip 3, opening 1: must be an object"),
    (`"concrete"`, `"\ud83d"`, `strip 3: "surface": has half of a surrogate pair`),

    // An unknown name can't pass for a place.
    (
      `"width": 30`,
      `"openings[0].count": 30`,
      "strip 2: line 6: the name at column 6 isn't allowed here. Did you mean openings?",
    ),
    (
      `"name"`,
      `"strips[1].width": 1, "name"`,
      "line 2: the name at column 3 isn't allowed here. Did you mean strips?",
    ),
  )
  with_files(each(sample_rates, yard_rates), library.replace(right, wrong), () => {
    expect run_command("rates wall") == refused("wall: {message}")
  })
}

test "a mistake in the rates says where it is" {
  // Only a mistake in a machine, a surface or a level of detail has a line.
  (right, wrong, place, line, reason) = each<(Str, Str, Str, Int?, Str)>(
    (`"can_price": 32`, `"can_price": -32`, `"primer.can_price"`, none, "can't be negative"),
    (
      `"sq_ft_per_can": 350`,
      `"sq_ft_per_can": 0`,
      `"paint.sq_ft_per_can"`,
      none,
      "must be at least 1",
    ),
    (
      `"hours_per_day": 7.5`,
      `"hours_per_day": 0`,
      `"hours_per_day"`,
      none,
      "must be more than 0 and at most 24",
    ),
    (
      `"days_per_week": 5`,
      `"days_per_week": 0`,
      `"days_per_week"`,
      none,
      "must be a whole number from 1 to 7",
    ),
    (
      `"days_per_week": 5`,
      `"days_per_week": 8`,
      `"days_per_week"`,
      none,
      "must be a whole number from 1 to 7",
    ),
    (
      `"days_per_week": 5`,
      `"days_per_week": 5.5`,
      `"days_per_week"`,
      none,
      "must be a whole number",
    ),
    (
      `"weekly_rate": 400`,
      `"weekly_rate": -1`,
      `machine "scissor lift": "weekly_rate"`,
      21,
      "can't be negative",
    ),
    (
      `"monthly_rate": 950`,
      `"monthly_rate": -1`,
      `machine "scissor lift": "monthly_rate"`,
      21,
      "can't be negative",
    ),
    (
      `"reach": 32`,
      `"reach": 32, "setup_per_sq_ft": -0.01`,
      `machine "scissor lift": "setup_per_sq_ft"`,
      20,
      "can't be negative",
    ),
    (
      `"reach": 32`,
      `"reach": 32, "setup_per_sq_ft": 0.125`,
      `machine "scissor lift": "setup_per_sq_ft"`,
      20,
      "must have at most 2 digits after the point",
    ),
    (
      `"delivery": 250`,
      `"delivery": 250.125`,
      `machine "scissor lift": "delivery"`,
      21,
      "must have at most 2 digits after the point",
    ),
    (`"boom lift"`, `"scissor lift"`, `machine "scissor lift"`, 23, "appears twice"),
    (`"reach": 60,`, "", `machine "boom lift": "reach"`, 23, "is needed"),
    (
      `12, "stands_on": [`,
      `12, "stands_on": ["grass", `,
      `machine "step ladder": "stands_on", item 1`,
      18,
      "must be sidewalk, pavement, soil, slope or stairs",
    ),
    (`"texture": 1.3`, `"texture": -1`, `surface "brick": "texture"`, 4, "must be more than 0"),
    (`"stucco": {`, `"tin": 3, "stucco": {`, `surface "tin"`, 5, "must be an object"),
    (
      `"moderate": {"paint_coats": 2`,
      `"moderate": {"paint_coats": 1.5`,
      `level of detail "moderate": "paint_coats"`,
      9,
      "must be a whole number",
    ),
  )
  prices = yard_rates.replace(right, wrong)
  numbered: Text = if line is some(number) { "{place}, line {number}" } else { place }
  with_files(prices, library, () => {
    expect run_command("rates wall") == refused("rates: {numbered}: {reason}")
  })

  with_files(prices.replace("\n", " "), library, () => {
    expect run_command("rates wall") == refused("rates: {place}: {reason}")
  })
}

test "a misspelled field in the rates says whose it is, and what it might be" {
  with_files(yard_rates.replace(`"texture": 1.3`, `"textur": 1.3`), library, () => {
    expect run_command("rates wall") == refused(
      `rates: surface "brick": "textur": line 4: textur isn't allowed here. Did you mean texture?`
    )
  })
}

test "a strip's machine may be null, and its openings may not" {
  square = wall_file([plain_strip(10, 10)])
  with_files(yard_rates, square.replace(`"width"`, `"machine":null,"width"`), () => {
    budget = budget_printed()
    expect access_in(budget) == [:machine("step ladder")] and budget.total == 1641.75
  })

  with_files(yard_rates, square.replace(`"openings":[]`, `"openings":null`), () => {
    expect run_command("rates wall") == refused(`wall: strip 1: "openings": is null`)
  })
}

test "a file may begin with a byte order mark, and its mistakes are still found" {
  mark = "\u{feff}"
  with_files(yard_rates, mark + wall_file([plain_strip(10, 10)]), () => {
    expect budget_printed().total == 1641.75
  })

  wall = wall_file([plain_strip(10, 10), plain_strip(7, 10)]).replace(`"width":7`, `"width":-1`)
  with_files(yard_rates, mark + wall, () => {
    expect run_command("rates wall") == refused(`wall: strip 2: "width": must be more than 0`)
  })
}

test "a syntax error in a file of one line is given by its byte, counting from 0" {
  with_files(yard_rates, `{"name": "x", oops}`, () => {
    expect run_command("rates wall")
      == refused("wall: must be JSON, but has a syntax error at byte 14")
  })
}

test "a file that isn't JSON is refused in the reader's own words" {
  (right, wrong, message) = each(
    (`"count": 6`, `"count": 0,`, "must be JSON, but has a syntax error at line 7, column 74"),

    // The reader stops at this before it sees that the rest isn't JSON.
    (`"concrete"`, `"\ud83d" oops`, `"*": has half of a surrogate pair`),
  )
  with_files(yard_rates, library.replace(right, wrong), () => {
    expect run_command("rates wall") == refused("wall: {message}")
  })
}

type Mistake = wrong | null | missing | misspelled | repeated

// Makes a mistake in one field of an object, whose text has to be unique in the source. Returns the
// new source, and the field's name as it's now spelled.
fn with_mistake(source: Str, object: json.Node, field: Str, mistake: Mistake) -> (Text, Text) {
  name: Text = if mistake == :misspelled { "{field}z" } else { field }
  members = object.entries().list().flat_map(member => {
    right = "\"{member.name}\":{member.value.json()}"
    if member.name != field { return [right] }

    written: List<Text> = match mistake {
      :wrong => ["\"{name}\":\{}"]
      :null => ["\"{name}\":null"]
      :missing => []
      :misspelled => ["\"{name}\":{member.value.json()}"]
      :repeated => [right, right]
    }

    written
  })

  expect source.count(object.json()) == 1
  (source.replace(object.json(), "\{{members.join(",")}}"), name)
}

// Names are made of pieces that could be taken for the file's own structure.
const name_pieces: List<Text> = [
  "lift",
  " ",
  ".",
  ".reach",
  "[0]",
  "[",
  "]",
  "\{",
  "}",
  ",",
  ":",
  "\"",
  "\\",
  "*",
  ", line 9",
  "é",
]

fn name_from(picks: [u8]) -> Text {
  picks.map(pick => name_pieces[Int(pick) % name_pieces.size]).join("")
}

type OpeningCount = Int where 0 <= it <= 11
type OpeningCounts = List<OpeningCount> where 1 <= it.size <= 12

test "any mistake in a strip or an opening is refused with that one's number" (
  opening_counts: OpeningCounts,
  name: [u8],
  picks: [u8; 3],
  mistake: Mistake,
  is_on_one_line: Bool,
) {
  // No two strips or openings are the same size.
  strips = List.filled_by(opening_counts.size, strip => Strip {
    ..plain_strip(Length(strip + 1), 10, name_from(name)),
    openings: List.filled_by(
      opening_counts[strip],
      at => window(Length(strip + 1), Length(at + 1)),
    ),
  })

  source = json.encode(Wall { name: name_from(name), strips })
  document = json.parse(source)
  strip = Int(picks[0]) % strips.size
  opening = Int(picks[1]) % (opening_counts[strip] + 1)  // This is 0 for the strip itself.
  var object = document.at("strips").item(strip), place = "strip {strip + 1}"
  var fields: List<Text> = ["width", "height", "surface", "detail", "ground"]
  if opening > 0 {
    object = object.at("openings").item(opening - 1)
    place.add(", opening {opening}")
    fields = ["kind", "width", "height", "painted"]
  }

  (wall, field) = with_mistake(source, object, fields[Int(picks[2]) % fields.size], mistake)
  with_files(yard_rates, if is_on_one_line { wall } else { json.pretty(wall) }, () => {
    run = run_command("rates wall")
    expect run.exit_code == 1 and run.stdout == "" and not run.stderr.has('[')
    expect run.stderr.starts_with("mural: wall: {place}: \"{field}\": ")
  })
}

table Section | noun: Str         | fields: [Str; 3] {
  equipment   | "machine"         | ["reach", "stands_on", "delivery"]
  surfaces    | "surface"         | ["preparation_per_sq_ft", "primer_coats", "texture"]
  details     | "level of detail" | ["paint_coats", "minutes_per_sq_ft", "artist_fee_per_sq_ft"]
}

test "any mistake in a machine, a surface or a level of detail is refused with that one's name" (
  section: Section,
  pieces: [u8],
  is_long: Bool,
  picks: [u8; 2],
  mistake: Mistake,
  is_on_one_line: Bool,
) {
  // One of the yard's entries gets the name, and then the mistake.
  entries = json.parse(yard_rates).at(section.name).entries().map(entry => Text(entry.name))
  name = (if is_long { "long ".repeat(30) } else { "" }) + name_from(pieces)
  renamed = yard_rates.replace(json.quote(entries[Int(picks[0]) % entries.size]), json.quote(name))
  document = json.parse(renamed)
  (prices, field) = with_mistake(
    document.json(),
    document.at(section.name).at(name),
    section.fields[Int(picks[1]) % 3],
    mistake,
  )

  with_files(if is_on_one_line { prices } else { json.pretty(prices) }, library, () => {
    run = run_command("rates wall")
    expect run.exit_code == 1 and run.stdout == ""
    expect run.stderr.starts_with("mural: rates: {section.noun} \"{name}\": \"{field}\"")
    if not is_on_one_line {
      expect run.stderr.cut_text("\"{field}\"").1?.contains(" line ") == true
    }
  })
}
