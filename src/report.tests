// The proofs stop at the Budget, so these read the printed text back and compare it with that.
import ./booking { Booking }
import ./budget { estimate }
import ./rates { Machine, Rates }
import ./samples { brick_strip, round_rates, wall_of, window }
import ./sketches { RatesSketch, StripSketches, each_wall_from, rates_from }
import ./units { Feet, SquareFeet }
import ./wall { Opening, Strip, Wall }

// Columns are two or more spaces apart.
fn cells_of(line: Str) -> List<Text> {
  var cells = List<Text>()
  for cell in line.split_text("  ") {
    if not cell.is_blank() { cells.push(cell.trim()) }
  }

  cells
}

data PrintedItem { name: Text, count: SquareFeet?, cost: Usd? }

fn item_from(line: Str) -> PrintedItem {
  cells = cells_of(line.replace(",", ""))
  PrintedItem {
    name: cells[0],
    count: if cells.size == 3 { SquareFeet.read(cells[1].cut(' ').0) } else { none },
    cost: Usd.read(cells[cells.size - 1].trim_prefix("$")),
  }
}

fn item(name: Str, cost: Usd, count: Int? = none) -> PrintedItem {
  PrintedItem { name, count: count.map(whole => SquareFeet(whole)), cost }
}

test "every item is printed once, and they add up" (strips: StripSketches, terms: RatesSketch) {
  prices = rates_from(terms, has_crane: true)
  priced = estimate(each_wall_from(strips, prices), prices)
  items = priced.items
  var wanted: List<PrintedItem> = [
    item("Preparation", items.preparation),
    item("Primer", items.primer.cost, items.primer.cans),
    item("Paint", items.paint.cost, items.paint.cans),
    item("Protective coating", items.coating.cost, items.coating.cans),
  ]
  for name, rental in items.rentals {
    wanted.push(item("Rental: {name} ({rental.kind.name})", rental.rent, rental.days))
    wanted.push(item("Delivery: {name}", rental.delivery))
    if rental.setup is some(setup) {
      wanted.push(PrintedItem { name: "Setup: {name}", count: setup.sq_ft, cost: setup.cost })
    }
  }

  if items.permit is some(permit) {
    wanted.push(item("Sidewalk permit", permit.cost, permit.days))
  }

  wanted.push(item("Artist's fee", items.artist_fee))
  wanted.push(item("Subtotal", Usd.units(wanted.sum(row => row.cost?.units else 0))))
  wanted.push(item("Contingency", priced.contingency))
  wanted.push(item("Total", priced.total))

  text = of([priced])
  expect text.lines().filter(line => line.has('$')).map(item_from) == wanted
}

test "each strip is printed with its own size and access" (
  strips: StripSketches,
  terms: RatesSketch,
) {
  prices = rates_from(terms, has_crane: true)
  mural = each_wall_from(strips, prices)
  priced = estimate(mural, prices)
  text = of([priced]).replace(",", "")
  for at, strip in mural.strips {
    cells = cells_of(text.lines()[4 + at])
    expect cells[0].to_int() == at + 1 and cells[4] == strip.ground.name
    expect Feet.read(cells[1]) == strip.width and Feet.read(cells[2]) == strip.height
    expect SquareFeet.read(cells[3]) == priced.strips[at].job.painted_sq_ft
    expect match priced.strips[at].access {
      :nothing_to_paint => cells[5] == "nothing to paint"
      :on_foot => cells[5] == "on foot"
      :machine(name) => cells[5] == name
    }
  }
}

fn period(days: Int, booked: Booking) -> Text {
  rental_period(Rental { kind: :lift, days, booked, rent: 0, delivery: 0 })
}

test period {
  1, Booking { days: 1 }                       => "1 day"
  14, Booking { days: 14 }                     => "14 days"
  1, Booking { weeks: 1 }                      => "1 day as 1 week"
  6, Booking { weeks: 1, days: 1 }             => "6 days as 1 week + 1 day"
  14, Booking { months: 1 }                    => "14 days as 1 month"
  25, Booking { months: 1, days: 5 }           => "25 days as 1 month + 5 days"
  27, Booking { months: 1, weeks: 1, days: 2 } => "27 days as 1 month + 1 week + 2 days"
  20_008, Booking { months: 1000, weeks: 2 }   => "20,008 days as 1,000 months + 2 weeks"
}

test "a setup's row follows its delivery, even if it comes to less than a cent" {
  var prices = round_rates()
  prices.equipment["tower"].setup_per_sq_ft = 0.01
  (strip, area, cost) = each(
    (brick_strip(65, 19.7, :slope), "1,280.5 sq ft", "$12.81"),
    (brick_strip(0.01, 20, :slope), "0.2 sq ft", "$0.00"),
  )
  text = of([estimate(wall_of([strip]), prices)])
  rows = text.lines().map(cells_of)
  expect rows[11] == ["Delivery: tower", "$600.00"] and rows[12] == ["Setup: tower", area, cost]
}

test "a wall with nothing to paint has no price per square foot" {
  shop = Wall { name: "Shop", strips: [Strip { ..brick_strip(10, 9), openings: [window(10, 9)] }] }
  priced = estimate(shop, round_rates())
  text = of([priced, priced])
  expect cells_of(text.lines().last() else "") == ["Shop", "0", "0", "$0.00", "-"]
}

// The range takes in every control character, and all the characters that set a text's direction.
test "a wall's title shows each character of its name as the table that compares walls does" {
  priced = estimate(wall_of([brick_strip(10, 5)]), round_rates())
  for code in 0..0x2100 {
    c = Char(u32(code))
    named = Budget { ..priced, wall: "{c}a{c}b{c}c" }
    title = itemized(named).lines()[0]
    expect comparison([named]).lines()[1].starts_with("{title}  ")
    expect title == match c {
      '\u{200e}' | '\u{200f}' | '\u{61c}' => "abc"
      _ if c.is_unsafe_to_print() => "\u{fffd}a\u{fffd}b\u{fffd}c"
      else => named.wall
    }
  }
}

test "a direction mark in the name of a wall or a machine changes nothing that's printed" {
  texts = ["", each("\u{200e}", "\u{200f}", "\u{61c}")].map(mark => {
    tower = Machine { ..round_rates().equipment["tower"], setup_per_sq_ft: 1 }
    prices = Rates { ..round_rates(), equipment: Map.of_pairs([("פיגום{mark}", tower)]) }
    priced = estimate(Wall { name: "{mark}גן מאיר{mark}", strips: [brick_strip(10, 20)] }, prices)
    of([priced, priced])
  })

  expect texts[1] == texts[0]
}
