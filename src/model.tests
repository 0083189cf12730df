// Compares `estimate` with a slow, plain model on generated walls. The model is written from
// the rules, works in plain integers, and tries every set of machines.
import ./budget { estimate }
import ./rates { Detail, Machine, Rates, Surface }
import ./samples { round_rates }
import ./units { Feet, TooLarge, Usd }
import ./wall { Ground, Opening, Strip, StripError, Strips, Wall }

// Heights and reaches come from the same few values, so that they're often equal.
type Level = Int where 1 <= it <= 6
type Hundredths = Int where 100 <= it <= 4000
type Dollars = Int where 0 <= it <= 300

data StripSketch {
  width: Hundredths,
  level: Level,
  is_brick: Bool,
  is_simple: Bool,
  ground: Ground,
  window_is_painted: Bool?,
}

data MachineSketch { level: Level, avoids: [Ground?; 2], daily_rate: Dollars, delivery: Dollars }

type StripSketches = List<StripSketch> where 1 <= it.size <= 8
type MachineSketches = List<MachineSketch> where it.size <= 6

fn strip_from(sketch: StripSketch) -> Strip {
  var openings = List<Opening>()
  if sketch.window_is_painted is some(painted) {
    openings.push(Opening { kind: :window, width: 0.49, height: 3.33, count: 2, painted })
  }

  Strip {
    width: Feet.units(sketch.width),
    height: Feet.units(555 * sketch.level),
    surface: if sketch.is_brick { "brick" } else { "stucco" },
    detail: if sketch.is_simple { "simple" } else { "fine" },
    ground: sketch.ground,
    openings,
  }
}

// With a crane, every strip can be reached.
fn rates_from(machines: [MachineSketch], has_crane: Bool) -> Rates {
  var rates = Rates {
    ..round_rates(),
    equipment: Map(),
    hours_per_day: 7.25,
    contingency_percent: 12.5,
  }

  rates.surfaces["stucco"] = Surface {
    preparation_per_sq_ft: 0.37,
    preparation_minutes_per_sq_ft: 0.71,
    primer_coats: 2,
    texture: 1.43,
  }

  rates.details["fine"] = Detail {
    paint_coats: 3,
    minutes_per_sq_ft: 9.19,
    artist_fee_per_sq_ft: 23.99,
  }

  for at, sketch in machines {
    rates.equipment["machine {at}"] = Machine {
      kind: :lift,
      reach: Feet.units(555 * sketch.level),
      stands_on: Ground.all.filter(ground => not sketch.avoids.has(ground)),
      daily_rate: Usd(sketch.daily_rate),
      delivery: Usd(sketch.delivery),
    }
  }

  if has_crane {
    rates.equipment["the crane"] = Machine {
      kind: :lift,
      reach: 99,
      stands_on: copy Ground.all,
      daily_rate: 250,
      delivery: 500,
    }
  }

  rates
}

// In ten-thousandths of a square foot.
fn area(strip: Strip) -> Int {
  bare = strip.openings.filter(opening => not opening.painted)
  strip.width.units * strip.height.units - bare.sum(o => o.count * o.width.units * o.height.units)
}

fn days_for(strips: [Strip], rates: Rates) -> Int {
  millionths_of_minutes = strips.sum(
    strip => area(strip) * (
      rates.surfaces[strip.surface].preparation_minutes_per_sq_ft.units
        + rates.details[strip.detail].minutes_per_sq_ft.units
        + rates.coating_coats * rates.coating_minutes_per_sq_ft.units
    )
  )
  (millionths_of_minutes * 100).ceil_div(rates.hours_per_day.units * 60 * 1_000_000)
}

// Returns none if these machines leave a strip out of reach.
fn cents_to_hire(machines: [Machine], strips: [Strip], rates: Rates) -> Int? {
  var shares = List.filled(machines.size, List<Strip>())
  for strip in strips {
    if strip.height <= rates.reach_on_foot { continue }

    var best: Int? = none
    for at, machine in machines {
      if machine.reach < strip.height or not machine.stands_on.has(strip.ground) { continue }
      if best is some(other) and machines[other].daily_rate <= machine.daily_rate { continue }
      best = at
    }

    shares[try best].push(strip)
  }

  var cents = 0
  for at, machine in machines {
    cents += machine.delivery.units + machine.daily_rate.units * days_for(shares[at], rates)
  }

  cents
}

fn every_set_of(machines: [Machine]) -> List<List<Machine>> {
  var sets: List<List<Machine>> = [[]]
  for machine in machines { sets += sets.map(set => set + [machine]) }
  sets
}

fn total_cents(strips: [Strip], rates: Rates) -> Int? {
  var cents = try every_set_of(rates.equipment.values())
    .filter_map(set => cents_to_hire(set, strips, rates))
    .min()

  var preparation = 0, fee = 0, primer = 0, paint = 0, coating = 0
  for strip in strips {
    surface = rates.surfaces[strip.surface]
    detail = rates.details[strip.detail]
    preparation += area(strip) * surface.preparation_per_sq_ft.units
    fee += area(strip) * detail.artist_fee_per_sq_ft.units
    primer += area(strip) * surface.texture.units * surface.primer_coats
    paint += area(strip) * surface.texture.units * detail.paint_coats
    coating += area(strip) * surface.texture.units * rates.coating_coats
  }

  cents += (preparation + 5000) / 10_000 + (fee + 5000) / 10_000
  for (need, product) in [(primer, rates.primer), (paint, rates.paint), (coating, rates.coating)] {
    var left = need
    while left > 0 {
      left -= product.sq_ft_per_can * 1_000_000
      cents += product.can_price.units
    }
  }

  permit_days = days_for(strips.filter(strip => strip.ground == :sidewalk), rates)
  fees = rates.sidewalk_permit
  if permit_days > 0 {
    cents += fees.application_fee.units + permit_days * fees.daily_fee.units
  }

  cents + (cents * rates.contingency_percent.units + 5000) / 10_000
}

test "the total and the days match the model" (
  sketches: StripSketches,
  machines: MachineSketches,
  has_crane: Bool,
) {
  mural = Wall { name: "Wall", strips: sketches.map(strip_from) }
  prices = rates_from(machines, has_crane)
  if total_cents(mural.strips, prices) is some(cents) {
    priced = estimate(mural, prices)
    expect priced.total.units == cents
    expect priced.working_days == days_for(mural.strips, prices)
  } else {
    expect estimate(mural, prices) fails StripError { problem: :out_of_reach(_, _), .. }
  }
}

test "cutting the strips in two and reordering them changes no item" (
  sketches: StripSketches,
  machines: MachineSketches,
) {
  strips = sketches.map(strip_from)
  slivers = strips.map(strip => Strip { ..strip, width: 0.37, openings: [] })
  remainders = strips.map(strip => Strip { ..strip, width: strip.width - 0.37 })
  prices = rates_from(machines, has_crane: true)
  whole = estimate(Wall { name: "Whole", strips }, prices)
  cut = estimate(Wall { name: "Cut", strips: slivers.reversed() + remainders }, prices)
  expect cut.items == whole.items
  expect cut.total == whole.total and cut.working_days == whole.working_days
}

// The strip is given rates and a machine, so that only its size or its openings can be refused.
test "any numbers at all give a budget that isn't negative, or a refusal" (
  strip: Strip,
  surface: Surface,
  detail: Detail,
  machine: Machine,
  any_rates: Rates,
) {
  var prices = any_rates
  prices.surfaces[strip.surface] = surface
  prices.details[strip.detail] = detail
  prices.equipment["fits"] = Machine { ..machine, reach: strip.height, stands_on: [strip.ground] }
  strips: Strips = [Strip { ..strip, openings: [] }, strip]
  priced = estimate(Wall { name: "Wall", strips }, prices) catch e {
    expect e is TooLarge(_) | StripError(StripError { strip: 2, problem: :openings_dont_fit })
    return
  }

  expect 0 <= priced.subtotal <= priced.total
}
