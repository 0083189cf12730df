// Walls and rates of ordinary size, for which the arithmetic is proved not to overflow. The program
// doesn't enforce these bounds, and most larger numbers work too.
import ./job { Job, total_area, total_time }
import ./load { Load }
import ./rates { Machine, Product, Rates }
import ./units { Factor, Pace, Price, SquareFeet, Usd }
import ./wall { Strip, area_to_paint, ground_count }
import ./work {
  Work, coating_needed, fee_due, one_coat, paint_needed, preparation_due, primer_needed,
  time_needed,
}

// The bounds on a wall, in SquareFeet's units.
pub const most_face = SquareFeet(1_000_000).units
pub const least_to_paint = SquareFeet(1).units

// The bounds on the rates.
const most_price: Usd = 100_000
const most_pace: Pace = 100
const most_texture: Factor = 10
const most_coats = 10
const most_sq_ft_per_can = 1_000_000
pub const most_machines = 1000
pub const least_hours_per_day: Factor = 1
pub const most_contingency_percent: Factor = 100

// The rest follow from those. The paces of preparation, painting and each coat of coating add up.
const most_total_pace = (2 + most_coats) * most_pace.units

// How many times over a wall's primer, paint or coating can cover its face, in Factor's units.
const most_layers = most_coats * most_texture.units

// The most that a wall can take, in Minutes' units and in Coverage's.
pub const most_time = most_total_pace * most_face
pub const most_coverage = most_layers * most_face

// A machine never has more than one wall's work, but the search's proof doesn't need to know that.
// It allows a whole wall's work for each kind of ground, and one more for the strips that name it.
pub const most_walls_per_machine = ground_count + 1

// A setup on all of that area, at the highest price for a square foot.
pub const most_setup_cents =
  most_walls_per_machine * most_face / SquareFeet(1).units * most_price.units

// No machine's rental, no permit and no kind of can costs more than this. It's a round number above
// the dearest of them, which is a rental of 120 million working days of one hour.
pub const most_cents = 2_000_000_000_000_000

// This allows for renting every machine, and as much again for the few other items.
pub const most_subtotal_cents = 2 * most_machines * most_cents

// The whole face of a strip, with its openings, in SquareFeet's units.
pub spec fn face_of(strip: Strip) -> Int { strip.width.units * strip.height.units }

pub spec fn is_ordinary_wall(strips: [Strip]) -> Bool {
  strips.sum(strip => face_of(strip)) <= most_face
    and strips.sum(strip => area_to_paint(strip)) >= least_to_paint
}

spec fn is_ordinary_price(price: Price) -> Bool { price <= most_price }

pub spec fn is_ordinary_product(product: Product) -> Bool {
  is_ordinary_price(product.can_price) and product.sq_ft_per_can <= most_sq_ft_per_can
}

pub spec fn is_ordinary_machine(machine: Machine) -> Bool {
  is_ordinary_price(machine.daily_rate)
    and is_ordinary_price(machine.weekly_rate else 0)
    and is_ordinary_price(machine.monthly_rate else 0)
    and is_ordinary_price(machine.delivery)
    and is_ordinary_price(machine.setup_per_sq_ft)
}

pub spec fn are_ordinary_rates(rates: Rates) -> Bool {
  (every _, surface in rates.surfaces {
    is_ordinary_price(surface.preparation_per_sq_ft)
      and surface.preparation_minutes_per_sq_ft <= most_pace
      and surface.primer_coats <= most_coats
      and surface.texture <= most_texture
  })
    and (every _, detail in rates.details {
      is_ordinary_price(detail.artist_fee_per_sq_ft)
        and detail.minutes_per_sq_ft <= most_pace
        and detail.paint_coats <= most_coats
    })
    and (every _, machine in rates.equipment { is_ordinary_machine(machine) })
    and rates.equipment.size <= most_machines
    and is_ordinary_product(rates.primer)
    and is_ordinary_product(rates.paint)
    and is_ordinary_product(rates.coating)
    and rates.coating_coats <= most_coats
    and rates.coating_minutes_per_sq_ft <= most_pace
    and is_ordinary_price(rates.sidewalk_permit.application_fee)
    and is_ordinary_price(rates.sidewalk_permit.daily_fee)
    and rates.hours_per_day >= least_hours_per_day
    and rates.contingency_percent <= most_contingency_percent
}

spec fn is_ordinary_time_and_area(time: Int, area: Int, walls: Int) -> Bool {
  time <= walls * most_time and area <= walls * most_face
}

// It's no more work than this many ordinary walls can have.
pub spec fn is_within_walls(load: Load, walls: Int) -> Bool {
  is_ordinary_time_and_area(load.minutes.units, load.area.units, walls)
}

pub spec fn is_ordinary_load(load: Load) -> Bool { is_within_walls(load, walls: 1) }

// Between them, they're no more work than an ordinary wall can have.
pub spec fn are_ordinary_jobs(jobs: [Job]) -> Bool {
  is_ordinary_time_and_area(total_time(jobs), total_area(jobs), walls: 1)
}

// The most that ordinary rates can call for on a face of this size.
pub spec fn is_ordinary_work(work: Work, face: Int) -> Bool {
  work.area.units <= face
    and work.minutes.units <= most_total_pace * face
    and max(work.primer.units, max(work.paint.units, work.coating.units)) <= most_layers * face
    and max(work.preparation.units, work.artist_fee.units) <= most_price.units * face
}

pub proof fn ordinary_rates_call_for_little(strip: Strip, rates: Rates) {
  spec face = face_of(strip)
  claim if are_ordinary_rates(rates) and 0 <= area_to_paint(strip) <= face {
    0 <= one_coat(strip, rates) <= most_texture.units * face
      and 0 <= time_needed(strip, rates) <= most_total_pace * face
      and 0 <= primer_needed(strip, rates) <= most_layers * face
      and 0 <= paint_needed(strip, rates) <= most_layers * face
      and 0 <= coating_needed(strip, rates) <= most_layers * face
      and 0 <= preparation_due(strip, rates) <= most_price.units * face
      and 0 <= fee_due(strip, rates) <= most_price.units * face
  }

  spec area = area_to_paint(strip)
  spec coat = one_coat(strip, rates)
  product_is_at_most(
    rates.coating_minutes_per_sq_ft.units, most_pace.units, rates.coating_coats, most_coats,
  )
  product_is_at_most(coat, most_texture.units * face, rates.coating_coats, most_coats)
  if rates.surfaces.get(strip.surface) is some(surface) {
    product_is_at_most(area, face, surface.texture.units, most_texture.units)
    product_is_at_most(coat, most_texture.units * face, surface.primer_coats, most_coats)
    product_is_at_most(surface.preparation_per_sq_ft.units, most_price.units, area, face)
  }

  if rates.details.get(strip.detail) is some(detail) {
    product_is_at_most(coat, most_texture.units * face, detail.paint_coats, most_coats)
    product_is_at_most(detail.artist_fee_per_sq_ft.units, most_price.units, area, face)
    if rates.surfaces.get(strip.surface) is some(surface) {
      product_is_at_most(
        surface.preparation_minutes_per_sq_ft.units
          + detail.minutes_per_sq_ft.units
          + rates.coating_minutes_per_sq_ft.units * rates.coating_coats,
        most_total_pace,
        area,
        face,
      )
    }
  }
}

proof fn product_is_at_most(a: Int, most_a: Int, b: Int, most_b: Int) {
  claim if 0 <= a <= most_a and 0 <= b <= most_b { 0 <= a * b <= most_a * most_b }
}
