// Walls and rates of ordinary size, for which the arithmetic is proved not to overflow. The program
// doesn't enforce these bounds, and most larger numbers work too.
import ./rates { Machine, Product, Rates }
import ./units { Price }
import ./wall { Strip, area_to_paint }
import ./work {
  Work, coating_needed, fee_due, one_coat, paint_needed, preparation_due, primer_needed,
  time_needed,
}

// The whole face of a strip, with its openings, in SquareFeet's units.
pub spec fn face_of(strip: Strip) -> Int { strip.width.units * strip.height.units }

pub const most_face = 1_000_000 * 10_000
pub const most_machines = 1000

// Up to a million square feet, with at least one to paint.
pub spec fn is_ordinary_wall(strips: [Strip]) -> Bool {
  strips.sum(strip => face_of(strip)) <= most_face
    and strips.sum(strip => area_to_paint(strip)) >= 10_000
}

spec fn is_ordinary_price(price: Price) -> Bool { price <= 100_000 }

pub spec fn is_ordinary_product(product: Product) -> Bool {
  is_ordinary_price(product.can_price) and product.sq_ft_per_can <= 1_000_000
}

pub spec fn is_ordinary_machine(machine: Machine) -> Bool {
  is_ordinary_price(machine.daily_rate)
    and is_ordinary_price(machine.weekly_rate else 0)
    and is_ordinary_price(machine.monthly_rate else 0)
    and is_ordinary_price(machine.delivery)
    and is_ordinary_price(machine.setup_per_sq_ft)
}

pub spec fn are_ordinary_rates(rates: Rates) -> Bool {
  (every _, surface in rates.surfaces {
    is_ordinary_price(surface.preparation_per_sq_ft)
      and surface.preparation_minutes_per_sq_ft <= 100
      and surface.primer_coats <= 10
      and surface.texture <= 10
  })
    and (every _, detail in rates.details {
      is_ordinary_price(detail.artist_fee_per_sq_ft)
        and detail.minutes_per_sq_ft <= 100
        and detail.paint_coats <= 10
    })
    and (every _, machine in rates.equipment { is_ordinary_machine(machine) })
    and rates.equipment.size <= most_machines
    and is_ordinary_product(rates.primer)
    and is_ordinary_product(rates.paint)
    and is_ordinary_product(rates.coating)
    and rates.coating_coats <= 10
    and rates.coating_minutes_per_sq_ft <= 100
    and is_ordinary_price(rates.sidewalk_permit.application_fee)
    and is_ordinary_price(rates.sidewalk_permit.daily_fee)
    and rates.hours_per_day >= 1
    and rates.contingency_percent <= 100
}

// The rest follows from those bounds. This is the longest that a wall can take, in Minutes' units.
pub const most_time = 120_000 * most_face

// No machine's rental, no permit and no kind of can costs more than this.
pub const most_cents = 2_000_000_000_000_000

// The most that ordinary rates can call for on a face of this size.
pub spec fn is_ordinary_work(work: Work, face: Int) -> Bool {
  work.area.units <= face
    and work.minutes.units <= 120_000 * face
    and max(work.primer.units, max(work.paint.units, work.coating.units)) <= 10_000 * face
    and max(work.preparation.units, work.artist_fee.units) <= 10_000_000 * face
}

pub proof fn ordinary_rates_call_for_little(strip: Strip, rates: Rates) {
  spec face = face_of(strip)
  claim if are_ordinary_rates(rates) and 0 <= area_to_paint(strip) <= face {
    0 <= one_coat(strip, rates) <= 1000 * face
      and 0 <= time_needed(strip, rates) <= 120_000 * face
      and 0 <= primer_needed(strip, rates) <= 10_000 * face
      and 0 <= paint_needed(strip, rates) <= 10_000 * face
      and 0 <= coating_needed(strip, rates) <= 10_000 * face
      and 0 <= preparation_due(strip, rates) <= 10_000_000 * face
      and 0 <= fee_due(strip, rates) <= 10_000_000 * face
  }

  spec area = area_to_paint(strip)
  spec coat = one_coat(strip, rates)
  product_is_at_most(rates.coating_minutes_per_sq_ft.units, 10_000, rates.coating_coats, 10)
  product_is_at_most(coat, 1000 * face, rates.coating_coats, 10)
  if rates.surfaces.get(strip.surface) is some(surface) {
    product_is_at_most(area, face, surface.texture.units, 1000)
    product_is_at_most(coat, 1000 * face, surface.primer_coats, 10)
    product_is_at_most(surface.preparation_per_sq_ft.units, 10_000_000, area, face)
  }

  if rates.details.get(strip.detail) is some(detail) {
    product_is_at_most(coat, 1000 * face, detail.paint_coats, 10)
    product_is_at_most(detail.artist_fee_per_sq_ft.units, 10_000_000, area, face)
    if rates.surfaces.get(strip.surface) is some(surface) {
      product_is_at_most(
        surface.preparation_minutes_per_sq_ft.units
          + detail.minutes_per_sq_ft.units
          + rates.coating_minutes_per_sq_ft.units * rates.coating_coats,
        120_000,
        area,
        face,
      )
    }
  }
}

proof fn product_is_at_most(a: Int, most_a: Int, b: Int, most_b: Int) {
  claim if 0 <= a <= most_a and 0 <= b <= most_b { 0 <= a * b <= most_a * most_b }
}
