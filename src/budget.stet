// Prices a wall at the given rates. The claims on `estimate` are the library's guarantees.
import json { Json }
import ./access { Assignment, assign, is_as_named, is_safe }
import ./days { are_days_for, whole_days }
import ./fleet
import ./job { is_job_for }
import ./ordinary {
  are_ordinary_rates, is_ordinary_wall, is_ordinary_work, least_to_paint, most_cents,
  most_contingency_percent, most_face, most_subtotal_cents,
}
import ./permit { Permit, is_permit_for }
import ./rates { Percent, Rates }
import ./rental {
  Rental, cents_charged, is_billed_once, is_booked_at_best, is_no_credit, is_rented_for_its_work,
  is_set_up_for_its_work, rentals_for,
}
import ./request { named_loads, unnamed_jobs }
import ./supplies { Purchase, buy, is_just_enough }
import ./survey { Survey, can_be_painted, is_fair }
import ./units { SquareFeet, TooLarge, Usd, is_nearest_cent, plus, to_cents }
import ./wall { StripError, Wall, area_to_paint }
import ./work { coating_needed, fee_due, paint_needed, preparation_due, primer_needed, time_needed }

pub data Items {
  preparation: Usd,
  primer: Purchase,
  paint: Purchase,
  coating: Purchase,
  rentals: Map<Text, Rental>,  // by the machine's name
  permit: Permit?,
  artist_fee: Usd,
}

pub data Budget {
  wall: Text,
  painted_sq_ft: SquareFeet,
  working_days: Int,
  strips: List<Assignment>,  // in the wall's order
  items: Items,
  subtotal: Usd,
  contingency: Usd,
  total: Usd,
  per_sq_ft: Usd?,  // the total for each painted square foot, if there are any
}

pub Budget is Json

spec fn cents_in(items: Items) -> Int {
  items.preparation.units
    + items.primer.cost.units
    + items.paint.cost.units
    + items.coating.cost.units
    + items.rentals.values().sum(rental => cents_charged(rental))
    + (items.permit?.cost.units else 0)
    + items.artist_fee.units
}

spec fn has_no_credit(items: Items) -> Bool {
  items.preparation >= 0
    and items.primer.cost >= 0
    and items.paint.cost >= 0
    and items.coating.cost >= 0
    and (every _, rental in items.rentals { is_no_credit(rental) })
    and (items.permit?.cost else 0) >= 0
    and items.artist_fee >= 0
}

fn Items.subtotal(self) -> Usd {
  claim if succeeds { result.units == cents_in(self) }
  claim if succeeds and has_no_credit(self) { result >= 0 }
  claim if has_no_credit(self) and cents_in(self) <= Int.max_value() { succeeds }

  supplies = plus(plus(@primer.cost, @paint.cost), @coating.cost)
  var sum = plus(plus(@preparation, supplies), @artist_fee)
  if @permit is some(needed) { sum = plus(sum, needed.cost) }
  for rental in @rentals.values() { sum = plus(sum, rental.cost()) }
  sum
}

spec fn is_share_of(share: Usd, whole: Usd, percent: Percent) -> Bool {
  is_nearest_cent(share, whole.units * percent.units, 10_000)
}

fn contingency_on(subtotal: Usd, percent: Percent) -> Usd {
  claim if succeeds and subtotal >= 0 { is_share_of(result, subtotal, percent) and result >= 0 }
  claim if 0 <= subtotal.units and percent <= 100 { succeeds and result <= subtotal }

  subtotal.mul_div_decimal(percent, 100, :half_up) else fail TooLarge {}
}

spec fn is_per_sq_ft(price: Usd?, total: Usd, area: SquareFeet) -> Bool {
  each_one = price else return area == 0
  area > 0 and is_nearest_cent(each_one, total.units * 10_000, area.units)
}

fn per_sq_ft(total: Usd, area: SquareFeet) -> Usd? {
  claim if succeeds and total >= 0 and area >= 0 { is_per_sq_ft(result, total, area) }
  claim if total >= 0 and area >= 1 { succeeds }

  if area == 0 { return none }

  each_one = total.mul_div_decimal(SquareFeet(1), area, :half_up) else fail TooLarge {}
  each_one
}

// The claims are grouped by rule. One that's marked "in plain words" follows from those above it.
// It's kept as a second wording, which would catch a slip in the spec functions that they use.
pub fn estimate(wall: Wall, rates: Rates) -> Budget {
  claim never panics

  // A wall gets a budget just when all of its strips can be painted, unless a number overflows.
  claim if wall.strips.all(s => can_be_painted(s, rates)) {
    succeeds or fails TooLarge
  } else {
    fails
  }

  // No number overflows for a wall and rates of ordinary size.
  claim if wall.strips.all(s => can_be_painted(s, rates))
      and is_ordinary_wall(wall.strips)
      and are_ordinary_rates(rates) {
    succeeds
  }

  // A refusal names the first strip that can't be painted, and gives a true reason.
  claim if fails StripError(refusal) { is_fair(refusal, wall.strips, rates) }

  // The budget describes the wall that was given, strip by strip and as a whole.
  claim if succeeds {
    result.wall == wall.name
      and result.strips.size == wall.strips.size
      and every at, strip in wall.strips { is_job_for(result.strips[at].job, strip, rates) }
  }

  claim if succeeds {
    result.painted_sq_ft.units == wall.strips.sum(s => area_to_paint(s))
  }

  claim if succeeds {
    are_days_for(
      result.working_days,
      wall.strips.sum(s => time_needed(s, rates)),
      rates.hours_per_day,
    )
  }

  // Every strip is painted from something that reaches its top and can stand on its ground.
  claim if succeeds {
    result.strips.size == wall.strips.size
      and every at, strip in wall.strips { is_safe(result.strips[at].access, strip, rates) }
  }

  // A strip that names a machine is painted from no other.
  claim if succeeds {
    result.strips.size == wall.strips.size
      and every at, strip in wall.strips { is_as_named(result.strips[at].access, strip) }
  }

  // Each machine that's used has one rental and one delivery, and no other machine has any.
  claim if succeeds { is_billed_once(result.items.rentals, result.strips, rates) }

  // In plain words, a machine that's named for some painting is paid for.
  claim if succeeds {
    every strip in wall.strips {
      if strip.machine is some(name) and area_to_paint(strip) > 0 { result.items.rentals.has(name) }
    }
  }

  // A machine's working days are just those that its work takes, and it has at least one.
  claim if succeeds {
    is_rented_for_its_work(result.items.rentals, result.strips, rates)
  }

  claim if succeeds {
    every _, rental in result.items.rentals { rental.days >= 1 }
  }

  // It's booked by the best mix of periods for those days.
  claim if succeeds { is_booked_at_best(result.items.rentals, rates) }

  // In plain words, it's booked for long enough, and costs no more than it would by the day.
  claim if succeeds {
    every name, rental in result.items.rentals {
      (rental.booked.months * 4 + rental.booked.weeks) * rates.days_per_week + rental.booked.days
          >= rental.days
        and rates.equipment.get(name) is some(machine)
        and rental.rent.units <= rental.days * machine.daily_rate.units
    }
  }

  // It's set up for the area of its own strips.
  claim if succeeds {
    is_set_up_for_its_work(result.items.rentals, result.strips, rates)
  }

  // One permit covers just the days of work above a sidewalk.
  claim if succeeds {
    is_permit_for(result.items.permit, result.strips.map(s => s.job), rates)
  }

  // In plain words, nobody works above a sidewalk without a permit.
  claim if succeeds and wall.strips.any(s => s.ground == :sidewalk and area_to_paint(s) > 0) {
    result.items.permit is some(issued) and issued.days >= 1
  }

  // The cans are just enough for the wall, leaving out its unpainted windows and doors.
  claim if succeeds {
    is_just_enough(result.items.primer, wall.strips.sum(s => primer_needed(s, rates)), rates.primer)
  }

  claim if succeeds {
    is_just_enough(result.items.paint, wall.strips.sum(s => paint_needed(s, rates)), rates.paint)
  }

  claim if succeeds {
    is_just_enough(
      result.items.coating,
      wall.strips.sum(s => coating_needed(s, rates)),
      rates.coating,
    )
  }

  // Money is rounded once for each item.
  spec preparation = wall.strips.sum(s => preparation_due(s, rates))
  spec fee = wall.strips.sum(s => fee_due(s, rates))

  claim if succeeds {
    is_nearest_cent(result.items.preparation, preparation, 10_000)
  }

  claim if succeeds { is_nearest_cent(result.items.artist_fee, fee, 10_000) }
  claim if succeeds {
    is_share_of(result.contingency, result.subtotal, rates.contingency_percent)
  }

  claim if succeeds {
    is_per_sq_ft(result.per_sq_ft, result.total, result.painted_sq_ft)
  }

  // No item is a credit.
  claim if succeeds {
    has_no_credit(result.items) and 0 <= result.subtotal <= result.total
  }

  // The budget adds up.
  claim if succeeds { result.subtotal.units == cents_in(result.items) }
  claim if succeeds {
    result.total.units == result.subtotal.units + result.contingency.units
  }

  Survey { whole, requests } = survey.of(wall, rates)
  prove if are_ordinary_rates(rates) and is_ordinary_wall(wall.strips) {
    is_ordinary_work(whole, most_face) and whole.area.units >= least_to_paint
  }

  ranking = fleet.cheapest_ranking(unnamed_jobs(requests), named_loads(requests), rates)
  strips = assign(requests, ranking, rates)
  jobs = strips.map(strip => strip.job)
  prove strips.sum(s => s.job.minutes.units) == whole.minutes.units
  prove strips.sum(s => s.job.painted_sq_ft.units) == whole.area.units

  items = Items {
    preparation: to_cents(whole.preparation),
    primer: buy(whole.primer, rates.primer),
    paint: buy(whole.paint, rates.paint),
    coating: buy(whole.coating, rates.coating),
    rentals: rentals_for(strips, rates),
    permit: permit.for_jobs(jobs, rates),
    artist_fee: to_cents(whole.artist_fee),
  }

  prove has_no_credit(items)
  prove if are_ordinary_rates(rates) and is_ordinary_wall(wall.strips) {
    cents_in(items) <= most_subtotal_cents
  } by {
    sum_bounds(items.rentals.values(), rental => cents_charged(rental), 0, most_cents)
  }

  subtotal = items.subtotal()
  prove if are_ordinary_rates(rates) and is_ordinary_wall(wall.strips) {
    0 <= subtotal.units <= most_subtotal_cents
      and rates.contingency_percent <= most_contingency_percent
  }

  contingency = contingency_on(subtotal, rates.contingency_percent)
  total = plus(subtotal, contingency)
  prove total >= 0 and whole.area >= 0
  Budget {
    wall: wall.name,
    painted_sq_ft: whole.area,
    working_days: whole_days(whole.minutes, rates.hours_per_day),
    strips,
    items,
    subtotal,
    contingency,
    total,
    per_sq_ft: per_sq_ft(total, whole.area),
  }
}
