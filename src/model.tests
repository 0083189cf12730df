// Compares `estimate` with a slow, plain model on generated walls. The model is written from
// the rules, works in plain integers, and tries every ranking of the machines.
import ./access { Access, Assignment }
import ./booking { Booking, book }
import ./budget { Budget, Items, estimate }
import ./job { Job }
import ./permit { Permit }
import ./rates { Detail, Machine, Product, Rates, Surface, WorkingWeek }
import ./rental { Rental, Setup }
import ./samples { access_in, brick_strip, round_rates, wall_of }
import ./sketches { Few, RatesSketch, StripSketches, named_wall_from, rates_from, wall_from }
import ./supplies { Purchase }
import ./units { Feet, Minutes, Price, SquareFeet, TooLarge, Usd }
import ./wall { Opening, OpeningKind, Problem, Strip, StripError, Strips, Wall }

// In ten-thousandths of a square foot.
fn area(strip: Strip) -> Int {
  bare = strip.openings.filter(opening => not opening.painted)
  strip.width.units * strip.height.units - bare.sum(o => o.count * o.width.units * o.height.units)
}

// In millionths of a minute.
fn time_for(strip: Strip, rates: Rates) -> Int {
  area(strip) * (
    rates.surfaces[strip.surface].preparation_minutes_per_sq_ft.units
      + rates.details[strip.detail].minutes_per_sq_ft.units
      + rates.coating_coats * rates.coating_minutes_per_sq_ft.units
  )
}

fn days_for(strips: [Strip], rates: Rates) -> Int {
  time = strips.sum(strip => time_for(strip, rates))
  (time * 100).ceil_div(rates.hours_per_day.units * 60 * 1_000_000)
}

// Returns none if the strip needs a machine, and none of those that are ranked will do.
fn access_with(ranking: [Text], strip: Strip, rates: Rates) -> Access? {
  if area(strip) == 0 { return :nothing_to_paint }
  if strip.machine is some(named) { return :machine(named) }
  if strip.height <= rates.reach_on_foot { return :on_foot }

  :machine(try ranking.first_where(name => {
    machine = rates.equipment[name]
    machine.reach >= strip.height and machine.stands_on.has(strip.ground)
  }))
}

// Tries every count of months and of weeks until the work is covered, with days for the rest.
// Returns the best mix, and its rent in cents.
fn best_mix(working_days: Int, machine: Machine, week: Int) -> (Booking, Int) {
  var best = (Booking { days: working_days }, working_days * machine.daily_rate.units)
  var best_rank = (best.1, working_days, 0, 0)
  most_months = if machine.monthly_rate is none { 0 } else { working_days.ceil_div(4 * week) }
  for months in 0..=most_months {
    left = max(working_days - months * 4 * week, 0)
    most_weeks = if machine.weekly_rate is none { 0 } else { left.ceil_div(week) }
    for weeks in 0..=most_weeks {
      days = max(left - weeks * week, 0)
      cents = months * (machine.monthly_rate?.units else 0)
        + weeks * (machine.weekly_rate?.units else 0)
        + days * machine.daily_rate.units
      rank = (cents, (months * 4 + weeks) * week + days, -months, -weeks)
      if rank < best_rank {
        best = (Booking { months, weeks, days }, cents)
        best_rank = rank
      }
    }
  }

  best
}

fn setup_for(share: [Strip], machine: Machine) -> Setup? {
  if machine.setup_per_sq_ft <= 0 { return none }

  cents = share.sum(strip => area(strip) * machine.setup_per_sq_ft.units)
  Setup { sq_ft: SquareFeet.units(share.sum(area)), cost: nearest_cent(cents, divided_by: 10_000) }
}

data Plan { access: List<Access>, rentals: Map<Text, Rental> }

fn Plan.cents(self) -> Int {
  @rentals.values()
    .sum(rental => rental.rent.units + rental.delivery.units + (rental.setup?.cost.units else 0))
}

// Returns none if these machines leave a strip out of reach.
fn plan_with(ranking: [Text], strips: [Strip], rates: Rates) -> Plan? {
  var access = List<Access>(), shares = Map<Text, List<Strip>>()
  for strip in strips {
    chosen = try access_with(ranking, strip, rates)
    if chosen is :machine(name) { shares.get_or_insert(name, []).push(strip) }
    access.push(chosen)
  }

  var rentals = Map<Text, Rental>()
  for name, share in shares {
    machine = rates.equipment[name]
    days = days_for(share, rates)
    (booked, cents) = best_mix(days, machine, rates.days_per_week)
    rentals[name] = Rental {
      kind: machine.kind,
      days,
      booked,
      rent: Usd.units(cents),
      delivery: machine.delivery,
      setup: setup_for(share, machine),
    }
  }

  Plan { access, rentals }
}

// The plans of all the rankings that start with these machines. One that would get no strip if it
// came next would get none later, so it's left out.
fn plans_from(top: [Text], strips: [Strip], rates: Rates) -> List<Plan> {
  if plan_with(top, strips, rates) is some(plan) { return [plan] }

  left = strips.filter(strip => access_with(top, strip, rates) is none)
  rates.equipment.keys()
    .filter(next => left.any(strip => access_with([next], strip, rates) is not none))
    .flat_map(next => plans_from(top + [next], strips, rates))
}

// There are several if they cost the same, and the rules allow any of them.
fn cheapest_plans(strips: [Strip], rates: Rates) -> List<Plan> {
  plans = plans_from([], strips, rates)
  least = plans.map(plan => plan.cents()).min()
  plans.filter(plan => plan.cents() == least)
}

fn cans_for(need: Int, product: Product) -> Purchase {
  var cans = 0
  while cans * product.sq_ft_per_can * 1_000_000 < need { cans += 1 }
  Purchase { cans, cost: Usd.units(cans * product.can_price.units) }
}

fn permit_for(strips: [Strip], rates: Rates) -> Permit? {
  days = days_for(strips.filter(strip => strip.ground == :sidewalk), rates)
  if days == 0 { return none }

  fees = rates.sidewalk_permit
  Permit { days, cost: Usd.units(fees.application_fee.units + days * fees.daily_fee.units) }
}

fn nearest_cent(cents: Int, divided_by: Int) -> Usd {
  Usd.units((2 * cents + divided_by) / (2 * divided_by))
}

fn items_with(plan: Plan, strips: [Strip], rates: Rates) -> Items {
  var preparation = 0, fee = 0, primer = 0, paint = 0, coating = 0
  for strip in strips {
    surface = rates.surfaces[strip.surface]
    detail = rates.details[strip.detail]
    preparation += area(strip) * surface.preparation_per_sq_ft.units
    fee += area(strip) * detail.artist_fee_per_sq_ft.units
    primer += area(strip) * surface.texture.units * surface.primer_coats
    paint += area(strip) * surface.texture.units * detail.paint_coats
    coating += area(strip) * surface.texture.units * rates.coating_coats
  }

  Items {
    preparation: nearest_cent(preparation, divided_by: 10_000),
    primer: cans_for(primer, rates.primer),
    paint: cans_for(paint, rates.paint),
    coating: cans_for(coating, rates.coating),
    rentals: plan.rentals,
    permit: permit_for(strips, rates),
    artist_fee: nearest_cent(fee, divided_by: 10_000),
  }
}

fn job_for(strip: Strip, rates: Rates) -> Job {
  Job {
    width: strip.width,
    height: strip.height,
    ground: strip.ground,
    painted_sq_ft: SquareFeet.units(area(strip)),
    minutes: Minutes.units(time_for(strip, rates)),
  }
}

fn budget_with(plan: Plan, mural: Wall, rates: Rates) -> Budget {
  items = items_with(plan, mural.strips, rates)
  costs = [items.preparation, items.primer.cost, items.paint.cost, items.coating.cost]
  subtotal = costs.sum(cost => cost.units)
    + plan.cents()
    + (items.permit?.cost.units else 0)
    + items.artist_fee.units
  contingency = nearest_cent(subtotal * rates.contingency_percent.units, divided_by: 10_000)
  total = subtotal + contingency.units
  painted = mural.strips.sum(area)
  Budget {
    wall: mural.name,
    painted_sq_ft: SquareFeet.units(painted),
    working_days: days_for(mural.strips, rates),
    strips: List.filled_by(mural.strips.size, at => Assignment {
      job: job_for(mural.strips[at], rates),
      access: plan.access[at],
    }),
    items,
    subtotal: Usd.units(subtotal),
    contingency,
    total: Usd.units(total),
    per_sq_ft: if painted > 0 { nearest_cent(total * 10_000, divided_by: painted) } else { none },
  }
}

// Hangs the openings of each size in rows, one at a time, from the bottom left.
fn has_room_for_openings(strip: Strip) -> Bool {
  for model in strip.openings {
    var left: Feet = 0, bottom: Feet = 0
    for opening in strip.openings.filter(o => o.width == model.width and o.height == model.height) {
      for _ in 0..opening.count {
        if left + opening.width > strip.width {
          left = 0
          bottom += opening.height
        }

        left += opening.width
        if left > strip.width or bottom + opening.height > strip.height { return false }
      }
    }
  }

  strip.openings.sum(o => o.count * o.width.units * o.height.units)
    <= strip.width.units * strip.height.units
}

fn problem_with(strip: Strip, rates: Rates) -> Problem? {
  if not has_room_for_openings(strip) { return :openings_dont_fit }

  if strip.machine is some(name) {
    machine = rates.equipment.get(name) else return :unknown_machine(name)
    if area(strip) > 0 and machine.reach < strip.height {
      return :machine_too_short(name, strip.height)
    }

    if area(strip) > 0 and not machine.stands_on.has(strip.ground) {
      return :machine_cant_stand(name, strip.ground)
    }
  }

  if access_with(rates.equipment.keys(), strip, rates) is not none { return none }
  :out_of_reach(strip.height, strip.ground)
}

fn expect_as_modeled(mural: Wall, prices: Rates) {
  for at, strip in mural.strips {
    problem = problem_with(strip, prices) else continue
    _ = estimate(mural, prices) catch StripError(refusal) {
      expect refusal == StripError { strip: at + 1, problem }
      return
    }

    panic("strip {at + 1} can't be painted, and yet the wall got a budget")
  }

  priced = estimate(mural, prices)
  access = access_in(priced)
  plans = cheapest_plans(mural.strips, prices)
  plan = plans.first_where(each_one => each_one.access == access) else plans[0]
  expect priced == budget_with(plan, mural, prices)
}

test "every item and every strip's machine match the model" (
  strips: StripSketches,
  terms: RatesSketch,
  has_crane: Bool,
) {
  expect_as_modeled(wall_from(strips), rates_from(terms, has_crane))
}

test "they match it when strips name machines that are safe for them" (
  strips: StripSketches,
  terms: RatesSketch,
) {
  prices = rates_from(terms, has_crane: true)
  expect_as_modeled(named_wall_from(strips, prices), prices)
}

test "they match it when strips name any machine, or one that isn't in the rates" (
  strips: StripSketches,
  terms: RatesSketch,
  has_crane: Bool,
) {
  prices = rates_from(terms, has_crane)
  names = prices.equipment.keys() + ["The Crane"]
  var mural = wall_from(strips)
  for at, edit strip in mural.strips { strip.machine = strips[at].pick_from(names) }
  expect_as_modeled(mural, prices)
}

// A few sizes, so that openings are often alike, in a strip that's at or just off a multiple of
// them.
type Side = Int where 3 <= it <= 5
type Span = Int where 4 <= it <= 15
type Hair = Int where -1 <= it <= 1
data OpeningSketch { kind: OpeningKind, width: Side, height: Side, count: Few, painted: Bool }
type OpeningSketches = List<OpeningSketch> where 1 <= it.size <= 4

test "they match it when a strip has openings that may not fit" (
  width: Span,
  height: Span,
  hairs: [Hair; 2],
  sketches: OpeningSketches,
) {
  openings = sketches.map(o => Opening {
    kind: o.kind,
    width: Feet(o.width),
    height: Feet(o.height),
    count: o.count,
    painted: o.painted,
  })

  bare = brick_strip(Feet.units(100 * width + hairs[0]), Feet.units(100 * height + hairs[1]))
  expect_as_modeled(wall_of([bare, Strip { ..bare, openings }]), round_rates())
}

// A price of -1 stands for none. These reach every tie between days, weeks and months.
test "every booking at small prices matches the model" {
  week: WorkingWeek = each(1, 2, 5, 7)
  var machine = Machine { ..round_rates().equipment["lift"], daily_rate: Usd(each(0..=2)) }
  for weekly in -1..=2 * week + 1 {
    machine.weekly_rate = Price.of(Usd(weekly))
    for monthly in -1..=8 * week + 1 {
      machine.monthly_rate = Price.of(Usd(monthly))
      for days in 0..=9 * week {
        expect book(days, machine, week) == best_mix(days, machine, week).0
      }
    }
  }
}

// The strip is given rates and a machine, so that only its size or its openings can be refused.
test "any numbers at all give a budget that isn't negative, or a refusal" (
  strip: Strip,
  surface: Surface,
  detail: Detail,
  machine: Machine,
  any_rates: Rates,
) {
  var prices = any_rates
  prices.surfaces[strip.surface] = surface
  prices.details[strip.detail] = detail
  prices.equipment[strip.machine else "fits"] = Machine {
    ..machine,
    reach: strip.height,
    stands_on: [strip.ground],
  }

  strips: Strips = [Strip { ..strip, openings: [] }, strip]
  priced = estimate(wall_of(strips), prices) catch e {
    expect e is TooLarge(_) | StripError(StripError { strip: 2, problem: :openings_dont_fit })
    return
  }

  expect 0 <= priced.subtotal <= priced.total
}
