// Prices the hire of each machine that's used: its rent, its delivery and its setup.
import ./access { Assignment }
import ./booking { Booking, book, cents_for, is_best_booking, mix_of, rent_for }
import ./days { are_days_for, whole_days }
import ./load { Load, loads_by_machine }
import ./ordinary {
  are_ordinary_jobs, are_ordinary_rates, is_ordinary_machine, is_within_walls, least_hours_per_day,
  most_cents, most_face, most_setup_cents, most_walls_per_machine,
}
import ./rates { Machine, MachineKind, Rates }
import ./units { SquareFeet, Usd, is_nearest_cent, over_area, plus, to_cents }

part saved_rental

pub data Setup { sq_ft: SquareFeet, cost: Usd }

pub data Rental {
  kind: MachineKind,
  days: Int,        // its working days
  booked: Booking,  // which may cover more
  rent: Usd,
  delivery: Usd,
  setup: Setup? = none,  // if the machine has a price for it
}

internal fn Rental.cost(self) -> Usd { plus(plus(@rent, @delivery), @setup?.cost else 0) }

pub fn rentals_for(strips: [Assignment], rates: Rates) -> Map<Text, Rental> {
  proved require every strip in strips { strip.job.minutes >= 0 and strip.job.painted_sq_ft >= 0 }
  proved require every strip in strips {
    if strip.access is :machine(name) { strip.job.minutes > 0 and rates.equipment.has(name) }
  }

  claim if succeeds { is_billed_once(result, strips, rates) }
  claim if succeeds {
    every _, rental in result { rental.days >= 1 and is_no_credit(rental) }
  }

  claim if succeeds { is_rented_for_its_work(result, strips, rates) }
  claim if succeeds { is_booked_at_best(result, rates) }
  claim if succeeds { is_set_up_for_its_work(result, strips, rates) }

  spec is_ordinary = are_ordinary_rates(rates) and are_ordinary_jobs(strips.map(strip => strip.job))
  claim if is_ordinary {
    succeeds and every _, rental in result { cents_charged(rental) <= most_cents }
  }

  claim if succeeds { result.size <= rates.equipment.size }

  work_by_machine = loads_by_machine(strips, strip => strip.job, machine_used)
  var rentals = Map<Text, Rental>()
  for name, load in work_by_machine {
    invariant every hired: Text {
      rentals.has(hired) == (work_by_machine.has(hired) and not _rest.has(hired))
    }

    invariant every hired, rental in rentals {
      rates.equipment.get(hired) is some(machine)
        and is_at_listed_prices(rental, machine)
        and are_days_for(rental.days, work_by_machine[hired].minutes.units, rates.hours_per_day)
    }

    invariant is_booked_at_best(rentals, rates)
    invariant is_set_up_for_its_work(rentals, strips, rates)
    invariant every _, rental in rentals { is_no_credit(rental) }
    invariant if is_ordinary {
      every _, rental in rentals { cents_charged(rental) <= most_cents }
    }

    rentals[name] = rental_of(rates.equipment[name], load, rates)
  }

  proof pigeonhole(rentals.keys(), name => name, rates.equipment.keys())
  rentals
}

fn machine_used(strip: Assignment) -> Str? {
  if strip.access is :machine(name) { name } else { none }
}

pub fn rental_of(machine: Machine, load: Load, rates: Rates) -> Rental {
  proved require load.minutes >= 0 and load.area >= 0
  claim if succeeds {
    is_at_listed_prices(result, machine) and is_no_credit(result)
  }

  claim if succeeds {
    is_best_booking(result.booked, result.days, machine, rates.days_per_week)
  }

  claim if succeeds { is_setup_for(result.setup, load.area.units, machine) }
  claim if succeeds {
    are_days_for(result.days, load.minutes.units, rates.hours_per_day)
  }

  claim if is_within_walls(load, most_walls_per_machine)
      and rates.hours_per_day >= least_hours_per_day
      and is_ordinary_machine(machine) {
    succeeds and cents_charged(result) <= most_cents
  }

  days = whole_days(load.minutes, rates.hours_per_day)
  booked = book(days, machine, rates.days_per_week)
  Rental {
    kind: machine.kind,
    days,
    booked,
    rent: rent_for(booked, machine),
    delivery: machine.delivery,
    setup: setup_of(machine, load.area),
  }
}

fn setup_of(machine: Machine, area: SquareFeet) -> Setup? {
  proved require area >= 0
  claim if succeeds {
    is_setup_for(result, area.units, machine) and (result?.cost else 0) >= 0
  }

  claim if area.units <= most_walls_per_machine * most_face and is_ordinary_machine(machine) {
    succeeds and (result?.cost.units else 0) <= most_setup_cents
  }

  if machine.setup_per_sq_ft == 0 { return none }
  Setup { sq_ft: area, cost: to_cents(over_area(machine.setup_per_sq_ft, area)) }
}

// The rest are terms for claims.

pub spec fn cents_charged(rental: Rental) -> Int {
  rental.rent.units + rental.delivery.units + (rental.setup?.cost.units else 0)
}

pub spec fn is_no_credit(rental: Rental) -> Bool {
  rental.rent >= 0 and rental.delivery >= 0 and (rental.setup?.cost else 0) >= 0
}

// There's a rental for just the machines that are used, and each pays for one delivery.
pub spec fn is_billed_once(rentals: Map<Text, Rental>, strips: [Assignment], rates: Rates) -> Bool {
  (every name: Text { rentals.has(name) == is_used(name, strips) })
    and every name, rental in rentals {
      rates.equipment.get(name) is some(machine) and is_at_listed_prices(rental, machine)
    }
}

spec fn is_used(name: Text, strips: [Assignment]) -> Bool {
  any strip in strips { strip.access == :machine(name) }
}

spec fn is_at_listed_prices(rental: Rental, machine: Machine) -> Bool {
  rental.kind == machine.kind
    and rental.delivery == machine.delivery
    and rental.rent.units == cents_for(mix_of(rental.booked), machine)
}

// Each machine is rented for long enough to do the work on its strips, and not a day longer.
pub spec fn is_rented_for_its_work(
  rentals: Map<Text, Rental>,
  strips: [Assignment],
  rates: Rates,
) -> Bool {
  every name, rental in rentals {
    are_days_for(rental.days, time_on(name, strips), rates.hours_per_day)
  }
}

spec fn time_on(name: Text, strips: [Assignment]) -> Int {
  strips.sum(strip => if strip.access == :machine(name) { strip.job.minutes.units } else { 0 })
}

// Each machine is booked for at least its working days, and no mix of its rates is better.
pub spec fn is_booked_at_best(rentals: Map<Text, Rental>, rates: Rates) -> Bool {
  every name, rental in rentals {
    rates.equipment.get(name) is some(machine)
      and is_best_booking(rental.booked, rental.days, machine, rates.days_per_week)
  }
}

// A machine that has a setup price pays it on the area that's painted from it, rounded once.
pub spec fn is_set_up_for_its_work(
  rentals: Map<Text, Rental>,
  strips: [Assignment],
  rates: Rates,
) -> Bool {
  every name, rental in rentals {
    rates.equipment.get(name) is some(machine)
      and is_setup_for(rental.setup, area_on(name, strips), machine)
  }
}

spec fn is_setup_for(setup: Setup?, area: Int, machine: Machine) -> Bool {
  price = machine.setup_per_sq_ft.units
  charged = setup else return price == 0
  price > 0 and charged.sq_ft.units == area and is_nearest_cent(charged.cost, price * area, 10_000)
}

spec fn area_on(name: Text, strips: [Assignment]) -> Int {
  strips.sum(strip => if strip.access == :machine(name) {
    strip.job.painted_sq_ft.units
  } else {
    0
  })
}
