// Books a machine for its working days, by the month, the week and the day.
import ./ordinary { is_ordinary_machine }
import ./rates { Machine, WorkingWeek }
import ./units { Usd, plus, times }

part proofs/booking

pub data Booking { months: Int = 0, weeks: Int = 0, days: Int = 0 }

const weeks_per_month = 4

// Any counts of periods, however large.
pub spec data Mix { months: Int, weeks: Int, days: Int }

pub spec fn mix_of(booking: Booking) -> Mix {
  Mix { months: booking.months, weeks: booking.weeks, days: booking.days }
}

pub spec fn cents_for(mix: Mix, machine: Machine) -> Int {
  mix.months * (machine.monthly_rate?.units else 0)
    + mix.weeks * (machine.weekly_rate?.units else 0)
    + mix.days * machine.daily_rate.units
}

spec fn days_in(mix: Mix, week: WorkingWeek) -> Int {
  (4 * mix.months + mix.weeks) * week + mix.days
}

// The mix has only periods that the machine has a rate for, and they last for the working days.
spec fn covers(mix: Mix, working_days: Int, machine: Machine, week: WorkingWeek) -> Bool {
  (mix.months == 0 or (mix.months > 0 and machine.monthly_rate is not none))
    and (mix.weeks == 0 or (mix.weeks > 0 and machine.weekly_rate is not none))
    and mix.days >= 0
    and days_in(mix, week) >= working_days
}

spec fn is_no_worse(a: Mix, b: Mix, machine: Machine, week: WorkingWeek) -> Bool {
  if cents_for(a, machine) != cents_for(b, machine) {
    cents_for(a, machine) < cents_for(b, machine)
  } else if days_in(a, week) != days_in(b, week) {
    days_in(a, week) < days_in(b, week)
  } else if a.months != b.months {
    a.months > b.months
  } else {
    a.weeks >= b.weeks
  }
}

pub spec fn is_best_booking(
  booking: Booking,
  working_days: Int,
  machine: Machine,
  week: WorkingWeek,
) -> Bool {
  claim if result and working_days >= 0 {
    cents_for(mix_of(booking), machine) <= working_days * machine.daily_rate.units
  } by {
    prove if working_days >= 0 {
      covers(Mix { months: 0, weeks: 0, days: working_days }, working_days, machine, week)
    }
  }

  covers(mix_of(booking), working_days, machine, week) and every other: Mix {
    if covers(other, working_days, machine, week) {
      is_no_worse(mix_of(booking), other, machine, week)
    }
  }
}

// Returns the cheapest mix of periods that covers the working days. Of those that cost the same,
// it's the one that covers the fewest days, then the one with the most months, then the most weeks.
//
// A month is a whole number of weeks, so if one month is worth booking then every full one is, and
// only the days that are left over need a choice.
pub fn book(working_days: Int, machine: Machine, week: WorkingWeek) -> Booking {
  proved require working_days >= 0
  claim if succeeds { is_best_booking(result, working_days, machine, week) }
  claim if succeeds {
    0 <= cents_for(mix_of(result), machine) <= working_days * machine.daily_rate.units
  }

  claim if is_ordinary_machine(machine) { succeeds }

  spec best = monthly_mix(working_days, machine, week)
  prove every other: Mix {
    if covers(other, working_days, machine, week) { is_no_worse(best, other, machine, week) }
  } by {
    monthly_mix_is_best(working_days, machine, week, other)
  }

  proof monthly_mix_is_best(working_days, machine, week, Mix {
    months: 0,
    weeks: 0,
    days: working_days,
  })

  monthly_rate = machine.monthly_rate else return by_the_week(working_days, machine, week)
  month = weeks_per_month * week
  if monthly_rate > rent_for(by_the_week(month, machine, week), machine) {
    return by_the_week(working_days, machine, week)
  }

  months = working_days / month
  rest = by_the_week(working_days % month, machine, week)
  rent = rent_for(rest, machine)
  if monthly_rate < rent or (monthly_rate == rent and rest.weeks == weeks_per_month) {
    return Booking { months: months + 1 }
  }

  Booking { ..rest, months }
}

// The same, with no months.
fn by_the_week(working_days: Int, machine: Machine, week: WorkingWeek) -> Booking {
  proved require working_days >= 0
  claim if succeeds { mix_of(result) == weekly_mix(working_days, machine, week) }
  claim if is_ordinary_machine(machine) { succeeds }

  weekly_rate = machine.weekly_rate else return Booking { days: working_days }
  if weekly_rate > times<Usd>(machine.daily_rate, week) { return Booking { days: working_days } }

  weeks = working_days / week
  days = working_days % week
  if weekly_rate < times<Usd>(machine.daily_rate, days) { return Booking { weeks: weeks + 1 } }
  Booking { weeks, days }
}

pub fn rent_for(booking: Booking, machine: Machine) -> Usd {
  proved require booking.months >= 0 and booking.weeks >= 0 and booking.days >= 0
  claim if succeeds { result.units == cents_for(mix_of(booking), machine) }
  claim if cents_for(mix_of(booking), machine) <= Int.max_value() { succeeds }

  var rent: Usd = times(machine.daily_rate, booking.days)
  if machine.weekly_rate is some(rate) { rent = plus(rent, times(rate, booking.weeks)) }
  if machine.monthly_rate is some(rate) { rent = plus(rent, times(rate, booking.months)) }
  rent
}
