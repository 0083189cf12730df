// Books a machine for its working days, by the month, the week and the day.
import ./rates { Machine, WorkingWeek }
import ./units { Usd, plus, times }

pub data Booking { months: Int = 0, weeks: Int = 0, days: Int = 0 }

const weeks_per_month = 4

pub spec fn cents_for(booking: Booking, machine: Machine) -> Int {
  booking.months * (machine.monthly_rate?.units else 0)
    + booking.weeks * (machine.weekly_rate?.units else 0)
    + booking.days * machine.daily_rate.units
}

// Returns the cheapest mix of periods that covers the working days. Of those that cost the same,
// it's the one that covers the fewest days, then the one with the most months, then the most weeks.
//
// A month is a whole number of weeks, so if one month is worth booking then every full one is, and
// only the days that are left over need a choice.
pub fn book(working_days: Int, machine: Machine, week: WorkingWeek) -> Booking {
  monthly_rate = machine.monthly_rate else return by_the_week(working_days, machine, week)
  month = weeks_per_month * week
  if monthly_rate > rent_for(by_the_week(month, machine, week), machine) {
    return by_the_week(working_days, machine, week)
  }

  months = working_days / month
  rest = by_the_week(working_days % month, machine, week)
  rent = rent_for(rest, machine)
  if monthly_rate < rent or (monthly_rate == rent and rest.weeks == weeks_per_month) {
    return Booking { months: months + 1 }
  }

  Booking { ..rest, months }
}

// The same, with no months.
fn by_the_week(working_days: Int, machine: Machine, week: WorkingWeek) -> Booking {
  weekly_rate = machine.weekly_rate else return Booking { days: working_days }
  if weekly_rate > times<Usd>(machine.daily_rate, week) { return Booking { days: working_days } }

  weeks = working_days / week
  days = working_days % week
  if weekly_rate < times<Usd>(machine.daily_rate, days) { return Booking { weeks: weeks + 1 } }
  Booking { weeks, days }
}

pub fn rent_for(booking: Booking, machine: Machine) -> Usd {
  var rent: Usd = times(machine.daily_rate, booking.days)
  if machine.weekly_rate is some(rate) { rent = plus(rent, times(rate, booking.weeks)) }
  if machine.monthly_rate is some(rate) { rent = plus(rent, times(rate, booking.months)) }
  rent
}
