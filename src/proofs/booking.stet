// Why no mix of periods beats the one that's booked. The two spec functions follow the code, with
// exact arithmetic, and the lemmas compare their answers with any other mix.
part of booking

spec fn is_week_worthwhile(machine: Machine, week: WorkingWeek) -> Bool {
  machine.weekly_rate is some(rate) and rate.units <= week * machine.daily_rate.units
}

spec fn weekly_mix(working_days: Int, machine: Machine, week: WorkingWeek) -> Mix {
  if not is_week_worthwhile(machine, week) {
    return Mix { months: 0, weeks: 0, days: working_days }
  }

  weeks = working_days / week
  days = working_days % week
  if (machine.weekly_rate?.units else 0) < days * machine.daily_rate.units {
    Mix { months: 0, weeks: weeks + 1, days: 0 }
  } else {
    Mix { months: 0, weeks, days }
  }
}

// The mix with some more months' worth of weeks or days, whichever is cheaper.
spec fn lengthened(mix: Mix, months: Int, machine: Machine, week: WorkingWeek) -> Mix {
  if is_week_worthwhile(machine, week) {
    Mix { ..mix, weeks: mix.weeks + 4 * months }
  } else {
    Mix { ..mix, days: mix.days + 4 * week * months }
  }
}

spec fn cents_for_four_weeks(machine: Machine, week: WorkingWeek) -> Int {
  if is_week_worthwhile(machine, week) {
    4 * (machine.weekly_rate?.units else 0)
  } else {
    4 * week * machine.daily_rate.units
  }
}

spec fn is_month_worthwhile(machine: Machine, week: WorkingWeek) -> Bool {
  machine.monthly_rate is some(rate) and rate.units <= cents_for_four_weeks(machine, week)
}

spec fn monthly_mix(working_days: Int, machine: Machine, week: WorkingWeek) -> Mix {
  if not is_month_worthwhile(machine, week) { return weekly_mix(working_days, machine, week) }

  months = working_days / (4 * week)
  rest = weekly_mix(working_days % (4 * week), machine, week)
  rate = machine.monthly_rate?.units else 0
  if rate < cents_for(rest, machine) or (rate == cents_for(rest, machine) and rest.weeks == 4) {
    Mix { months: months + 1, weeks: 0, days: 0 }
  } else {
    Mix { ..rest, months }
  }
}

proof fn weekly_mix_is_best(working_days: Int, machine: Machine, week: WorkingWeek, other: Mix) {
  require working_days >= 0

  spec best = weekly_mix(working_days, machine, week)
  claim covers(best, working_days, machine, week)
  claim if other.months == 0 and covers(other, working_days, machine, week) {
    is_no_worse(best, other, machine, week)
  }

  if other.months == 0 and covers(other, working_days, machine, week) {
    spec daily = machine.daily_rate.units
    spec weekly = machine.weekly_rate?.units else 0
    spec weeks = working_days / week
    spec days = working_days % week
    if not is_week_worthwhile(machine, week) {
      // Each of the other's weeks would be cheaper by the day.
      mul_monotonic(working_days, other.weeks * week + other.days, daily)
    } else if other.weeks > weeks {
      // It pays for at least the weeks that rounding up would.
      prove cents_for(best, machine) <= (weeks + 1) * weekly <= cents_for(other, machine)
    } else {
      // It makes up the weeks that it lacks by the day, which is no cheaper.
      spec fewer = weeks - other.weeks
      mul_monotonic(fewer * week + days, other.days, daily)
    }
  }
}

proof fn weekly_mix_repeats(days: Int, months: Int, machine: Machine, week: WorkingWeek) {
  require days >= 0, months >= 0
  claim weekly_mix(days + 4 * week * months, machine, week)
    == lengthened(weekly_mix(days, machine, week), months, machine, week)
}

proof fn lengthening_adds(mix: Mix, months: Int, machine: Machine, week: WorkingWeek) {
  spec longer = lengthened(mix, months, machine, week)
  claim days_in(longer, week) == days_in(mix, week) + 4 * week * months
  claim cents_for(longer, machine)
    == cents_for(mix, machine) + months * cents_for_four_weeks(machine, week)
}

proof fn monthly_mix_is_best(working_days: Int, machine: Machine, week: WorkingWeek, other: Mix) {
  require working_days >= 0, covers(other, working_days, machine, week)

  spec best = monthly_mix(working_days, machine, week)
  claim covers(best, working_days, machine, week)
  claim is_no_worse(best, other, machine, week)

  spec others_rest = Mix { ..other, months: 0 }
  if not is_month_worthwhile(machine, week) {
    // Each of the other's months would be cheaper as weeks or days.
    lengthening_adds(others_rest, other.months, machine, week)
    weekly_mix_is_best(
      working_days,
      machine,
      week,
      lengthened(others_rest, other.months, machine, week),
    )
  } else {
    spec months = working_days / (4 * week)
    spec left = working_days % (4 * week)
    spec rest = weekly_mix(left, machine, week)
    if other.months > months {
      // It pays for at least the months that rounding up would.
      prove is_no_worse(Mix { months: months + 1, weeks: 0, days: 0 }, other, machine, week)
    } else {
      // It makes up the months that it lacks with weeks and days, which are no cheaper.
      spec fewer = months - other.months
      weekly_mix_repeats(left, fewer, machine, week)
      lengthening_adds(rest, fewer, machine, week)
      weekly_mix_is_best(left + 4 * week * fewer, machine, week, others_rest)
      spec rate = machine.monthly_rate?.units else 0
      mul_monotonic(rate, cents_for_four_weeks(machine, week), fewer)
    }
  }
}
