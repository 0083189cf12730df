// Turns an exact amount of time into whole working days.
import ./rates { WorkingDay }
import ./units { Minutes, times }

// The work fits in these days, and wouldn't in one fewer. It's in Minutes' units, which are
// millionths of a minute.
pub spec fn are_days_for(days: Int, work: Int, hours_per_day: WorkingDay) -> Bool {
  day = hours_per_day.units * 60 * 1_000_000 / 100
  (days - 1) * day < work <= days * day
}

pub fn whole_days(work: Minutes, hours_per_day: WorkingDay) -> Int {
  claim if succeeds { are_days_for(result, work.units, hours_per_day) }

  day = times(Minutes(0.6), hours_per_day.units)  // Its units are hundredths of an hour.
  work.units.ceil_div(day.units)
}

test "a day that's begun is counted" {
  expect whole_days(0, 7.5) == 0
  expect whole_days(450, 7.5) == 1
  expect whole_days(450.000001, 7.5) == 2
}
