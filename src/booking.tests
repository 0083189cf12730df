import ./samples { round_rates }
import ./units { Price }

fn machine_at(daily_rate: Price, weekly_rate: Price?, monthly_rate: Price?) -> Machine {
  Machine { ..round_rates().equipment["lift"], daily_rate, weekly_rate, monthly_rate }
}

// The months, weeks and days that are booked, and their rent.
fn quote(machine: Machine, working_days: Int, week: WorkingWeek = 5) -> (Int, Int, Int, Usd) {
  booked = book(working_days, machine, week)
  (booked.months, booked.weeks, booked.days, rent_for(booked, machine))
}

test "the cheapest mix is booked, even if it covers more days" {
  lift = machine_at(160, 400, 950)
  expect quote(lift, 2) == (0, 0, 2, 320)
  expect quote(lift, 3) == (0, 1, 0, 400)
  expect quote(lift, 7) == (0, 1, 2, 720)
  expect quote(lift, 8) == (0, 2, 0, 800)
  expect quote(lift, 11) == (1, 0, 0, 950)
  expect quote(lift, 27) == (1, 1, 2, 1670)
  expect quote(lift, 31) == (2, 0, 0, 1900)
}

test "a longer working week makes a longer month" {
  lift = machine_at(160, 400, 950)
  expect quote(lift, 7, week: 6) == (0, 1, 1, 560)
  expect quote(lift, 24, week: 6) == (1, 0, 0, 950)
}

test "a tie goes to the fewest days, and then to the longest periods" {
  lift = machine_at(100, 300, 1200)
  expect quote(lift, 3) == (0, 0, 3, 300)
  expect quote(lift, 4) == (0, 1, 0, 300)
  expect quote(lift, 18) == (0, 3, 3, 1200)
  expect quote(lift, each(19, 20)) == (1, 0, 0, 1200)
}

test "a period with no rate isn't booked, nor is a dear one, but a free one is" {
  expect quote(machine_at(100, none, 1200), 12) == (0, 0, 12, 1200)
  expect quote(machine_at(100, none, 1200), 25) == (1, 0, 5, 1700)
  expect quote(machine_at(100, 600, none), 5) == (0, 0, 5, 500)
  expect quote(machine_at(100, 0, none), 6) == (0, 2, 0, 0)
}

test "a very long rental is booked at once" {
  expect quote(machine_at(160, 400, 950), 20_000_000_007) == (1_000_000_000, 1, 2, 950_000_000_720)
}
