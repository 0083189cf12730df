import ./samples { round_rates }
import ./units { Length, Minutes }

fn job_of(height: Length, days: Int, ground: Ground = :pavement) -> Job {
  Job { width: 1, height, ground, painted_sq_ft: 1, minutes: Minutes(480 * days) }
}

test "a short job goes to the lower delivery, and a long one to the lower rate" {
  // 550 against 700
  expect cheapest_ranking([job_of(20, days: 2)], Map(), round_rates()) == ["lift"]

  // 800 against 950
  expect cheapest_ranking([job_of(20, days: 4)], Map(), round_rates()) == ["tower"]
}

test "a machine that's needed anyway can save another's delivery" {
  jobs = [job_of(20, days: 2), job_of(20, days: 1, ground: :slope)]
  expect cheapest_ranking(jobs, Map(), round_rates()) == ["tower"]
}

test "a second machine is hired when it saves more than its delivery" {
  expect cheapest_ranking([job_of(30, days: 1), job_of(10, days: 1)], Map(), round_rates())
    == ["ladder", "lift"]
}

test "a dearer machine ranks first if a job fits in a day that it's paid for anyway" {
  half_day: Minutes = 240
  jobs = [
    job_of(20, days: 1, ground: :slope),
    Job { ..job_of(30, days: 1), minutes: half_day },
    Job { ..job_of(20, days: 1), minutes: half_day },
  ]
  expect cheapest_ranking(jobs, Map(), round_rates()) == ["lift", "tower"]
}

test "nothing is hired for work on foot" {
  expect cheapest_ranking([job_of(6, days: 9)], Map(), round_rates()).is_empty()
}

test "a tie doesn't depend on the order of the equipment" {
  rates = round_rates()
  ladder = rates.equipment["ladder"]
  (first, second) = each(("a", "b"), ("b", "a"))
  var equipment = Map<Text, Machine>()
  equipment[first] = ladder
  equipment[second] = ladder
  expect cheapest_ranking([job_of(10, days: 1)], Map(), Rates { ..rates, equipment }) == ["a"]
}

test "a machine that's named is delivered anyway, but isn't used where another costs less" {
  named: Map<Text, Load> = Map.of_pairs([("tower", Load { minutes: 480, area: 1 })])

  // 100 against 550
  expect cheapest_ranking([job_of(20, days: 2)], named, round_rates()) == ["tower"]

  // 40 against 100
  expect cheapest_ranking([job_of(10, days: 2)], named, round_rates()) == ["ladder"]
}

test "the spare days of a named machine's week are free" {
  var rates = round_rates()
  rates.equipment["lift"].weekly_rate = 450
  named: Map<Text, Load> = Map.of_pairs([("lift", Load { minutes: 3 * 480, area: 1 })])
  expect cheapest_ranking([job_of(10, days: 2)], named, rates) == ["lift"]
  expect cheapest_ranking([job_of(10, days: 3)], named, rates) == ["ladder"]
}

test "a machine that's named for no work still has its delivery to pay" {
  named: Map<Text, Load> = Map.of_pairs([("tower", Load {})])
  expect cheapest_ranking([job_of(20, days: 2)], named, round_rates()) == ["lift"]
}
