// The terms for proving that the search ends with a machine for every job. Each fleet can do the
// jobs that it has taken, and one of them has always taken every job that the machines so far can
// do.
part of fleet

// These machines can do all the jobs that have been taken.
spec fn can_take(names: [Text], taken: [Int], queues: [Queue], rates: Rates) -> Bool {
  (every name in names { rates.equipment.has(name) })
    and taken.size == queues.size
    and every at, queue in queues {
      0 <= taken[at] <= queue.jobs.size
        and every job in queue.jobs[..taken[at]] { can_any_do(names, job, rates) }
    }
}

// No job that's left can be done by one of these machines.
spec fn exhausts(taken: [Int], names: [Text], queues: [Queue], rates: Rates) -> Bool {
  taken.size == queues.size and every at, queue in queues {
    every place, job in queue.jobs { place < taken[at] or not can_any_do(names, job, rates) }
  }
}

spec fn are_sound(fleets: Map<Progress, Fleet>, queues: [Queue], rates: Rates) -> Bool {
  every taken, fleet in fleets { can_take(fleet.machines, taken, queues, rates) }
}

// The machine has taken all that it can of the jobs that were left.
spec fn is_step(before: [Int], after: [Int], machine: Machine, queues: [Queue]) -> Bool {
  before.size == queues.size
    and after.size == queues.size
    and every at, queue in queues { after[at] == max(before[at], queue.count_within(machine)) }
}

// These two bound the search at ordinary rates, to show that it can't overflow.
spec fn cost_at_most(fleets: Map<Progress, Fleet>, machine_count: Int) -> Bool {
  every _, fleet in fleets { 0 <= fleet.cost.units <= machine_count * most_cents }
}

spec fn are_short(queues: [Queue]) -> Bool {
  queues.size <= 5 and every queue in queues {
    every load in queue.loads { load.minutes.units <= most_time }
  }
}
