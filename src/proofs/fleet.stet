// The proof that the search ends with a machine for every job. Each fleet has taken just the jobs
// that it can do. While one has jobs left, some machine takes it further, so the fleet that has got
// the furthest is always waiting for its turn.
part of fleet

// These machines can do all the jobs that have been taken.
spec fn can_take(names: [Text], taken: [Int], queues: [Queue], rates: Rates) -> Bool {
  (every name in names { rates.equipment.has(name) })
    and taken.size == queues.size
    and every at, queue in queues {
      0 <= taken[at] <= queue.jobs.size
        and every job in queue.jobs[..taken[at]] { can_any_do(names, job, rates) }
    }
}

// No job that's left can be done by one of these machines.
spec fn exhausts(taken: [Int], names: [Text], queues: [Queue], rates: Rates) -> Bool {
  taken.size == queues.size and every at, queue in queues {
    every place, job in queue.jobs { place < taken[at] or not can_any_do(names, job, rates) }
  }
}

spec fn is_fleet_at(names: [Text], taken: Progress, queues: [Queue], rates: Rates) -> Bool {
  can_take(names, taken, queues, rates)
    and exhausts(taken, names, queues, rates)
    and names.all_distinct(name => name)
}

spec fn is_sound(search: Search, queues: [Queue], rates: Rates) -> Bool {
  queues.size == ground_count
    and (every taken in search.waiting.items() { search.fleets.has(taken) })
    and every taken, fleet in search.fleets { is_fleet_at(fleet.machines, taken, queues, rates) }
}

spec fn is_listed(candidate: Candidate, queues: [Queue], rates: Rates) -> Bool {
  queues.size == ground_count
    and rates.equipment.get(candidate.name) == candidate.machine
    and every at, queue in queues {
      0 <= candidate.limits[at] <= queue.jobs.size and every place, job in queue.jobs {
        can_do(candidate.machine, job) == (place < candidate.limits[at])
      }
    }
}

spec fn count_of(taken: Progress) -> Int { taken[0] + taken[1] + taken[2] + taken[3] + taken[4] }

spec fn is_passed(taken: Progress, search: Search) -> Bool {
  any further, _ in search.fleets { count_of(further) > count_of(taken) }
}

spec fn leads_on(taken: Progress, search: Search) -> Bool {
  search.waiting.items().has(taken) or is_passed(taken, search)
}

spec fn helps(next: Candidate, taken: Progress) -> Bool {
  any at in 0..ground_count { next.limits[at] > taken[at] }
}

spec fn has_tried(next: Candidate, taken: Progress, search: Search) -> Bool {
  if helps(next, taken) { is_passed(taken, search) }
}

// Nothing has been dropped, and whatever is new is waiting.
spec fn has_grown(search: Search, earlier: Search) -> Bool {
  (every taken, _ in earlier.fleets { search.fleets.has(taken) })
    and (every taken in earlier.waiting.items() { search.waiting.items().has(taken) })
    and every taken, _ in search.fleets {
      earlier.fleets.has(taken) or search.waiting.items().has(taken)
    }
}

proof fn something_is_waiting(search: Search) {
  require search.fleets.size > 0, every taken, _ in search.fleets { leads_on(taken, search) }
  claim search.waiting.size > 0

  prove leads_on(furthest_of(search.fleets.keys()), search)
}

spec fn furthest_of(all_taken: [Progress]) -> Progress {
  claim if all_taken.size > 0 { all_taken.has(result) }
  claim every taken in all_taken { count_of(taken) <= count_of(result) }

  last = all_taken.last() else return [0; ground_count]
  if all_taken.size == 1 { return last }

  other = furthest_of(all_taken[..all_taken.size - 1])
  if count_of(last) > count_of(other) { last } else { other }
}

// This is one turn of the search: `popped` leaves the heap, and then its fleet is extended.
proof fn all_still_lead_on(popped: Progress, before: Search, during: Search, after: Search) {
  require every taken, _ in before.fleets { leads_on(taken, before) }
  require identical(during.fleets, before.fleets)
  require every taken in before.waiting.items() {
    taken == popped or during.waiting.items().has(taken)
  }

  require has_grown(after, during), is_passed(popped, after)
  claim every taken, _ in after.fleets { leads_on(taken, after) }
}

proof fn some_machine_helps(
  taken: Progress,
  fleet: Fleet,
  candidates: [Candidate],
  queues: [Queue],
  rates: Rates,
) {
  require can_take(fleet.machines, taken, queues, rates)
  require every next in candidates { is_listed(next, queues, rates) }
  require every name, _ in rates.equipment {
    any next in candidates { next.name == name }
  }

  require every queue in queues {
    every job in queue.jobs { can_any_do(rates.equipment.keys(), job, rates) }
  }

  claim every at, queue in queues {
    if taken[at] != queue.jobs.size {
      any next in candidates { helps(next, taken) }
    }
  }
}

proof fn adding_a_machine(
  names: [Text],
  before: Progress,
  next: Candidate,
  after: Progress,
  queues: [Queue],
  rates: Rates,
) {
  require is_fleet_at(names, before, queues, rates), is_listed(next, queues, rates)
  require after != before,
    every at in 0..ground_count { after[at] == max(before[at], next.limits[at]) }
  claim is_fleet_at(names + [next.name], after, queues, rates)
  claim names.size < rates.equipment.size
  claim count_of(after) > count_of(before)

  prove every at, queue in queues {
    if next.limits[at] > before[at] { not names.has(next.name) }
  } by {
    prove can_do(next.machine, queue.jobs[before[at]])
  }

  pigeonhole(names + [next.name], name => name, rates.equipment.keys())
}

// These bound the search at ordinary rates, to show that it can't overflow.
spec fn is_affordable(search: Search) -> Bool {
  every _, fleet in search.fleets {
    -fleet.machines.size * most_cents <= fleet.cost.units <= fleet.machines.size * most_cents
  }
}

spec fn is_ordinary_candidate(candidate: Candidate) -> Bool {
  is_ordinary_machine(candidate.machine)
    and is_ordinary_load(candidate.named)
    and candidate.named_cost.units <= most_cents
}

spec fn are_ordinary_queues(queues: [Queue]) -> Bool {
  every queue in queues {
    every load in queue.loads { is_ordinary_load(load) }
  }
}
