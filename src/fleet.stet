// Chooses which machines to hire.
//
// The machines are ranked, each job goes to the first one that can do it, and this finds the
// ranking that costs least. No price decides that alone, since a machine that's needed anyway can
// save another's delivery, or do more work in days that are already paid for.
//
// It doesn't have to try every ranking. A fleet is the top of one, and grows by a machine at a
// time. That machine takes all the remaining jobs that it can do, so its cost is settled at once.
// On each kind of ground, the jobs that are taken are always the lowest ones. Two fleets that have
// taken the same jobs face the same choices from then on, so only the cheaper is kept.
//
// The work of a strip that names its machine is paid for whatever the ranking. So a fleet's cost is
// just what it adds to that, which is nothing for a job that fits in a named machine's spare time.
import ./access { can_any_do, is_ranking_for }
import ./job { Job, can_do, total_area, total_time }
import ./load { Load }
import ./ordinary {
  are_ordinary_jobs, are_ordinary_rates, is_ordinary_load, is_ordinary_machine, is_within_walls,
  least_hours_per_day, most_cents,
}
import ./rates { Machine, Rates }
import ./rental { rental_of }
import ./units { Usd, plus }
import ./wall { Ground, ground_count }

part proofs/fleet

// The jobs on one kind of ground, lowest first. The first n of them add up to `loads[n]`.
type Queue { jobs: List<Job>, loads: List<Load> }
  claim @loads.size == @jobs.size + 1
    and every load in @loads { load.minutes >= 0 and load.area >= 0 }
  claim every later, load in @loads {
    every at in 0..later {
      @loads[at].minutes <= load.minutes and @loads[at].area <= load.area
    }
  }
  claim every later, job in @jobs {
    every at in 0..later {
      @jobs[at].height <= job.height and @jobs[at].ground == job.ground
    }
  }

// How many jobs have been taken from the queue for each kind of ground.
type Progress = [Int; ground_count]

// This and `count_of` have a term for each kind of ground.
fn progress_by(count_in: fn(Int) -> Int) -> Progress {
  [count_in(0), count_in(1), count_in(2), count_in(3), count_in(4)]
}

// A machine that could be hired, and the jobs that it could take if it were ranked first.
type Candidate {
  name: Text,
  machine: Machine,
  limits: Progress,
  named: Load,      // the work of the strips that name it
  named_cost: Usd,  // what it costs for that work alone
}
  claim @named.minutes >= 0 and @named.area >= 0 and @named_cost >= 0

// The machines at the top of a ranking, and what the jobs that they've taken add to the cost.
type Fleet { machines: List<Text>, cost: Usd }

// The cheapest fleet that's known for each Progress, and which of them haven't been extended yet.
type Search { fleets: Map<Progress, Fleet>, waiting: Heap<Progress> }

// Returns the names of the machines that get these jobs, in the order of their ranking. `named` is
// the work that machines have already, from other strips.
pub fn cheapest_ranking(jobs: [Job], named: Map<Text, Load>, rates: Rates) -> List<Text> {
  proved require every _, load in named { load.minutes >= 0 and load.area >= 0 }
  proved require every job in jobs { job.minutes >= 0 and job.painted_sq_ft >= 0 }
  proved require is_ranking_for(rates.equipment.keys(), jobs, rates)
  claim never panics
  claim if succeeds { is_ranking_for(result, jobs, rates) }

  spec is_ordinary = are_ordinary_rates(rates)
    and are_ordinary_jobs(jobs)
    and every _, load in named { is_ordinary_load(load) }
  claim if is_ordinary { succeeds }

  queues = queues_of(jobs, rates)
  candidates = candidates_for(queues, named, rates)
  finished: Progress = progress_by(at => queues[at].jobs.size)
  var search = Search { fleets: Map(), waiting: Heap() }
  search.keep([0; ground_count], Fleet { machines: [], cost: 0 })
  loop {
    invariant is_sound(search, queues, rates)

    // There's always a fleet, and each is waiting or has been passed, so the heap is never empty.
    invariant search.fleets.size > 0 and every taken, _ in search.fleets { leads_on(taken, search) }
    invariant if is_ordinary { is_affordable(search) }

    proof something_is_waiting(search)
    spec earlier = search
    taken = search.waiting.pop(is_earlier) else panic("every job has a machine that can do it")
    if taken == finished { return search.fleets[taken].machines }

    proof some_machine_helps(taken, search.fleets[taken], candidates, queues, rates)
    prove every other in earlier.waiting.items() {
      other == taken or search.waiting.items().has(other)
    }

    spec during = search
    search.extend(taken, candidates, queues, rates)
    proof all_still_lead_on(taken, earlier, during, search)
  }
}

// Adding a machine only moves a fleet later in this order, so by a fleet's turn, every way of
// taking its jobs has been tried. The order also settles ties, so it mustn't depend on how the wall
// is cut, as an order by the total number of jobs would.
fn is_earlier(a: Progress, b: Progress) -> Bool { a < b }

// They're sorted by name, so that a tie doesn't depend on the order of the equipment in the rates.
fn candidates_for(queues: [Queue], named: Map<Text, Load>, rates: Rates) -> List<Candidate> {
  proved require queues.size == ground_count
  proved require every _, load in named { load.minutes >= 0 and load.area >= 0 }
  claim if succeeds {
    every candidate in result { is_listed(candidate, queues, rates) }
  }

  claim if succeeds {
    every name, _ in rates.equipment {
      any candidate in result { candidate.name == name }
    }
  }

  claim if are_ordinary_rates(rates) and every _, load in named { is_ordinary_load(load) } {
    succeeds and every candidate in result { is_ordinary_candidate(candidate) }
  }

  rates.equipment.keys().sorted().map(name => {
    machine = rates.equipment[name]
    load = named.get(name) else Load {}
    Candidate {
      name,
      machine,
      limits: progress_by(at => queues[at].count_within(machine)),
      named: load,
      named_cost: if load.minutes == 0 { 0 } else { rental_of(machine, load, rates).cost() },
    }
  })
}

fn queues_of(jobs: [Job], rates: Rates) -> List<Queue> {
  proved require every job in jobs { job.minutes >= 0 and job.painted_sq_ft >= 0 }
  claim if succeeds {
    every job in jobs {
      if job.needs_machine(rates) {
        any queue in result { queue.jobs.has(job) }
      }
    }
  }

  claim if succeeds {
    every queue in result {
      every job in queue.jobs { jobs.has(job) and job.needs_machine(rates) }
    }
  }

  claim if succeeds { result.size == ground_count }
  claim if are_ordinary_jobs(jobs) { succeeds and are_ordinary_queues(result) }

  prove every ground: Ground {
    total_time(jobs.filter(job => job.ground == ground and job.needs_machine(rates)))
      <= total_time(jobs)
  }

  prove every ground: Ground {
    total_area(jobs.filter(job => job.ground == ground and job.needs_machine(rates)))
      <= total_area(jobs)
  }

  Ground.all.map(
    ground => queue_of(jobs.filter(job => job.ground == ground and job.needs_machine(rates)))
  )
}

fn queue_of(take jobs: List<Job>) -> Queue {
  proved require every job in jobs {
    job.minutes >= 0 and job.painted_sq_ft >= 0 and job.ground == jobs[0].ground
  }

  claim if succeeds { is_permutation(result.jobs, jobs) }
  claim if are_ordinary_jobs(jobs) {
    succeeds and every load in result.loads { is_ordinary_load(load) }
  }

  jobs.sort_by(job => job.height)
  var loads: List<Load> = [Load {}]
  prove total_time(jobs) == total_time(old jobs)
  prove total_area(jobs) == total_area(old jobs)
  for at, job in jobs {
    invariant loads.size == at + 1 and loads[at].minutes.units == total_time(jobs[..at])
    invariant every load in loads { 0 <= load.minutes <= loads[at].minutes }
    invariant loads[at].area.units == total_area(jobs[..at])
    invariant every load in loads { 0 <= load.area <= loads[at].area }

    prove total_time(jobs[..at]) + job.minutes.units <= total_time(jobs)
    prove total_area(jobs[..at]) + job.painted_sq_ft.units <= total_area(jobs)
    loads.push(loads[at].with_job(job))
  }

  Queue { jobs, loads }
}

fn Queue.count_within(self, machine: Machine) -> Int {
  claim 0 <= result <= @jobs.size
    and every at, job in @jobs { can_do(machine, job) == (at < result) }

  @jobs.partition_point(job => can_do(machine, job))
}

// Tries each machine as the next one in the fleet that has got this far.
fn Search.extend(
  edit self,
  before: Progress,
  candidates: [Candidate],
  queues: [Queue],
  rates: Rates,
) {
  proved require is_sound(self, queues, rates) and @fleets.has(before)
  proved require every next in candidates { is_listed(next, queues, rates) }
  claim never panics
  claim if succeeds { is_sound(self, queues, rates) and has_grown(self, old self) }
  claim if succeeds {
    every next in candidates { has_tried(next, before, self) }
  }

  spec is_ordinary = are_ordinary_rates(rates)
    and are_ordinary_queues(queues)
    and is_affordable(old self)
    and every next in candidates { is_ordinary_candidate(next) }
  claim if is_ordinary { succeeds and is_affordable(self) }

  fleet = @fleets[before]
  for tried, next in candidates {
    invariant is_sound(self, queues, rates)
    invariant has_grown(self, old self)
    invariant if is_ordinary { is_affordable(self) }
    invariant every done in candidates[..tried] { has_tried(done, before, self) }

    after: Progress = progress_by(at => max(before[at], next.limits[at]))
    if after == before { continue }

    proof adding_a_machine(fleet.machines, before, next, after, queues, rates)
    cost = plus(fleet.cost, next.cost_of_adding(load_between(before, after, queues), rates))
    if @fleets.get(after) is some(known) and known.cost <= cost { continue }
    @keep(after, Fleet { machines: fleet.machines + [next.name], cost })
  }
}

fn Candidate.cost_of_adding(self, more: Load, rates: Rates) -> Usd {
  proved require more.minutes >= 0 and more.area >= 0
  claim if is_ordinary_candidate(self)
      and is_within_walls(more, ground_count)
      and rates.hours_per_day >= least_hours_per_day {
    succeeds and -most_cents <= result.units <= most_cents
  }

  load = Load { minutes: plus(@named.minutes, more.minutes), area: plus(@named.area, more.area) }
  rental_of(@machine, load, rates).cost() - @named_cost
}

fn load_between(before: Progress, after: Progress, queues: [Queue]) -> Load {
  proved require queues.size == ground_count
    and every at, queue in queues { 0 <= before[at] <= after[at] <= queue.jobs.size }
  claim if succeeds { result.minutes >= 0 and result.area >= 0 }
  claim if are_ordinary_queues(queues) { succeeds and is_within_walls(result, ground_count) }

  var load = Load {}
  for at, queue in queues {
    invariant if are_ordinary_queues(queues) { is_within_walls(load, at) }

    from = queue.loads[before[at]]
    to = queue.loads[after[at]]
    load.minutes = plus(load.minutes, to.minutes - from.minutes)
    load.area = plus(load.area, to.area - from.area)
  }

  load
}

fn Search.keep(edit self, taken: Progress, take fleet: Fleet) {
  claim @fleets.get(taken) == fleet and has_grown(self, old self)
  claim every other: Progress {
    other == taken or @fleets.get(other) == (old @fleets).get(other)
  }

  claim every other in @waiting.items() { other == taken or (old @waiting).items().has(other) }

  if @fleets.put(taken, fleet) is none { @waiting.push(taken, is_earlier) }
}
