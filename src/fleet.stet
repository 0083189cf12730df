// Chooses which machines to hire.
//
// The machine with the lowest daily rate isn't always the cheapest, since one that's needed anyway
// can save another's delivery. So this compares whole fleets, in which each job goes to the machine
// with the lowest daily rate that can do it.
//
// It doesn't have to try every fleet. Machines are added from the lowest rate up, so each one takes
// all the remaining jobs that it can do, and its cost is settled at once. On each kind of ground,
// the jobs that are taken are always the lowest ones. Two fleets that have taken the same jobs face
// the same choices from then on, so only the cheaper is kept.
import ./access { Job, can_any_do, can_do, is_fleet_for, rental_of, total_time }
import ./ordinary { are_ordinary_rates, most_cents, most_machines, most_time }
import ./rates { Machine, Rates }
import ./units { Minutes, Usd, plus }
import ./wall { Ground }

part proofs/fleet

// The jobs on one kind of ground, lowest first. The first n of them take `minutes_for[n]`.
type Queue { jobs: List<Job>, minutes_for: List<Minutes> }
  claim @minutes_for.size == @jobs.size + 1 and every minutes in @minutes_for { minutes >= 0 }
  claim every later, minutes in @minutes_for {
    every at in 0..later { @minutes_for[at] <= minutes }
  }
  claim every later, job in @jobs {
    every at in 0..later {
      @jobs[at].height <= job.height and @jobs[at].ground == job.ground
    }
  }

// How many jobs have been taken from each queue.
type Progress = List<Int>

type Fleet { machines: List<Text>, cost: Usd }

// Returns the names of the machines to hire, with the lowest daily rate first.
pub fn cheapest(jobs: [Job], rates: Rates) -> List<Text> {
  proved require every job in jobs { job.minutes >= 0 }
  proved require is_fleet_for(rates.equipment.keys(), jobs, rates)
  claim never panics
  claim if succeeds { is_fleet_for(result, jobs, rates) }

  spec is_ordinary = are_ordinary_rates(rates) and total_time(jobs) <= most_time
  claim if is_ordinary { succeeds }

  queues = queues_of(jobs, rates)
  var fleets = Map<Progress, Fleet>()
  fleets[List.filled(queues.size, 0)] = Fleet { machines: [], cost: 0 }
  names = by_daily_rate(rates)
  for at, name in names {
    invariant are_sound(fleets, queues, rates)
    invariant any taken, _ in fleets { exhausts(taken, names[..at], queues, rates) }
    invariant if is_ordinary { cost_at_most(fleets, at) }

    add_fleets_with(name, edit fleets, queues, rates)
  }

  finished: Progress = queues.map(queue => queue.jobs.size)
  prove every queue in queues {
    every job in queue.jobs { can_any_do(names, job, rates) }
  }

  prove every taken, _ in fleets {
    if exhausts(taken, names, queues, rates) { taken == finished }
  } by {
    prove every at, queue in queues { taken[at] == queue.jobs.size } by {
      if queue.jobs.size > 0 {
        prove can_any_do(names, queue.jobs[queue.jobs.size - 1], rates)
      }
    }
  }

  best = fleets.get(finished) else panic("every job has a machine that can do it")
  best.machines
}

// Ties go by name, so that the order of the equipment in the rates doesn't matter.
fn by_daily_rate(rates: Rates) -> List<Text> {
  claim result.size == rates.equipment.size
  claim every name: Text { result.has(name) == rates.equipment.has(name) }

  rates.equipment.keys().sorted_by(name => (rates.equipment[name].daily_rate, name[..]))
}

fn queues_of(jobs: [Job], rates: Rates) -> List<Queue> {
  proved require every job in jobs { job.minutes >= 0 }
  claim if succeeds {
    every job in jobs {
      if job.needs_machine(rates) {
        any queue in result { queue.jobs.has(job) }
      }
    }
  }

  claim if succeeds {
    every queue in result {
      every job in queue.jobs { jobs.has(job) and job.needs_machine(rates) }
    }
  }

  claim if total_time(jobs) <= most_time { succeeds and are_short(result) }

  Ground.all.map(
    ground => queue_of(jobs.filter(job => job.ground == ground and job.needs_machine(rates)))
  )
}

fn queue_of(take jobs: List<Job>) -> Queue {
  proved require every job in jobs { job.minutes >= 0 and job.ground == jobs[0].ground }
  claim if succeeds { is_permutation(result.jobs, jobs) }
  claim if total_time(jobs) <= most_time {
    succeeds and every minutes in result.minutes_for { minutes.units <= most_time }
  }

  jobs.sort_by(job => job.height)
  var minutes_for: List<Minutes> = [0]
  prove total_time(jobs) == total_time(old jobs)
  for at, job in jobs {
    invariant minutes_for.size == at + 1 and minutes_for[at].units == total_time(jobs[..at])
    invariant every minutes in minutes_for { 0 <= minutes <= minutes_for[at] }

    prove total_time(jobs[..at]) + job.minutes.units <= total_time(jobs)
    minutes_for.push(plus(minutes_for[at], job.minutes))
  }

  Queue { jobs, minutes_for }
}

fn Queue.count_within(self, machine: Machine) -> Int {
  claim 0 <= result <= @jobs.size
    and every at, job in @jobs { can_do(machine, job) == (at < result) }

  @jobs.partition_point(job => can_do(machine, job))
}

// Tries adding one machine to each fleet that has been found so far.
fn add_fleets_with(name: Str, edit fleets: Map<Progress, Fleet>, queues: [Queue], rates: Rates) {
  proved require rates.equipment.has(name) and are_sound(fleets, queues, rates)
  claim never panics
  claim if succeeds { are_sound(fleets, queues, rates) }
  claim if succeeds {
    every before, _ in old fleets {
      any after, _ in fleets { is_step(before, after, rates.equipment[name], queues) }
    }
  }

  spec is_ordinary = are_ordinary_rates(rates) and are_short(queues)
  claim every tried in 0..most_machines {
    if is_ordinary and cost_at_most(old fleets, tried) {
      succeeds and cost_at_most(fleets, tried + 1)
    }
  }

  machine = rates.equipment[name]
  limits = queues.map(queue => queue.count_within(machine))
  found = fleets.keys()
  for done, before in found {
    invariant are_sound(fleets, queues, rates)
    invariant every taken in found {
      fleets.has(taken) and fleets[taken].cost <= (old fleets)[taken].cost
    }

    invariant every tried in 0..most_machines {
      if is_ordinary and cost_at_most(old fleets, tried) { cost_at_most(fleets, tried + 1) }
    }

    invariant every taken in found[..done] {
      any after, _ in fleets { is_step(taken, after, machine, queues) }
    }

    after: Progress = List.filled_by(queues.size, at => max(before[at], limits[at]))
    prove is_step(before, after, machine, queues)
    prove can_take(fleets[before].machines + [name], after, queues, rates)
    if after == before { continue }

    var minutes: Minutes = 0
    for at, queue in queues {
      invariant if is_ordinary { 0 <= minutes.units <= at * most_time }

      minutes = plus(minutes, queue.minutes_for[after[at]] - queue.minutes_for[before[at]])
    }

    cost = plus(fleets[before].cost, rental_of(machine, minutes, rates).cost())
    if fleets.get(after) is some(known) and known.cost <= cost { continue }
    fleets[after] = Fleet { machines: fleets[before].machines + [name], cost }
  }
}
