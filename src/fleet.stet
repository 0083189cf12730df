// Chooses which machines to hire.
//
// The machine with the lowest daily rate isn't always the cheapest, since one that's needed anyway
// can save another's delivery. So this compares whole fleets, in which each job goes to the machine
// with the lowest daily rate that can do it.
//
// It doesn't have to try every fleet. Machines are added from the lowest rate up, so each one takes
// all the remaining jobs that it can do, and its cost is settled at once. On each kind of ground,
// the jobs that are taken are always the lowest ones. Two fleets that have taken the same jobs face
// the same choices from then on, so only the cheaper is kept.
import ./access { Job, can_do, rental_of }
import ./rates { Machine, Rates }
import ./units { Minutes, Usd, plus }
import ./wall { Ground }

// The jobs on one kind of ground, lowest first. The first n of them take `minutes_for[n]`.
type Queue { jobs: List<Job>, minutes_for: List<Minutes> }

// How many jobs have been taken from each queue.
type Progress = List<Int>

type Fleet { machines: List<Text>, cost: Usd }

// Returns the names of the machines to hire, with the lowest daily rate first. For every job that
// needs a machine, the rates must have one that can do it.
pub fn cheapest(jobs: [Job], rates: Rates) -> List<Text> {
  queues = Ground.all.map(
    ground => queue_of(jobs.filter(job => job.ground == ground and job.needs_machine(rates)))
  )
  var fleets = Map<Progress, Fleet>()
  fleets[List.filled(queues.size, 0)] = Fleet { machines: [], cost: 0 }
  for name in by_daily_rate(rates) { add_fleets_with(name, edit fleets, queues, rates) }

  finished: Progress = queues.map(queue => queue.jobs.size)
  best = fleets.get(finished) else panic("every job has a machine that can do it")
  best.machines
}

// Ties go by name, so that the order of the equipment in the rates doesn't matter.
fn by_daily_rate(rates: Rates) -> List<Text> {
  rates.equipment.keys().sorted_by(name => (rates.equipment[name].daily_rate, name[..]))
}

fn queue_of(take jobs: List<Job>) -> Queue {
  jobs.sort_by(job => job.height)
  var minutes_for: List<Minutes> = [0]
  for at, job in jobs { minutes_for.push(plus(minutes_for[at], job.minutes)) }
  Queue { jobs, minutes_for }
}

fn Queue.count_within(self, machine: Machine) -> Int {
  @jobs.partition_point(job => can_do(machine, job))
}

// Tries adding one machine to each fleet that has been found so far.
fn add_fleets_with(name: Str, edit fleets: Map<Progress, Fleet>, queues: [Queue], rates: Rates) {
  machine = rates.equipment[name]
  limits = queues.map(queue => queue.count_within(machine))
  for before in fleets.keys() {
    after: Progress = List.filled_by(queues.size, at => max(before[at], limits[at]))
    if after == before { continue }

    var minutes: Minutes = 0
    for at, queue in queues {
      minutes = plus(minutes, queue.minutes_for[after[at]] - queue.minutes_for[before[at]])
    }

    cost = plus(fleets[before].cost, rental_of(machine, minutes, rates).cost())
    if fleets.get(after) is some(known) and known.cost <= cost { continue }
    fleets[after] = Fleet { machines: fleets[before].machines + [name], cost }
  }
}
