// Adds up the work that's done from a machine.
import ./job { Job, total_area, total_time }
import ./ordinary { are_ordinary_jobs, is_ordinary_load }
import ./units { Minutes, SquareFeet, plus }

pub data Load { minutes: Minutes = 0, area: SquareFeet = 0 }

internal fn Load.with_job(self, job: Job) -> Load {
  Load { minutes: plus(@minutes, job.minutes), area: plus(@area, job.painted_sq_ft) }
}

// Adds up the items' jobs for each machine, in the order that the machines first appear. An item
// with no machine is left out.
pub fn loads_by_machine<Item>(
  items: [Item],
  job_of: pure fn(Item) -> Job,
  machine_of: pure fn(Item) -> Str?,
) -> Map<Text, Load> {
  spec jobs = items.map(job_of)

  proved require every item in items {
    job_of(item).minutes >= 0 and job_of(item).painted_sq_ft >= 0
  }

  claim if succeeds {
    every name: Text {
      result.has(name) == items.any(item => machine_of(item) == name)
    }
  }

  claim if succeeds {
    every name: Text {
      (result.get(name)?.minutes.units else 0)
        == items.sum(item => if machine_of(item) == name { job_of(item).minutes.units } else { 0 })
    }
  }

  claim if succeeds {
    every name: Text {
      (result.get(name)?.area.units else 0) == items.sum(item => if machine_of(item) == name {
        job_of(item).painted_sq_ft.units
      } else {
        0
      })
    }
  }

  claim if succeeds {
    every _, load in result { load.minutes >= 0 and load.area >= 0 }
  }

  claim if are_ordinary_jobs(jobs) {
    succeeds and every _, load in result { is_ordinary_load(load) }
  }

  var loads = Map<Text, Load>()
  for at, item in items {
    invariant every _, load in loads { 0 <= load.minutes.units <= total_time(jobs[..at]) }
    invariant every _, load in loads { 0 <= load.area.units <= total_area(jobs[..at]) }

    name = machine_of(item) else continue
    edit load = loads.get_or_insert(name, Load {})
    load = load.with_job(job_of(item))
  }

  loads
}
