// The work on one strip, and whether a machine can do it.
import ./rates { Machine, Rates }
import ./units { Length, Minutes, SquareFeet }
import ./wall { Ground, Strip, area_to_paint }
import ./work { time_needed }

pub data Job {
  width: Length,
  height: Length,
  ground: Ground,
  painted_sq_ft: SquareFeet,
  minutes: Minutes,
}

internal fn Job.needs_machine(self, rates: Rates) -> Bool {
  @painted_sq_ft > 0 and @height > rates.reach_on_foot
}

pub fn can_do(machine: Machine, job: Job) -> Bool {
  job.height <= machine.reach and machine.stands_on.has(job.ground)
}

// The rest are terms for claims.

pub spec fn is_job_for(job: Job, strip: Strip, rates: Rates) -> Bool {
  job.width == strip.width
    and job.height == strip.height
    and job.ground == strip.ground
    and job.painted_sq_ft.units == area_to_paint(strip)
    and job.minutes.units == time_needed(strip, rates)
}

pub spec fn are_jobs_for(jobs: [Job], strips: [Strip], rates: Rates) -> Bool {
  jobs.size == strips.size and every at, strip in strips { is_job_for(jobs[at], strip, rates) }
}

// A job takes time just when there's something to paint.
pub spec fn takes_time(job: Job) -> Bool {
  if job.painted_sq_ft == 0 { job.minutes == 0 } else { job.painted_sq_ft > 0 and job.minutes > 0 }
}

pub spec fn total_time(jobs: [Job]) -> Int { jobs.sum(job => job.minutes.units) }

pub spec fn total_area(jobs: [Job]) -> Int { jobs.sum(job => job.painted_sq_ft.units) }
