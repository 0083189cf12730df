// The permit for working on a sidewalk.
import ./days { are_days_for, whole_days }
import ./job { Job, takes_time, total_time }
import ./ordinary { are_ordinary_rates, most_cents, most_time }
import ./rates { Rates }
import ./units { Minutes, Usd, plus, times }

pub data Permit { days: Int, cost: Usd }

pub spec fn time_on_sidewalk(jobs: [Job]) -> Int {
  jobs.sum(job => if job.ground == :sidewalk { job.minutes.units } else { 0 })
}

// There's a permit just when there's work above a sidewalk. It lasts as long as that work does, and
// is applied for once.
pub spec fn is_permit_for(permit: Permit?, jobs: [Job], rates: Rates) -> Bool {
  work = time_on_sidewalk(jobs)
  issued = permit else return work == 0
  fees = rates.sidewalk_permit
  work != 0
    and are_days_for(issued.days, work, rates.hours_per_day)
    and issued.cost.units == fees.application_fee.units + issued.days * fees.daily_fee.units
}

// One permit covers all the strips above a sidewalk. Returns none if there's no work on any.
pub fn for_jobs(jobs: [Job], rates: Rates) -> Permit? {
  proved require every job in jobs { takes_time(job) }
  claim if succeeds { is_permit_for(result, jobs, rates) }
  claim if succeeds and jobs.any(job => job.ground == :sidewalk and job.painted_sq_ft > 0) {
    result is some(issued) and issued.days >= 1
  }

  claim if are_ordinary_rates(rates) and total_time(jobs) <= most_time {
    succeeds and (result?.cost.units else 0) <= most_cents
  }

  var minutes: Minutes = 0
  for job in jobs {
    if job.ground == :sidewalk { minutes = plus(minutes, job.minutes) }
  }

  if minutes == 0 { return none }

  days = whole_days(minutes, rates.hours_per_day)
  fees = rates.sidewalk_permit
  Permit { days, cost: plus(fees.application_fee, times(fees.daily_fee, days)) }
}
