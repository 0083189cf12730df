// The permit for working on a sidewalk.
import ./access { Job }
import ./rates { Rates }
import ./supplies { whole_days }
import ./units { Minutes, Usd, plus, times }

pub data Permit { days: Int, cost: Usd }

// One permit covers all the strips above a sidewalk. Returns none if there's no work on any.
pub fn for_jobs(jobs: [Job], rates: Rates) -> Permit? {
  var minutes: Minutes = 0
  for job in jobs {
    if job.ground == :sidewalk { minutes = plus(minutes, job.minutes) }
  }

  if minutes == 0 { return none }

  days = whole_days(minutes, rates.hours_per_day)
  fees = rates.sidewalk_permit
  Permit { days, cost: plus(fees.application_fee, times(fees.daily_fee, days)) }
}
