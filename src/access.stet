// Hands out the machines, which settles how the crew gets to each strip.
import ./job { Job, can_do, takes_time }
import ./rates { Rates }
import ./request { Request, is_request_for }
import ./wall { Strip, area_to_paint }

pub type Access = nothing_to_paint | on_foot | machine(Text)

pub data Assignment { job: Job, access: Access }

// Gives each job to the machine that's named, or else to the first in the ranking that can do it.
pub fn assign(requests: [Request], ranking: [Text], rates: Rates) -> List<Assignment> {
  proved require every name in ranking { rates.equipment.has(name) }
  proved require every request in requests {
    takes_time(request.job) and can_be_met(request, ranking, rates)
  }

  claim never panics
  claim result.size == requests.size
    and every at, request in requests { result[at].job == request.job }
  claim every strip in result {
    if strip.access is :machine(_) { strip.job.painted_sq_ft != 0 }
  }

  claim every at, request in requests {
    every strip: Strip {
      if is_request_for(request, strip, rates) {
        is_safe(result[at].access, strip, rates) and is_as_named(result[at].access, strip)
      }
    }
  }

  requests.map(request => Assignment {
    job: request.job,
    access: access_to(request, ranking, rates),
  })
}

fn access_to(request: Request, ranking: [Text], rates: Rates) -> Access {
  proved require takes_time(request.job) and every name in ranking { rates.equipment.has(name) }
  proved require can_be_met(request, ranking, rates)
  claim every strip: Strip {
    if is_request_for(request, strip, rates) {
      is_safe(result, strip, rates) and is_as_named(result, strip)
    }
  }

  job = request.job
  if job.painted_sq_ft == 0 { return :nothing_to_paint }
  if request.machine is some(named) { return :machine(named) }
  if job.height <= rates.reach_on_foot { return :on_foot }

  name = ranking.first_where(name => can_do(rates.equipment[name], job))
    else panic("the ranking has a machine for every job")
  :machine(name)
}

// The rest are terms for claims.

// This is worded from the strip and the rates alone, and shares nothing with the code that chooses.
pub spec fn is_safe(access: Access, strip: Strip, rates: Rates) -> Bool {
  match access {
    :nothing_to_paint => area_to_paint(strip) == 0
    :on_foot => strip.height <= rates.reach_on_foot
    :machine(name) => rates.equipment.get(name) is some(machine)
      and machine.reach >= strip.height
      and machine.stands_on.has(strip.ground)
  }
}

// A strip that names a machine is painted from that and nothing else, if it's painted at all.
pub spec fn is_as_named(access: Access, strip: Strip) -> Bool {
  name = strip.machine else return true
  if area_to_paint(strip) == 0 { access == :nothing_to_paint } else { access == :machine(name) }
}

// These machines are all in the rates, and every job that needs a machine has one that can do it.
pub spec fn is_ranking_for(ranking: [Text], jobs: [Job], rates: Rates) -> Bool {
  (every name in ranking { rates.equipment.has(name) }) and every job in jobs {
    if job.needs_machine(rates) { can_any_do(ranking, job, rates) }
  }
}

pub spec fn can_any_do(names: [Text], job: Job, rates: Rates) -> Bool {
  any name in names {
    rates.equipment.get(name) is some(machine) and can_do(machine, job)
  }
}

// The machine that's named can do the job, or if none is, one that's ranked can.
pub spec fn can_be_met(request: Request, ranking: [Text], rates: Rates) -> Bool {
  job = request.job
  name = request.machine else return not job.needs_machine(rates) or can_any_do(ranking, job, rates)
  rates.equipment.get(name) is some(machine) and (job.painted_sq_ft == 0 or can_do(machine, job))
}
