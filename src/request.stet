// What a strip asks for: a job, and perhaps the machine to do it from.
import ./job { Job, can_do, is_job_for, takes_time, total_area, total_time }
import ./load { Load, loads_by_machine }
import ./ordinary { are_ordinary_jobs, is_ordinary_load }
import ./rates { Rates }
import ./wall { Problem, Strip }

// A job, and the machine that its strip names. They're kept apart because a budget shows the job.
pub data Request { job: Job, machine: Text? }

// A machine that's named has to be as safe as one that's chosen, unless nobody will go up it.
internal fn Request.check(self, rates: Rates) {
  name = @machine else return check_reachable(@job, rates)
  machine = rates.equipment.get(name) else fail Problem.unknown_machine(name)
  if @job.painted_sq_ft == 0 { return }
  if @job.height > machine.reach { fail Problem.machine_too_short(name, @job.height) }
  if not machine.stands_on.has(@job.ground) { fail Problem.machine_cant_stand(name, @job.ground) }
}

fn check_reachable(job: Job, rates: Rates) {
  if job.needs_machine(rates) and not rates.equipment.any((_, machine) => can_do(machine, job)) {
    fail Problem.out_of_reach(job.height, job.ground)
  }
}

// The jobs whose machines are left to be chosen.
pub fn unnamed_jobs(requests: [Request]) -> List<Job> {
  proved require every request in requests { takes_time(request.job) }
  claim total_time(result) <= requests.sum(r => r.job.minutes.units)
  claim total_area(result) <= requests.sum(r => r.job.painted_sq_ft.units)

  requests.filter_map(request => if request.machine is none { request.job } else { none })
}

// The work that each machine has because strips name it.
pub fn named_loads(requests: [Request]) -> Map<Text, Load> {
  proved require every request in requests { takes_time(request.job) }
  claim if succeeds {
    every _, load in result { load.minutes >= 0 and load.area >= 0 }
  }

  claim if are_ordinary_jobs(requests.map(request => request.job)) {
    succeeds and every _, load in result { is_ordinary_load(load) }
  }

  loads_by_machine(requests, request => request.job, request => request.machine)
}

pub spec fn is_request_for(request: Request, strip: Strip, rates: Rates) -> Bool {
  is_job_for(request.job, strip, rates) and request.machine == strip.machine
}
