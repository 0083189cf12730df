// Goes along a wall, adding up its work and refusing any strip that can't be painted.
import ./access { can_be_met, is_safe }
import ./job { Job, takes_time }
import ./ordinary { are_ordinary_rates, face_of, is_ordinary_wall, is_ordinary_work, most_face }
import ./rates { Rates }
import ./request { Request, is_request_for }
import ./wall { Problem, Strip, StripError, Wall, area_to_paint, openings_fit }
import ./work {
  Work, coating_needed, fee_due, is_not_negative, paint_needed, preparation_due, primer_needed,
  time_needed,
}

// There's one request for each strip, in order.
pub data Survey { whole: Work, requests: List<Request> }

spec fn has_needs_of(whole: Work, strips: [Strip], rates: Rates) -> Bool {
  whole.area.units == strips.sum(strip => area_to_paint(strip))
    and whole.minutes.units == strips.sum(strip => time_needed(strip, rates))
    and whole.primer.units == strips.sum(strip => primer_needed(strip, rates))
    and whole.paint.units == strips.sum(strip => paint_needed(strip, rates))
    and whole.coating.units == strips.sum(strip => coating_needed(strip, rates))
    and whole.preparation.units == strips.sum(strip => preparation_due(strip, rates))
    and whole.artist_fee.units == strips.sum(strip => fee_due(strip, rates))
}

spec fn is_within_reach(strip: Strip, rates: Rates) -> Bool {
  is_safe(:nothing_to_paint, strip, rates)
    or is_safe(:on_foot, strip, rates)
    or any name, _ in rates.equipment { is_safe(:machine(name), strip, rates) }
}

// The machine that the strip names is in the rates, and is safe for whatever there is to paint.
spec fn names_no_wrong_machine(strip: Strip, rates: Rates) -> Bool {
  name = strip.machine else return true
  rates.equipment.has(name) and (area_to_paint(strip) == 0 or is_safe(:machine(name), strip, rates))
}

pub spec fn can_be_painted(strip: Strip, rates: Rates) -> Bool {
  rates.surfaces.has(strip.surface)
    and rates.details.has(strip.detail)
    and openings_fit(strip)
    and is_within_reach(strip, rates)
    and names_no_wrong_machine(strip, rates)
}

spec fn has_problem(strip: Strip, problem: Problem, rates: Rates) -> Bool {
  claim if result { not can_be_painted(strip, rates) }

  match problem {
    :unknown_surface(name) => name == strip.surface and not rates.surfaces.has(name)
    :unknown_detail(name) => name == strip.detail and not rates.details.has(name)
    :openings_dont_fit => not openings_fit(strip)
    :out_of_reach(height, ground) =>
      height == strip.height and ground == strip.ground and not is_within_reach(strip, rates)
    :unknown_machine(name) => strip.machine == name and not rates.equipment.has(name)
    :machine_too_short(name, height) => strip.machine == name
      and height == strip.height
      and area_to_paint(strip) > 0
      and rates.equipment.get(name) is some(machine)
      and machine.reach < height
    :machine_cant_stand(name, ground) => strip.machine == name
      and ground == strip.ground
      and area_to_paint(strip) > 0
      and rates.equipment.get(name) is some(machine)
      and not machine.stands_on.has(ground)
  }
}

// The refusal names the first strip that can't be painted, and what it says of that strip is true.
pub spec fn is_fair(refusal: StripError, strips: [Strip], rates: Rates) -> Bool {
  at = refusal.strip - 1
  0 <= at < strips.size
    and has_problem(strips[at], refusal.problem, rates)
    and every earlier in 0..at { can_be_painted(strips[earlier], rates) }
}

pub fn of(wall: Wall, rates: Rates) -> Survey {
  claim if succeeds {
    every strip in wall.strips { can_be_painted(strip, rates) }
  }

  claim if fails StripError(refusal) { is_fair(refusal, wall.strips, rates) }
  claim if succeeds {
    has_needs_of(result.whole, wall.strips, rates) and is_not_negative(result.whole)
  }

  claim if succeeds {
    every request in result.requests { can_be_met(request, rates.equipment.keys(), rates) }
  }

  claim if succeeds {
    result.requests.size == wall.strips.size
      and every at, strip in wall.strips { is_request_for(result.requests[at], strip, rates) }
  }

  claim if succeeds {
    every request in result.requests { takes_time(request.job) }
  }

  spec is_ordinary = are_ordinary_rates(rates)
    and is_ordinary_wall(wall.strips)
    and wall.strips.all(s => can_be_painted(s, rates))
  claim if is_ordinary { succeeds and is_ordinary_work(result.whole, most_face) }
  claim if succeeds {
    result.requests.sum(r => r.job.minutes.units) == result.whole.minutes.units
  }

  claim if succeeds {
    result.requests.sum(r => r.job.painted_sq_ft.units) == result.whole.area.units
  }

  var whole = Work {}, requests = List<Request>()
  for at, strip in wall.strips {
    invariant requests.size == at
      and every done in 0..at { is_request_for(requests[done], wall.strips[done], rates) }
    invariant if is_ordinary {
      is_ordinary_work(whole, wall.strips[..at].sum(s => face_of(s)))
    }

    prove wall.strips[..at].sum(s => face_of(s)) + face_of(strip)
      <= wall.strips.sum(s => face_of(s))
    prove 0 <= wall.strips[..at].sum(s => face_of(s))
    (part, request) = of_strip(strip, rates) catch Problem(problem) {
      fail StripError { strip: at + 1, problem }
    }

    whole = whole.combined_with(part)
    requests.push(request)
  }

  Survey { whole, requests }
}

fn of_strip(strip: Strip, rates: Rates) -> (Work, Request) {
  claim if succeeds { can_be_painted(strip, rates) }
  claim if fails Problem(problem) { has_problem(strip, problem, rates) }

  part = work.for_strip(strip, rates)
  job = Job {
    width: strip.width,
    height: strip.height,
    ground: strip.ground,
    painted_sq_ft: part.area,
    minutes: part.minutes,
  }

  request = Request { job, machine: strip.machine }
  request.check(rates)
  (part, request)
}
