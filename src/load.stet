// Adds up the work that's done from a machine.
import ./job { Job }
import ./ordinary { most_face, most_time }
import ./units { Minutes, SquareFeet, plus }

pub data Load { minutes: Minutes = 0, area: SquareFeet = 0 }

internal fn Load.with_job(self, job: Job) -> Load {
  Load { minutes: plus(@minutes, job.minutes), area: plus(@area, job.painted_sq_ft) }
}

pub spec fn is_ordinary_load(load: Load) -> Bool {
  load.minutes.units <= most_time and load.area.units <= most_face
}
