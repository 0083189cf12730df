// The proved rules that compare the budgets of two walls. Nothing imports this, but `stet prove`
// and a release still prove it. The comparisons that are only tested are in compare.tests.
import ./budget { Budget, estimate }
import ./days { are_days_for }
import ./job { Job, are_jobs_for }
import ./permit { Permit, is_permit_for, time_on_sidewalk }
import ./rates { Product, Rates, WorkingDay }
import ./supplies { Purchase, is_just_enough }
import ./wall { Opening, Strip, Wall, area_to_paint }
import ./work { coating_needed, fee_due, paint_needed, preparation_due, primer_needed, time_needed }

// The strips are the same, except that in `after` one opening is unpainted, where `before` has
// solid wall or paints that opening.
spec fn leaves_one_more_bare(after: Strip, before: Strip) -> Bool {
  after == Strip { ..before, openings: after.openings } and any at, bare in after.openings {
    not bare.painted
      and (before.openings == after.openings.without(at)
        or before.openings == after.openings.with_item_at(at, Opening { ..bare, painted: true }))
  }
}

spec fn is_no_more_than(a: Purchase, b: Purchase) -> Bool { a.cans <= b.cans and a.cost <= b.cost }

// Leaving a window or a door unpainted never adds a can or a cent of primer, paint or coating.
pub proof fn unpainted_adds_no_paint_cost(before: Wall, after: Wall, at: Int, rates: Rates) {
  require 0 <= at < after.strips.size and at < before.strips.size
  require after.strips == before.strips.with_item_at(at, after.strips[at])
  require leaves_one_more_bare(after.strips[at], before.strips[at])

  claim if estimate(before, rates) returns first and estimate(after, rates) returns second {
    is_no_more_than(second.items.primer, first.items.primer)
      and is_no_more_than(second.items.paint, first.items.paint)
      and is_no_more_than(second.items.coating, first.items.coating)
  }

  unpainted_adds_no_paint(before.strips[at], after.strips[at], rates)
}

proof fn unpainted_adds_no_paint(before: Strip, after: Strip, rates: Rates) {
  require leaves_one_more_bare(after, before)

  claim primer_needed(after, rates) <= primer_needed(before, rates)
  claim paint_needed(after, rates) <= paint_needed(before, rates)
  claim coating_needed(after, rates) <= coating_needed(before, rates)

  prove area_to_paint(after) < area_to_paint(before)
}

// The pieces have the strip's surface, detail and ground, and between them its area to paint.
spec fn are_pieces_of(pieces: [Strip], strip: Strip) -> Bool {
  pieces.all(
    piece => piece.surface == strip.surface
      and piece.detail == strip.detail
      and piece.ground == strip.ground
  ) and pieces.sum(piece => area_to_paint(piece)) == area_to_paint(strip)
}

spec fn are_same_but_for_equipment(a: Budget, b: Budget) -> Bool {
  a.painted_sq_ft == b.painted_sq_ft
    and a.working_days == b.working_days
    and a.items.preparation == b.items.preparation
    and a.items.primer == b.items.primer
    and a.items.paint == b.items.paint
    and a.items.coating == b.items.coating
    and a.items.permit == b.items.permit
    and a.items.artist_fee == b.items.artist_fee
}

// Cutting each strip into any pieces, and listing those in any order, changes no item other than
// equipment. That it doesn't change the equipment either is tested, in compare.tests.
pub proof fn cutting_changes_no_item_but_equipment(
  whole: Wall,
  cut: Wall,
  pieces: [List<Strip>],
  rates: Rates,
) {
  require pieces.size == whole.strips.size
  require every at, strip in whole.strips { are_pieces_of(pieces[at], strip) }
  require is_permutation(cut.strips, pieces.flat_map(some_pieces => some_pieces))

  claim if estimate(whole, rates) returns first and estimate(cut, rates) returns second {
    are_same_but_for_equipment(first, second)
  }

  cutting_keeps(whole.strips, cut.strips, pieces, s => area_to_paint(s))
  cutting_keeps(whole.strips, cut.strips, pieces, s => time_needed(s, rates))
  cutting_keeps(whole.strips, cut.strips, pieces, s => sidewalk_time(s, rates))
  cutting_keeps(whole.strips, cut.strips, pieces, s => preparation_due(s, rates))
  cutting_keeps(whole.strips, cut.strips, pieces, s => primer_needed(s, rates))
  cutting_keeps(whole.strips, cut.strips, pieces, s => paint_needed(s, rates))
  cutting_keeps(whole.strips, cut.strips, pieces, s => coating_needed(s, rates))
  cutting_keeps(whole.strips, cut.strips, pieces, s => fee_due(s, rates))
  if estimate(whole, rates) returns first and estimate(cut, rates) returns second {
    spec first_jobs = first.strips.map(s => s.job)
    spec second_jobs = second.strips.map(s => s.job)
    jobs_keep_sidewalk_time(first_jobs, whole.strips, rates)
    jobs_keep_sidewalk_time(second_jobs, cut.strips, rates)
    prove time_on_sidewalk(first_jobs) == time_on_sidewalk(second_jobs)
    prove first.working_days == second.working_days
    prove first.items.primer == second.items.primer
    prove first.items.paint == second.items.paint
    prove first.items.permit == second.items.permit
  }
}

// The smallest strip of the same kind. It has one unit of area.
spec fn speck_of(strip: Strip) -> Strip {
  Strip { ..strip, width: 0.01, height: 0.01, openings: [] }
}

// A cut doesn't change the sum of anything that goes by area.
proof fn cutting_keeps(
  whole: [Strip],
  cut: [Strip],
  pieces: [List<Strip>],
  measure: fn(Strip) -> Int,
) {
  require every strip: Strip {
    measure(strip) == measure(speck_of(strip)) * area_to_paint(strip)
  }

  require pieces.size == whole.size
  require every at, strip in whole { are_pieces_of(pieces[at], strip) }
  require is_permutation(cut, pieces.flat_map(some_pieces => some_pieces))

  claim cut.sum(measure) == whole.sum(measure)

  spec in_order = pieces.flat_map(some_pieces => some_pieces)
  sum_by_pieces(in_order, pieces, measure)
  prove every at, strip in whole { pieces[at].sum(measure) == measure(strip) } by {
    sum_scaled(pieces[at], measure(speck_of(strip)), s => area_to_paint(s), measure)
  }
}

spec fn sidewalk_time(strip: Strip, rates: Rates) -> Int {
  if strip.ground == :sidewalk { time_needed(strip, rates) } else { 0 }
}

proof fn jobs_keep_sidewalk_time(jobs: [Job], strips: [Strip], rates: Rates) {
  require are_jobs_for(jobs, strips, rates)

  claim time_on_sidewalk(jobs) == strips.sum(s => sidewalk_time(s, rates))
}
