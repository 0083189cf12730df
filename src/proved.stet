// Rules that compare the budgets of two walls.
import ./budget { estimate }
import ./rates { Rates }
import ./supplies { Purchase }
import ./wall { Opening, Strip, Wall, area_to_paint }
import ./work { coating_needed, paint_needed, primer_needed }

// The strips are the same, except that in `after` one opening is unpainted, where `before` has
// solid wall or paints that opening.
spec fn leaves_one_more_bare(after: Strip, before: Strip) -> Bool {
  after == Strip { ..before, openings: after.openings } and any at, bare in after.openings {
    not bare.painted
      and (before.openings == after.openings.without(at)
        or before.openings == after.openings.with_item_at(at, Opening { ..bare, painted: true }))
  }
}

spec fn is_no_more_than(a: Purchase, b: Purchase) -> Bool { a.cans <= b.cans and a.cost <= b.cost }

// Leaving a window or a door unpainted never adds a can or a cent of primer, paint or coating.
pub proof fn unpainted_adds_no_paint_cost(before: Wall, after: Wall, at: Int, rates: Rates) {
  require 0 <= at < after.strips.size and at < before.strips.size
  require after.strips == before.strips.with_item_at(at, after.strips[at])
  require leaves_one_more_bare(after.strips[at], before.strips[at])

  claim if estimate(before, rates) returns first and estimate(after, rates) returns second {
    is_no_more_than(second.items.primer, first.items.primer)
      and is_no_more_than(second.items.paint, first.items.paint)
      and is_no_more_than(second.items.coating, first.items.coating)
  }

  unpainted_adds_no_paint(before.strips[at], after.strips[at], rates)
}

proof fn unpainted_adds_no_paint(before: Strip, after: Strip, rates: Rates) {
  require leaves_one_more_bare(after, before)

  claim primer_needed(after, rates) <= primer_needed(before, rates)
  claim paint_needed(after, rates) <= paint_needed(before, rates)
  claim coating_needed(after, rates) <= coating_needed(before, rates)

  prove area_to_paint(after) < area_to_paint(before)
}
