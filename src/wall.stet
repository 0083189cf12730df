// A wall as staff describe it: upright strips that each start at the ground.
import json { Json }
import ./units { Length, SquareFeet, measurement_text, area_of, plus, times }

part proofs/wall

pub type Ground = sidewalk | pavement | soil | slope | stairs
pub const ground_count = Ground.all.size

pub type OpeningKind = window | door
pub type Count = Int where it >= 1, "must be at least 1"

// One or more windows or doors of the same size.
pub data Opening {
  kind: OpeningKind,
  width: Length,
  height: Length,
  count: Count = 1,
  painted: Bool,
}

pub data Strip {
  width: Length,
  height: Length,
  surface: Text,  // one of the surfaces in the rates
  detail: Text,   // one of the levels of detail in the rates
  ground: Ground,
  openings: List<Opening> = [],
  machine: Text? = none,  // the equipment in the rates to paint it from, if staff have chosen
}

pub type Strips = List<Strip> where it.size > 0, "needs at least one strip"
pub data Wall { name: Text, strips: Strips }

pub Wall is Json

// Why a strip can't be priced.
pub type Problem =
  | unknown_surface(Text)
  | unknown_detail(Text)
  | openings_dont_fit
  | out_of_reach(Length, Ground)
  | unknown_machine(Text)
  | machine_too_short(Text, Length)
  | machine_cant_stand(Text, Ground)

// The first strip is number 1.
pub data StripError { strip: Int, problem: Problem }

StripError is Shown {
  fn text(self) -> Text {
    reason = match @problem {
      :unknown_surface(name) => "the rates have no surface called \"{name}\""
      :unknown_detail(name) => "the rates have no level of detail called \"{name}\""
      :openings_dont_fit => "its windows and doors don't fit in it"
      :out_of_reach(height, ground) =>
        "no equipment reaches {measurement_text(height)} ft and stands on {ground.name}"
      :unknown_machine(name) => "the rates have no equipment called \"{name}\""
      :machine_too_short(name, height) => "\"{name}\" doesn't reach {measurement_text(height)} ft"
      :machine_cant_stand(name, ground) => "\"{name}\" can't stand on {ground.name}"
    }

    "strip {@strip}: {reason}"
  }
}

// The area that gets paint, in SquareFeet's units: the whole strip, less what's marked unpainted.
pub spec fn area_to_paint(strip: Strip) -> Int {
  strip.width.units * strip.height.units - strip.openings.sum(opening => area_left_bare(opening))
}

spec fn area_left_bare(opening: Opening) -> Int {
  if opening.painted { 0 } else { area_taken(opening) }
}

spec fn area_taken(opening: Opening) -> Int {
  opening.width.units * opening.height.units * opening.count
}

// How many of the openings are this size, of either kind, painted or not.
spec fn number_sized(openings: [Opening], width: Length, height: Length) -> Int {
  openings.sum(o => if o.width == width and o.height == height { o.count } else { 0 })
}

// There are no more of this opening's size than go across the strip, times those that go up it.
spec fn fit_in_rows(opening: Opening, strip: Strip) -> Bool {
  number_sized(strip.openings, opening.width, opening.height)
    <= (strip.width.units / opening.width.units) * (strip.height.units / opening.height.units)
}

pub spec fn openings_fit(strip: Strip) -> Bool {
  // This follows from the rows, since none go across or up a strip that's too small for one.
  claim if result {
    strip.openings.all(opening => opening.width <= strip.width and opening.height <= strip.height)
  }

  strip.openings.all(opening => fit_in_rows(opening, strip))
    and strip.openings.sum(opening => area_taken(opening)) <= strip.width.units * strip.height.units
}

// How many openings of this size fit in rows. That's 0 if it's wider or taller than the strip.
fn Strip.room_for(self, opening: Opening) -> Int {
  require @width.units * @height.units <= Int.max_value()

  across = @width.units / opening.width.units
  up = @height.units / opening.height.units
  across * up
}

// Openings have no positions, so each size is checked as if it had the strip to itself.
fn Strip.has_rows_for_openings(self) -> Bool {
  require @width.units * @height.units <= Int.max_value()

  claim result == @openings.all(opening => fit_in_rows(opening, self))

  var counts = Map<(Length, Length), Int>()
  for at, opening in @openings {
    invariant every width: Length, height: Length {
      (counts.get((width, height)) else 0) == number_sized(@openings[..at], width, height)
    }

    invariant every earlier in @openings[..at] {
      number_sized(@openings[..at], earlier.width, earlier.height)
        <= (@width.units / earlier.width.units) * (@height.units / earlier.height.units)
    }

    edit counted = counts.get_or_insert((opening.width, opening.height), 0)
    if opening.count > @room_for(opening) - counted { return false }
    counted += opening.count
  }

  true
}

internal fn Strip.check_openings_fit(self) {
  claim if succeeds { openings_fit(self) }
  claim if openings_fit(self) and @width.units * @height.units <= Int.max_value() { succeeds }
  claim if fails Problem(problem) { problem is :openings_dont_fit and not openings_fit(self) }

  whole = area_of(@width, @height)
  if not @has_rows_for_openings() { fail Problem.openings_dont_fit }

  var covered: SquareFeet = 0
  for opening in @openings { covered = plus(covered, area_covered(opening)) }
  if covered > whole { fail Problem.openings_dont_fit }
}

internal fn Strip.painted_area(self) -> SquareFeet {
  proved require openings_fit(self)
  claim if succeeds { result.units == area_to_paint(self) }
  claim if succeeds { 0 <= result.units <= @width.units * @height.units }
  claim if @width.units * @height.units <= Int.max_value() { succeeds }

  var bare: SquareFeet = 0
  for at, opening in @openings {
    invariant 0 <= bare.units <= @openings[..at].sum(o => area_taken(o))

    prove @openings[..at].sum(o => area_taken(o)) + area_taken(opening)
      <= @openings.sum(o => area_taken(o))
    if not opening.painted { bare = plus(bare, area_covered(opening)) }
  }

  area_of(@width, @height) - bare
}

fn area_covered(opening: Opening) -> SquareFeet {
  times(area_of(opening.width, opening.height), opening.count)
}
