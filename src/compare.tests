// Compares two budgets whose walls or rates differ in one way.
import random
import ./budget { Budget, estimate }
import ./rates { Rates }
import ./samples { access_in, brick_strip, round_rates, wall_of, window }
import ./sketches {
  PeriodSketch, RatesSketch, StripSketch, StripSketches, each_wall_from, rates_from, wall_from,
}
import ./wall { Opening, Strip, Wall }

// A cut is placed by a number of hundredths of a foot, which wraps around if it's past the end.
type Cut = from_left(u16) | from_right(u16) | after_bay(u8)
type Cuts = List<Cut> where it.size <= 4

fn pieces_of(sketch: StripSketch, cuts: [Cut]) -> List<Strip> {
  width = sketch.width()
  var edges: List<Int> = [0, width]
  for cut in cuts {
    edges.push_unique(match cut {
      :from_left(distance) => Int(distance) % width
      :from_right(distance) => width - Int(distance) % width
      :after_bay(at) => sketch.bays[..=Int(at) % sketch.bays.size].sum(bay => bay.width)
    })
  }

  edges.sort()
  List.filled_by(edges.size - 1, at => sketch.between(edges[at], edges[at + 1]))
}

fn expect_same_but_for_strips(a: Budget, b: Budget) {
  expect Budget { ..a, strips: [] } == Budget { ..b, strips: [] }
}

test "cutting the strips anywhere and shuffling them changes nothing but the list of strips" (
  strips: StripSketches,
  cuts: Cuts,
  seed: u64,
  terms: RatesSketch,
) {
  prices = rates_from(terms, has_crane: true)
  whole = each_wall_from(strips, prices)
  var pieces = List<Strip>(), rng = random.new(seed)
  for at, sketch in strips {
    machine = whole.strips[at].machine
    pieces.append(pieces_of(sketch, cuts).map(piece => Strip { ..piece, machine }))
  }

  rng.shuffle(edit pieces)
  cut = Wall { ..whole, strips: pieces }
  expect_same_but_for_strips(estimate(cut, prices), estimate(whole, prices))
}

test "a cut can go through a window, and leave a strip that's all window" {
  whole = Strip { ..brick_strip(10, 20, :sidewalk), openings: [window(6, 20)] }
  glass = Strip { ..whole, width: 2.5, openings: [window(2.5, 20)] }
  rest = Strip { ..whole, width: 7.5, openings: [window(3.5, 20)] }

  cut = estimate(wall_of([glass, rest]), round_rates())
  expect access_in(cut) == [:nothing_to_paint, :machine("lift")]
  expect_same_but_for_strips(cut, estimate(wall_of([whole]), round_rates()))
}

test "the order of the equipment in the rates changes nothing" (
  strips: StripSketches,
  terms: RatesSketch,
  seed: u64,
) {
  prices = rates_from(terms, has_crane: true)
  var names = prices.equipment.keys(), rng = random.new(seed)
  rng.shuffle(edit names)
  shuffled = Rates { ..prices, equipment: Map.of(names, name => (name, prices.equipment[name])) }
  mural = each_wall_from(strips, prices)
  expect estimate(mural, shuffled) == estimate(mural, prices)
}

test "renaming the machines never changes the total" (
  strips: StripSketches,
  terms: RatesSketch,
  seed: u64,
) {
  prices = rates_from(terms, has_crane: true)
  mural = each_wall_from(strips, prices)
  var names = prices.equipment.keys(), rng = random.new(seed)
  rng.shuffle(edit names)
  var renamed = Rates { ..prices, equipment: Map() }, reworded = copy mural
  for at, name in names {
    renamed.equipment["number {at}"] = prices.equipment[name]
    for edit strip in reworded.strips {
      if strip.machine == name { strip.machine = "number {at}" }
    }
  }

  expect estimate(reworded, renamed).total == estimate(mural, prices).total
}

test "giving a machine a weekly or monthly rate that it lacked never raises the total" (
  strips: StripSketches,
  terms: RatesSketch,
  offer: PeriodSketch,
  is_weekly: Bool,
) {
  prices = rates_from(terms, has_crane: true)
  mural = each_wall_from(strips, prices)
  for name, machine in prices.equipment {
    var before = copy prices, after = copy prices
    if is_weekly {
      before.equipment[name].weekly_rate = none
      after.equipment[name].weekly_rate = offer.rate(machine.daily_rate)
    } else {
      before.equipment[name].monthly_rate = none
      after.equipment[name].monthly_rate = offer.rate(machine.daily_rate)
    }

    expect estimate(mural, after).total <= estimate(mural, before).total
  }
}

test "leaving one more opening unpainted never raises the total" (
  strips: StripSketches,
  which_strip: u8,
  which_bay: u8,
  is_full_height: Bool,
  terms: RatesSketch,
) {
  var barer = strips
  edit bays = barer[Int(which_strip) % strips.size].bays
  edit bay = bays[Int(which_bay) % bays.size]
  bay.filling = match bay.filling {
    :solid if is_full_height => :full_height(:door, false)
    :solid => :stacked(:window, 1, false)
    :stacked(kind, count, _) => :stacked(kind, count, false)
    :full_height(kind, _) => :full_height(kind, false)
  }

  prices = rates_from(terms, has_crane: true)
  mural = each_wall_from(strips, prices)
  var changed = wall_from(barer)
  for at, edit strip in changed.strips { strip.machine = mural.strips[at].machine }
  expect estimate(changed, prices).total <= estimate(mural, prices).total
}
