import ./booking { Booking }
import ./rates { Detail, Machine, PermitFees, Product, Surface }
import ./rental { Setup }
import ./samples { access_in, brick_strip, door, round_rates, wall_of, window }
import ./wall { Opening, Strip, StripError, Strips }

fn priced(take strips: Strips) -> Budget { estimate(wall_of(strips), round_rates()) }

test "a small wall, priced by hand" {
  budget = priced([brick_strip(20, 5), brick_strip(10, 6)])
  expect budget.painted_sq_ft == 160 and budget.working_days == 2
  expect budget.items == Items {
    preparation: 160,
    primer: Purchase { cans: 1, cost: 30 },
    paint: Purchase { cans: 2, cost: 100 },
    coating: Purchase { cans: 1, cost: 80 },
    rentals: Map(),
    permit: none,
    artist_fee: 1600,
  }

  expect budget.subtotal == 1970 and budget.contingency == 197 and budget.total == 2167
  expect budget.per_sq_ft == 13.54
}

test "strips share cans" {
  expect priced(List.filled(8, brick_strip(2, 5))).items.paint.cans == 1
}

test "an unpainted door costs nothing, and a painted one costs as much as wall" {
  with_door = Strip { ..brick_strip(20, 5), openings: [door(4, 5)] }
  expect priced([with_door]).items == priced([brick_strip(16, 5)]).items

  with_painted_door = Strip { ..with_door, openings: [door(4, 5, painted: true)] }
  expect priced([with_painted_door]).items == priced([brick_strip(20, 5)]).items
}

test "half a cent of contingency rounds up" {
  expect contingency_on(0.05, 10) == 0.01
  expect contingency_on(0.04, 10) == 0
  expect contingency_on(1000, 12.5) == 125
}

test "a refusal names the strip, counting from 1" {
  expect priced([
    brick_strip(1, 1),
    Strip { ..brick_strip(1, 1), surface: "tin" },
  ]) fails StripError { strip: 2, problem: :unknown_surface("tin") }
}

test "a wall that's too large for the arithmetic is refused" {
  expect priced([brick_strip(10_000_000_000_000, 5)]) fails TooLarge {}
}

test "a million square feet get a budget at the highest ordinary rates" {
  surface = Surface {
    preparation_per_sq_ft: 100_000,
    preparation_minutes_per_sq_ft: 100,
    primer_coats: 10,
    texture: 10,
  }

  detail = Detail { paint_coats: 10, minutes_per_sq_ft: 100, artist_fee_per_sq_ft: 100_000 }
  product = Product { can_price: 100_000, sq_ft_per_can: 1 }
  crane = Machine {
    kind: :lift,
    reach: 100,
    stands_on: [:sidewalk],
    daily_rate: 100_000,
    delivery: 100_000,
  }

  dearest = Rates {
    surfaces: Map.of_pairs([("brick", surface)]),
    details: Map.of_pairs([("simple", detail)]),
    primer: product,
    paint: product,
    coating: product,
    coating_coats: 10,
    coating_minutes_per_sq_ft: 100,
    equipment: Map.of_pairs([("crane", crane)]),
    reach_on_foot: 0,
    sidewalk_permit: PermitFees { application_fee: 100_000, daily_fee: 100_000 },
    hours_per_day: 1,
    contingency_percent: 100,
  }

  budget = estimate(Wall { name: "Dam", strips: [brick_strip(10_000, 100, :sidewalk)] }, dearest)
  expect budget.working_days == 20_000_000 and budget.items.paint.cans == 100_000_000
  expect budget.total == 68_400_000_400_000
}

test "equipment goes up to its reach and no higher" {
  expect access_in(priced([brick_strip(10, 6)])) == [:on_foot]
  expect access_in(priced([brick_strip(10, 6.01)])) == [:machine("ladder")]
  expect access_in(priced([brick_strip(10, 12, :soil)])) == [:machine("ladder")]
  expect access_in(priced([brick_strip(10, 12.01, :soil)])) == [:machine("tower")]
  expect access_in(priced([brick_strip(10, 30)])) == [:machine("lift")]
  expect priced([brick_strip(10, 30.01)]) fails StripError {
    strip: 1,
    problem: :out_of_reach(30.01, :pavement),
  }
}

test "equipment only stands on its own kinds of ground" {
  expect access_in(priced([brick_strip(10, 8, :slope)])) == [:machine("tower")]
  expect priced([brick_strip(10, 25, :soil)]) fails StripError {
    strip: 1,
    problem: :out_of_reach(25, :soil),
  }

  expect priced([brick_strip(10, 8, :stairs)]) fails StripError {
    strip: 1,
    problem: :out_of_reach(8, :stairs),
  }
}

test "a tie between two hired machines doesn't depend on the cuts, or the order of the strips" {
  // Each is the only one that stands on some strip's ground, and both stand on pavement.
  (on_soil, on_slope) = each(("a", "b"), ("b", "a"))
  ladder = round_rates().equipment["ladder"]
  var equipment = Map<Text, Machine>()
  equipment[on_soil] = Machine { ..ladder, stands_on: [:pavement, :soil] }
  equipment[on_slope] = Machine {
    ..ladder,
    stands_on: [:pavement, :slope],
    reach: 20,
    delivery: 30,
  }

  prices = Rates { ..round_rates(), equipment }
  strips: Strips = [brick_strip(8, 10, :soil), brick_strip(8, 10, :slope), brick_strip(8, 10)]
  budget = estimate(wall_of(strips), prices)
  expect access_in(budget) == [:machine(on_soil), :machine(on_slope), :machine(on_slope)]

  at = each(0..3)
  half = Strip { ..strips[at], width: 4 }
  var pieces = strips
  pieces[at] = half
  pieces.push(half)
  pieces.reverse()
  expect estimate(wall_of(pieces), prices).items == budget.items
}

test "a strip with nothing to paint needs no equipment, however tall it is" {
  budget = priced([Strip { ..brick_strip(10, 90), openings: [window(10, 90)] }])
  expect access_in(budget) == [:nothing_to_paint] and budget.total == 0
  expect budget.per_sq_ft is none
}

test "a named machine has to reach the top of its strip, even if another could" {
  strip = Strip { ..brick_strip(10, 12), machine: "ladder" }
  expect access_in(priced([strip])) == [:machine("ladder")]
  expect priced([strip, Strip { ..strip, height: 12.01 }]) fails StripError {
    strip: 2,
    problem: :machine_too_short("ladder", 12.01),
  }
}

test "a named machine has to stand on its strip's ground, even within reach on foot" {
  strip = Strip { ..brick_strip(10, each(5, 20), :soil), machine: "lift" }
  expect priced([strip]) fails StripError { strip: 1, problem: :machine_cant_stand("lift", :soil) }
}

test "a strip with nothing to paint may name any machine in the rates, and no other" {
  strip = Strip { ..brick_strip(10, 90, :stairs), openings: [window(10, 90)] }
  expect priced([Strip { ..strip, machine: "ladder" }]) == priced([strip])

  name: Text = each("crane", "Ladder", "ladder ", "")
  expect priced([Strip { ..strip, machine: name }]) fails StripError {
    strip: 1,
    problem: :unknown_machine(name),
  }
}

test "strips that share a machine share its delivery and its days" {
  // Each of the tall strips takes a day and a half.
  budget = priced([brick_strip(4, 30), brick_strip(10, 5), brick_strip(4, 30)])
  expect budget.items.rentals == Map.of_pairs([
    (
      "lift",
      Rental { kind: :lift, days: 3, booked: Booking { days: 3 }, rent: 600, delivery: 150 },
    ),
  ])
  expect budget.subtotal == 290 + 60 + 200 + 160 + 600 + 150 + 2900
}

test "booking extra days changes neither the working days nor the permit" {
  var prices = round_rates()
  prices.equipment["lift"].weekly_rate = 450
  budget = estimate(wall_of([brick_strip(8, 30, :sidewalk)]), prices)
  expect budget.items.rentals["lift"]
    == Rental { kind: :lift, days: 3, booked: Booking { weeks: 1 }, rent: 450, delivery: 150 }
  expect budget.working_days == 3 and budget.items.permit == Permit { days: 3, cost: 175 }
}

test "setup is paid on what's painted from the machine, and can send a strip to another" {
  var prices = round_rates()
  strips: Strips = [Strip { ..brick_strip(17, 20), openings: [window(4, 5)] }, brick_strip(10, 5)]
  prices.equipment["tower"].setup_per_sq_ft = 0.46  // 947.20 against the lift's 950
  rentals = estimate(wall_of(strips), prices).items.rentals
  expect rentals["tower"].setup == Setup { sq_ft: 320, cost: 147.20 }

  prices.equipment["tower"].setup_per_sq_ft = 0.47
  expect estimate(wall_of(strips), prices).items.rentals.keys() == ["lift"]
}

test "one permit covers the days spent on the sidewalk, and no others" {
  // Each strip takes a day and a quarter.
  budget = priced([
    brick_strip(20, 5, :sidewalk),
    brick_strip(20, 5, :soil),
    brick_strip(10, 10, :sidewalk),
  ])
  expect budget.items.permit == Permit { days: 3, cost: 175 }
  expect budget.subtotal == 300 + 60 + 200 + 160 + 40 + 175 + 3000
}

test "a sidewalk with nothing to paint above it needs no permit" {
  doorway = Strip { ..brick_strip(4, 7, :sidewalk), openings: [door(4, 7)] }
  expect priced([doorway]).items.permit is none
}
