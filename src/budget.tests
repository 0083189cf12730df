import ./samples { brick_strip, round_rates }
import ./wall { Opening, Strip, Strips }

fn priced(take strips: Strips) -> Budget { estimate(Wall { name: "Wall", strips }, round_rates()) }

test "a small wall, priced by hand" {
  budget = priced([brick_strip(20, 5), brick_strip(10, 6)])
  expect budget.painted_sq_ft == 160 and budget.working_days == 2
  expect budget.items == Items {
    preparation: 160,
    primer: Purchase { cans: 1, cost: 30 },
    paint: Purchase { cans: 2, cost: 100 },
    coating: Purchase { cans: 1, cost: 80 },
    artist_fee: 1600,
  }

  expect budget.subtotal == 1970 and budget.contingency == 197 and budget.total == 2167
}

test "strips share cans" {
  expect priced(List.filled(8, brick_strip(2, 5))).items.paint.cans == 1
}

test "an unpainted door costs nothing, and a painted one costs as much as wall" {
  door = Opening { kind: :door, width: 4, height: 5, painted: false }
  with_door = Strip { ..brick_strip(20, 5), openings: [door] }
  expect priced([with_door]).items == priced([brick_strip(16, 5)]).items

  with_painted_door = Strip { ..with_door, openings: [Opening { ..door, painted: true }] }
  expect priced([with_painted_door]).items == priced([brick_strip(20, 5)]).items
}

test "half a cent of contingency rounds up" {
  expect contingency_on(0.05, 10) == 0.01
  expect contingency_on(0.04, 10) == 0
  expect contingency_on(1000, 12.5) == 125
}

test "a refusal names the strip, counting from 1" {
  expect priced([
    brick_strip(1, 1),
    Strip { ..brick_strip(1, 1), surface: "tin" },
  ]) fails StripError { strip: 2, problem: :unknown_surface("tin") }
}

test "a wall that's too large for the arithmetic is refused" {
  expect priced([brick_strip(10_000_000_000_000, 5)]) fails TooLarge {}
}
