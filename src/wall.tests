import ./samples { window }

fn ten_by_eight(take openings: List<Opening>) -> Strip {
  Strip { width: 10, height: 8, surface: "brick", detail: "simple", ground: :soil, openings }
}

test "only unpainted openings come off the area" {
  (strip, area) = each<(Strip, SquareFeet)>(
    (ten_by_eight([]), 80),
    (ten_by_eight([window(2, 2.5, count: 3)]), 65),
    (ten_by_eight([window(2, 2.5), window(3, 7, painted: true)]), 75),
    (ten_by_eight([window(10, 8)]), 0),
  )
  expect strip.check_openings_fit() succeeds
  expect strip.painted_area() == area
}

test "openings have to fit in their strip, painted or not" {
  painted = each(true, false)
  openings: List<Opening> = match each(0..3) {
    0 => [window(10.01, 1, painted: painted)]
    1 => [window(1, 8.01, painted: painted)]
    else => [window(5, 8, count: 2), window(0.01, 0.01, painted: painted)]
  }

  expect ten_by_eight(openings).check_openings_fit() fails Problem.openings_dont_fit
}

test "openings that fill their strip fit, even if they can't be laid out in rows" {
  // A pinwheel: two pairs go around the edges, and the last is in the middle.
  openings: List<Opening> = [window(6, 3, count: 2), window(4, 5, count: 2), window(2, 2)]
  expect ten_by_eight(openings).check_openings_fit() succeeds
  expect ten_by_eight(openings).painted_area() == 0
}
