import ./samples { brick_strip, round_rates }

test "a strip's work follows its area, surface and detail" {
  expect for_strip(brick_strip(10, 8), round_rates()) == Work {
    area: 80,
    minutes: 480,
    primer: 100,
    paint: 200,
    coating: 200,
    preparation: 80,
    artist_fee: 800,
  }
}

test "two parts of a strip add up to the whole, with nothing rounded" {
  rates = round_rates()
  left = for_strip(brick_strip(0.01, 7.77), rates)
  right = for_strip(brick_strip(3.32, 7.77), rates)
  expect left.combined_with(right) == for_strip(brick_strip(3.33, 7.77), rates)
}

test "a surface or a level of detail that has no rate is refused" {
  strip = brick_strip(10, 8)
  expect for_strip(Strip { ..strip, surface: "tin" }, round_rates()) fails Problem.unknown_surface(
    "tin"
  )
  expect for_strip(Strip { ..strip, detail: "fine" }, round_rates()) fails Problem.unknown_detail(
    "fine"
  )
}
