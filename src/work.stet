// What it takes to paint a strip, or several. Nothing here is rounded, so the sum for a wall
// doesn't depend on how the wall was cut into strips.
import ./ordinary {
  are_ordinary_rates, face_of, is_ordinary_work, most_face, ordinary_rates_call_for_little,
}
import ./rates { Rates }
import ./units { Coverage, Minutes, SquareFeet, TooLarge, UnroundedUsd, over_area, plus, times }
import ./wall { Problem, Strip, area_to_paint, openings_fit }

pub data Work {
  area: SquareFeet = 0,
  minutes: Minutes = 0,
  primer: Coverage = 0,
  paint: Coverage = 0,
  coating: Coverage = 0,
  preparation: UnroundedUsd = 0,
  artist_fee: UnroundedUsd = 0,
}

pub spec fn is_not_negative(work: Work) -> Bool {
  work.area >= 0
    and work.minutes >= 0
    and work.primer >= 0
    and work.paint >= 0
    and work.coating >= 0
    and work.preparation >= 0
    and work.artist_fee >= 0
}

// What one coat on this strip uses, in Coverage's units.
pub spec fn one_coat(strip: Strip, rates: Rates) -> Int {
  surface = rates.surfaces.get(strip.surface) else return 0
  area_to_paint(strip) * surface.texture.units
}

pub spec fn primer_needed(strip: Strip, rates: Rates) -> Int {
  surface = rates.surfaces.get(strip.surface) else return 0
  one_coat(strip, rates) * surface.primer_coats
}

pub spec fn paint_needed(strip: Strip, rates: Rates) -> Int {
  detail = rates.details.get(strip.detail) else return 0
  one_coat(strip, rates) * detail.paint_coats
}

pub spec fn coating_needed(strip: Strip, rates: Rates) -> Int {
  one_coat(strip, rates) * rates.coating_coats
}

// The time to prepare, paint and coat this strip, in Minutes' units.
pub spec fn time_needed(strip: Strip, rates: Rates) -> Int {
  surface = rates.surfaces.get(strip.surface) else return 0
  detail = rates.details.get(strip.detail) else return 0
  coating = rates.coating_minutes_per_sq_ft.units * rates.coating_coats
  pace = surface.preparation_minutes_per_sq_ft.units + detail.minutes_per_sq_ft.units + coating
  pace * area_to_paint(strip)
}

// These two are in UnroundedUsd's units.
pub spec fn preparation_due(strip: Strip, rates: Rates) -> Int {
  surface = rates.surfaces.get(strip.surface) else return 0
  surface.preparation_per_sq_ft.units * area_to_paint(strip)
}

pub spec fn fee_due(strip: Strip, rates: Rates) -> Int {
  detail = rates.details.get(strip.detail) else return 0
  detail.artist_fee_per_sq_ft.units * area_to_paint(strip)
}

pub fn for_strip(strip: Strip, rates: Rates) -> Work {
  claim if succeeds { result.area.units == area_to_paint(strip) }
  claim if succeeds { result.minutes.units == time_needed(strip, rates) }
  claim if succeeds and result.area > 0 { result.minutes > 0 }
  claim if succeeds { result.primer.units == primer_needed(strip, rates) }
  claim if succeeds { result.paint.units == paint_needed(strip, rates) }
  claim if succeeds { result.coating.units == coating_needed(strip, rates) }
  claim if succeeds { result.preparation.units == preparation_due(strip, rates) }
  claim if succeeds { result.artist_fee.units == fee_due(strip, rates) }
  claim if succeeds { is_not_negative(result) }
  claim if succeeds and are_ordinary_rates(rates) { is_ordinary_work(result, face_of(strip)) }
  claim if are_ordinary_rates(rates) and face_of(strip) <= most_face and openings_fit(strip) {
    never fails TooLarge
  }

  surface = rates.surfaces.get(strip.surface) else fail Problem.unknown_surface(strip.surface)
  detail = rates.details.get(strip.detail) else fail Problem.unknown_detail(strip.detail)
  strip.check_openings_fit()
  area = strip.painted_area()
  proof ordinary_rates_call_for_little(strip, rates)
  coat: Coverage = over_area(surface.texture, area)
  prove coat.units == one_coat(strip, rates)
  prove coat.units * rates.coating_coats == coating_needed(strip, rates)
  coating_pace = times(rates.coating_minutes_per_sq_ft, rates.coating_coats)
  pace = plus(plus(surface.preparation_minutes_per_sq_ft, detail.minutes_per_sq_ft), coating_pace)
  Work {
    area,
    minutes: over_area(pace, area),
    primer: times(coat, surface.primer_coats),
    paint: times(coat, detail.paint_coats),
    coating: times(coat, rates.coating_coats),
    preparation: over_area(surface.preparation_per_sq_ft, area),
    artist_fee: over_area(detail.artist_fee_per_sq_ft, area),
  }
}

pub fn Work.combined_with(self, other: Work) -> Work {
  Work {
    area: plus(@area, other.area),
    minutes: plus(@minutes, other.minutes),
    primer: plus(@primer, other.primer),
    paint: plus(@paint, other.paint),
    coating: plus(@coating, other.coating),
    preparation: plus(@preparation, other.preparation),
    artist_fee: plus(@artist_fee, other.artist_fee),
  }
}
