// The library's entry: `estimate` prices a wall at the given rates.
import ./rates { Percent, Rates }
import ./supplies { Purchase, buy, is_just_enough, whole_days }
import ./units { SquareFeet, TooLarge, Usd, plus, to_cents }
import ./wall { Problem, StripError, Wall }
import ./work { Work, coating_needed, paint_needed, primer_needed }

pub data Items {
  preparation: Usd,
  primer: Purchase,
  paint: Purchase,
  coating: Purchase,
  artist_fee: Usd,
}

pub data Budget {
  wall: Text,
  painted_sq_ft: SquareFeet,
  working_days: Int,
  items: Items,
  subtotal: Usd,
  contingency: Usd,
  total: Usd,
}

spec fn cents_in(items: Items) -> Int {
  items.preparation.units
    + items.primer.cost.units
    + items.paint.cost.units
    + items.coating.cost.units
    + items.artist_fee.units
}

fn Items.subtotal(self) -> Usd {
  claim if succeeds { result.units == cents_in(self) }

  supplies = plus(plus(@primer.cost, @paint.cost), @coating.cost)
  plus(plus(@preparation, supplies), @artist_fee)
}

fn contingency_on(subtotal: Usd, percent: Percent) -> Usd {
  subtotal.mul_div_decimal(percent, 100, :half_up) else fail TooLarge {}
}

pub fn estimate(wall: Wall, rates: Rates) -> Budget {
  // The cans are just enough for the wall, leaving out its unpainted windows and doors.
  claim if succeeds {
    is_just_enough(result.items.primer, wall.strips.sum(s => primer_needed(s, rates)), rates.primer)
  }

  claim if succeeds {
    is_just_enough(result.items.paint, wall.strips.sum(s => paint_needed(s, rates)), rates.paint)
  }

  claim if succeeds {
    is_just_enough(
      result.items.coating,
      wall.strips.sum(s => coating_needed(s, rates)),
      rates.coating,
    )
  }

  // The budget adds up.
  claim if succeeds { result.subtotal.units == cents_in(result.items) }
  claim if succeeds {
    result.total.units == result.subtotal.units + result.contingency.units
  }

  var whole = Work {}
  for at, strip in wall.strips {
    part = work.for_strip(strip, rates) catch Problem(problem) {
      fail StripError { strip: at + 1, problem }
    }

    whole = whole.combined_with(part)
  }

  items = Items {
    preparation: to_cents(whole.preparation),
    primer: buy(whole.primer, rates.primer),
    paint: buy(whole.paint, rates.paint),
    coating: buy(whole.coating, rates.coating),
    artist_fee: to_cents(whole.artist_fee),
  }

  subtotal = items.subtotal()
  contingency = contingency_on(subtotal, rates.contingency_percent)
  Budget {
    wall: wall.name,
    painted_sq_ft: whole.area,
    working_days: whole_days(whole.minutes, rates.hours_per_day),
    items,
    subtotal,
    contingency,
    total: plus(subtotal, contingency),
  }
}
