// Rates and strips that the tests share. The numbers are round, so answers can be checked by hand.
import ./rates { Detail, Machine, PermitFees, Product, Rates, Surface }
import ./units { Length }
import ./wall { Ground, Strip }

pub fn round_rates() -> Rates {
  brick = Surface {
    preparation_per_sq_ft: 1,
    preparation_minutes_per_sq_ft: 1,
    primer_coats: 1,
    texture: 1.25,
  }

  simple = Detail { paint_coats: 2, minutes_per_sq_ft: 4, artist_fee_per_sq_ft: 10 }
  ladder = Machine {
    kind: :ladder,
    reach: 12,
    stands_on: [:sidewalk, :pavement, :soil],
    daily_rate: 10,
    delivery: 20,
  }

  lift = Machine {
    kind: :lift,
    reach: 30,
    stands_on: [:sidewalk, :pavement],
    daily_rate: 200,
    delivery: 150,
  }

  tower = Machine {
    kind: :scaffold,
    reach: 24,
    stands_on: [:sidewalk, :pavement, :soil, :slope],
    daily_rate: 50,
    delivery: 600,
  }

  Rates {
    surfaces: Map.of_pairs([("brick", brick)]),
    details: Map.of_pairs([("simple", simple)]),
    primer: Product { can_price: 30, sq_ft_per_can: 300 },
    paint: Product { can_price: 50, sq_ft_per_can: 200 },
    coating: Product { can_price: 80, sq_ft_per_can: 400 },
    coating_coats: 2,
    coating_minutes_per_sq_ft: 0.5,
    equipment: Map.of_pairs([("ladder", ladder), ("lift", lift), ("tower", tower)]),
    reach_on_foot: 6,
    sidewalk_permit: PermitFees { application_fee: 100, daily_fee: 25 },
    hours_per_day: 8,
    contingency_percent: 10,
  }
}

// At the round rates, this takes 6 minutes for each square foot.
pub fn brick_strip(width: Length, height: Length, ground: Ground = :pavement) -> Strip {
  Strip { width, height, surface: "brick", detail: "simple", ground }
}
