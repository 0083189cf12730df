// Rates, walls and helpers that the tests share.
import ./access { Access }
import ./budget { Budget }
import ./rates { Detail, Machine, PermitFees, Product, Rates, Surface }
import ./units { Length }
import ./wall { Count, Ground, Opening, Strip, Strips, Wall }

// The numbers are round, so answers can be checked by hand.
pub fn round_rates() -> Rates {
  brick = Surface {
    preparation_per_sq_ft: 1,
    preparation_minutes_per_sq_ft: 1,
    primer_coats: 1,
    texture: 1.25,
  }

  simple = Detail { paint_coats: 2, minutes_per_sq_ft: 4, artist_fee_per_sq_ft: 10 }
  ladder = Machine {
    kind: :ladder,
    reach: 12,
    stands_on: [:sidewalk, :pavement, :soil],
    daily_rate: 10,
    delivery: 20,
  }

  lift = Machine {
    kind: :lift,
    reach: 30,
    stands_on: [:sidewalk, :pavement],
    daily_rate: 200,
    delivery: 150,
  }

  tower = Machine {
    kind: :scaffold,
    reach: 24,
    stands_on: [:sidewalk, :pavement, :soil, :slope],
    daily_rate: 50,
    delivery: 600,
  }

  Rates {
    surfaces: Map.of_pairs([("brick", brick)]),
    details: Map.of_pairs([("simple", simple)]),
    primer: Product { can_price: 30, sq_ft_per_can: 300 },
    paint: Product { can_price: 50, sq_ft_per_can: 200 },
    coating: Product { can_price: 80, sq_ft_per_can: 400 },
    coating_coats: 2,
    coating_minutes_per_sq_ft: 0.5,
    equipment: Map.of_pairs([("ladder", ladder), ("lift", lift), ("tower", tower)]),
    reach_on_foot: 6,
    sidewalk_permit: PermitFees { application_fee: 100, daily_fee: 25 },
    hours_per_day: 8,
    contingency_percent: 10,
  }
}

// At the round rates, this takes 6 minutes for each square foot.
pub fn brick_strip(width: Length, height: Length, ground: Ground = :pavement) -> Strip {
  Strip { width, height, surface: "brick", detail: "simple", ground }
}

pub fn window(width: Length, height: Length, count: Count = 1, painted: Bool = false) -> Opening {
  Opening { kind: :window, width, height, count, painted }
}

pub fn door(width: Length, height: Length, painted: Bool = false) -> Opening {
  Opening { ..window(width, height, painted: painted), kind: :door }
}

pub fn wall_of(take strips: Strips) -> Wall { Wall { name: "Wall", strips } }

pub fn access_in(budget: Budget) -> List<Access> { budget.strips.map(strip => strip.access) }
