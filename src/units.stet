// The quantities that a budget is made of, and exact arithmetic on them.
//
// A product keeps all of its decimal places, so nothing is rounded until it's bought. No input has
// an upper limit, so the arithmetic fails with TooLarge where a result wouldn't fit.

pub type Feet = Decimal(2)
pub type Length = Feet where it > 0, "must be more than 0"
pub type SquareFeet = Decimal(4)

pub type Usd = Decimal(2)
pub type Price = Usd where it >= 0, "can't be negative"
pub type UnroundedUsd = Decimal(6)

pub type Pace = Decimal(2)  // minutes for each square foot
pub type Minutes = Decimal(6)

pub type Factor = Decimal(2)
pub type Coverage = Decimal(6)  // square feet of one coat on a smooth wall

pub data TooLarge {}

TooLarge is Shown {
  fn text(self) -> LogLine { "the numbers are too large to work with" }
}

pub fn plus<D: Decimal>(a: D, b: D) -> D {
  claim if succeeds { result.units == a.units + b.units }

  a.checked_add(b) else fail TooLarge {}
}

// Returns the price or the size of `count` things.
pub fn times<D: Decimal>(each_one: D, count: Int) -> D {
  claim if succeeds { result.units == each_one.units * count }

  D.units(each_one.units.checked_mul(count) else fail TooLarge {})
}

pub fn area_of(width: Feet, height: Feet) -> SquareFeet {
  claim if succeeds { result.units == width.units * height.units }

  SquareFeet.units(width.units.checked_mul(height.units) else fail TooLarge {})
}

// Multiplies an area by a rate for each square foot.
pub fn over_area<Rate: Decimal, Amount: Decimal>(rate: Rate, area: SquareFeet) -> Amount {
  require Amount.places == Rate.places + SquareFeet.places
  claim if succeeds { result.units == rate.units * area.units }

  Amount.units(rate.units.checked_mul(area.units) else fail TooLarge {})
}

// This is `cents / parts` to the nearest cent, with a half going up.
pub spec fn is_nearest_cent(rounded: Usd, cents: Int, parts: Int) -> Bool {
  (2 * rounded.units - 1) * parts <= 2 * cents < (2 * rounded.units + 1) * parts
}

pub fn to_cents(amount: UnroundedUsd) -> Usd {
  claim if amount >= 0 { is_nearest_cent(result, amount.units, 10_000) }

  Usd.from_decimal(amount, :half_up) else panic("dropping places can't overflow")
}

// Writes a measurement as people do, as in 1,012.5.
pub fn measurement_text<D: Decimal>(value: D) -> Text {
  value.text().without_trailing_zeros().with_commas()
}

expect to_cents(1.005) == 1.01 and to_cents(1.004999) == 1
expect area_of(2.25, 0.25) == 0.5625
expect area_of(100_000_000, 100_000_000) fails TooLarge {}
