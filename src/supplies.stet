// Turns exact amounts of work into what can be bought: whole cans and whole days.
import ./ordinary { is_ordinary_product, most_cents, most_coverage }
import ./rates { Product, WorkingDay }
import ./units { Coverage, Minutes, Usd, times }

pub data Purchase { cans: Int, cost: Usd }

// The cans cover the need, one fewer wouldn't, and each is paid for in full. The need is in
// Coverage's units, which are millionths of a square foot.
pub spec fn is_just_enough(purchase: Purchase, need: Int, product: Product) -> Bool {
  can = product.sq_ft_per_can * 1_000_000
  (purchase.cans - 1) * can < need <= purchase.cans * can
    and purchase.cost.units == purchase.cans * product.can_price.units
}

pub fn buy(need: Coverage, product: Product) -> Purchase {
  claim if succeeds { is_just_enough(result, need.units, product) }
  claim if 0 <= need.units <= most_coverage and is_ordinary_product(product) {
    succeeds and result.cost.units <= most_cents
  }

  can = times(Coverage(1), product.sq_ft_per_can)
  cans = need.units.ceil_div(can.units)
  Purchase { cans, cost: times(product.can_price, cans) }
}

// The work fits in these days, and wouldn't in one fewer. It's in Minutes' units, which are
// millionths of a minute.
pub spec fn are_days_for(days: Int, work: Int, hours_per_day: WorkingDay) -> Bool {
  day = hours_per_day.units * 60 * 1_000_000 / 100
  (days - 1) * day < work <= days * day
}

pub fn whole_days(work: Minutes, hours_per_day: WorkingDay) -> Int {
  claim if succeeds { are_days_for(result, work.units, hours_per_day) }

  day = times(Minutes(0.6), hours_per_day.units)  // Its units are hundredths of an hour.
  work.units.ceil_div(day.units)
}

test "a can that's opened is bought" {
  product = Product { can_price: 45.50, sq_ft_per_can: 350 }
  expect buy(0, product) == Purchase { cans: 0, cost: 0 }
  expect buy(0.000001, product) == Purchase { cans: 1, cost: 45.50 }
  expect buy(700, product) == Purchase { cans: 2, cost: 91 }
  expect buy(700.000001, product) == Purchase { cans: 3, cost: 136.50 }
}

test "a day that's begun is counted" {
  expect whole_days(0, 7.5) == 0
  expect whole_days(450, 7.5) == 1
  expect whole_days(450.000001, 7.5) == 2
}
