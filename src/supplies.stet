// Buys primer, paint and coating in whole cans.
import ./ordinary { is_ordinary_product, most_cents, most_coverage }
import ./rates { Product }
import ./units { Coverage, Usd, times }

pub data Purchase { cans: Int, cost: Usd }

// The cans cover the need, one fewer wouldn't, and each is paid for in full. The need is in
// Coverage's units, which are millionths of a square foot.
pub spec fn is_just_enough(purchase: Purchase, need: Int, product: Product) -> Bool {
  can = product.sq_ft_per_can * 1_000_000
  (purchase.cans - 1) * can < need <= purchase.cans * can
    and purchase.cost.units == purchase.cans * product.can_price.units
}

pub fn buy(need: Coverage, product: Product) -> Purchase {
  claim if succeeds { is_just_enough(result, need.units, product) }
  claim if 0 <= need.units <= most_coverage and is_ordinary_product(product) {
    succeeds and result.cost.units <= most_cents
  }

  can = times(Coverage(1), product.sq_ft_per_can)
  cans = need.units.ceil_div(can.units)
  Purchase { cans, cost: times(product.can_price, cans) }
}

test "a can that's opened is bought" {
  product = Product { can_price: 45.50, sq_ft_per_can: 350 }
  expect buy(0, product) == Purchase { cans: 0, cost: 0 }
  expect buy(0.000001, product) == Purchase { cans: 1, cost: 45.50 }
  expect buy(700, product) == Purchase { cans: 2, cost: 91 }
  expect buy(700.000001, product) == Purchase { cans: 3, cost: 136.50 }
}
