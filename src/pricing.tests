import ./model

fn stacking(kind: Kind, discount: Discount) -> Offer { Offer { kind, discount, stacks: true } }

const coupons_first: DiscountOrder = [
  :coupon_amount,
  :coupon_percent,
  :markdown_amount,
  :markdown_percent,
]

test "the shop's order decides what stacked offers come to" {
  offers = [stacking(:coupon, :amount_off(10)), stacking(:markdown, :percent_off(25))]
  expect lowest_price(100, offers, usual_order) == 65
  expect lowest_price(100, offers, coupons_first) == 67.50
}

test "an offer that doesn't stack is used alone, if that's cheaper" {
  pair = [stacking(:markdown, :percent_off(20)), stacking(:coupon, :percent_off(20))]
  weak = Offer { kind: :coupon, discount: :percent_off(35), stacks: false }
  strong = Offer { ..weak, discount: :percent_off(37) }
  expect lowest_price(100, [pair[0], weak, pair[1]], usual_order) == 64
  expect lowest_price(100, [pair[0], strong, pair[1], weak], usual_order) == 63
}

test "each discount is rounded to the cent, with half a cent going to the customer" {
  expect lowest_price(19.99, [stacking(:markdown, :percent_off(50))], usual_order) == 9.99
  expect lowest_price(19.99, [stacking(:markdown, :percent_off(33.33))], usual_order) == 13.33
  expect lowest_price(0.04, [stacking(:markdown, :percent_off(10))], usual_order) == 0.04
}

test "within a step the larger discount goes first, whichever was given first" {
  (small, large) = (stacking(:coupon, :percent_off(10)), stacking(:coupon, :percent_off(50)))
  expect lowest_price(10.06, [small, large], usual_order) == 4.53  // The other way gives 4.52.
  expect lowest_price(10.06, [large, small], usual_order) == 4.53
}

test "the shop never pays a customer" {
  expect lowest_price(4, [stacking(:coupon, :amount_off(5))], usual_order) == 0
  expect lowest_price(10_000_000, [stacking(:coupon, :percent_off(100))], usual_order) == 0
  expect lowest_price(4, [], usual_order) == 4
}

test "the lowest price is the best of every allowed mix" (
  regular: Price,
  offers: List<Offer>,
  shuffle: [u8; 4],
) {
  order = Step.all.sorted_by(step => shuffle[Int(step)])
  few = offers.first_items(7)
  expect lowest_price(regular, few, order).units == model.lowest_cents(regular.units, few, order)
}
