// What "the lowest price" means, in cents, and the lemmas that its proof needs.
part of pricing

pub spec fn discounted(cents: Int, discount: Discount) -> Int {
  claim if cents >= 0 { 0 <= result <= cents }

  match discount {
    :percent_off(percent) => cents - (2 * cents * percent.units + 10_000) / 20_000
    :amount_off(amount) => max(cents - amount.units, 0)
  }
}

// A mix says which of the offers a customer uses. One that doesn't stack has to be the only one.
spec fn is_allowed_mix(offers: [Offer], used: [Bool]) -> Bool {
  used.size == offers.size and every i in 0..offers.size {
    if used[i] and not offers[i].stacks {
      every j in 0..offers.size { j == i or not used[j] }
    }
  }
}

spec fn all_that_stack(offers: [Offer]) -> [Bool] { offers.map(offer => offer.stacks) }

// What's left to pay after the first `count` offers have each been used or passed over.
spec fn paid(regular: Int, offers: [Offer], used: [Bool], count: Int) -> Int {
  claim if regular >= 0 { 0 <= result <= regular }

  if count <= 0 or count > offers.size or count > used.size { return regular }
  before = paid(regular, offers, used, count - 1)
  if used[count - 1] { discounted(before, offers[count - 1].discount) } else { before }
}

// A customer can get this price, and can't get a lower one.
spec fn is_lowest(cents: Int, regular: Int, offers: [Offer]) -> Bool {
  can_be_had = cents == paid(regular, offers, all_that_stack(offers), offers.size)
    or any offer in offers { cents == discounted(regular, offer.discount) }

  can_be_had and every used: [Bool] {
    if is_allowed_mix(offers, used) { cents <= paid(regular, offers, used, offers.size) }
  }
}

// The same, with the offers applied as the shop's order says.
pub spec fn is_lowest_price(price: Price, regular: Price, offers: [Offer], order: [Step]) -> Bool {
  any ranked: List<Offer> {
    is_permutation(ranked, offers)
      and is_ranked(ranked, order)
      and is_lowest(price.units, regular.units, ranked)
  }
}

spec fn is_ranked(offers: [Offer], order: [Step]) -> Bool {
  every i in 1..offers.size { may_precede(offers[i - 1], offers[i], order) }
}

// An earlier step goes first, and within a step the larger discount does.
pub spec fn may_precede(first: Offer, second: Offer, order: [Step]) -> Bool {
  every i in 0..order.size {
    every j in 0..order.size {
      if size_in_step(first, order[i]) is some(a) and size_in_step(second, order[j]) is some(b) {
        i < j or (i == j and a >= b)
      }
    }
  }
}

// It's none if the offer belongs to another step. This mustn't call `step_of`, which it checks.
spec fn size_in_step(offer: Offer, step: Step) -> Int? {
  is_for_coupons = step is :coupon_percent | :coupon_amount
  is_for_percents = step is :markdown_percent | :coupon_percent
  if is_for_coupons != (offer.kind is :coupon) { return none }
  match offer.discount {
    :percent_off(percent) => if is_for_percents { percent.units } else { none }
    :amount_off(amount) => if is_for_percents { none } else { amount.units }
  }
}

// Rounding never lets a dearer price overtake a cheaper one. The prover can do without this
// lemma, but it's the reason why using every offer that stacks is best.
proof fn discount_keeps_order(low: Int, high: Int, discount: Discount) {
  require 0 <= low <= high
  claim discounted(low, discount) <= discounted(high, discount)
}

proof fn stacking_all_is_best(regular: Int, offers: [Offer], used: [Bool], count: Int) {
  require regular >= 0, 0 <= count <= offers.size, used.size == offers.size
  claim if every i in 0..count { offers[i].stacks or not used[i] } {
    paid(regular, offers, all_that_stack(offers), count) <= paid(regular, offers, used, count)
  }

  if count > 0 {
    stacking_all_is_best(regular, offers, used, count - 1)
    best = paid(regular, offers, all_that_stack(offers), count - 1)
    other = paid(regular, offers, used, count - 1)
    if best <= other {
      // The cheaper mix stays the cheaper after the next discount.
      discount_keeps_order(best, other, offers[count - 1].discount)
    }
  }
}

proof fn one_alone(regular: Int, offers: [Offer], used: [Bool], count: Int) {
  require 0 <= count <= offers.size, is_allowed_mix(offers, used)
  claim every i in 0..offers.size {
    if used[i] and not offers[i].stacks {
      paid(regular, offers, used, count)
        == if i < count { discounted(regular, offers[i].discount) } else { regular }
    }
  }

  if count > 0 { one_alone(regular, offers, used, count - 1) }
}

pub proof fn listing_is_ignored(
  regular: Price,
  a: List<Offer>,
  b: List<Offer>,
  order: DiscountOrder,
) {
  require is_permutation(a, b)
  claim lowest_price(regular, a, order) == lowest_price(regular, b, order)

  permutation_sorted(
    in_order(a, order),
    in_order(b, order),
    (x, y) => x.turn(order) < y.turn(order),
  )
}

// What's left to pay after those of the first `count` offers that stack.
pub spec fn paid_in_stack(regular: Int, offers: [Offer], count: Int) -> Int {
  paid(regular, offers, all_that_stack(offers), count)
}

// It's the least of what the whole stack comes to, and each other offer alone.
pub spec fn is_stack_or_one(cents: Int, regular: Int, offers: [Offer]) -> Bool {
  stacked = paid_in_stack(regular, offers, offers.size)
  cents <= stacked
    and (every offer in offers { offer.stacks or cents <= discounted(regular, offer.discount) })
    and (cents == stacked or any offer in offers {
      not offer.stacks and cents == discounted(regular, offer.discount)
    })
}

// Anyone who sorts the offers by their turns finds the same lowest price.
pub proof fn any_ranking_agrees(
  regular: Price,
  offers: List<Offer>,
  ranked: List<Offer>,
  order: DiscountOrder,
) {
  require is_permutation(ranked, offers)
  require every i in 1..ranked.size { ranked[i - 1].turn(order) <= ranked[i].turn(order) }
  claim is_stack_or_one(lowest_price(regular, offers, order).units, regular.units, ranked)

  permutation_sorted(in_order(offers, order), ranked, (x, y) => x.turn(order) < y.turn(order))
}

pub proof fn turns_follow_order(first: Offer, second: Offer, order: DiscountOrder) {
  claim if first.turn(order) <= second.turn(order) { may_precede(first, second, order) }
}

pub spec fn none_stack(offers: [Offer]) -> Bool {
  every offer in offers { not offer.stacks }
}

spec fn is_best_alone(cents: Int, regular: Int, offers: [Offer]) -> Bool {
  (cents == regular or any offer in offers { cents == discounted(regular, offer.discount) })
    and every offer in offers { cents <= discounted(regular, offer.discount) }
}

// This is why the order may change under a sale that doesn't stack.
pub proof fn order_needs_stacking(
  regular: Price,
  offers: List<Offer>,
  a: DiscountOrder,
  b: DiscountOrder,
) {
  require none_stack(offers)
  claim lowest_price(regular, offers, a) == lowest_price(regular, offers, b)
}
