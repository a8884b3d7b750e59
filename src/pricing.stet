// Discounts, and the lowest price that a set of offers allows.
part pricing_laws

import json { Json }

pub type Money = Decimal(2)
pub type Price = Money where 0 <= it <= 10_000_000

pub type Percent = Decimal(2)
pub type PercentOff = Percent where 0 < it <= 100
pub type AmountOff = Money where 0 < it <= 10_000_000

pub type Discount = percent_off(PercentOff) | amount_off(AmountOff)
pub Discount is Json

// Everyone gets a markdown, but only those who bring a coupon get that.
pub type Kind = markdown | coupon

// Offers that stack can be used together. One that doesn't is used alone.
pub data Offer { kind: Kind, discount: Discount, stacks: Bool }

pub type Step = markdown_percent | markdown_amount | coupon_percent | coupon_amount

pub type DiscountOrder = List<Step>
  where it.size == 4 and Step.all.all(step => it.has(step)), "must have each of the four steps once"

pub const usual_order: DiscountOrder = [
  :markdown_percent,
  :markdown_amount,
  :coupon_percent,
  :coupon_amount,
]

table step_of(kind: Kind, discount: Discount) -> Step {
  :markdown | :percent_off(_) => :markdown_percent
  :markdown | :amount_off(_)  => :markdown_amount
  :coupon   | :percent_off(_) => :coupon_percent
  :coupon   | :amount_off(_)  => :coupon_amount
}

// A percentage is rounded to the nearest cent, and half a cent goes to the customer.
pub fn Discount.apply(self, price: Price) -> Price {
  claim result.units == discounted(price.units, self)

  match self {
    :percent_off(percent) =>
      Money.units(price.units - (price.units * percent.units + 5_000) / 10_000)
    :amount_off(amount) => if amount < price { price - amount } else { 0 }
  }
}

// Rounding makes the order matter even within a step, so there the larger discount goes first.
// Only equal offers tie, so the ranking doesn't depend on how they were listed.
pub fn Offer.turn(self, order: DiscountOrder) -> (Int, Int, Bool) {
  position = order.find(step_of(@kind, @discount)) else panic("an order has every step")
  size = match @discount {
    :percent_off(percent) => percent.units
    :amount_off(amount) => amount.units
  }

  (position, -size, @stacks)
}

pub fn lowest_price(regular: Price, offers: [Offer], order: DiscountOrder) -> Price {
  claim result <= regular
  claim is_lowest(result.units, regular.units, in_order(offers, order))
  claim is_lowest_price(result, regular, offers, order)
  claim is_stack_or_one(result.units, regular.units, in_order(offers, order))
  claim if none_stack(offers) { is_best_alone(result.units, regular.units, offers) }

  lowest_in_sequence(regular, in_order(offers, order))
}

fn in_order(offers: [Offer], order: DiscountOrder) -> List<Offer> {
  claim is_permutation(result, offers)
  claim every i in 1..result.size { result[i - 1].turn(order) <= result[i].turn(order) }
  claim is_ranked(result, order)

  offers.sorted_by(offer => offer.turn(order))
}

// Leaving out an offer that stacks never lowers the price, so the only mixes to try are all of
// those together, and each of the others alone.
fn lowest_in_sequence(regular: Price, offers: [Offer]) -> Price {
  claim result <= regular
  claim is_lowest(result.units, regular.units, offers)
  claim is_stack_or_one(result.units, regular.units, offers)
  claim if none_stack(offers) { is_best_alone(result.units, regular.units, offers) }

  var stacked = regular, best_alone = regular
  for at, offer in offers {
    invariant stacked.units == paid(regular.units, offers, all_that_stack(offers), at)
    invariant best_alone == regular or any i in 0..at {
      not offers[i].stacks and best_alone.units == discounted(regular.units, offers[i].discount)
    }

    invariant every i in 0..at {
      offers[i].stacks or best_alone.units <= discounted(regular.units, offers[i].discount)
    }

    if offer.stacks {
      stacked = offer.discount.apply(stacked)
    } else {
      best_alone = min(best_alone, offer.discount.apply(regular))
    }
  }

  prove every used: [Bool] {
    if is_allowed_mix(offers, used) {
      min(stacked, best_alone).units <= paid(regular.units, offers, used, offers.size)
    }
  } by {
    stacking_all_is_best(regular.units, offers, used, offers.size)
    one_alone(regular.units, offers, used, offers.size)
  }

  min(stacked, best_alone)
}
