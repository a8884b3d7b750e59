// How the lowest price comes about, one offer at a time, so that it can be explained to a customer.
import json { Json }
import ./pricing {
  Discount, DiscountOrder, Kind, Offer, Price, Step, discounted, lowest_price, may_precede,
  paid_in_stack,
}

// What an approved sale does for one product: its offer, and any former price that it advertises.
pub data Deal { sale: Text, offer: Offer, former_price: Price? = none }

// `price` is what's left to pay after this offer.
pub data PriceStep is Json { sale: Text, kind: Kind, discount: Discount, price: Price }

// `deals` are in the order that they were proposed, which settles a tie between two of them.
pub fn steps_to_lowest(regular: Price, deals: [Deal], order: DiscountOrder) -> List<PriceStep> {
  claim price_after(result, regular) == lowest_price(regular, deals.map(deal => deal.offer), order)
  claim adds_up(result, regular) and is_mix_of(result, deals)
  claim if deals.all_distinct(deal => deal.sale) { is_in_turn(result, order) }

  ranked = deals.sorted_by(deal => deal.offer.turn(order))
  proof permutation_map(ranked, deals, deal => deal.offer)
  proof permutation_distinct(ranked, deals, deal => deal.sale)
  proof pricing.any_ranking_agrees(
    regular,
    deals.map(deal => deal.offer),
    ranked.map(deal => deal.offer),
    order,
  )

  stacked = stack(regular, ranked)
  proof stack_is_in_turn(stacked, ranked, order)
  alone = deals
      .filter(deal => not deal.offer.stacks)
      .min_by(deal => deal.offer.discount.apply(regular))
    else return stacked
  spec alone_cents = discounted(regular.units, alone.offer.discount)
  prove ranked.has(alone) and ranked.map(deal => deal.offer).has(alone.offer)
  prove every deal in ranked {
    deal.offer.stacks or alone_cents <= discounted(regular.units, deal.offer.discount)
  }

  prove lowest_price(regular, deals.map(deal => deal.offer), order).units
    == min(alone_cents, price_after(stacked, regular).units)

  step = alone.step_from(regular) else return stacked
  if step.price <= price_after(stacked, regular) { [step] } else { stacked }
}

// Applies each of the deals that stack, in the order given.
fn stack(regular: Price, deals: [Deal]) -> List<PriceStep> {
  spec offers = deals.map(deal => deal.offer)
  claim price_after(result, regular).units == paid_in_stack(regular.units, offers, deals.size)
  claim adds_up(result, regular) and is_stack_of(result, deals, deals.size)

  var steps = List<PriceStep>()
  for at, deal in deals {
    // A step that's left out takes nothing off, so the price is still the whole stack's so far.
    invariant price_after(steps, regular).units == paid_in_stack(regular.units, offers, at)
    invariant adds_up(steps, regular) and is_stack_of(steps, deals, at)

    if deal.offer.stacks and deal.step_from(price_after(steps, regular)) is some(step) {
      steps.push(step)
    }
  }

  steps
}

// It's none if the offer takes nothing off.
fn Deal.step_from(self, before: Price) -> PriceStep? {
  price = @offer.discount.apply(before)
  if price == before { return none }
  PriceStep { sale: @sale, kind: @offer.kind, discount: @offer.discount, price }
}

fn price_after(steps: [PriceStep], regular: Price) -> Price { steps.last()?.price else regular }

// Each step takes its discount off the price before it, to the cent, and that's never nothing.
pub spec fn adds_up(steps: [PriceStep], regular: Price) -> Bool {
  every i in 0..steps.size {
    before = if i == 0 { regular } else { steps[i - 1].price }
    steps[i].price.units == discounted(before.units, steps[i].discount) and steps[i].price < before
  }
}

spec fn PriceStep.offer(self, stacks: Bool) -> Offer {
  Offer { kind: @kind, discount: @discount, stacks }
}

pub spec fn PriceStep.uses(self, deal: Deal) -> Bool {
  @sale == deal.sale and @kind == deal.offer.kind and @discount == deal.offer.discount
}

// An offer that doesn't stack is the only one.
pub spec fn is_mix_of(steps: [PriceStep], deals: [Deal]) -> Bool {
  every step in steps {
    any deal in deals { step.uses(deal) and (deal.offer.stacks or steps.size == 1) }
  }
}

// The steps are in the shop's order, and no sale is used twice.
pub spec fn is_in_turn(steps: [PriceStep], order: [Step]) -> Bool {
  every j in 0..steps.size {
    every i in 0..j {
      steps[i].sale != steps[j].sale
        and may_precede(steps[i].offer(true), steps[j].offer(true), order)
    }
  }
}

// The steps use some of the first `count` deals, which stack, and keep their order.
spec fn is_stack_of(steps: [PriceStep], deals: [Deal], count: Int) -> Bool {
  0 <= count <= deals.size
    and (every step in steps {
      any a in 0..count { step.uses(deals[a]) and deals[a].offer.stacks }
    })
    and every j in 0..steps.size {
      every i in 0..j {
        any b in 0..count {
          steps[j].uses(deals[b]) and any a in 0..b { steps[i].uses(deals[a]) }
        }
      }
    }
}

proof fn stack_is_in_turn(steps: [PriceStep], ranked: List<Deal>, order: DiscountOrder) {
  require is_stack_of(steps, ranked, ranked.size)
  require every b in 0..ranked.size {
    every a in 0..b { ranked[a].offer.turn(order) <= ranked[b].offer.turn(order) }
  }

  claim if ranked.all_distinct(deal => deal.sale) { is_in_turn(steps, order) }

  prove every b in 0..ranked.size {
    every a in 0..b { may_precede(ranked[a].offer, ranked[b].offer, order) }
  } by {
    pricing.turns_follow_order(ranked[a].offer, ranked[b].offer, order)
  }
}
