// How the lowest price comes about, one offer at a time, so that it can be explained to a customer.
import json { Json }
import ./pricing { Discount, DiscountOrder, Kind, Offer, Price }

// What an approved sale does for one product: its offer, and any former price that it advertises.
pub data Deal { sale: Text, offer: Offer, former_price: Price? = none }

// `price` is what's left to pay after this offer.
pub data PriceStep is Json { sale: Text, kind: Kind, discount: Discount, price: Price }

// `deals` are in the order that they were proposed, which settles a tie between two of them.
pub fn steps_to_lowest(regular: Price, deals: [Deal], order: DiscountOrder) -> List<PriceStep> {
  stacked = stack(regular, deals.sorted_by(deal => deal.offer.turn(order)))
  alone = deals
      .filter(deal => not deal.offer.stacks)
      .min_by(deal => deal.offer.discount.apply(regular))
    else return stacked
  step = alone.step_from(regular) else return stacked
  if step.price <= price_after(stacked, regular) { [step] } else { stacked }
}

// Applies each of the deals that stack, in the order given.
fn stack(regular: Price, deals: [Deal]) -> List<PriceStep> {
  var steps = List<PriceStep>()
  for deal in deals {
    if deal.offer.stacks and deal.step_from(price_after(steps, regular)) is some(step) {
      steps.push(step)
    }
  }

  steps
}

// It's none if the offer takes nothing off.
fn Deal.step_from(self, before: Price) -> PriceStep? {
  price = @offer.discount.apply(before)
  if price == before { return none }
  PriceStep { sale: @sale, kind: @offer.kind, discount: @offer.discount, price }
}

fn price_after(steps: [PriceStep], regular: Price) -> Price { steps.last()?.price else regular }
