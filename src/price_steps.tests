import ./model
import ./pricing { usual_order }

fn stacking(discount: Discount) -> Offer { Offer { kind: :markdown, discount, stacks: true } }

fn alone(discount: Discount) -> Offer { Offer { ..stacking(discount), stacks: false } }

// Each sale is named for its offer's place in the list.
fn steps_of(regular: Price, offers: [Offer], order: DiscountOrder) -> List<PriceStep> {
  deals = List.filled_by(offers.size, at => Deal { sale: "{at}", offer: offers[at] })
  steps_to_lowest(regular, deals, order)
}

fn told(regular: Price, offers: [Offer]) -> Text {
  steps_of(regular, offers, usual_order).map(step => "{step.sale} to {step.price}").join(", ")
}

test "a stack goes in the shop's order, then the larger first, then as proposed" {
  (tenth, half) = (stacking(:percent_off(10)), stacking(:percent_off(50)))
  expect told(100, [stacking(:amount_off(5)), tenth, half, tenth])
    == "2 to 50.00, 1 to 45.00, 3 to 40.50, 0 to 35.50"
}

test "on a tie an offer that doesn't stack wins, and of those the first proposed" {
  tenth = stacking(:percent_off(10))
  (amount, percent) = (alone(:amount_off(19)), alone(:percent_off(19)))
  expect told(100, [tenth, tenth, amount, percent]) == "2 to 81.00"
  expect told(100, [percent, tenth, tenth, amount]) == "0 to 81.00"
  expect told(100, [alone(:amount_off(18.99)), tenth, tenth]) == "1 to 90.00, 2 to 81.00"
}

test "a step that takes nothing off is left out" {
  (tenth, cent) = (stacking(:percent_off(10)), stacking(:amount_off(0.01)))
  expect told(0.04, [tenth, cent]) == "1 to 0.03"
  expect told(0.04, [alone(:percent_off(10))]) == ""
  expect told(0, [cent, alone(:amount_off(5))]) == ""
}

test "the steps are the model's, and come to the best of every allowed mix" (
  regular: Price,
  offers: List<Offer>,
  shuffle: [u8; 4],
) {
  order = Step.all.sorted_by(step => shuffle[Int(step)])
  few = offers.first_items(4) + offers.first_items(3)  // The repeats make ties.
  steps = steps_of(regular, few, order)
  expect steps.map(step => (copy step.sale, step.price.units))
    == model.steps(regular.units, few, order).map(((at, cents)) => ("{at}", cents))
  expect price_after(steps, regular).units == model.lowest_cents(regular.units, few, order)
}
