// What makes an item true, in terms of the stored rows.
part of tags

spec fn is_true_item(state: State, item: Item, day: Day) -> Bool {
  prices = state.prices_on(item.sku, day) else return false
  item.regular_price == prices.regular
    and item.shelf.price == prices.shelf
    and item.with_coupons?.price
      == (if prices.lowest < prices.shelf { prices.lowest } else { none })
    and is_true_tag(state, item.sku, day, prices.regular, item.shelf, false)
    and if item.with_coupons is some(tag) {
      is_true_tag(state, item.sku, day, prices.regular, tag, true)
    }
}

spec fn is_true_tag(
  state: State,
  sku: Text,
  day: Day,
  regular: Price,
  tag: Tag,
  takes_coupons: Bool,
) -> Bool {
  has_true_steps(state, sku, day, regular, tag, takes_coupons)
    and has_true_saving(state, sku, day, tag, takes_coupons)
}

// Rule 14.
spec fn has_true_steps(
  state: State,
  sku: Text,
  day: Day,
  regular: Price,
  tag: Tag,
  takes_coupons: Bool,
) -> Bool {
  steps = tag.steps
  adds_up(steps, regular)
    and tag.price == (if steps.size == 0 { regular } else { steps[steps.size - 1].price })
    and is_in_turn(steps, order_on(state.policy.orders, day))
    and every step in steps {
      deal_of(state, step.sale, sku, day, takes_coupons) is some(deal)
        and step.uses(deal)
        and (deal.offer.stacks or steps.size == 1)
    }
}

// Rule 13. No former price that the tag may use is passed over, unless for a more modest one.
spec fn has_true_saving(state: State, sku: Text, day: Day, tag: Tag, takes_coupons: Bool) -> Bool {
  (if tag.saving is some(saving) {
    deal_of(state, saving.sale, sku, day, takes_coupons)?.former_price == saving.was
      and is_exact(saving, tag.price)
  })
    and every id: Text {
      if deal_of(state, id, sku, day, takes_coupons) is some(deal)
          and deal.former_price is not none {
        tag.saving is some(saving) and saving.is_preferred_to(deal)
      }
    }
}

// A customer who pays this price saves just the amount, and no less than the percentage.
spec fn is_exact(saving: Saving, price: Price) -> Bool {
  (was, saved) = (saving.was.units, saving.was.units - price.units)
  saved > 0
    and saving.amount.units == saved
    and saving.percent * was <= 100 * saved < (saving.percent + 1) * was
}

spec fn Saving.is_preferred_to(self, deal: Deal) -> Bool {
  if deal.former_price is some(other) { @was < other or (@was == other and @sale <= deal.sale) }
}

// It's none unless the sale is approved, and runs for this product on this day.
spec fn deal_of(state: State, id: Text, sku: Text, day: Day, takes_coupons: Bool) -> Deal? {
  sale = try state.sales.row(id)
  if not sale.is_on(sku, day) { return none }
  if sale.terms.offer.kind is :coupon and not takes_coupons { return none }
  Deal { sale: id, offer: sale.terms.offer, former_price: sale.terms.former_prices.get(sku) }
}

spec fn are_deals(state: State, sku: Text, day: Day, deals: [Deal], takes_coupons: Bool) -> Bool {
  deals.all_distinct(deal => deal.sale)
    and (every deal in deals { deal_of(state, deal.sale, sku, day, takes_coupons) == deal })
    and every id: Text {
      if deal_of(state, id, sku, day, takes_coupons) is some(deal) { deals.has(deal) }
    }
}

spec fn are_steps_of(
  steps: [PriceStep],
  price: Price,
  regular: Price,
  deals: [Deal],
  order: DiscountOrder,
) -> Bool {
  adds_up(steps, regular)
    and price == (if steps.size == 0 { regular } else { steps[steps.size - 1].price })
    and is_in_turn(steps, order)
    and is_mix_of(steps, deals)
}

spec fn is_saving_of(found: Saving?, price: Price, deals: [Deal]) -> Bool {
  saving = found else return every deal in deals { deal.former_price is none }
  is_exact(saving, price)
    and (any deal in deals { deal.sale == saving.sale and deal.former_price == saving.was })
    and every deal in deals { saving.is_preferred_to(deal) }
}

proof fn tag_is_true(
  state: State,
  sku: Text,
  day: Day,
  regular: Price,
  tag: Tag,
  deals: List<Deal>,
  takes_coupons: Bool,
) {
  require are_deals(state, sku, day, deals, takes_coupons)
  require are_steps_of(tag.steps, tag.price, regular, deals, order_on(state.policy.orders, day))
  require is_saving_of(tag.saving, tag.price, deals)
  claim is_true_tag(state, sku, day, regular, tag, takes_coupons)
}

proof fn markdowns_are_deals(
  state: State,
  sku: Text,
  day: Day,
  deals: List<Deal>,
  markdowns: List<Deal>,
) {
  require are_deals(state, sku, day, deals, true)
  require identical(markdowns, deals.filter(deal => deal.offer.kind is :markdown))
  claim are_deals(state, sku, day, markdowns, false)

  prove every deal in deals { deal.offer.kind is :coupon or markdowns.has(deal) }
}

// The calendar's prices come from the same offers, listed in another order.
proof fn prices_agree(calendar: Calendar, day: Day, deals: List<Deal>, markdowns: List<Deal>) {
  spec offers = deals.map(deal => deal.offer)
  spec listed = calendar.runs_on(day).map(run => run.offer)
  spec order = order_on(calendar.orders, day)

  require is_permutation(offers, listed)
  require identical(markdowns, deals.filter(deal => deal.offer.kind is :markdown))

  claim if calendar.prices_on(day) is some(prices) {
    prices.lowest == lowest_price(prices.regular, offers, order)
      and prices.shelf == lowest_price(prices.regular, markdowns.map(deal => deal.offer), order)
  }

  same_offers_same_prices(calendar.prices_on(day)?.regular, offers, listed, order, order)
  prove markdowns.map(deal => deal.offer) == offers.filter(offer => offer.kind is :markdown)
}
