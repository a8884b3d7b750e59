// What makes an item true, in terms of the stored rows.
part of tags

spec fn is_true_item(state: State, item: Item, day: Day) -> Bool {
  prices = state.prices_on(item.sku, day) else return false
  state.products.row(item.sku)?.name_on(day) == item.name
    and item.regular_price == prices.regular
    and item.shelf.price == prices.shelf
    and item.with_coupons?.price
      == (if prices.lowest < prices.shelf { prices.lowest } else { none })
    and is_true_tag(state, item.sku, day, prices.regular, item.shelf, false)
    and if item.with_coupons is some(tag) {
      is_true_tag(state, item.sku, day, prices.regular, tag, true)
    }
}

spec fn is_true_tag(
  state: State,
  sku: Text,
  day: Day,
  regular: Price,
  tag: Tag,
  takes_coupons: Bool,
) -> Bool {
  has_true_steps(state, sku, day, regular, tag, takes_coupons)
    and has_true_saving(state, sku, day, tag, takes_coupons)
}

// Rule 12.
spec fn has_true_steps(
  state: State,
  sku: Text,
  day: Day,
  regular: Price,
  tag: Tag,
  takes_coupons: Bool,
) -> Bool {
  steps = tag.steps
  adds_up(steps, regular)
    and tag.price == (if steps.size == 0 { regular } else { steps[steps.size - 1].price })
    and is_in_turn(steps, order_on(state.policy.orders, day))
    and every step in steps {
      deal_of(state, step.sale, sku, day, takes_coupons) is some(deal)
        and step.uses(deal)
        and (deal.offer.stacks or steps.size == 1)
    }
}

// Rule 11. No former price that the tag may use is passed over, unless for a more modest one.
spec fn has_true_saving(state: State, sku: Text, day: Day, tag: Tag, takes_coupons: Bool) -> Bool {
  (if tag.saving is some(saving) {
    deal_of(state, saving.sale, sku, day, takes_coupons)?.former_price == saving.was
      and is_exact(saving, tag.price)
  })
    and every id: Text {
      if deal_of(state, id, sku, day, takes_coupons) is some(deal)
          and deal.former_price is not none {
        tag.saving is some(saving) and saving.is_preferred_to(deal)
      }
    }
}

// A customer who pays this price saves just the amount, and no less than the percentage.
spec fn is_exact(saving: Saving, price: Price) -> Bool {
  (was, saved) = (saving.was.units, saving.was.units - price.units)
  saved > 0
    and saving.amount.units == saved
    and saving.percent * was <= 100 * saved < (saving.percent + 1) * was
}

spec fn Saving.is_preferred_to(self, deal: Deal) -> Bool {
  if deal.former_price is some(other) { @was < other or (@was == other and @sale <= deal.sale) }
}

// It's none unless the sale is approved, and runs for this product on this day.
spec fn deal_of(state: State, id: Text, sku: Text, day: Day, takes_coupons: Bool) -> Deal? {
  sale = try state.sales.row(id)
  if not sale.is_on(sku, day) { return none }
  if sale.terms.offer.kind is :coupon and not takes_coupons { return none }
  Deal { sale: id, offer: sale.terms.offer, former_price: sale.terms.former_prices.get(sku) }
}

spec fn are_deals(state: State, sku: Text, day: Day, deals: [Deal], takes_coupons: Bool) -> Bool {
  deals.all_distinct(deal => deal.sale)
    and (every deal in deals { deal_of(state, deal.sale, sku, day, takes_coupons) == deal })
    and every id: Text {
      if deal_of(state, id, sku, day, takes_coupons) is some(deal) { deals.has(deal) }
    }
}

// Only one list does.
spec fn lists_deals(state: State, sku: Text, day: Day, deals: [Deal]) -> Bool {
  are_deals(state, sku, day, deals, true) and deals.sorted((a, b) => a.sale < b.sale)
}

spec fn are_facts(state: State, sku: Text, day: Day, facts: Facts) -> Bool {
  state.products.row(sku)?.name_on(day) == facts.name
    and state.prices_on(sku, day) == facts.prices
    and order_on(state.policy.orders, day) == facts.order
    and lists_deals(state, sku, day, facts.deals)
}

// The prices are what the deals come to.
spec fn Facts.agree(self) -> Bool {
  @prices.lowest == lowest_price(@prices.regular, @deals.map(deal => deal.offer), @order)
    and @prices.shelf
      == lowest_price(@prices.regular, markdowns_in(@deals).map(deal => deal.offer), @order)
}

spec fn is_item_of(item: Item, facts: Facts) -> Bool {
  Prices { regular, shelf, lowest } = facts.prices
  item.name == facts.name
    and item.regular_price == regular
    and item.shelf.price == shelf
    and item.with_coupons?.price == (if lowest < shelf { lowest } else { none })
    and is_tag_of(item.shelf, regular, markdowns_in(facts.deals), facts.order)
    and if item.with_coupons is some(tag) { is_tag_of(tag, regular, facts.deals, facts.order) }
}

spec fn is_tag_of(tag: Tag, regular: Price, deals: [Deal], order: DiscountOrder) -> Bool {
  steps = tag.steps
  adds_up(steps, regular)
    and tag.price == (if steps.size == 0 { regular } else { steps[steps.size - 1].price })
    and is_in_turn(steps, order)
    and is_mix_of(steps, deals)
    and is_saving_of(tag.saving, tag.price, deals)
}

spec fn is_saving_of(found: Saving?, price: Price, deals: [Deal]) -> Bool {
  saving = found else return every deal in deals { deal.former_price is none }
  is_exact(saving, price)
    and (any deal in deals { deal.sale == saving.sale and deal.former_price == saving.was })
    and every deal in deals { saving.is_preferred_to(deal) }
}

proof fn item_is_true(state: State, day: Day, facts: Facts, item: Item) {
  require are_facts(state, item.sku, day, facts), is_item_of(item, facts)
  claim is_true_item(state, item, day)

  (regular, markdowns) = (facts.prices.regular, markdowns_in(facts.deals))
  tag_is_true(state, item.sku, day, regular, item.shelf, markdowns, false)
  if item.with_coupons is some(tag) {
    tag_is_true(state, item.sku, day, regular, tag, facts.deals, true)
  }
}

proof fn tag_is_true(
  state: State,
  sku: Text,
  day: Day,
  regular: Price,
  tag: Tag,
  deals: List<Deal>,
  takes_coupons: Bool,
) {
  require are_deals(state, sku, day, deals, takes_coupons)
  require is_tag_of(tag, regular, deals, order_on(state.policy.orders, day))
  claim is_true_tag(state, sku, day, regular, tag, takes_coupons)
}

// The calendar's prices come from the same offers, listed in another order.
proof fn prices_agree(calendar: Calendar, day: Day, deals: List<Deal>) {
  spec offers = deals.map(deal => deal.offer)
  spec listed = calendar.runs_on(day).map(run => run.offer)
  spec order = order_on(calendar.orders, day)

  require is_permutation(offers, listed)

  claim if calendar.prices_on(day) is some(prices) {
    prices.lowest == lowest_price(prices.regular, offers, order)
      and prices.shelf
        == lowest_price(prices.regular, markdowns_in(deals).map(deal => deal.offer), order)
  }

  same_offers_same_prices(calendar.prices_on(day)?.regular, offers, listed, order, order)
  prove markdowns_in(deals).map(deal => deal.offer)
    == offers.filter(offer => offer.kind is :markdown)
}

// Rule 6. rules.stet proves the first two conditions of every write that's saved.
pub proof fn final_item_stays(before: State, after: State, sku: Text, day: Day, today: Day) {
  require promises.keeps_record(before, after, today), promises.keeps_labels(before, after, today)
  require day <= today, before.products.row(sku) is not none
  claim if item_on(before, sku, day) returns first {
    if item_on(after, sku, day) returns second { second == first }
  }

  prove after.prices_on(sku, day) == before.prices_on(sku, day)

  if facts_on(before, sku, day) is some(was) and facts_on(after, sku, day) is some(now) {
    same_facts(before, after, sku, day, today, was, now)
    prove was.item(sku) == now.item(sku)
  }
}

proof fn same_facts(
  before: State,
  after: State,
  sku: Text,
  day: Day,
  today: Day,
  was: Facts,
  now: Facts,
) {
  require promises.keeps_record(before, after, today), promises.keeps_labels(before, after, today)
  require day <= today, are_facts(before, sku, day, was), are_facts(after, sku, day, now)
  claim identical(was, now)

  prove every id: Text {
    deal_of(after, id, sku, day, true) == deal_of(before, id, sku, day, true)
  }

  same_members_sorted(was.deals, now.deals, (a, b) => a.sale < b.sale)
}

// Rule 5. rules.stet proves that in a freeze, only a director's override alters a sale.
pub proof fn unaltered_sale_keeps_tags(before: State, after: State, id: Text, sku: Text, day: Day) {
  require not promises.alters(before, after, id), before.offer_of(id, sku, day) is not none
  claim if item_on(before, sku, day) returns some(first) {
    if item_on(after, sku, day) returns second {
      second is some(item)
        and item.regular_price == first.regular_price
        and item.shelf.price == first.shelf.price
        and item.shelf.saving?.was == first.shelf.saving?.was
        and item.with_coupons?.price == first.with_coupons?.price
        and item.with_coupons?.saving?.was == first.with_coupons?.saving?.was
    }
  }

  prove not promises.retags(before, after, id, sku, day)

  if item_on(before, sku, day) is some(first) { shows_figures(before, first, day) }
  if item_on(after, sku, day) is some(second) { shows_figures(after, second, day) }
}

pub spec fn is_calendar_for(state: State, sku: Text, calendar: Calendar, day: Day) -> Bool {
  state.has_runs(sku, day, calendar.runs) and calendar.prices_on(day) == state.prices_on(sku, day)
}

pub proof fn alike_figures(state: State, sku: Text, calendar: Calendar, a: Day, b: Day) {
  require is_calendar_for(state, sku, calendar, a), is_calendar_for(state, sku, calendar, b)
  require calendar.is_alike(a, b)
  claim state.figures_on(sku, a) == state.figures_on(sku, b)

  same_figures(state, a, state, b, sku)
}

proof fn shows_figures(state: State, item: Item, day: Day) {
  require is_true_item(state, item, day)
  claim state.figures_on(item.sku, day) is some(figures)
    and item.shelf.saving?.was == figures.shelf_was
    and item.with_coupons?.saving?.was == figures.with_coupons_was

  // Each tag shows the lowest former price that it may use.
  shows_lowest(state, item.sku, day, item.shelf, false)
  if item.with_coupons is some(tag) { shows_lowest(state, item.sku, day, tag, true) }
}

proof fn shows_lowest(state: State, sku: Text, day: Day, tag: Tag, takes_coupons: Bool) {
  require has_true_saving(state, sku, day, tag, takes_coupons)
  claim tag.saving?.was == state.lowest_former_price(sku, day, takes_coupons)
}

// Rule 14, for every product and day. rules.stet proves the first condition of every write that's
// saved.
pub proof fn renaming_keeps_tags(before: State, after: State, sku: Text, day: Day) {
  require promises.keeps_all_but_names(before, after), promises.renames(before, after)
  claim after.prices_on(sku, day) == before.prices_on(sku, day)
  claim if item_on(before, sku, day) returns some(first) {
    if item_on(after, sku, day) returns second {
      second is some(item) and item == Item { ..first, name: item.name }
    }
  }

  same_day(before, after, sku, day)
  if facts_on(before, sku, day) is some(was) and facts_on(after, sku, day) is some(now) {
    same_but_for_name(before, after, sku, day, was, now)
    prove if was.item(sku) returns old_item {
      if now.item(sku) returns new_item { new_item == Item { ..old_item, name: now.name } }
    }
  }
}

proof fn same_but_for_name(
  before: State,
  after: State,
  sku: Text,
  day: Day,
  was: Facts,
  now: Facts,
) {
  require after.policy == before.policy, after.prices_on(sku, day) == before.prices_on(sku, day)
  require every id: Text { after.sales.row(id) == before.sales.row(id) }
  require are_facts(before, sku, day, was), are_facts(after, sku, day, now)
  claim identical(now, Facts { ..was, name: now.name })

  prove every id: Text {
    deal_of(after, id, sku, day, true) == deal_of(before, id, sku, day, true)
  }

  same_members_sorted(was.deals, now.deals, (a, b) => a.sale < b.sale)
}
