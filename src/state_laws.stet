// What the stored rows say that a product costs, found by looking at every sale, with no index.
part of state

pub spec fn State.prices_on(self, sku: Str, day: Day) -> Prices? {
  offers = @offers_on(sku, day).map(entry => entry.1)
  if offers.size > 1 << 48 { return none }  // No list that code can hold is that long.
  prices_with(@regular_price_on(sku, day), offers, order_on(@policy.orders, day))
}

pub spec fn State.regular_price_on(self, sku: Str, day: Day) -> Price? {
  value_on((try @products.row(sku)).regular_prices, day)
}

// Each offer comes with its sale's id.
spec fn State.offers_on(self, sku: Str, day: Day) -> [(Text, Offer)] {
  claim result.all_distinct(entry => entry.0)
  claim every entry in result { @offer_of(entry.0, sku, day) == entry.1 }
  claim every id: Text {
    if @offer_of(id, sku, day) is some(offer) { result.has((id, offer)) }
  }

  @sales.entries()
    .filter(entry => entry.1.is_on(sku, day))
    .map(entry => (entry.0, entry.1.terms.offer))
}

pub spec fn State.offer_of(self, id: Str, sku: Str, day: Day) -> Offer? {
  if @sales.row(id) is some(sale) and sale.is_on(sku, day) { sale.terms.offer } else { none }
}

// There's a tag with coupons only if they make the price lower.
pub spec fn State.figures_on(self, sku: Str, day: Day) -> Figures? {
  prices = try @prices_on(sku, day)
  Figures {
    prices,
    shelf_was: @lowest_former_price(sku, day, false),
    with_coupons_was: if prices.lowest < prices.shelf {
      @lowest_former_price(sku, day, true)
    } else {
      none
    },
  }
}

pub spec fn State.lowest_former_price(self, sku: Str, day: Day, takes_coupons: Bool) -> Price? {
  claim result is none or any id: Text { @former_price_of(id, sku, day, takes_coupons) == result }
  claim every id: Text {
    if @former_price_of(id, sku, day, takes_coupons) is some(other) {
      result is some(lowest) and lowest <= other
    }
  }

  least(@sales.entries().filter_map(entry => @former_price_of(entry.0, sku, day, takes_coupons)))
}

// This is `min`, for a list of any length.
spec fn least(prices: [Price]) -> Price? {
  claim if result is some(lowest) {
    prices.has(lowest) and every price in prices { lowest <= price }
  } else {
    prices.size == 0
  }

  last = try prices.last()
  min(last, least(prices[..prices.size - 1]) else last)
}

pub spec fn State.former_price_of(
  self,
  id: Str,
  sku: Str,
  day: Day,
  takes_coupons: Bool,
) -> Price? {
  offer = try @offer_of(id, sku, day)
  if offer.kind is :coupon and not takes_coupons { return none }
  (try @sales.row(id)).terms.former_prices.get(sku)
}

spec fn State.sells(self, id: Text, sku: Str) -> Bool {
  @sales.row(id) is some(sale) and sale.terms.has_product(sku)
}

pub spec fn State.is_run_of(self, run: Run, sku: Str) -> Bool {
  @sales.row(run.sale) is some(sale)
    and sale.terms.has_product(sku)
    and sale.running_days() == run.days
    and sale.terms.offer == run.offer
}

// The runs are real, none comes twice, and none of this day's is missing.
pub spec fn State.has_runs(self, sku: Str, day: Day, runs: [Run]) -> Bool {
  runs.all_distinct(run => run.sale)
    and (every run in runs { @is_run_of(run, sku) })
    and every id: Text {
      if @offer_of(id, sku, day) is not none {
        any run in runs { run.sale == id }
      }
    }
}

proof fn calendar_is_right(state: State, sku: Str, calendar: Calendar, day: Day) {
  require state.has_runs(sku, day, calendar.runs), calendar.orders == state.policy.orders
  require value_on(calendar.regular_prices, day) == state.regular_price_on(sku, day)
  claim calendar.prices_on(day) == state.prices_on(sku, day)

  listed = calendar.runs_on(day).map(run => (run.sale, run.offer))
  stored = state.offers_on(sku, day)
  same_offers(listed, stored)
  prove listed.map(entry => entry.1) == calendar.runs_on(day).map(run => run.offer)
  order = order_on(calendar.orders, day)
  same_offers_same_prices(
    state.regular_price_on(sku, day),
    listed.map(entry => entry.1),
    stored.map(entry => entry.1),
    order,
    order,
  )
}

proof fn same_offers(a: [(Text, Offer)], b: [(Text, Offer)]) {
  require a.all_distinct(entry => entry.0), b.all_distinct(entry => entry.0)
  require every entry in a { b.has(entry) }, every entry in b { a.has(entry) }
  claim a.size == b.size and is_permutation(a.map(entry => entry.1), b.map(entry => entry.1))

  prove every entry in a + b { a.count_of(entry) == b.count_of(entry) }

  permutation_map(a, b, entry => entry.1)
}

// If this sale stacks and has days to come, then each of its days has the same order in `orders`.
pub spec fn State.keeps_order_of(self, id: Text, orders: DiscountOrders, today: Day) -> Bool {
  if @sales.row(id) is some(sale)
      and sale.terms.offer.stacks
      and sale.running_days() is some(days)
      and days.through > today {
    every day: Day {
      if days.has(day) { order_on(orders, day) == order_on(@policy.orders, day) }
    }
  }
}

// Two schedules can only come to differ on a day when one of them changes.
proof fn orders_agree(a: DiscountOrders, b: DiscountOrders, days: Span, day: Day) {
  require days.has(day), order_on(a, days.from) == order_on(b, days.from)
  require every change in a + b {
    if days.has(change.from) { order_on(a, change.from) == order_on(b, change.from) }
  }

  decreases Int(day) - Int(days.from)
  claim order_on(a, day) == order_on(b, day)

  if day > days.from { orders_agree(a, b, days, day - 1) }
}

// These are all that a day's prices depend on.
pub proof fn same_day(a: State, b: State, sku: Text, day: Day) {
  require a.regular_price_on(sku, day) == b.regular_price_on(sku, day)
  require every id: Text { a.offer_of(id, sku, day) == b.offer_of(id, sku, day) }
  require order_on(a.policy.orders, day) == order_on(b.policy.orders, day)
    or every id: Text { a.offer_of(id, sku, day)?.stacks != true }
  claim a.prices_on(sku, day) == b.prices_on(sku, day)

  same_offers(a.offers_on(sku, day), b.offers_on(sku, day))
  if a.offers_on(sku, day).size <= 1 << 48 {
    same_offers_same_prices(
      a.regular_price_on(sku, day),
      a.offers_on(sku, day).map(entry => entry.1),
      b.offers_on(sku, day).map(entry => entry.1),
      order_on(a.policy.orders, day),
      order_on(b.policy.orders, day),
    )
  }
}

// These are all that a day's figures depend on.
pub proof fn same_figures(a: State, day_a: Day, b: State, day_b: Day, sku: Text) {
  require a.prices_on(sku, day_a) == b.prices_on(sku, day_b)
  require every id: Text {
    a.offer_of(id, sku, day_a) == b.offer_of(id, sku, day_b)
      and (a.offer_of(id, sku, day_a) is none or a.sales.row(id)?.terms == b.sales.row(id)?.terms)
  }

  claim a.figures_on(sku, day_a) == b.figures_on(sku, day_b)

  prove every id: Text {
    every takes_coupons: Bool {
      a.former_price_of(id, sku, day_a, takes_coupons)
        == b.former_price_of(id, sku, day_b, takes_coupons)
    }
  }

  prove a.lowest_former_price(sku, day_a, false) == b.lowest_former_price(sku, day_b, false)
  prove a.lowest_former_price(sku, day_a, true) == b.lowest_former_price(sku, day_b, true)
}

// Whether both are states of one write, which is what `all_changes` can compare.
pub spec fn is_one_write(before: State, after: State) -> Bool {
  after.products.has_same_origin(before.products)
    and after.sales.has_same_origin(before.sales)
    and after.overrides.has_same_origin(before.overrides)
}
