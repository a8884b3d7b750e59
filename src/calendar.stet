// One product's price calendar: what it costs on each day, given its regular prices and its offers.
import ./days { Dated, Day, Span, value_on }
import ./pricing { DiscountOrder, Offer, Price, is_lowest_price, lowest_price, usual_order }

// The days on which a sale makes its offer.
pub data Run { sale: Text, days: Span, offer: Offer }

pub data Calendar {
  regular_prices: List<Dated<Price>>,
  orders: List<Dated<DiscountOrder>> = [],
  runs: List<Run> = [],
}

// `shelf` is what everyone pays, after markdowns. `lowest` takes coupons too.
pub data Prices { regular: Price, shelf: Price, lowest: Price }

// Days in a row on which nothing changes. It has no prices if the product isn't being sold yet.
pub data Period { days: Span, prices: Prices? }

pub fn order_on(orders: [Dated<DiscountOrder>], day: Day) -> DiscountOrder {
  value_on(orders, day) else usual_order
}

pub fn Calendar.runs_on(self, day: Day) -> List<Run> { @runs.filter(run => run.days.has(day)) }

pub fn Calendar.prices_on(self, day: Day) -> Prices? {
  spec on_offer =
    @runs.filter(run => run.days.from <= day <= run.days.through).map(run => run.offer)
  spec without_coupons = on_offer.filter(offer => offer.kind is not :coupon)
  spec stated_order = value_on(@orders, day) else usual_order
  claim result?.regular == value_on(@regular_prices, day)
  claim if result is some(prices) {
    is_lowest_price(prices.lowest, prices.regular, on_offer, stated_order)
      and is_lowest_price(prices.shelf, prices.regular, without_coupons, stated_order)
  }

  prices_with(
    value_on(@regular_prices, day),
    @runs_on(day).map(run => run.offer),
    order_on(@orders, day),
  )
}

pub fn prices_with(regular_price: Price?, offers: [Offer], order: DiscountOrder) -> Prices? {
  regular = try regular_price
  Prices {
    regular,
    shelf: lowest_price(regular, offers.filter(offer => offer.kind is :markdown), order),
    lowest: lowest_price(regular, offers, order),
  }
}

// Splits these days into periods, so that prices are worked out once for each and not for each day.
pub fn Calendar.periods(self, days: Span) -> List<Period> {
  claim @is_split_into(result, days.from, days.through + 1)

  var periods = List<Period>(), from = days.from
  while from <= days.through {
    through = @unchanged_through(from, days.through)
    prove every day: Day {
      if from <= day <= through { @prices_on(day) == @prices_on(from) }
    } by {
      if from <= day <= through { same_prices(self, from, day) }
    }

    periods.push(Period { days: Span { from, through }, prices: @prices_on(from) })
    from = through + 1
  }

  periods
}

// Splits these days wherever either calendar changes, so that the two can be compared on just the
// first day of each span.
pub fn common_periods(a: Calendar, b: Calendar, days: Span) -> List<Span> {
  claim every span in result { days.has(span.from) }
  claim every day: Day {
    if days.has(day) {
      any span in result {
        span.has(day) and a.is_alike(span.from, day) and b.is_alike(span.from, day)
      }
    }
  }

  var spans = List<Span>(), from = days.from
  while from <= days.through {
    through = b.unchanged_through(from, a.unchanged_through(from, days.through))
    prove every day: Day {
      if from <= day <= through { a.is_alike(from, day) and b.is_alike(from, day) }
    } by {
      same_prices(a, from, day)
      same_prices(b, from, day)
    }

    spans.push(Span { from, through })
    from = through + 1
  }

  spans
}

// Returns the first of these days on which the lowest price is at its lowest, and that price. It's
// none if any of them has no price.
pub fn Calendar.cheapest_day(self, days: Span) -> (Day, Price)? {
  claim if result is some((on, price)) { days.has(on) and @prices_on(on)?.lowest == price }
  claim if result is some((_, price)) {
    every day: Day {
      if days.has(day) { @prices_on(day) is some(prices) and price <= prices.lowest }
    }
  }

  claim if result is none {
    any day: Day { days.has(day) and @prices_on(day) is none }
  }

  periods = @periods(days)
  var cheapest: (Day, Price)? = none
  for at, period in periods {
    invariant if cheapest is some((on, price)) {
      days.has(on)
        and @prices_on(on)?.lowest == price
        and every i in 0..at { periods[i].prices is some(prices) and price <= prices.lowest }
    } else {
      at == 0
    }

    prove days.has(period.days.from) and @prices_on(period.days.from) == period.prices
    lowest = (try period.prices).lowest
    if cheapest is some((_, price)) and price <= lowest { continue }
    cheapest = (period.days.from, lowest)
  }

  cheapest
}

// Returns the last day, up to `limit`, that has the same regular price, order and offers as `day`.
fn Calendar.unchanged_through(self, day: Day, limit: Day) -> Day {
  require day <= limit
  claim day <= result <= limit and @is_steady(day, result)

  var last = limit
  for change in @regular_prices {
    if change.from > day { last = min(last, change.from - 1) }
  }

  for change in @orders {
    if change.from > day { last = min(last, change.from - 1) }
  }

  for run in @runs {
    if run.days.from > day { last = min(last, run.days.from - 1) }
    if run.days.through >= day { last = min(last, run.days.through) }
  }

  last
}

// The periods have each day from `from` until the day before `end`, once, and with its prices.
pub spec fn Calendar.is_split_into(self, periods: [Period], from: Day, end: Day) -> Bool {
  from <= end
    and are_back_to_back(periods, from, end)
    and (every period in periods { from <= period.days.from and period.days.through < end })
    and (every period in periods { @has_prices(period.days, period.prices) })
    and every day: Day {
      if from <= day < end {
        any period in periods { period.days.has(day) }
      }
    }
}

spec fn are_back_to_back(periods: [Period], from: Day, end: Day) -> Bool {
  if periods.size == 0 { return from == end }
  periods[0].days.from == from
    and periods[periods.size - 1].days.through + 1 == end
    and every i in 1..periods.size { periods[i].days.from == periods[i - 1].days.through + 1 }
}

pub spec fn Calendar.has_prices(self, days: Span, prices: Prices?) -> Bool {
  every day: Day {
    if days.from <= day <= days.through { @prices_on(day) == prices }
  }
}

// The two days have the same prices and the same sales.
pub spec fn Calendar.is_alike(self, a: Day, b: Day) -> Bool {
  @prices_on(a) == @prices_on(b) and every run in @runs { run.days.has(a) == run.days.has(b) }
}

spec fn Calendar.is_steady(self, from: Day, through: Day) -> Bool {
  (every change in @regular_prices { not (from < change.from <= through) })
    and (every change in @orders { not (from < change.from <= through) })
    and every run in @runs {
      not (from < run.days.from <= through) and not (from <= run.days.through < through)
    }
}

proof fn same_prices(calendar: Calendar, from: Day, day: Day) {
  require from <= day, calendar.is_steady(from, day)
  claim calendar.prices_on(day) == calendar.prices_on(from)

  filter_same(calendar.runs, run => run.days.has(day), run => run.days.has(from))
}

pub proof fn same_offers_same_prices(
  regular: Price?,
  a: List<Offer>,
  b: List<Offer>,
  order_a: DiscountOrder,
  order_b: DiscountOrder,
) {
  require is_permutation(a, b), order_a == order_b or pricing.none_stack(b)
  claim prices_with(regular, a, order_a) == prices_with(regular, b, order_b)

  // First swap the lists, and then the orders, for the lowest price and for the shelf price.
  if regular is some(price) {
    markdowns_a = a.filter(offer => offer.kind is :markdown)
    markdowns_b = b.filter(offer => offer.kind is :markdown)
    pricing.listing_is_ignored(price, a, b, order_a)
    pricing.listing_is_ignored(price, markdowns_a, markdowns_b, order_a)
    if order_a != order_b {
      pricing.order_needs_stacking(price, b, order_a, order_b)
      pricing.order_needs_stacking(price, markdowns_b, order_a, order_b)
    }
  }
}
