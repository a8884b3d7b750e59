// One product's price calendar: what it costs on each day, given its regular prices and its offers.
import ./days { Dated, Day, Span, value_on }
import ./pricing { DiscountOrder, Offer, Price, lowest_price, usual_order }

// The days on which a sale makes its offer.
pub data Run { sale: Text, days: Span, offer: Offer }

pub data Calendar {
  regular_prices: List<Dated<Price>>,
  orders: List<Dated<DiscountOrder>> = [],
  runs: List<Run> = [],
}

// `shelf` is what everyone pays, after markdowns. `lowest` takes coupons too.
pub data Prices { regular: Price, shelf: Price, lowest: Price }

// Days in a row on which nothing changes. It has no prices if the product isn't being sold yet.
pub data Period { days: Span, prices: Prices? }

pub fn Calendar.runs_on(self, day: Day) -> List<Run> { @runs.filter(run => run.days.has(day)) }

pub fn Calendar.prices_on(self, day: Day) -> Prices? {
  regular = try value_on(@regular_prices, day)
  order = value_on(@orders, day) else usual_order
  offers = @runs_on(day).map(run => run.offer)
  Prices {
    regular,
    shelf: lowest_price(regular, offers.filter(offer => offer.kind is :markdown), order),
    lowest: lowest_price(regular, offers, order),
  }
}

// Splits these days into periods, so that prices are worked out once for each and not for each day.
pub fn Calendar.periods(self, days: Span) -> List<Period> {
  var periods = List<Period>(), from = days.from
  while from <= days.through {
    through = @unchanged_through(from, days.through)
    periods.push(Period { days: Span { from, through }, prices: @prices_on(from) })
    from = through + 1
  }

  periods
}

// Returns the last day, up to `limit`, that has the same regular price, order and offers as `day`.
fn Calendar.unchanged_through(self, day: Day, limit: Day) -> Day {
  var last = limit
  for change in @regular_prices {
    if change.from > day { last = min(last, change.from - 1) }
  }

  for change in @orders {
    if change.from > day { last = min(last, change.from - 1) }
  }

  for run in @runs {
    if run.days.from > day { last = min(last, run.days.from - 1) }
    if run.days.through >= day { last = min(last, run.days.through) }
  }

  last
}
