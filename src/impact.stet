// What a change does to approved sales. It goes by the State before and after, so it covers a new
// sale, a cancellation and a new regular price alike.
part impact_laws

import ./calendar { Calendar, Figures, common_periods }
import ./days { Day, Span, days_after, last_date }
import ./pricing { Price }
import ./promises { keeps_record }
import ./sale { Terms }
import ./state { is_one_write, same_day, same_figures, State }
import ./table_changes { changed_keys }

// Returns the approved sales that the change alters during a freeze. One is altered if it's
// stopped, or if a price or a `was` on one of its products' tags changes on one of its days.
pub fn frozen_sales(before: State, after: State, today: Day) -> List<Text> {
  claim every id: Text {
    if is_orderly(before, after, today)
        and promises.is_frozen(before, today)
        and promises.alters(before, after, id) {
      result.has(id)
    }
  }

  if not before.policy.is_frozen(today) { return [] }

  var altered = Set<Text>()
  ids = changed_keys(before.sales, after.sales)
  for at, id in ids {
    invariant every i in 0..at {
      altered.has(ids[i]) or before.sales.row(ids[i])?.approval() is none
    }

    if before.sales.get(id)?.approval() is not none { _ = altered.add(id) }
  }

  changed = changed_days(before, after, today)
  spec edited = altered
  for sku, days in changed {
    invariant every id: Text {
      if edited.has(id) { altered.has(id) }
    }

    invariant every done: Text {
      every id: Text {
        if not _rest.has(done)
            and changed.get(done) is some(span)
            and moves_during(before, after, id, done, span) {
          altered.has(id)
        }
      }
    }

    altered.extend(retagged_sales(before, after, sku, days))
  }

  prove every id: Text {
    every sku: Text {
      every day: Day {
        if is_orderly(before, after, today) and promises.retags(before, after, id, sku, day) {
          altered.has(id)
        }
      }
    }
  } by {
    if is_untouched(before, after, sku, day) { same_figures(before, day, after, day, sku) }
    prove not is_untouched(before, after, sku, day) and day <= last_date
    prove changed.get(sku) is some(span)
      and span.has(day)
      and moves_during(before, after, id, sku, span)
  }

  altered.keys()
}

// Returns the sales that have one of these days, on which a figure on this product's tags changes.
fn retagged_sales(before: State, after: State, sku: Text, days: Span) -> List<Text> {
  claim every id: Text {
    if moves_during(before, after, id, sku, days) { result.has(id) }
  }

  (calendar, next) = (before.calendar(sku, days), after.calendar(sku, days))
  moves = common_periods(calendar, next, days).filter(span => {
    figures_on(before, sku, calendar, span.from) != figures_on(after, sku, next, span.from)
  })

  ids = calendar.runs.filter(run => moves.any(move => move.overlaps(run.days))).map(run => run.sale)
  prove every first: Day {
    every day: Day {
      if days.has(first)
          and days.has(day)
          and calendar.is_alike(first, day)
          and next.is_alike(first, day) {
        before.figures_on(sku, first) == before.figures_on(sku, day)
          and after.figures_on(sku, first) == after.figures_on(sku, day)
      }
    }
  } by {
    alike_figures(before, sku, calendar, first, day)
    alike_figures(after, sku, next, first, day)
  }

  prove every id: Text {
    every day: Day {
      if days.has(day) and promises.retags(before, after, id, sku, day) { ids.has(id) }
    }
  } by {
    prove before.has_runs(sku, day, calendar.runs)
    prove any move in moves { move.has(day) }
    prove any run in calendar.runs { run.sale == id and run.days.has(day) }
  }

  ids
}

// A calendar has no former prices, since looking them up would slow every approval down.
fn figures_on(state: State, sku: Text, calendar: Calendar, day: Day) -> Figures? {
  claim if is_calendar_for(state, sku, calendar, day) { result == state.figures_on(sku, day) }

  prices = try calendar.prices_on(day)
  Figures {
    prices,
    shelf_was: was_on(state, sku, calendar, day, takes_coupons: false),
    with_coupons_was: if prices.lowest < prices.shelf {
      was_on(state, sku, calendar, day, takes_coupons: true)
    } else {
      none
    },
  }
}

fn was_on(state: State, sku: Text, calendar: Calendar, day: Day, takes_coupons: Bool) -> Price? {
  claim if state.has_runs(sku, day, calendar.runs) {
    result == state.lowest_former_price(sku, day, takes_coupons)
  }

  var lowest: Price? = none
  for at, run in calendar.runs {
    invariant if state.has_runs(sku, day, calendar.runs) {
      (lowest is none
          or any id: Text { state.former_price_of(id, sku, day, takes_coupons) == lowest })
        and every i in 0..at {
          if state.former_price_of(calendar.runs[i].sale, sku, day, takes_coupons) is some(other) {
            lowest is some(price) and price <= other
          }
        }
    }

    if not run.days.has(day) or (run.offer.kind is :coupon and not takes_coupons) { continue }
    some(some(price)) =
      state.sales.read(run.sale, sale => sale.terms.former_prices.get(sku)) else continue
    lowest = min(price, lowest else price)
  }

  lowest
}

// Returns, by SKU, a span that has every day whose prices may differ. It can leave out today and
// the past, and the discount order, because other rules keep those from changing under a sale.
pub fn changed_days(before: State, after: State, today: Day) -> Map<Text, Span> {
  claim every sku: Text {
    every day: Day {
      if is_orderly(before, after, today) and not covers(result.get(sku), day) {
        is_untouched(before, after, sku, day)
      }
    }
  } by {
    untouched_day(before, after, today, sku, day)
  }

  future = days_after(today)
  var changed = Map<Text, Span>()
  skus = changed_keys(before.products, after.products)
  for at, sku in skus {
    invariant every i in 0..at {
      keeps_prices(before, after, skus[i]) or changed.get(skus[i]) == future
    }

    was = before.products.get(sku) else continue
    if was.regular_prices != after.products.get(sku)?.regular_prices { changed[sku] = future }
  }

  ids = changed_keys(before.sales, after.sales)
  for at, id in ids {
    invariant every sku: Text {
      every day: Day {
        if is_orderly(before, after, today)
            and future.has(day)
            and not covers(changed.get(sku), day) {
          keeps_prices(before, after, sku) and every i in 0..at {
            before.offer_of(ids[i], sku, day) == after.offer_of(ids[i], sku, day)
          }
        }
      }
    }

    prove if is_orderly(before, after, today) { promises.keeps_sale(before, after, id, today) }
    sale = after.sales.get(id) else continue
    if before.sales.get(id)?.running_days() == sale.running_days() { continue }
    widen(edit changed, sale.terms, sale.terms.days.within(future) else continue)
  }

  changed
}

// Adds these days to the span of each of the sale's products.
fn widen(edit spans: Map<Text, Span>, terms: Terms, days: Span) {
  claim every sku: Text {
    every day: Day {
      if covers((old spans).get(sku), day) or (terms.has_product(sku) and days.has(day)) {
        covers(spans.get(sku), day)
      }
    }
  }

  for at, sku in terms.skus {
    invariant every other: Text {
      every day: Day {
        if covers((old spans).get(other), day)
            or (days.has(day) and any i in 0..at { terms.skus[i][..] == other }) {
          covers(spans.get(other), day)
        }
      }
    }

    spans[sku] = days.joined(spans.get(sku) else days)
  }
}
