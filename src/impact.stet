// Finds the days whose prices a write may change. It goes by the State before and after, so it
// covers a new sale, a cancellation and a new regular price alike.
part impact_laws

import ./days { Day, Span, days_after, last_date }
import ./promises { keeps_record }
import ./sale { Terms }
import ./state { is_one_write, same_day, State }
import ./table_changes { changed_keys }

// Returns, by SKU, a span that has every day whose prices may differ. It can leave out today and
// the past, and the discount order, because other rules keep those from changing under a sale.
pub fn changed_days(before: State, after: State, today: Day) -> Map<Text, Span> {
  claim every sku: Text {
    every day: Day {
      if is_orderly(before, after, today) and not covers(result.get(sku), day) {
        is_untouched(before, after, sku, day)
      }
    }
  } by {
    untouched_day(before, after, today, sku, day)
  }

  future = days_after(today)
  var changed = Map<Text, Span>()
  skus = changed_keys(before.products, after.products)
  for at, sku in skus {
    invariant every i in 0..at {
      keeps_prices(before, after, skus[i]) or changed.get(skus[i]) == future
    }

    was = before.products.get(sku) else continue
    if was.regular_prices != after.products.get(sku)?.regular_prices { changed[sku] = future }
  }

  ids = changed_keys(before.sales, after.sales)
  for at, id in ids {
    invariant every sku: Text {
      every day: Day {
        if is_orderly(before, after, today)
            and future.has(day)
            and not covers(changed.get(sku), day) {
          keeps_prices(before, after, sku) and every i in 0..at {
            before.offer_of(ids[i], sku, day) == after.offer_of(ids[i], sku, day)
          }
        }
      }
    }

    prove if is_orderly(before, after, today) { promises.keeps_sale(before, after, id, today) }
    sale = after.sales.get(id) else continue
    if before.sales.get(id)?.running_days() == sale.running_days() { continue }
    widen(edit changed, sale.terms, sale.terms.days.within(future) else continue)
  }

  changed
}

// Adds these days to the span of each of the sale's products.
fn widen(edit spans: Map<Text, Span>, terms: Terms, days: Span) {
  claim every sku: Text {
    every day: Day {
      if covers((old spans).get(sku), day) or (terms.has_product(sku) and days.has(day)) {
        covers(spans.get(sku), day)
      }
    }
  }

  for at, sku in terms.skus {
    invariant every other: Text {
      every day: Day {
        if covers((old spans).get(other), day)
            or (days.has(day) and any i in 0..at { terms.skus[i][..] == other }) {
          covers(spans.get(other), day)
        }
      }
    }

    spans[sku] = days.joined(spans.get(sku) else days)
  }
}
