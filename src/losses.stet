// Whether a new regular price makes the shop lose more on a product.
import ./calendar { common_periods }
import ./days { Day, days_after }
import ./promises
import ./state { State }

// Whether the change lowers the product's lowest price on some day, and leaves it below cost.
pub fn deepens_loss(before: State, after: State, sku: Str, today: Day) -> Bool {
  claim result or promises.adds_no_loss(before, after, sku, today)

  (days, cost) = (days_after(today), after.cost_of(sku))
  (calendar, next) = (before.calendar(sku, days), after.calendar(sku, days))
  common_periods(calendar, next, days).any(span => {
    next.prices_on(span.from) is some(now)
      and now.lowest < min(cost, calendar.prices_on(span.from)?.lowest else cost)
  })
}
