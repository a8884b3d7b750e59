// Why it's enough to look at the days that a write changes.
part of impact

// This module leaves the past, the terms of sales and the discount order to other checks.
pub spec fn is_orderly(before: State, after: State, today: Day) -> Bool {
  is_one_write(before, after) and keeps_record(before, after, today)
}

// No sale can go past `last_date`, so a span needn't either.
pub spec fn covers(days: Span?, day: Day) -> Bool {
  day > last_date or (days is some(span) and span.from <= day <= span.through)
}

spec fn keeps_prices(before: State, after: State, sku: Text) -> Bool {
  if before.products.row(sku) is some(was) {
    after.products.row(sku) is some(now) and now.regular_prices == was.regular_prices
  }
}

pub spec fn is_untouched(before: State, after: State, sku: Text, day: Day) -> Bool {
  (before.products.row(sku) is none or before.prices_on(sku, day) == after.prices_on(sku, day))
    and every id: Text {
      before.offer_of(id, sku, day) == after.offer_of(id, sku, day)
    }
}

proof fn untouched_day(before: State, after: State, today: Day, sku: Text, day: Day) {
  require keeps_record(before, after, today)
  require day <= today
    or (keeps_prices(before, after, sku) and every id: Text {
      before.offer_of(id, sku, day) == after.offer_of(id, sku, day)
    })

  claim is_untouched(before, after, sku, day)

  if day > today and before.products.row(sku) is not none { same_day(before, after, sku, day) }
}
