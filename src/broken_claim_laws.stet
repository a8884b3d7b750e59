// Why it's enough to examine the claims that depend on a day that a write changes.
part of broken_claims

spec fn claim_of(state: State, id: Str, sku: Str) -> Claim? {
  if state.sales.row(id) is some(sale) and sale.terms.has_product(sku) {
    sale.claim_for(sku)
  } else {
    none
  }
}

spec fn supports(state: State, sku: Text, advertised: Claim) -> Bool {
  Claim { former_price, days, kind, rule } = advertised
  promises.was_charged_enough(state, sku, former_price, rule, days.from) and every day: Day {
    if days.has(day) { promises.is_cheaper(state, sku, day, kind, former_price) }
  }
}

spec fn supports_all(state: State, sku: Text, days: Span) -> Bool {
  every id: Text {
    if claim_of(state, id, sku) is some(advertised) and advertised.depends_on(days) {
      supports(state, sku, advertised)
    }
  }
}

proof fn honest_means_supported(state: State, id: Text, sku: Text) {
  claim is_honest(state, id, sku)
    == (if claim_of(state, id, sku) is some(advertised) {
      supports(state, sku, advertised)
    } else {
      true
    })
}

// What `examine` finds in a calendar is true of the stored rows.
proof fn calendar_decides(
  state: State,
  sku: Text,
  advertised: Claim,
  calendar: Calendar,
  days: Span,
) {
  require advertised.is_within(days)
  require every day: Day {
    if days.has(day) { calendar.prices_on(day) == state.prices_on(sku, day) }
  }

  claim promises.was_charged_enough(
    state, sku, advertised.former_price, advertised.rule, advertised.days.from,
  )
    == (advertised.days_at_price(
      calendar,
      advertised.days.from - Day(advertised.rule.lookback_days),
      advertised.days.from,
    ) >= advertised.rule.days_required)
  claim every day: Day {
    if advertised.days.has(day) {
      advertised.is_beaten_by(calendar.prices_on(day))
        == promises.is_cheaper(state, sku, day, advertised.kind, advertised.former_price)
    }
  }
}

proof fn same_count(a: State, b: State, sku: Text, advertised: Claim, from: Day, end: Day) {
  require every day: Day {
    if from <= day < end { a.prices_on(sku, day) == b.prices_on(sku, day) }
  }

  decreases Int(end) - Int(from)
  claim promises.days_charged(a, sku, advertised.former_price, advertised.rule, from, end)
    == promises.days_charged(b, sku, advertised.former_price, advertised.rule, from, end)

  if end > from { same_count(a, b, sku, advertised, from, end - 1) }
}

// A claim was either examined again, or none of the days that it depends on has changed.
proof fn claim_survives(
  before: State,
  after: State,
  today: Day,
  id: Text,
  sku: Text,
  changed: Span?,
) {
  require promises.keeps_sale(before, after, id, today), is_honest(before, id, sku)
  require every day: Day {
    covers(changed, day) or is_untouched(before, after, sku, day)
  }

  require if changed is some(days) { supports_all(after, sku, days) }
  claim is_honest(after, id, sku)

  honest_means_supported(before, id, sku)
  honest_means_supported(after, id, sku)
  advertised = claim_of(after, id, sku) else return
  if changed is some(days) and advertised.depends_on(days) { return }

  first_day = advertised.days.from
  prove is_untouched(before, after, sku, first_day)
  prove promises.is_cheaper(before, sku, first_day, advertised.kind, advertised.former_price)
  prove before.products.row(sku) is not none
  prove supports(before, sku, advertised)
  from = first_day - Day(advertised.rule.lookback_days)
  prove every day: Day {
    if from <= day <= advertised.days.through {
      before.prices_on(sku, day) == after.prices_on(sku, day)
    }
  } by {
    prove not covers(changed, day) and is_untouched(before, after, sku, day)
  }

  same_count(before, after, sku, advertised, from, first_day)
}
