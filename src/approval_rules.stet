// The rules for what an approval needs, which rules.stet holds every write to.
import ./broken_claims
import ./days { Day }
import ./impact
import ./promises
import ./sale { Sale }
import ./state { is_one_write, State }
import ./table_changes { changed_keys }

pub fn has_needed_reviews(before: State, after: State) -> Bool {
  claim if result and is_one_write(before, after) { promises.keeps_reviews(before, after) }

  changed_keys(before.sales, after.sales).all(id => {
    sale = after.sale(id)
    before.sales.get(id)?.approval() is not none
      or sale.stage is not :approved(_)
      or is_reviewed(after, sale)
  })
}

fn is_reviewed(after: State, sale: Sale) -> Bool {
  claim if result { promises.is_reviewed(after, sale) }

  not sale.needs_compliance() and sale.terms.skus.all(sku => is_price_accepted(after, sale, sku))
}

fn is_price_accepted(after: State, sale: Sale, sku: Text) -> Bool {
  claim every day: Day {
    if result and sale.is_on(sku, day) { promises.has_consent(after, sale, sku, day) }
  }

  days = sale.terms.days
  (_, lowest) = after.calendar(sku, days).cheapest_day(days) else return false
  cost = after.cost_of(sku)
  lowest >= cost or sale.finance_accepts(sku, lowest, cost)
}

pub fn keeps_reviewed_costs(before: State, after: State) -> Bool {
  claim if result and is_one_write(before, after) { promises.keeps_reviewed_costs(before, after) }

  changed_keys(before.sales, after.sales).all(id => {
    sale = after.sale(id)
    (before.sales.get(id) is some(was) and was.has_finance_review_of(sale))
      or has_current_costs(after, sale)
  })
}

fn has_current_costs(state: State, sale: Sale) -> Bool {
  claim every sku: Text {
    if result and sale.reviewed_costs.get(sku) is some(cost) {
      state.products.row(sku)?.cost == cost
    }
  }

  for sku, cost in sale.reviewed_costs {
    if state.cost_of(sku) != cost { return false }
  }

  true
}

pub fn keeps_claims_true(before: State, after: State, today: Day) -> Bool {
  claim if result and impact.is_orderly(before, after, today) {
    promises.keeps_claims(before, after)
  }

  broken_claims.find(before, after, today).is_empty()
}

pub fn keeps_claims_short(before: State, after: State) -> Bool {
  claim if result and is_one_write(before, after) { promises.keeps_claims_short(before, after) }

  after.sales.all_changes(before.sales, (_, was, now) => {
    sale = now else return true
    was?.approval() is not none
      or sale.stage is not :approved(_)
      or not sale.terms.claims_too_long(before.policy.claim_rule)
  })
}
