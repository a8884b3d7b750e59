// What every change to the stored data has to pass, whichever route makes it. Routes refuse a bad
// request with their own reasons, so these are for the day that one of them has a bug.
import server/saved_state { Tx }
import ./days { Day, day_in_zone, has_same_past, planned }
import ./calendar { order_on }
import ./impact
import ./promises
import ./sale { Approval, Sale, Stamp }
import ./state { is_one_write, Override, same_day, State }

pub fn guard_all(before: State, after: State, edit tx: Tx, today: Day) {
  claim if passes(before, after, tx) { promises.keeps_claims(before, after) }
  claim if passes(before, after, tx) { promises.keeps_claims_short(before, after) }
  claim if passes(before, after, tx) { promises.keeps_reviews(before, after) }
  claim if passes(before, after, tx) { promises.keeps_reviewed_costs(before, after) }
  claim if passes(before, after, tx) { promises.keeps_margins(before, after, today, tx.user_id) }
  claim if passes(before, after, tx) { promises.keeps_freeze(before, after, today, tx.user_id) }
  claim if passes(before, after, tx) { promises.keeps_record(before, after, today) }
  claim if passes(before, after, tx) { promises.keeps_labels(before, after, today) }
  claim if passes(before, after, tx) { promises.keeps_all_but_names(before, after) }
  claim if passes(before, after, tx) { promises.keeps_replaced_prices(before, after, today) }
  claim if passes(before, after, tx) {
    promises.keeps_price_setters(before, after, today, tx.user_id)
  }

  claim if passes(before, after, tx) {
    promises.keeps_frozen_days(before, after, today, tx.user_id)
  }

  // A new table won't compile until it's listed here. Give it a rule below, if it needs one.
  State { policy: _, roles: _, products: _, groups: _, sales: _, overrides: _, time_zone: _ } =
    after
  guard_record(before, after, edit tx, today)

  // These take it for granted that no row is gone and that the past hasn't changed.
  if tx.broken_rule is none {
    guard_versions(before, after, edit tx)
    guard_prices(before, after, edit tx, today)
    guard_reviewed_costs(before, after, edit tx)
    guard_claim_lengths(before, after, edit tx)
    guard_freeze(before, after, edit tx, today)
    guard_price_setters(before, after, edit tx, today)
    guard_frozen_days(before, after, edit tx, today)
    guard_replaced_prices(before, after, edit tx, today)
    guard_renaming(before, after, edit tx)
  }
}

// The store saves a write only if it has broken no rule.
pub spec fn passes(before: State, after: State, tx: Tx) -> Bool {
  tx.broken_rule is none and is_one_write(before, after)
}

// The other rules take `today` on trust.
pub fn guard_time_zone(before: State, after: State, edit tx: Tx, today: Day) {
  if after.time_zone == before.time_zone { return }

  is_in_use = after.time_zone is some(name) and day_in_zone(name, tx.now) == today
  goes_back = before.time_zone is some(kept) and today < day_in_zone(kept, tx.now)
  tx.guard_rule(
    "the zone that's kept is the one in use, and never turns the date back",
    is_in_use and not goes_back,
  )
}

// What has happened or been decided stays as it is.
fn guard_record(before: State, after: State, edit tx: Tx, today: Day) {
  claim if passes(before, after, tx) { promises.keeps_record(before, after, today) }
  claim if passes(before, after, tx) { promises.keeps_labels(before, after, today) }

  State { policy, sales, overrides, .. } = after

  history_is_fixed = keeps_past_prices(before, after, today)
  tx.guard_rule("past regular prices are never rewritten", history_is_fixed)

  names_are_fixed = after.products.all_changes(before.products, (_, old_product, new_product) => {
    was = old_product else return true
    new_product is some(now)
      and now.original_name == was.original_name
      and has_same_past(now.new_names, was.new_names, today)
  })

  tx.guard_rule("a product keeps the name that's on its final tags", names_are_fixed)

  arrivals_are_dated = after.products.all_changes(before.products, (_, old_product, now) => {
    now?.added_on == if old_product is some(was) { was.added_on } else { today }
  })

  tx.guard_rule("a product keeps the day on which it was added", arrivals_are_dated)

  orders_are_fixed = has_same_past(policy.orders, before.policy.orders, today)
  tx.guard_rule("past discount orders are never rewritten", orders_are_fixed)

  keeps_order =
    policy.orders == before.policy.orders or not before.is_order_in_use(policy.orders, today)
  tx.guard_rule("a sale that stacks keeps the order that it was approved under", keeps_order)

  terms_are_fixed = sales.all_changes(before.sales, (_, old_sale, new_sale) => {
    old_sale is none
      or (old_sale?.terms == new_sale?.terms and old_sale?.proposed == new_sale?.proposed)
  })

  tx.guard_rule("a sale's terms never change", terms_are_fixed)

  moves_forward = sales.all_changes(before.sales, (_, was, now) => {
    sale = now else return false
    if was is some(earlier) { is_next_stage(earlier, sale, today) } else { sale.stage is :pending }
  })

  tx.guard_rule("a decision is final, and a sale's past days are never rewritten", moves_forward)

  keeps_claim_rule = sales.all_changes(before.sales, (_, was, now) => {
    approval = now?.approval() else return true
    approval.rule == (was?.approval()?.rule else before.policy.claim_rule)
  })

  tx.guard_rule("an approval keeps the rule for former prices that was in force", keeps_claim_rule)

  // Claims are found through a sale's products, so one about any other would never be examined.
  claims_are_covered = sales.all_changes(before.sales, (_, was, now) => {
    sale = now else return true
    was is not none or sale.terms.covers(sale.terms.former_prices.keys())
  })

  tx.guard_rule("a sale advertises only its own products' former prices", claims_are_covered)

  tx.guard_rule(
    "an override is kept for good",
    overrides.all_old_rows(before.overrides, _ => false),
  )

  // No day up to today has gained or lost an offer, so it has the same prices.
  spec has_passed = passes(before, after, tx)
  prove if has_passed {
    every id: Text { promises.keeps_sale(before, after, id, today) }
  }

  prove every sku: Text {
    every day: Day {
      if has_passed and day <= today and before.products.row(sku) is not none {
        after.prices_on(sku, day) == before.prices_on(sku, day)
      }
    }
  } by {
    same_day(before, after, sku, day)
  }
}

fn guard_versions(before: State, after: State, edit tx: Tx) {
  // An approved sale can only lose days, so it's enough to look at one when it's approved.
  takes_over = after.sales.all_changes(before.sales, (id, was, now) => {
    first_day = now?.running_days()?.from else return true
    was?.approval() is not none
      or not after.earlier_versions(id)
        .any(earlier => after.sale(earlier).runs_after(first_day - 1))
  })

  tx.guard_rule("a sale's earlier versions are over before it begins", takes_over)

  keeps_links = after.sales.all_changes(before.sales, (id, was, now) => {
    link = now?.replaced_by()
    link == was?.replaced_by()
      or (link is some(later)
        and before.sales.get(later)?.status() == :pending
        and after.sale(later).status() is :approved
        and after.earlier_versions(later).has(id))
  })

  tx.guard_rule("a link to an amendment changes only when another one takes over", keeps_links)
}

fn guard_prices(before: State, after: State, edit tx: Tx, today: Day) {
  claim if tx.broken_rule is none and impact.is_orderly(before, after, today) {
    promises.keeps_claims(before, after)
      and promises.keeps_reviews(before, after)
      and promises.keeps_margins(before, after, today, tx.user_id)
  }

  role = before.roles.get(tx.user_id)

  was_reviewed = impact.changed_keys(before.sales, after.sales).all(id => {
    sale = after.sale(id)
    before.sales.get(id)?.approval() is not none
      or sale.stage is not :approved(_)
      or has_reviews(after, sale)
  })

  prove if was_reviewed and is_one_write(before, after) { promises.keeps_reviews(before, after) }
  tx.guard_rule("a sale is approved only with the reviews that it needs", was_reviewed)

  claims_hold = impact.broken_claims(before, after, today).is_empty()
  tx.guard_rule("every approved claim holds", claims_hold)

  losses_by_finance = role == :finance
    or impact.changed_keys(before.products, after.products).all(sku => {
      not before.products.has(sku) or not impact.deepens_loss(before, after, sku, today)
    })

  prove if losses_by_finance and is_one_write(before, after) {
    promises.keeps_margins(before, after, today, tx.user_id)
  }

  tx.guard_rule("only finance cuts a regular price to make a loss", losses_by_finance)
}

fn guard_reviewed_costs(before: State, after: State, edit tx: Tx) {
  claim if tx.broken_rule is none { (old tx).broken_rule is none }
  claim if passes(before, after, tx) { promises.keeps_reviewed_costs(before, after) }

  are_true = impact.changed_keys(before.sales, after.sales).all(id => {
    sale = after.sale(id)
    (before.sales.get(id) is some(was) and was.has_finance_review_of(sale))
      or has_current_costs(after, sale)
  })

  tx.guard_rule("finance's review keeps the costs that it saw", are_true)
}

fn guard_claim_lengths(before: State, after: State, edit tx: Tx) {
  claim if tx.broken_rule is none { (old tx).broken_rule is none }
  claim if passes(before, after, tx) { promises.keeps_claims_short(before, after) }

  are_short = after.sales.all_changes(before.sales, (_, was, now) => {
    sale = now else return true
    was?.approval() is not none
      or sale.stage is not :approved(_)
      or not sale.terms.claims_too_long(before.policy.claim_rule)
  })

  tx.guard_rule("no former price is approved for longer than the rule allows", are_short)
}

fn guard_freeze(before: State, after: State, edit tx: Tx, today: Day) {
  claim if tx.broken_rule is none { (old tx).broken_rule is none }
  claim if tx.broken_rule is none and impact.is_orderly(before, after, today) {
    promises.keeps_freeze(before, after, today, tx.user_id)
  }

  is_director = before.roles.get(tx.user_id) == :director
  frozen = impact.frozen_sales(before, after, today)
  new_keys = impact.changed_keys(before.overrides, after.overrides)
  stamp = Stamp { by: tx.user_id, at: tx.now }
  overrides_are_true = new_keys.all(key => {
    override = after.overrides.get(key) else return false
    is_director
      and not before.overrides.has(key)
      and override.stamp == stamp
      and has_same_sales(override.altered_sales, frozen)
  })

  keeps_freeze = frozen.is_empty() or (is_director and not new_keys.is_empty())
  prove every id in frozen {
    if keeps_freeze and overrides_are_true {
      before.overrides.row(new_keys[0]) is none
        and after.overrides.row(new_keys[0]) is some(override)
        and override.stamp == stamp
        and override.altered_sales.has(id)
    }
  }

  tx.guard_rule("in a freeze, only a director's override alters an approved sale", keeps_freeze)
  tx.guard_rule(
    "an override names its director, and just the sales that it alters",
    overrides_are_true,
  )
}

fn guard_price_setters(before: State, after: State, edit tx: Tx, today: Day) {
  claim if tx.broken_rule is none { (old tx).broken_rule is none }
  claim if passes(before, after, tx) {
    promises.keeps_price_setters(before, after, today, tx.user_id)
  }

  role = before.roles.get(tx.user_id)
  may_override = role == :director and before.policy.is_frozen(today)
  keys = impact.changed_keys(before.overrides, after.overrides)
  is_allowed = role == :finance or after.products.all_changes(before.products, (sku, was, now) => {
    was?.regular_prices == now?.regular_prices
      or (may_override and keys.any(key => {
        not before.overrides.has(key)
          and after.overrides.get(key) is some(override)
          and override.stamp.by == tx.user_id
          and override.subject == :set_prices(sku)
      }))
  })

  tx.guard_rule("a regular price is set by finance, or by an override that's kept", is_allowed)
}

fn guard_frozen_days(before: State, after: State, edit tx: Tx, today: Day) {
  claim if tx.broken_rule is none { (old tx).broken_rule is none }
  claim if passes(before, after, tx) {
    promises.keeps_frozen_days(before, after, today, tx.user_id)
  }

  (was, now) = (before.policy.freezes, after.policy.freezes)
  if was == now or not before.policy.is_lifted_by(now, today) { return }

  is_kept = before.roles.get(tx.user_id) == :director
    and impact.changed_keys(before.overrides, after.overrides).any(key => {
      not before.overrides.has(key)
        and after.overrides.get(key) is some(override)
        and override.stamp.by == tx.user_id
        and override.subject is :set_freezes(change)
        and change.before == was
        and change.after == now
    })

  tx.guard_rule("in a freeze, a frozen day is freed only by an override that's kept", is_kept)
}

fn guard_replaced_prices(before: State, after: State, edit tx: Tx, today: Day) {
  claim if tx.broken_rule is none { (old tx).broken_rule is none }
  claim if passes(before, after, tx) { promises.keeps_replaced_prices(before, after, today) }

  are_listed = impact.changed_keys(before.overrides, after.overrides).all(key => {
    after.overrides.get(key) is some(override) and has_true_prices(override, before, after, today)
  })

  tx.guard_rule("an override of regular prices has those from before and after", are_listed)
}

fn has_true_prices(override: Override, before: State, after: State, today: Day) -> Bool {
  claim if result { promises.lists_prices(override, before, after, today) }

  :set_prices(sku) = override.subject else return override.regular_prices is none
  override.regular_prices is some(change)
    and before.products.get(sku) is some(was)
    and change.before == planned(was.regular_prices, today)
    and change.after == planned(after.product(sku).regular_prices, today)
}

fn guard_renaming(before: State, after: State, edit tx: Tx) {
  claim if tx.broken_rule is none { (old tx).broken_rule is none }
  claim if passes(before, after, tx) { promises.keeps_all_but_names(before, after) }

  keeps_names = after.products.all_changes(before.products, (_, was, now) => {
    was is none or (was?.original_name == now?.original_name and was?.new_names == now?.new_names)
  })

  if keeps_names { return }

  keeps_the_rest = after.policy == before.policy
    and after.sales.all_changes(before.sales, (_, was, now) => was == now)
    and after.products.all_changes(before.products, (_, was, now) => {
      was?.cost == now?.cost and was?.regular_prices == now?.regular_prices
    })

  tx.guard_rule("a write that renames a product changes no price, sale or policy", keeps_the_rest)
}

fn has_same_sales(a: [Text], b: [Text]) -> Bool {
  claim if result {
    every id in b { a.has(id) }
  }

  a.sorted() == b.sorted()
}

fn keeps_past_prices(before: State, after: State, today: Day) -> Bool {
  claim every sku: Text {
    every day: Day {
      if result
          and is_one_write(before, after)
          and day <= today
          and before.products.row(sku) is not none {
        after.regular_price_on(sku, day) == before.regular_price_on(sku, day)
      }
    }
  }

  after.products.all_changes(before.products, (_, old_product, new_product) => {
    was = old_product else return true
    new_product is some(now) and has_same_past(now.regular_prices, was.regular_prices, today)
  })
}

fn is_next_stage(was: Sale, now: Sale, today: Day) -> Bool {
  match was.stage {
    :pending => {
      approval = now.approval() else return true
      approval.stop is none and now.terms.days.from > today
    }
    :approved(approval) => {
      stop = now.approval()?.stop else return false
      is_only_stopped = now == Sale { ..was, stage: :approved(Approval { ..approval, stop }) }
      is_only_stopped
        and was.runs_after(today)
        and today <= stop.last_day <= (approval.stop?.last_day else stop.last_day)
    }
    :rejected | :withdrawn(_) => false
  }
}

fn has_current_costs(state: State, sale: Sale) -> Bool {
  claim every sku: Text {
    if result and sale.reviewed_costs.get(sku) is some(cost) {
      state.products.row(sku)?.cost == cost
    }
  }

  for sku, cost in sale.reviewed_costs {
    if state.cost_of(sku) != cost { return false }
  }

  true
}

fn has_reviews(after: State, sale: Sale) -> Bool {
  claim if result { promises.is_reviewed(after, sale) }

  not sale.needs_compliance() and sale.terms.skus.all(sku => is_price_accepted(after, sale, sku))
}

fn is_price_accepted(after: State, sale: Sale, sku: Text) -> Bool {
  claim every day: Day {
    if result and sale.is_on(sku, day) { promises.has_consent(after, sale, sku, day) }
  }

  days = sale.terms.days
  (_, lowest) = after.calendar(sku, days).cheapest_day(days) else return false
  cost = after.cost_of(sku)
  lowest >= cost or sale.finance_accepts(sku, lowest, cost)
}
