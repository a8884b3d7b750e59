// What every change to the stored data has to pass, whichever route makes it. Routes refuse a bad
// request with their own reasons, so these are for the day that one of them has a bug. Each rule is
// listed here by the name that the log gives it, with the function that decides it.
import server/saved_state { Tx }
import ./approval_rules
import ./days { Day, day_in_zone, has_same_past }
import ./frozen_tags
import ./override_rules
import ./product_rules
import ./promises
import ./sale { Stamp }
import ./sale_rules
import ./state { is_one_write, same_day, State }

pub fn guard_all(before: State, after: State, edit tx: Tx, today: Day) {
  claim if passes(before, after, tx) { promises.keeps_claims(before, after) }
  claim if passes(before, after, tx) { promises.keeps_claims_short(before, after) }
  claim if passes(before, after, tx) { promises.keeps_reviews(before, after) }
  claim if passes(before, after, tx) { promises.keeps_reviewed_costs(before, after) }
  claim if passes(before, after, tx) { promises.keeps_margins(before, after, today, tx.user_id) }
  claim if passes(before, after, tx) { promises.keeps_freeze(before, after, today, tx.user_id) }
  claim if passes(before, after, tx) { promises.keeps_record(before, after, today) }
  claim if passes(before, after, tx) { promises.keeps_labels(before, after, today) }
  claim if passes(before, after, tx) { promises.keeps_all_but_names(before, after) }
  claim if passes(before, after, tx) { promises.keeps_replaced_prices(before, after, today) }
  claim if passes(before, after, tx) {
    promises.keeps_price_setters(before, after, today, tx.user_id)
  }

  claim if passes(before, after, tx) {
    promises.keeps_frozen_days(before, after, today, tx.user_id)
  }

  // A new table won't compile until it's listed here. Give it a rule below, if it needs one.
  State { policy: _, roles: _, products: _, groups: _, sales: _, overrides: _, time_zone: _ } =
    after

  tx.guard_rule(
    "past regular prices are never rewritten",
    product_rules.keeps_past_prices(before, after, today),
  )
  tx.guard_rule(
    "a product keeps the name that's on its final tags",
    product_rules.keeps_past_names(before, after, today),
  )
  tx.guard_rule(
    "a product keeps the day on which it was added",
    product_rules.keeps_day_added(before, after, today),
  )
  tx.guard_rule(
    "past discount orders are never rewritten",
    has_same_past(after.policy.orders, before.policy.orders, today),
  )
  tx.guard_rule(
    "a sale that stacks keeps the order that it was approved under",
    sale_rules.keeps_discount_order(before, after, today),
  )
  tx.guard_rule("a sale's terms never change", sale_rules.keeps_terms(before, after))
  tx.guard_rule(
    "a decision is final, and a sale's past days are never rewritten",
    sale_rules.only_moves_forward(before, after, today),
  )
  tx.guard_rule(
    "an approval keeps the rule for former prices that was in force",
    sale_rules.keeps_claim_rule(before, after),
  )
  tx.guard_rule(
    "a sale advertises only its own products' former prices",
    sale_rules.advertises_own_products(before, after),
  )
  tx.guard_rule("an override is kept for good", override_rules.keeps_old_overrides(before, after))

  // The rest take it for granted that no row is gone and that the past hasn't changed.
  if tx.broken_rule is not none { return }

  // No day up to today has gained or lost an offer, so it has the same prices.
  prove if is_one_write(before, after) {
    every id: Text { promises.keeps_sale(before, after, id, today) }
  }

  prove every sku: Text {
    every day: Day {
      if is_one_write(before, after) and day <= today and before.products.row(sku) is not none {
        after.prices_on(sku, day) == before.prices_on(sku, day)
      }
    }
  } by {
    same_day(before, after, sku, day)
  }

  tx.guard_rule(
    "a sale's earlier versions are over before it begins",
    sale_rules.ends_earlier_versions(before, after),
  )
  tx.guard_rule(
    "a link to an amendment changes only when another one takes over",
    sale_rules.keeps_amendment_links(before, after),
  )
  tx.guard_rule(
    "a sale is approved only with the reviews that it needs",
    approval_rules.has_needed_reviews(before, after),
  )
  tx.guard_rule(
    "finance's review keeps the costs that it saw",
    approval_rules.keeps_reviewed_costs(before, after),
  )
  tx.guard_rule(
    "every approved claim holds",
    approval_rules.keeps_claims_true(before, after, today),
  )
  tx.guard_rule(
    "no former price is approved for longer than the rule allows",
    approval_rules.keeps_claims_short(before, after),
  )
  tx.guard_rule(
    "only finance cuts a regular price to make a loss",
    product_rules.leaves_losses_to_finance(before, after, today, tx.user_id),
  )
  tx.guard_rule(
    "a write that renames a product changes no price, sale or policy",
    product_rules.renaming_changes_only_names(before, after),
  )

  added = override_rules.new_overrides(before, after)
  frozen = frozen_tags.frozen_sales(before, after, today)
  stamp = Stamp { by: tx.user_id, at: tx.now }
  tx.guard_rule(
    "in a freeze, only a director's override alters an approved sale",
    override_rules.covers_frozen_sales(added, frozen, before, stamp.by),
  )
  tx.guard_rule(
    "an override names its director, and just the sales that it alters",
    override_rules.names_director_and_sales(added, frozen, before, stamp),
  )
  tx.guard_rule(
    "a regular price is set by finance, or by an override that's kept",
    override_rules.covers_new_prices(added, before, after, today, stamp.by),
  )
  tx.guard_rule(
    "in a freeze, a frozen day is freed only by an override that's kept",
    override_rules.covers_freed_days(added, before, after, today, stamp.by),
  )
  tx.guard_rule(
    "an override of regular prices has those from before and after",
    override_rules.lists_replaced_prices(added, before, after, today),
  )
}

// The store saves a write only if it has broken no rule.
pub spec fn passes(before: State, after: State, tx: Tx) -> Bool {
  tx.broken_rule is none and is_one_write(before, after)
}

// The other rules take `today` on trust.
pub fn guard_time_zone(before: State, after: State, edit tx: Tx, today: Day) {
  if after.time_zone == before.time_zone { return }

  is_in_use = after.time_zone is some(name) and day_in_zone(name, tx.now) == today
  goes_back = before.time_zone is some(kept) and today < day_in_zone(kept, tx.now)
  tx.guard_rule(
    "the zone that's kept is the one in use, and never turns the date back",
    is_in_use and not goes_back,
  )
}
