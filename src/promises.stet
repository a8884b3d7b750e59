// The rules in NOTES.md, as they apply to one write. They look at every row and every day, and
// share nothing with the code that works out what a write bears on. rules.stet proves that a write
// which passes its checks keeps them.
import ./calendar { order_on }
import ./days { Day, last_date }
import ./former_prices { ClaimRule }
import ./override { Override }
import ./pricing { Kind, Price }
import ./sale { Sale }
import ./state { State }

// Rules 1 and 2. A sale that isn't approved claims nothing, so this covers its approval too.
pub spec fn keeps_claims(before: State, after: State) -> Bool {
  every id: Text {
    every sku: Text {
      if is_honest(before, id, sku) { is_honest(after, id, sku) }
    }
  }
}

// If the sale advertises a former price for this product, then that was charged for long enough
// before it began, and it's cheaper than that on each of its days.
pub spec fn is_honest(state: State, id: Text, sku: Text) -> Bool {
  sale = state.sales.row(id) else return true
  :approved(approval) = sale.stage else return true
  former = sale.terms.former_prices.get(sku) else return true
  first_day = sale.terms.days.from
  if not sale.is_on(sku, first_day) { return true }  // It was stopped before it began.

  was_charged_enough(state, sku, former, approval.rule, first_day) and every day: Day {
    if sale.is_on(sku, day) { is_cheaper(state, sku, day, sale.terms.offer.kind, former) }
  }
}

pub spec fn is_cheaper(state: State, sku: Text, day: Day, kind: Kind, former: Price) -> Bool {
  state.prices_on(sku, day) is some(prices)
    and (if kind is :coupon { prices.lowest } else { prices.shelf }) < former
}

pub spec fn was_charged_enough(
  state: State,
  sku: Text,
  price: Price,
  rule: ClaimRule,
  first_day: Day,
) -> Bool {
  i32.of(Int(first_day) - rule.lookback_days) is some(from)
    and days_charged(state, sku, price, rule, Day(from), first_day) >= rule.days_required
}

// Counts, one day at a time, from `from` until the day before `end`.
pub spec fn days_charged(
  state: State,
  sku: Text,
  price: Price,
  rule: ClaimRule,
  from: Day,
  end: Day,
) -> Int {
  decreases Int(end) - Int(from)

  if end <= from { return 0 }
  counts = state.prices_on(sku, end - 1) is some(prices)
    and prices.shelf == price
    and (prices.lowest == price or rule.coupon_days_count)
  days_charged(state, sku, price, rule, from, end - 1) + Int(counts)
}

// Rule 4.
pub spec fn keeps_reviews(before: State, after: State) -> Bool {
  every id: Text {
    if before.sales.row(id)?.approval() is none
        and after.sales.row(id) is some(sale)
        and sale.stage is :approved(_) {
      is_reviewed(after, sale)
    }
  }
}

pub spec fn is_reviewed(state: State, sale: Sale) -> Bool {
  (sale.terms.former_prices.size == 0 or sale.compliance_review?.verdict == :accept)
    and every sku: Text {
      every day: Day {
        if sale.is_on(sku, day) { has_consent(state, sale, sku, day) }
      }
    }
}

pub spec fn has_consent(state: State, sale: Sale, sku: Text, day: Day) -> Bool {
  prices = state.prices_on(sku, day) else return false
  product = state.products.row(sku) else return false
  prices.lowest >= product.cost
    or (sale.finance_review?.verdict == :accept
      and sale.floors.get(sku) is some(floor)
      and prices.lowest >= floor
      and sale.reviewed_costs.get(sku) is some(cost)
      and cost >= product.cost)
}

// Rule 4 takes this as well as `has_consent`. The costs that are kept with finance's review are
// those of the write that made it.
pub spec fn keeps_reviewed_costs(before: State, after: State) -> Bool {
  every id: Text {
    every sku: Text {
      if after.sales.row(id) is some(sale)
          and sale.reviewed_costs.get(sku) is some(cost)
          and after.products.row(sku)?.cost != cost {
        before.sales.row(id) is some(was)
          and was.finance_review == sale.finance_review
          and was.floors.get(sku) == sale.floors.get(sku)
          and was.reviewed_costs.get(sku) == cost
      }
    }
  }
}

// No day's lowest price falls to below cost.
pub spec fn adds_no_loss(before: State, after: State, sku: Text, today: Day) -> Bool {
  every day: Day {
    if today < day <= last_date
        and after.products.row(sku) is some(product)
        and after.prices_on(sku, day) is some(now)
        and now.lowest < product.cost {
      before.prices_on(sku, day) is some(was) and was.lowest <= now.lowest
    }
  }
}

// A cut in a regular price would otherwise be a way around rule 4.
pub spec fn keeps_margins(before: State, after: State, today: Day, user_id: Text) -> Bool {
  before.roles.row(user_id) == :finance or every sku: Text {
    if before.products.row(sku) is some(was)
        and after.products.row(sku) is some(now)
        and now != was {
      adds_no_loss(before, after, sku, today)
    }
  }
}

// Rule 5. `user_id` is whoever makes the write.
pub spec fn keeps_freeze(before: State, after: State, today: Day, user_id: Text) -> Bool {
  every id: Text {
    if is_frozen(before, today) and alters(before, after, id) {
      before.roles.row(user_id) == :director and any key: Text {
        before.overrides.row(key) is none
          and after.overrides.row(key) is some(override)
          and override.stamp.by == user_id
          and override.altered_sales.has(id)
      }
    }
  }
}

pub spec fn is_frozen(state: State, today: Day) -> Bool {
  any freeze in state.policy.freezes { freeze.from <= today <= freeze.through }
}

pub spec fn alters(before: State, after: State, id: Text) -> Bool {
  was = before.sales.row(id) else return false
  was.stage is :approved(_)
    and (after.sales.row(id) != was or any sku: Text {
      any day: Day { retags(before, after, id, sku, day) }
    })
}

// tag_laws.stet shows that these figures are the ones on the tags.
pub spec fn retags(before: State, after: State, id: Text, sku: Text, day: Day) -> Bool {
  before.offer_of(id, sku, day) is not none
    and before.products.row(sku) is not none
    and after.figures_on(sku, day) != before.figures_on(sku, day)
}

pub spec fn keeps_overrides(before: State, after: State) -> Bool {
  every key: Text {
    before.overrides.row(key) is none or after.overrides.row(key) == before.overrides.row(key)
  }
}

// Rule 6. A new product may bring its history along.
pub spec fn keeps_past(before: State, after: State, today: Day) -> Bool {
  every sku: Text {
    every day: Day {
      if day <= today and before.products.row(sku) is not none {
        after.prices_on(sku, day) == before.prices_on(sku, day)
      }
    }
  }
}

// Rule 8.
pub spec fn keeps_price_setters(before: State, after: State, today: Day, user_id: Text) -> Bool {
  before.roles.row(user_id) == :finance or every sku: Text {
    if after.products.row(sku)?.regular_prices != before.products.row(sku)?.regular_prices {
      before.roles.row(user_id) == :director and is_frozen(before, today) and any key: Text {
        before.overrides.row(key) is none
          and after.overrides.row(key) is some(override)
          and override.stamp.by == user_id
          and override.subject is :set_prices(named, _)
          and named == sku
      }
    }
  }
}

// The rest of rule 8, so that no planned price is lost unseen.
pub spec fn keeps_replaced_prices(before: State, after: State, today: Day) -> Bool {
  every key: Text {
    if before.overrides.row(key) is none and after.overrides.row(key) is some(override) {
      lists_prices(override, before, after, today)
    }
  }
}

pub spec fn lists_prices(override: Override, before: State, after: State, today: Day) -> Bool {
  :set_prices(sku, prices) = override.subject else return true
  prices is some(change)
    and before.products.row(sku) is some(was)
    and after.products.row(sku) is some(now)
    and change.before == was.regular_prices.filter(price => today < price.from)
    and change.after == now.regular_prices.filter(price => today < price.from)
}

// Rule 10.
pub spec fn keeps_frozen_days(before: State, after: State, today: Day, user_id: Text) -> Bool {
  every day: Day {
    if is_frozen(before, today)
        and today <= day
        and is_frozen(before, day)
        and not is_frozen(after, day) {
      before.roles.row(user_id) == :director and any key: Text {
        before.overrides.row(key) is none
          and after.overrides.row(key) is some(override)
          and override.stamp.by == user_id
          and override.subject is :set_freezes(change)
          and change.before == before.policy.freezes
          and change.after == after.policy.freezes
      }
    }
  }
}

// Rule 1's limit on length. Once approved, a sale can only lose days, as `keeps_sale` says.
pub spec fn keeps_claims_short(before: State, after: State) -> Bool {
  every id: Text {
    if before.sales.row(id)?.approval() is none
        and after.sales.row(id) is some(sale)
        and sale.stage is :approved(_)
        and sale.terms.former_prices.size > 0 {
      Int(sale.terms.days.through)
        < Int(sale.terms.days.from) + before.policy.claim_rule.longest_days
    }
  }
}

// A new discount order only applies to days on which nothing stacks.
pub spec fn keeps_orders(before: State, after: State) -> Bool {
  every id: Text {
    every sku: Text {
      every day: Day {
        if before.offer_of(id, sku, day)?.stacks == true {
          order_on(after.policy.orders, day) == order_on(before.policy.orders, day)
        }
      }
    }
  }
}

// A sale keeps its terms. It's approved before it begins, under the rule that's in force, and from
// then on it can only lose days that are still to come.
pub spec fn keeps_sale(before: State, after: State, id: Text, today: Day) -> Bool {
  was = before.sales.row(id) else return after.sales.row(id)?.approval() is none
  now = after.sales.row(id) else return false
  now.terms == was.terms and match (was.stage, now.stage) {
    (:approved(earlier), :approved(later)) => later.rule == earlier.rule
      and (later.stop == earlier.stop
        or (later.stop is some(stop)
          and today <= stop.last_day <= (earlier.stop?.last_day else stop.last_day)))
    (:approved(_), _) => false
    (_, :approved(approval)) => approval.rule == before.policy.claim_rule
      and approval.stop is none
      and today < now.terms.days.from
    else => true
  }
}

pub spec fn keeps_record(before: State, after: State, today: Day) -> Bool {
  keeps_past(before, after, today)
    and keeps_orders(before, after)
    and keeps_overrides(before, after)
    and every id: Text { keeps_sale(before, after, id, today) }
}

// For final items, rule 6 takes this as well as `keeps_record`, as tag_laws.stet shows.
pub spec fn keeps_labels(before: State, after: State, today: Day) -> Bool {
  (every sku: Text {
    every day: Day {
      if day <= today and before.products.row(sku) is some(was) {
        after.products.row(sku)?.name_on(day) == was.name_on(day)
      }
    }
  })
    and every day: Day {
      if day <= today {
        order_on(after.policy.orders, day) == order_on(before.policy.orders, day)
      }
    }
}

// Rule 14. tag_laws.stet shows what this means for the tags.
pub spec fn keeps_all_but_names(before: State, after: State) -> Bool {
  if renames(before, after) {
    after.policy == before.policy
      and (every id: Text { after.sales.row(id) == before.sales.row(id) })
      and every sku: Text {
        after.products.row(sku)?.cost == before.products.row(sku)?.cost
          and after.products.row(sku)?.regular_prices == before.products.row(sku)?.regular_prices
      }
  }
}

pub spec fn renames(before: State, after: State) -> Bool {
  any sku: Text {
    any day: Day {
      before.products.row(sku) is some(was)
        and after.products.row(sku)?.name_on(day) != was.name_on(day)
    }
  }
}
