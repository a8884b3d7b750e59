// The rules for what takes a director's override, and for what an override has to say. rules.stet
// holds every write to them. `added` is the write's `new_overrides`, and `frozen` has the approved
// sales that it alters during a freeze.
import ./days { Day, planned }
import ./override { Override }
import ./promises
import ./sale { Stamp }
import ./state { is_one_write, State }
import ./table_changes { changed_keys }

pub fn keeps_old_overrides(before: State, after: State) -> Bool {
  claim if result and is_one_write(before, after) { promises.keeps_overrides(before, after) }

  after.overrides.all_old_rows(before.overrides, _ => false)
}

pub fn new_overrides(before: State, after: State) -> List<Override> {
  claim if is_one_write(before, after) { are_new(result, before, after) }

  changed_keys(before.overrides, after.overrides).filter_map(key => {
    if before.overrides.has(key) { none } else { after.overrides.get(key) }
  })
}

// The list has each override that the write adds, and no other.
pub spec fn are_new(added: [Override], before: State, after: State) -> Bool {
  (every override in added {
    any key: Text {
      before.overrides.row(key) is none and after.overrides.row(key) == override
    }
  })
    and every key: Text {
      if before.overrides.row(key) is none and after.overrides.row(key) is some(override) {
        added.has(override)
      }
    }
}

pub fn covers_frozen_sales(
  added: [Override],
  frozen: [Text],
  before: State,
  user_id: Text,
) -> Bool {
  frozen.is_empty() or (is_director(before, user_id) and not added.is_empty())
}

pub fn names_director_and_sales(
  added: [Override],
  frozen: [Text],
  before: State,
  stamp: Stamp,
) -> Bool {
  added.all(override => {
    is_director(before, stamp.by)
      and override.stamp == stamp
      and has_same_sales(override.altered_sales, frozen)
  })
}

fn has_same_sales(a: [Text], b: [Text]) -> Bool {
  claim if result {
    every id in b { a.has(id) }
  }

  a.sorted() == b.sorted()
}

pub fn covers_new_prices(
  added: [Override],
  before: State,
  after: State,
  today: Day,
  user_id: Text,
) -> Bool {
  claim if result and is_one_write(before, after) and are_new(added, before, after) {
    promises.keeps_price_setters(before, after, today, user_id)
  }

  if before.roles.get(user_id) == :finance { return true }

  may_override = is_director(before, user_id) and before.policy.is_frozen(today)
  after.products.all_changes(before.products, (sku, was, now) => {
    was?.regular_prices == now?.regular_prices
      or (may_override and added.any(override => {
        override.stamp.by == user_id and override.subject is :set_prices(named, _) and named == sku
      }))
  })
}

pub fn covers_freed_days(
  added: [Override],
  before: State,
  after: State,
  today: Day,
  user_id: Text,
) -> Bool {
  claim if result and are_new(added, before, after) {
    promises.keeps_frozen_days(before, after, today, user_id)
  }

  (was, now) = (before.policy.freezes, after.policy.freezes)
  if was == now or not before.policy.is_lifted_by(now, today) { return true }

  is_director(before, user_id) and added.any(override => {
    override.stamp.by == user_id
      and override.subject is :set_freezes(change)
      and change.before == was
      and change.after == now
  })
}

pub fn lists_replaced_prices(added: [Override], before: State, after: State, today: Day) -> Bool {
  claim if result and are_new(added, before, after) {
    promises.keeps_replaced_prices(before, after, today)
  }

  added.all(override => has_true_prices(override, before, after, today))
}

fn has_true_prices(override: Override, before: State, after: State, today: Day) -> Bool {
  claim if result { promises.lists_prices(override, before, after, today) }

  :set_prices(sku, prices) = override.subject else return true
  prices is some(change)
    and before.products.get(sku) is some(was)
    and change.before == planned(was.regular_prices, today)
    and change.after == planned(after.product(sku).regular_prices, today)
}

fn is_director(state: State, user_id: Text) -> Bool { state.roles.get(user_id) == :director }
