// The rules for products, which rules.stet holds every write to.
import ./days { Day, has_same_past }
import ./losses
import ./promises
import ./state { is_one_write, State }
import ./table_changes { changed_keys }

pub fn keeps_past_prices(before: State, after: State, today: Day) -> Bool {
  claim every sku: Text {
    every day: Day {
      if result
          and is_one_write(before, after)
          and day <= today
          and before.products.row(sku) is not none {
        after.regular_price_on(sku, day) == before.regular_price_on(sku, day)
      }
    }
  }

  after.products.all_changes(before.products, (_, old_product, new_product) => {
    was = old_product else return true
    new_product is some(now) and has_same_past(now.regular_prices, was.regular_prices, today)
  })
}

pub fn keeps_past_names(before: State, after: State, today: Day) -> Bool {
  after.products.all_changes(before.products, (_, old_product, new_product) => {
    was = old_product else return true
    new_product is some(now)
      and now.original_name == was.original_name
      and has_same_past(now.new_names, was.new_names, today)
  })
}

pub fn keeps_day_added(before: State, after: State, today: Day) -> Bool {
  after.products.all_changes(before.products, (_, old_product, now) => {
    now?.added_on == if old_product is some(was) { was.added_on } else { today }
  })
}

pub fn leaves_losses_to_finance(before: State, after: State, today: Day, user_id: Text) -> Bool {
  claim if result and is_one_write(before, after) {
    promises.keeps_margins(before, after, today, user_id)
  }

  before.roles.get(user_id) == :finance
    or changed_keys(before.products, after.products).all(sku => {
      not before.products.has(sku) or not losses.deepens_loss(before, after, sku, today)
    })
}

pub fn renaming_changes_only_names(before: State, after: State) -> Bool {
  claim if result and is_one_write(before, after) { promises.keeps_all_but_names(before, after) }

  keeps_names = after.products.all_changes(before.products, (_, old_product, now) => {
    was = old_product else return true
    now?.has_names_of(was) == true
  })

  if keeps_names { return true }

  after.policy == before.policy
    and after.sales.all_changes(before.sales, (_, was, now) => was == now)
    and after.products.all_changes(before.products, (_, was, now) => {
      was?.cost == now?.cost and was?.regular_prices == now?.regular_prices
    })
}
