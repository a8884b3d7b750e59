// The rules in NOTES.md, as they apply to one write. They look at every row and every day, and
// share nothing with the code that works out what a write bears on. rules.stet proves that a write
// which passes its checks keeps them.
import ./calendar { order_on }
import ./days { Day }
import ./state { State }

// Rule 6. A new product may bring its history along.
pub spec fn keeps_past(before: State, after: State, today: Day) -> Bool {
  every sku: Text {
    every day: Day {
      if day <= today and before.products.row(sku) is not none {
        after.prices_on(sku, day) == before.prices_on(sku, day)
      }
    }
  }
}

// A new discount order only applies to days on which nothing stacks.
pub spec fn keeps_orders(before: State, after: State) -> Bool {
  every id: Text {
    every sku: Text {
      every day: Day {
        if before.offer_of(id, sku, day)?.stacks == true {
          order_on(after.policy.orders, day) == order_on(before.policy.orders, day)
        }
      }
    }
  }
}

// A sale keeps its terms. It's approved before it begins, under the rule that's in force, and from
// then on it can only lose days that are still to come.
pub spec fn keeps_sale(before: State, after: State, id: Text, today: Day) -> Bool {
  was = before.sales.row(id) else return after.sales.row(id)?.approval() is none
  now = after.sales.row(id) else return false
  now.terms == was.terms and match (was.stage, now.stage) {
    (:approved(earlier), :approved(later)) => later.rule == earlier.rule
      and (later.stop == earlier.stop
        or (later.stop is some(stop)
          and today <= stop.last_day <= (earlier.stop?.last_day else stop.last_day)))
    (:approved(_), _) => false
    (_, :approved(approval)) => approval.rule == before.policy.claim_rule
      and approval.stop is none
      and today < now.terms.days.from
    else => true
  }
}

pub spec fn keeps_record(before: State, after: State, today: Day) -> Bool {
  keeps_past(before, after, today)
    and keeps_orders(before, after)
    and every id: Text { keeps_sale(before, after, id, today) }
}
