// The rules for how a sale may change, which rules.stet holds every write to.
import ./days { Day }
import ./sale { Approval, Sale }
import ./state { State }

pub fn keeps_terms(before: State, after: State) -> Bool {
  after.sales.all_changes(before.sales, (_, was, now) => {
    was is none or (was?.terms == now?.terms and was?.proposed == now?.proposed)
  })
}

pub fn only_moves_forward(before: State, after: State, today: Day) -> Bool {
  after.sales.all_changes(before.sales, (_, was, now) => {
    sale = now else return false
    if was is some(earlier) { is_next_stage(earlier, sale, today) } else { sale.stage is :pending }
  })
}

fn is_next_stage(was: Sale, now: Sale, today: Day) -> Bool {
  match was.stage {
    :pending => {
      approval = now.approval() else return true
      approval.stop is none and now.terms.days.from > today
    }
    :approved(approval) => {
      stop = now.approval()?.stop else return false
      is_only_stopped = now == Sale { ..was, stage: :approved(Approval { ..approval, stop }) }
      is_only_stopped
        and was.runs_after(today)
        and today <= stop.last_day <= (approval.stop?.last_day else stop.last_day)
    }
    :rejected | :withdrawn(_) => false
  }
}

pub fn keeps_claim_rule(before: State, after: State) -> Bool {
  after.sales.all_changes(before.sales, (_, was, now) => {
    approval = now?.approval() else return true
    approval.rule == (was?.approval()?.rule else before.policy.claim_rule)
  })
}

pub fn keeps_discount_order(before: State, after: State, today: Day) -> Bool {
  orders = after.policy.orders
  orders == before.policy.orders or not before.is_order_in_use(orders, today)
}

// Claims are found through a sale's products, so one about any other would never be examined.
pub fn advertises_own_products(before: State, after: State) -> Bool {
  after.sales.all_changes(before.sales, (_, was, now) => {
    sale = now else return true
    was is not none or sale.terms.covers(sale.terms.former_prices.keys())
  })
}

// An approved sale can only lose days, so it's enough to look at one when it's approved.
pub fn ends_earlier_versions(before: State, after: State) -> Bool {
  after.sales.all_changes(before.sales, (id, was, now) => {
    first_day = now?.running_days()?.from else return true
    was?.approval() is not none
      or not after.earlier_versions(id)
        .any(earlier => after.sale(earlier).runs_after(first_day - 1))
  })
}

pub fn keeps_amendment_links(before: State, after: State) -> Bool {
  after.sales.all_changes(before.sales, (id, was, now) => {
    link = now?.replaced_by()
    link == was?.replaced_by()
      or (link is some(later)
        and before.sales.get(later)?.status() == :pending
        and after.sale(later).status() is :approved
        and after.earlier_versions(later).has(id))
  })
}
