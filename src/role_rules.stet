// Who may change what in the stored data. Each rule is proved for every route, and is also checked
// on every write.
import server/saved_state { Tx }
import ./state { admin_level, State }

pub fn guard_roles(before: State, after: State, edit tx: Tx) {
  State { policy, roles, products, sales, .. } = after

  // With one role for life, nobody can review a sale that they proposed.
  roles_are_fixed =
    roles.all_changes(before.roles, (_, old_role, _) => old_role is none and tx.role == admin_level)
  kept_roles_are_fixed =
    tx.keeps_rule("a role is given once, by the administrator", roles_are_fixed)
  proved require kept_roles_are_fixed

  is_finance = before.roles.get(tx.user_id) == :finance
  costs_by_finance = products.all_changes(before.products, (_, old_product, new_product) => {
    is_finance or old_product?.cost == new_product?.cost
  })

  kept_costs_by_finance =
    tx.keeps_rule("only finance adds a product or changes its cost", costs_by_finance)
  proved require kept_costs_by_finance

  names_by_finance = products.all_changes(before.products, (_, was, now) => {
    is_finance or (was is some(earlier) and now?.has_names_of(earlier) == true)
  })

  kept_names_by_finance = tx.keeps_rule("only finance changes a product's name", names_by_finance)
  proved require kept_names_by_finance

  is_director = before.roles.get(tx.user_id) == :director
  freezes_by_director = is_director or policy.freezes == before.policy.freezes
  kept_freezes_by_director = tx.keeps_rule("only a director moves a freeze", freezes_by_director)
  proved require kept_freezes_by_director

  orders_by_director = is_director or policy.orders == before.policy.orders
  kept_orders_by_director =
    tx.keeps_rule("only a director states the discount order", orders_by_director)
  proved require kept_orders_by_director

  is_compliance = before.roles.get(tx.user_id) == :compliance
  rule_by_compliance = is_compliance or policy.claim_rule == before.policy.claim_rule
  kept_rule_by_compliance =
    tx.keeps_rule("only compliance changes the rule for former prices", rule_by_compliance)
  proved require kept_rule_by_compliance

  reviews_by_role = sales.all_changes(before.sales, (_, was, now) => {
    keeps_finance = match was {
      some(earlier) => now?.has_finance_review_of(earlier) == true
      none => now?.finance_review is none
    }

    (is_finance or keeps_finance)
      and (is_compliance or was?.compliance_review == now?.compliance_review)
  })

  kept_reviews_by_role =
    tx.keeps_rule("each review is written by its own reviewer", reviews_by_role)
  proved require kept_reviews_by_role

  // A rejection is a reviewer's.
  decided_by_owner = sales.all_changes(before.sales, (_, old_sale, new_sale) => {
    (some(was), some(now)) = (old_sale, new_sale) else return true
    now.stage == was.stage
      or if now.stage is :rejected {
        is_finance or is_compliance
      } else {
        is_director or was.proposed.by == tx.user_id
      }
  })

  kept_decided_by_owner =
    tx.keeps_rule("a sale is decided by its buyer, a director or a reviewer", decided_by_owner)
  proved require kept_decided_by_owner
}
