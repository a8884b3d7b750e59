// Who may do what. Employees may read everything, and the storefront only prices that are final.
import error
import server/http { SignedIn }
import server/saved_state { Tx }
import server/verbs
import ./days { Day, day_at }
import ./override { Reason }
import ./sale { Stamp }
import ./state { database, Role, State }

// The caller of a route that isn't for the storefront. The administrator is one too.
pub check Employee { pub readonly id: Text }

pub Employee is verbs.Caller<Text> {
  checks = ["not storefront"]
  fn admit(take by: SignedIn<Text>, _given: (), edit _tx: verbs.NoDatabase) -> Employee {
    if database.state().roles.get(by.id) == :storefront { fail wrong_role() }
    Employee { id: by.id }
  }
}

pub fn permit_day(role: Role?, day: Day, today: Day) {
  if role == :storefront and day > today {
    fail error.forbidden("That day's prices aren't out yet.", code: "not_yet")
  }
}

pub type Action =
  | propose
  | manage_sale
  | review_prices
  | review_claims
  | keep_groups
  | keep_catalog
  | set_prices
  | set_claim_rule
  | set_discount_order
  | set_freezes

// Buyers don't keep the catalog, or they could edit the costs and the history that they're judged
// by.
table may(role: Role, action: Action) -> Bool {
  :buyer      | :keep_groups or :propose or :manage_sale => true
  :finance    | :keep_catalog or :set_prices or :review_prices => true
  :compliance | :set_claim_rule or :review_claims        => true
  :director   | :set_discount_order or :set_freezes or :set_prices or :manage_sale => true
  _           | _                                        => false
}

// Who is making a change, and when. `override` is a director's reason for acting despite a freeze.
pub data Actor { id: Text, role: Role, now: Moment, today: Day, override: Reason? = none }

pub fn Actor.stamp(self) -> Stamp { Stamp { by: @id, at: @now } }

// Fails with 403 if anyone but a director has given a reason.
pub fn Actor.overriding(self, reason: Reason?) -> Actor {
  if reason is not none and @role is not :director { fail wrong_role() }
  Actor { ..self, override: reason }
}

// Regular prices are finance's, but a director can set them as an override during a freeze.
pub fn permit_setting_prices(state: State, tx: Tx, reason: Reason?) -> Actor {
  actor = permit(state, tx, :set_prices).overriding(reason)
  is_override = reason is not none and state.policy.is_frozen(actor.today)
  if actor.role is :director and not is_override { fail wrong_role() }
  actor
}

// Fails with 403 unless the change is for someone whose role allows this action.
pub fn permit(state: State, tx: Tx, action: Action) -> Actor {
  role = state.roles.get(tx.user_id) else fail wrong_role()
  if not may(role, action) { fail wrong_role() }
  Actor { id: tx.user_id, role, now: tx.now, today: day_at(tx.now) }
}

// A sale is managed by the buyer who proposed it, or by a director.
pub fn permit_for_sale(state: State, tx: Tx, id: Str) -> Actor {
  actor = permit(state, tx, :manage_sale)
  proposer = error.found(state.sales.read(id, sale => sale.proposed.by))
  if proposer != actor.id and actor.role is not :director {
    fail error.forbidden("Another buyer proposed that sale.", code: "not_your_sale")
  }

  actor
}

fn wrong_role() -> error.Error {
  error.forbidden("Your role may not do this.", code: "wrong_role")
}
