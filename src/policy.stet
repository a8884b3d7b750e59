// The routes for store policy: the rule for former prices, the discount order and the freezes.
import error
import json { Json }
import server/http { Request, Response, SignedIn }
import server/verbs { Verbs }
import ./access { Employee }
import ./calendar { order_on }
import ./days { Day, Span, day_at, rescheduled }
import ./former_prices { ClaimRule, DayCount }
import ./override { FreezeChange, Reason }
import ./overrides
import ./pricing { DiscountOrder }
import ./state { database, DiscountOrders }

pub fn add_routes(edit router: http.Router<Text>) {
  router.read("GET /policy", show)
  router.write("PUT /policy/former-prices", set_claim_rule)
  router.write("PUT /policy/discount-orders", set_orders)
  router.write("PUT /policy/freezes", set_freezes)
}

data PolicyView is Json {
  today: Day,
  former_prices: ClaimRule,
  discount_order_today: DiscountOrder,
  discount_orders: DiscountOrders,
  freezes: List<Span>,
  is_frozen: Bool,
}

fn show(_: Employee) -> PolicyView {
  (policy, today) = (database.state().policy, day_at(Clock.now()))
  PolicyView {
    today,
    former_prices: policy.claim_rule,
    discount_order_today: order_on(policy.orders, today),
    discount_orders: policy.orders,
    freezes: policy.freezes,
    is_frozen: policy.is_frozen(today),
  }
}

data NewRule {
  days_required: DayCount,
  lookback_days: DayCount,
  coupon_days_count: Bool,
  longest_days: DayCount? = none,
} where days_required <= lookback_days, "can't require more days than it looks back"

NewRule is Json

fn set_claim_rule(caller: SignedIn<Text>, request: Request, new: NewRule) -> Response {
  database.write(request, caller, (state, tx) => {
    _ = access.permit(state, tx, :set_claim_rule)
    state.policy.claim_rule = ClaimRule {
      days_required: new.days_required,
      lookback_days: new.lookback_days,
      coupon_days_count: new.coupon_days_count,
      longest_days: new.longest_days else state.policy.claim_rule.longest_days,
    }

    http.empty(204)
  })
}

data NewOrders is Json { discount_orders: DiscountOrders }

// Replaces all the orders that are scheduled after today.
fn set_orders(caller: SignedIn<Text>, request: Request, new: NewOrders) -> Response {
  database.write(request, caller, (state, tx) => {
    actor = access.permit(state, tx, :set_discount_order)
    orders = rescheduled(state.policy.orders, new.discount_orders, actor.today)
    if state.is_order_in_use(orders, actor.today) {
      fail error.conflict(
        "An approved sale stacks on a day whose order would change.",
        code: "order_in_use",
      )
    }

    state.policy.orders = orders
    http.empty(204)
  })
}

data NewFreezes is Json { freezes: List<Span>, override: Reason? = none }

fn set_freezes(caller: SignedIn<Text>, request: Request, new: NewFreezes) -> Response {
  database.write(request, caller, (state, tx) => {
    actor = access.permit(state, tx, :set_freezes).overriding(new.override)
    is_lifted = state.policy.is_lifted_by(new.freezes, actor.today)
    if is_lifted and actor.override is none {
      fail error.conflict(
        "During the freeze, only a director's override can free a frozen day.",
        code: "needs_override",
      )
    }

    before = replace(edit state.policy.freezes, new.freezes)
    if is_lifted {
      change = FreezeChange { before, after: new.freezes }
      overrides.record(edit state, edit tx, actor, :set_freezes(change), [])
    }

    http.empty(204)
  })
}
