import ./calendar { Run }
import ./days { Dated }
import ./pricing { Offer }

fn fifth_off(from: Day, through: Day, kind: Kind = :markdown) -> Run {
  offer = Offer { kind, discount: :percent_off(20), stacks: true }
  Run { sale: "", days: Span { from, through }, offer }
}

// The sale under test is a fifth off, on days 100 to 106, so it looks back at days 10 to 99.
const was_100 = Claim {
  former_price: 100,
  days: Span { from: 100, through: 106 },
  kind: :markdown,
  rule: usual_rule,
}

fn Claim.tried_on(self, calendar: Calendar) -> Evidence {
  @examine(Timeline(calendar, Span { from: 0, through: 200 }))
}

fn at_100_since(from: Day, others: [Run] = []) -> Calendar {
  Calendar { regular_prices: [Dated { from, value: 100 }], runs: [fifth_off(100, 106)] + others }
}

test "a former price needs the required days, and one fewer won't do" {
  expect was_100.tried_on(at_100_since(72))
    == Evidence { days_charged: 28, is_saving: true, holds: true }
  expect was_100.tried_on(at_100_since(73))
    == Evidence { days_charged: 27, is_saving: true, holds: false }
}

test "only days in the lookback count, and they needn't be in a row" {
  expect was_100.tried_on(at_100_since(0)).days_charged == 90
  expect was_100.tried_on(at_100_since(0, [fifth_off(11, 98)])).days_charged == 2
}

test "a price that was never charged has no days" {
  expect Claim { ..was_100, former_price: 100.01 }.tried_on(at_100_since(0)).days_charged == 0
}

test "a marked-down price can be the former price" {
  calendar = at_100_since(0, [fifth_off(70, 106)])
  expect Claim { ..was_100, former_price: 80 }.tried_on(calendar).holds
}

test "the policy says whether days with a coupon count" {
  calendar = at_100_since(0, [fifth_off(20, 99, :coupon)])
  lenient = Claim { ..was_100, rule: ClaimRule { ..usual_rule, coupon_days_count: true } }
  expect was_100.tried_on(calendar).days_charged == 10
  expect lenient.tried_on(calendar).days_charged == 90
  expect Claim { ..lenient, former_price: 80 }.tried_on(calendar).days_charged == 0
}

test "there's no saving if a price rise cancels the markdown, even for a day" {
  var calendar = at_100_since(0, [fifth_off(100, 106, :coupon)])
  calendar.regular_prices.push(Dated { from: 106, value: 125 })
  expect was_100.tried_on(calendar) == Evidence { days_charged: 90, is_saving: false, holds: false }
  expect Claim { ..was_100, kind: :coupon }.tried_on(calendar).holds
}
