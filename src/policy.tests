import server/scenarios { day, wait }
import ./scenes {
  Proposal, coupons_first_from, hire, hire_everyone, is_refused, open_shop, spans, with_server,
}

with scenarios

test "the compliance officer sets the rule for former prices" {
  with_server(() => {
    shop = hire_everyone()
    rule = `{"days_required":30,"lookback_days":30,"coupon_days_count":true,"longest_days":14}`
    expect shop.buyer.get("/policy").int_at("former_prices.longest_days") == 60
    expect shop.buyer.get("/policy").int_at("former_prices.days_required") == 28
    expect shop.buyer.put("/policy/former-prices", rule).status() == 403
    expect shop.compliance.put("/policy/former-prices", rule).status() == 204
    expect shop.buyer.get("/policy").json_at("former_prices") == rule

    impossible = `{"days_required":31,"lookback_days":30,"coupon_days_count":true}`
    expect shop.compliance.put("/policy/former-prices", impossible).status() == 400
  })
}

test "`longest_days` is from 1 to 366, and stays as it is if it's left out" {
  with_server(() => {
    shop = hire_everyone()
    for days in [1, 366, 14] { expect shop.limit_claims_to(days).status() == 204 }
    for days in [0, 367] { expect shop.limit_claims_to(days).status() == 400 }

    rest = `{"days_required":30,"lookback_days":30,"coupon_days_count":true}`
    expect shop.compliance.put("/policy/former-prices", rest).status() == 204
    expect shop.buyer.get("/policy").json_at("former_prices")
      == rest.replace("}", `,"longest_days":14}`)
  })
}

test "a new discount order has every step, and starts tomorrow at the earliest" {
  with_server(() => {
    (director, path) = (hire("dee", "director"), "/policy/discount-orders")
    repeated = coupons_first_from("2027-03-02").replace("coupon_amount", "coupon_percent")
    expect director.put(path, repeated).status() == 400
    expect is_refused(director.put(path, coupons_first_from("2027-03-01")), 409, "starts_too_soon")
    expect director.put(path, coupons_first_from("2027-03-02")).status() == 204
    expect director.get("/policy").text_at("discount_order_today.0") == "markdown_percent"
    wait(day)
    expect director.get("/policy").text_at("discount_order_today.0") == "coupon_amount"
  })
}

test "a director sets the freeze, which includes its first and last days" {
  with_server(() => {
    shop = hire_everyone()
    freezes = `{"freezes":[{"from":"2027-03-02","through":"2027-03-03"}]}`
    expect shop.buyer.put("/policy/freezes", freezes).status() == 403
    expect shop.director.put("/policy/freezes", freezes).status() == 204
    for is_frozen in ["false", "true", "true", "false"] {
      expect shop.buyer.get("/policy").json_at("is_frozen") == is_frozen
      wait(day)
    }
  })
}

test "in a freeze, freeing a day takes the director's reason, which is kept" {
  with_server(() => {
    shop = open_shop()
    sale = shop.run(Proposal {})
    expect shop.freeze([(-5, 30)]).status() == 204
    policy = shop.buyer.get("/policy").body
    expect is_refused(shop.freeze([]), 409, "needs_override")
    expect is_refused(shop.freeze([(-5, 0)]), 409, "needs_override")
    expect is_refused(shop.freeze([(0, 10), (12, 30)]), 409, "needs_override")
    expect shop.freeze([], " ").status() == 400
    expect shop.buyer.put("/policy/freezes", `{"freezes":[],"override":"Mine"}`).status() == 403
    expect shop.buyer.get("/policy").body == policy

    expect shop.freeze([], "Stock recall").status() == 204
    kept = shop.buyer.get("/overrides")
    expect kept.int_at("items.size") == 1 and kept.text_at("items.0.reason") == "Stock recall"
    expect kept.json_at("items.0.subject")
      == `{"set_freezes":{"before":[{"from":"2027-02-24","through":"2027-03-31"}],"after":[]}}`
    expect kept.json_at("items.0.altered_sales") == "[]"
    expect kept.text_at("items.0.stamp.by") == shop.buyer.get("/staff").text_at("staff.3.id")
    expect kept.is_time_near("items.0.stamp.at", 0s)
    expect shop.cancel(sale).status() == 200
  })
}

test "a change that keeps every frozen day to come needs no reason, and leaves no record" {
  with_server(() => {
    shop = hire_everyone()
    expect shop.freeze([(-5, 30)]).status() == 204
    expect shop.freeze([(0, 10), (11, 40)]).status() == 204
    expect shop.freeze([(0, 10), (11, 40)], "Just in case").status() == 204
    expect shop.buyer.get("/policy").json_at("freezes") == spans([(0, 10), (11, 40)])
    expect shop.buyer.get("/overrides").int_at("items.size") == 0
  })
}

test "a freeze that hasn't begun can be called off with no reason, and leaves no record" {
  with_server(() => {
    shop = hire_everyone()
    expect shop.freeze([(1, 30)]).status() == 204 and shop.freeze([]).status() == 204
    expect shop.buyer.get("/overrides").int_at("items.size") == 0
  })
}
