import server/scenarios { day, wait }
import ./scenes { coupons_first_from, hire, hire_everyone, is_refused, with_server }

with scenarios

test "the compliance officer sets the rule for former prices" {
  with_server(() => {
    shop = hire_everyone()
    rule = `{"days_required":30,"lookback_days":30,"coupon_days_count":true}`
    expect shop.buyer.get("/policy").int_at("former_prices.days_required") == 28
    expect shop.buyer.put("/policy/former-prices", rule).status() == 403
    expect shop.compliance.put("/policy/former-prices", rule).status() == 204
    expect shop.buyer.get("/policy").json_at("former_prices") == rule

    impossible = `{"days_required":31,"lookback_days":30,"coupon_days_count":true}`
    expect shop.compliance.put("/policy/former-prices", impossible).status() == 400
  })
}

test "a new discount order has every step, and starts tomorrow at the earliest" {
  with_server(() => {
    (director, path) = (hire("dee", "director"), "/policy/discount-orders")
    repeated = coupons_first_from("2027-03-02").replace("coupon_amount", "coupon_percent")
    expect director.put(path, repeated).status() == 400
    expect is_refused(director.put(path, coupons_first_from("2027-03-01")), 409, "starts_too_soon")
    expect director.put(path, coupons_first_from("2027-03-02")).status() == 204
    expect director.get("/policy").text_at("discount_order_today.0") == "markdown_percent"
    wait(day)
    expect director.get("/policy").text_at("discount_order_today.0") == "coupon_amount"
  })
}

test "a director sets the freeze, which includes its first and last days" {
  with_server(() => {
    shop = hire_everyone()
    freezes = `{"freezes":[{"from":"2027-03-02","through":"2027-03-03"}]}`
    expect shop.buyer.put("/policy/freezes", freezes).status() == 403
    expect shop.director.put("/policy/freezes", freezes).status() == 204
    for is_frozen in ["false", "true", "true", "false"] {
      expect shop.buyer.get("/policy").json_at("is_frozen") == is_frozen
      wait(day)
    }
  })
}
