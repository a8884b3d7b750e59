import server/scenarios { day, wait }
import ./scenes { Proposal, is_refused, new_prices, open_shop, sold_since, with_server }

with scenarios

// In a shop whose price began on March 2, this has 30 days behind it, and so 2 to spare.
const april = Proposal { from: "2027-04-01", through: "2027-04-07", former_prices: `{"coat":100}` }

test "an earlier sale may use up a later claim's spare days, and no more" {
  with_server(() => {
    shop = open_shop(sold_since("2027-03-02"))
    later = shop.run(april.stacking())
    _ = shop.run(Proposal { from: "2027-03-10", through: "2027-03-11", stacks: true })

    for kind in ["markdown", "coupon"] {
      refused = shop.approve(shop.propose(Proposal {
        kind,
        from: "2027-03-31",
        through: "2027-03-31",
        stacks: true,
      }))

      expect is_refused(refused, 409, "breaks_approved_claim")
      expect later.ends_with(refused.text_at("check.broken_claims.0.sale"))
      expect refused.int_at("check.broken_claims.0.days_charged") == 27
    }

    expect shop.lowest_on("2027-03-31") == "100.00"
    _ = shop.run(Proposal { from: "2027-04-01", through: "2027-04-30", stacks: true })
  })
}

test "a regular price can't take away a claim's days, or its saving" {
  with_server(() => {
    (shop, path) = (open_shop(sold_since("2027-03-02")), "/products/coat/prices")
    _ = shop.run(april)
    wait(day)
    too_early = shop.finance.put(path, new_prices([("2027-03-29", "99")]))
    expect is_refused(too_early, 409, "breaks_approved_claim")

    too_high = shop.finance.put(path, new_prices([("2027-04-07", "125")]))
    expect too_high.json_at("broken_claims.0.is_saving") == "false"
    expect shop.finance.put(path, new_prices([("2027-03-30", "99")])).status() == 200
  })
}

test "a claim is held to the rule that it was approved under" {
  with_server(() => {
    shop = open_shop(sold_since("2027-03-02"))
    later = shop.run(april)
    lenient = `{"days_required":1,"lookback_days":90,"coupon_days_count":true}`
    expect shop.compliance.put("/policy/former-prices", lenient).status() == 204
    expect is_refused(shop.approve(shop.propose(Proposal {})), 409, "breaks_approved_claim")
    expect shop.buyer.get("{later}/check").int_at("products.0.savings_claim.days_required") == 28
  })
}

test "a markdown can't be canceled while a later claim relies on its price" {
  with_server(() => {
    shop = open_shop()
    earlier = shop.run(Proposal { from: "2027-03-02", through: "2027-03-31", stacks: true })
    later =
      shop.run(Proposal { ..april, discount: `{"percent_off":30}`, former_prices: `{"coat":80}` })
    expect is_refused(shop.cancel(earlier), 409, "breaks_approved_claim")

    shorter = Proposal {
      from: "2027-03-05",
      through: "2027-03-31",
      replaces: earlier,
      stacks: true,
    }

    expect is_refused(shop.approve(shop.propose(shorter)), 409, "breaks_approved_claim")
    expect shop.cancel(later).status() == 200 and shop.cancel(earlier).status() == 200
  })
}
