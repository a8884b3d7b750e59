import server/scenarios { Reply, start }
import ./scenes {
  Article, Proposal, accept, date, is_refused, log_in, low_cost, markdown, open_shop, sold_since,
  with_server,
}

with scenarios

const half_price = Proposal { discount: `{"percent_off":50}` }
const was_100 = Proposal { former_prices: `{"coat":100}` }

fn down_to(price: Str) -> Text {
  `{"verdict":"accept","floors":{"coat":PRICE}}`.replace("PRICE", price)
}

test "a price below cost waits until finance accepts one that low" {
  with_server(() => {
    shop = open_shop()
    sale = shop.propose(half_price)
    for other in [shop.buyer, shop.compliance, shop.director] {
      expect other.post("{sale}/finance-review", down_to("50")).status() == 403
    }

    expect shop.finance.post("{sale}/finance-review", down_to("50").replace("coat", "hat")).status()
      == 400
    for review in [Text(accept), down_to("50.01")] {
      expect shop.finance.post("{sale}/finance-review", review).status() == 200
      expect is_refused(shop.approve(sale), 409, "needs_finance")
    }

    expect shop.finance.post("{sale}/finance-review", down_to("50")).status() == 200
    expect shop.approve(sale).json_at("floors") == `{"coat":50.00}`
    expect is_refused(shop.finance.post("{sale}/finance-review", accept), 409, "not_pending")
  })
}

test "finance's consent doesn't cover a lower price that another sale brings about" {
  with_server(() => {
    shop = open_shop()
    sale = shop.propose(half_price.stacking())
    _ = shop.finance.post("{sale}/finance-review", down_to("50"))
    _ = shop.run(Proposal { kind: "coupon", discount: `{"amount_off":1}`, stacks: true })
    expect shop.approve(sale).json_at("check.below_cost") == `{"coat":49.00}`
  })
}

test "finance's consent doesn't cover a higher cost than the one that it saw" {
  with_server(() => {
    shop = open_shop()
    shop.stock("hat", Article { cost: "10" })
    expect shop.buyer.put("/groups/coats", `{"skus":["coat","hat"]}`).status() == 204
    sale = shop.propose(markdown("50%", 1, 9))
    expect shop.finance.post("{sale}/finance-review", down_to("50")).status() == 200

    for (sku, cost, obstacles) in [
      ("hat", "20", "[]"),
      ("coat", "60.01", `["needs_finance"]`),
      ("coat", "60", "[]"),
      ("coat", "55", "[]"),
      ("coat", "95", `["needs_finance"]`),
    ] {
      expect shop.set_cost(sku, cost).status() == 200 and shop.obstacles_to(sale) == obstacles
    }

    expect is_refused(shop.approve(sale), 409, "needs_finance")
    expect shop.finance.post("{sale}/finance-review", down_to("50")).status() == 200
    expect shop.approve(sale).status() == 200

    losses = shop.set_cost("coat", "99")
    expect losses.int_at("below_cost.size") == 1
    expect losses.text_at("below_cost.0.from") == date(1)
      and losses.text_at("below_cost.0.through") == date(9)
    expect shop.buyer.get(sale).text_at("status") == "approved" and shop.obstacles_to(sale) == "[]"
  })
}

test "only finance's latest review counts, even if an earlier one saw a higher cost" {
  with_server(() => {
    shop = open_shop()
    sale = shop.propose(half_price)
    for cost in ["95", "60"] {
      expect shop.set_cost("coat", cost).status() == 200
      expect shop.finance.post("{sale}/finance-review", down_to("50")).status() == 200
    }

    // Nor does compliance's review renew it.
    expect shop.set_cost("coat", "70").status() == 200
    expect shop.compliance.post("{sale}/compliance-review", accept).status() == 200
    start([])
    expect is_refused(shop.approve(sale), 409, "needs_finance")
  })
}

test "two offers that are each above cost need finance if they stack to below it" {
  with_server(() => {
    shop = open_shop()
    _ = shop.run(Proposal { stacks: true })
    coupon = Proposal { kind: "coupon", discount: `{"percent_off":30}`, stacks: true }
    expect is_refused(shop.approve(shop.propose(coupon)), 409, "needs_finance")
    _ = shop.run(Proposal { ..coupon, stacks: false })
  })
}

test "a savings claim waits for the compliance officer" {
  with_server(() => {
    shop = open_shop(sold_since("2027-02-10"))  // That's just the 28 days.
    sale = shop.propose(was_100)
    for other in [shop.buyer, shop.finance, shop.director] {
      expect other.post("{sale}/compliance-review", accept).status() == 403
    }

    expect is_refused(shop.approve(sale), 409, "needs_compliance")
    expect shop.compliance.post("{sale}/compliance-review", accept).status() == 200
    expect shop.approve(sale).text_at("compliance_review.verdict") == "accept"
  })
}

test "nobody can accept a former price that lacks its days when the sale is approved" {
  with_server(() => {
    shop = open_shop(sold_since("2027-02-10"))
    sale = shop.propose(was_100)
    _ = shop.compliance.post("{sale}/compliance-review", accept)
    _ = shop.run(Proposal { from: "2027-03-09", through: "2027-03-09" })
    expect is_refused(shop.approve(sale), 409, "unsupported_claim")
    expect is_refused(shop.director.post("{sale}/approve", "\{}"), 409, "unsupported_claim")
  })
}

test "a rejection is final" {
  with_server(() => {
    shop = open_shop()
    for (reviewer, review) in [
      (shop.finance, "finance-review"),
      (shop.compliance, "compliance-review"),
    ] {
      sale = shop.propose(Proposal {})
      rejected = reviewer.post("{sale}/{review}", `{"verdict":"reject","note":"Too deep"}`)
      expect rejected.text_at("status") == "rejected" and rejected.contains("Too deep")
      expect is_refused(reviewer.post("{sale}/{review}", accept), 409, "not_pending")
      expect is_refused(shop.approve(sale), 409, "not_pending")
    }
  })
}

test "a review still stands after its reviewer has left" {
  with_server(() => {
    (shop, admin) = (open_shop(sold_since(date(-200))), log_in("admin"))
    sale = shop.propose(markdown("50%", 1, 9, was: "100"))
    expect shop.finance.post("{sale}/finance-review", down_to("50")).status() == 200
    reviewed = shop.compliance.post("{sale}/compliance-review", accept)
    for review in ["finance_review", "compliance_review"] {
      expect admin.delete("/staff/{reviewed.text_at("{review}.stamp.by")}").status() == 204
    }

    expect shop.approve(sale).status() == 200
    expect shop.shelf_on(3) == ["50.00", "100.00", "50"]
  })
}

test "a sale shows a floor that doesn't count, until a review without one takes it away" {
  with_server(() => {
    shop = open_shop(sold_since(date(-200)))
    sale = shop.propose(markdown("50%", 1, 9))
    expect shop.finance.post("{sale}/finance-review", down_to("50")).status() == 200

    expect shop.set_cost("coat", "70").status() == 200
    expect shop.obstacles_to(sale) == `["needs_finance"]`
    expect shop.buyer.get(sale).json_at("floors") == `{"coat":50.00}`
    expect shop.set_cost("coat", "60").status() == 200 and shop.obstacles_to(sale) == "[]"

    expect shop.finance.post("{sale}/finance-review", accept).status() == 200
    expect shop.buyer.get(sale).json_at("floors") == `{}`
    expect shop.obstacles_to(sale) == `["needs_finance"]`
  })
}

test "a review's note has up to 2,000 characters" {
  with_server(() => {
    shop = open_shop(low_cost())
    _ = shop.run(markdown("20%", 1, 9))
    expect shop.freeze([(0, 30)]).status() == 204
    sale = shop.propose(markdown("20%", 20, 21))
    for (length, status) in [(2_001, 400), (2_000, 200)] {
      review = json.object().put("verdict", "accept").put("note", "é".repeat(length)).finish()
      expect shop.finance.post("{sale}/finance-review", review).status() == status
      expect shop.compliance.post("{sale}/compliance-review", review).status() == status
    }
  })
}
