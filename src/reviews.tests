import server/scenarios
import ./scenes { Proposal, accept, is_refused, open_shop, with_server }

with scenarios

const half_price = Proposal { discount: `{"percent_off":50}` }
const was_100 = Proposal { former_prices: `{"coat":100}` }

fn down_to(price: Str) -> Text {
  `{"verdict":"accept","floors":{"coat":PRICE}}`.replace("PRICE", price)
}

test "a price below cost waits until finance accepts one that low" {
  with_server(() => {
    shop = open_shop()
    sale = shop.propose(half_price)
    for other in [shop.buyer, shop.compliance, shop.director] {
      expect other.post("{sale}/finance-review", down_to("50")).status() == 403
    }

    expect shop.finance.post("{sale}/finance-review", down_to("50").replace("coat", "hat")).status()
      == 400
    for review in [Text(accept), down_to("50.01")] {
      expect shop.finance.post("{sale}/finance-review", review).status() == 200
      expect is_refused(shop.approve(sale), 409, "needs_finance")
    }

    expect shop.finance.post("{sale}/finance-review", down_to("50")).status() == 200
    expect shop.approve(sale).json_at("floors") == `{"coat":50.00}`
    expect is_refused(shop.finance.post("{sale}/finance-review", accept), 409, "not_pending")
  })
}

test "finance's consent doesn't cover a lower price that another sale brings about" {
  with_server(() => {
    shop = open_shop()
    sale = shop.propose(half_price)
    _ = shop.finance.post("{sale}/finance-review", down_to("50"))
    _ = shop.run(Proposal { kind: "coupon", discount: `{"amount_off":1}` })
    expect shop.approve(sale).json_at("check.below_cost") == `{"coat":49.00}`
  })
}

test "two offers that are each above cost need finance if they stack to below it" {
  with_server(() => {
    shop = open_shop()
    _ = shop.run(Proposal {})
    coupon = Proposal { kind: "coupon", discount: `{"percent_off":30}` }
    expect is_refused(shop.approve(shop.propose(coupon)), 409, "needs_finance")
    _ = shop.run(Proposal { ..coupon, stacks: false })
  })
}

test "a savings claim waits for the compliance officer" {
  with_server(() => {
    shop = open_shop(since: "2027-02-10")  // That's just the 28 days.
    sale = shop.propose(was_100)
    for other in [shop.buyer, shop.finance, shop.director] {
      expect other.post("{sale}/compliance-review", accept).status() == 403
    }

    expect is_refused(shop.approve(sale), 409, "needs_compliance")
    expect shop.compliance.post("{sale}/compliance-review", accept).status() == 200
    expect shop.approve(sale).text_at("compliance_review.verdict") == "accept"
  })
}

test "nobody can accept a former price that lacks its days when the sale is approved" {
  with_server(() => {
    shop = open_shop(since: "2027-02-10")
    sale = shop.propose(was_100)
    _ = shop.compliance.post("{sale}/compliance-review", accept)
    _ = shop.run(Proposal { from: "2027-03-09", through: "2027-03-09" })
    expect is_refused(shop.approve(sale), 409, "unsupported_claim")
    expect is_refused(shop.director.post("{sale}/approve", "\{}"), 409, "unsupported_claim")
  })
}

test "a rejection is final" {
  with_server(() => {
    shop = open_shop()
    for (reviewer, review) in [
      (shop.finance, "finance-review"),
      (shop.compliance, "compliance-review"),
    ] {
      sale = shop.propose(Proposal {})
      rejected = reviewer.post("{sale}/{review}", `{"verdict":"reject","note":"Too deep"}`)
      expect rejected.text_at("status") == "rejected" and rejected.contains("Too deep")
      expect is_refused(reviewer.post("{sale}/{review}", accept), 409, "not_pending")
      expect is_refused(shop.approve(sale), 409, "not_pending")
    }
  })
}
