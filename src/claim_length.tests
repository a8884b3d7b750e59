// How long a former price may be advertised.
import server/scenarios { day, wait }
import ./scenes { Proposal, Shop, accept, date, is_refused, new_prices, open_shop, with_server }

with scenarios

// A fifth off coats, which says that they were 100.00.
fn was_100(first: Int, last: Int) -> Proposal {
  Proposal { from: date(first), through: date(last), former_prices: `{"coat":100}`, stacks: true }
}

// The shop has a second product like its coat, which is alone in the group "hats".
fn shop_with_hats() -> Shop {
  shop = open_shop()
  shop.stock("hat")
  expect shop.buyer.put("/groups/hats", `{"skus":["hat"]}`).status() == 204
  shop
}

test "a former price lasts 60 days at most, and a sale without one has no limit" {
  with_server(() => {
    shop = shop_with_hats()
    for proposal in [was_100(1, 61), Proposal { ..was_100(1, 1), through: "9999-12-31" }] {
      sale = shop.propose_reviewed(proposal)
      expect shop.obstacles_to(sale) == `["claim_too_long"]`
      expect is_refused(shop.approve(sale), 409, "claim_too_long")
    }

    _ = shop.run(was_100(1, 60))
    _ = shop.run(Proposal { group: "hats", from: date(1), through: date(400) })
  })
}

test "a shorter limit applies to later approvals, and doesn't reach back" {
  with_server(() => {
    shop = shop_with_hats()
    hats = Proposal { ..was_100(1, 15), group: "hats", former_prices: `{"hat":100}` }
    (approved, pending) = (shop.run(was_100(1, 60)), shop.propose_reviewed(hats))
    expect shop.limit_claims_to(14).status() == 204
    expect shop.obstacles_to(approved) == "[]"
    expect is_refused(shop.approve(pending), 409, "claim_too_long")
    _ = shop.run(Proposal { ..hats, through: date(14) })

    no_saving = shop.finance.put("/products/coat/prices", new_prices([(date(60), "125")]))
    expect is_refused(no_saving, 409, "breaks_approved_claim")
  })
}

test "an amendment is measured alone, by the rule in force when it's approved" {
  with_server(() => {
    shop = open_shop()
    original = shop.run(was_100(1, 60))
    wait(day)
    expect shop.limit_claims_to(14).status() == 204
    too_long = shop.propose_reviewed(Proposal { ..was_100(30, 44), replaces: original })
    expect shop.obstacles_to(too_long) == `["claim_too_long"]`
    _ = shop.run(Proposal { ..was_100(30, 43), replaces: original })
  })
}

test "no review or override lifts the limit, which is listed after `unsupported_claim`" {
  with_server(() => {
    shop = open_shop()
    _ = shop.run(Proposal { discount: `{"amount_off":1}`, stacks: true })
    expect shop.freeze([(0, 30)]).status() == 204

    sale = shop.propose_reviewed(was_100(1, 61))
    expect shop.finance.post("{sale}/finance-review", accept).status() == 200
    overridden = shop.director.post("{sale}/approve", `{"override":"It's selling well"}`)
    expect is_refused(overridden, 409, "claim_too_long")

    untrue = shop.propose(Proposal { ..was_100(1, 61), former_prices: `{"coat":120}` })
    expect shop.obstacles_to(untrue)
      == `["unsupported_claim","claim_too_long","needs_compliance","needs_override"]`
  })
}
