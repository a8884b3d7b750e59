// How long a former price may be advertised.
import server/scenarios
import ./scenes { Proposal, Shop, accept, date, is_refused, new_product, open_shop, with_server }

with scenarios

// A fifth off coats, which says that they were 100.00.
fn was_100(first: Int, last: Int) -> Proposal {
  Proposal { from: date(first), through: date(last), former_prices: `{"coat":100}` }
}

// The shop has a second product like its coat, which is alone in the group "hats".
fn shop_with_hats() -> Shop {
  shop = open_shop()
  expect shop.finance.post("/products", new_product("hat")).status() == 201
  expect shop.buyer.put("/groups/hats", `{"skus":["hat"]}`).status() == 204
  shop
}

// Returns the new sale's path.
fn Shop.reviewed(self, proposal: Proposal) -> Text {
  sale = @propose(proposal)
  expect @compliance.post("{sale}/compliance-review", accept).status() == 200
  sale
}

fn Shop.obstacles_to(self, sale: Str) -> Text { @buyer.get("{sale}/check").json_at("obstacles") }

test "a former price lasts 60 days at most, and a sale without one has no limit" {
  with_server(() => {
    shop = shop_with_hats()
    for proposal in [was_100(1, 61), Proposal { ..was_100(1, 1), through: "9999-12-31" }] {
      sale = shop.reviewed(proposal)
      expect shop.obstacles_to(sale) == `["claim_too_long"]`
      expect is_refused(shop.approve(sale), 409, "claim_too_long")
    }

    _ = shop.run(was_100(1, 60))
    _ = shop.run(Proposal { group: "hats", from: date(1), through: date(400) })
  })
}
