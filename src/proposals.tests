import server/scenarios
import ./scenes { Proposal, hire, is_refused, new_product, open_shop, with_server }

with scenarios

test "a buyer proposes a sale for a group, over days that are still to come" {
  with_server(() => {
    shop = open_shop()
    expect shop.finance.post("/sales", Proposal {}.body()).status() == 403
    expect is_refused(shop.send(Proposal { from: "2027-03-01" }), 409, "starts_too_soon")
    expect is_refused(shop.send(Proposal { group: "summer" }), 400, "unknown_group")
    expect is_refused(shop.send(Proposal { former_prices: `{"hat":100}` }), 400, "unknown_product")
    expect shop.send(Proposal { through: "2027-03-09" }).status() == 400
    expect shop.send(Proposal { discount: `{"percent_off":100.01}` }).status() == 400
    expect shop.send(Proposal { discount: `{"amount_off":-1}` }).status() == 400

    sale = shop.finance.get(shop.propose(Proposal {}))
    expect sale.text_at("status") == "pending"
      and sale.json_at("discount") == `{"percent_off":20.00}`
  })
}

test "a sale keeps the products that its group had" {
  with_server(() => {
    shop = open_shop()
    sale = shop.propose(Proposal {})
    _ = shop.finance.post("/products", new_product("hat"))
    expect shop.buyer.put("/groups/coats", `{"skus":["hat"]}`).status() == 204
    expect shop.buyer.get(sale).json_at("skus") == `["coat"]`
  })
}

test "a proposal is withdrawn once, by its own buyer or a director" {
  with_server(() => {
    shop = open_shop()
    (first, second, third) =
      (shop.propose(Proposal {}), shop.propose(Proposal {}), shop.propose(Proposal {}))
    expect is_refused(hire("al", "buyer").post("{first}/withdraw", ""), 403, "not_your_sale")
    expect shop.buyer.post("{first}/withdraw", "").text_at("status") == "withdrawn"
    expect is_refused(shop.buyer.post("{first}/withdraw", ""), 409, "not_pending")
    expect shop.director.post("{second}/withdraw", "").status() == 200

    pending = shop.buyer.get("/sales?status=pending")
    expect pending.int_at("items.size") == 1 and third.ends_with(pending.text_at("items.0.id"))
    page = shop.buyer.get("/sales?limit=2")
    expect shop.buyer.get("/sales?cursor={page.text_at("next")}").int_at("items.size") == 1
  })
}
