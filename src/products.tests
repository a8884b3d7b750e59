import server/scenarios { day, wait }
import ./scenes {
  Proposal, hire, hire_everyone, is_refused, new_prices, new_product, open_shop, sold_since,
  with_server, with_server_in,
}

with scenarios

test "finance keeps the catalog, and a buyer only reads it" {
  with_server(() => {
    shop = hire_everyone()
    expect is_refused(shop.buyer.post("/products", new_product("coat")), 403, "wrong_role")
    expect shop.finance.post("/products", new_product("coat")).status() == 201
    expect is_refused(shop.finance.post("/products", new_product("coat")), 409, "taken")
    expect shop.finance.post("/products", new_product("a/b")).status() == 400

    expect shop.buyer.put("/products/coat/cost", `{"cost":1}`).status() == 403
    expect shop.buyer.put("/products/coat/prices", new_prices([("2027-04-01", "1")])).status()
      == 403
    expect shop.finance.put("/products/coat/cost", `{"cost":61.555}`).status() == 400
    expect shop.finance.put("/products/coat/cost", `{"cost":61.5}`).status() == 200
    expect shop.buyer.get("/products/coat").json_at("cost") == "61.50"
    expect shop.buyer.get("/products").text_at("items.0.sku") == "coat"
  })
}

test "new prices replace the scheduled ones, and leave today and the past alone" {
  with_server(() => {
    finance = hire("fay", "finance")
    _ = finance.post("/products", new_product("coat", sold_since("2027-02-01")))
    today = finance.put("/products/coat/prices", new_prices([("2027-03-01", "90")]))
    expect is_refused(today, 409, "starts_too_soon")

    expect finance.put("/products/coat/prices", new_prices([("2027-03-02", "90")])).status() == 200
    wait(day)
    expect finance.put("/products/coat/prices", new_prices([("2027-03-10", "80")])).status() == 200
    expect finance.put("/products/coat/prices", new_prices([("2027-03-20", "70")])).status() == 200

    calendar = finance.get("/products/coat/calendar?from=2027-01-01&through=9999-12-31")
    expect calendar.int_at("periods.size") == 3
    expect calendar.text_at("periods.0.from") == "2027-02-01"
    expect calendar.json_at("periods.1")
      == `{"from":"2027-03-02","through":"2027-03-19","regular_price":90.00,`
        + `"shelf_price":90.00,"lowest_price":90.00,"sales":[]}`
    expect finance.get("/products/coat/calendar?from=2027-01-02&through=2027-01-01").status() == 400
  })
}

test "today is the shop's own" {
  // It's still February 28 there.
  with_server_in("Pacific/Honolulu", () => {
    finance = hire("fay", "finance")
    _ = finance.post("/products", new_product("coat"))
    expect finance.put("/products/coat/prices", new_prices([("2027-03-01", "90")])).status() == 200
  })
}

test "finance is shown the days that its own change puts below cost" {
  with_server(() => {
    shop = open_shop()
    _ = shop.run(Proposal {})
    expect shop.finance.put("/products/coat/cost", `{"cost":80}`).json_at("below_cost") == "[]"

    cut = shop.finance.put("/products/coat/prices", new_prices([("2027-03-12", "99")]))
    expect cut.int_at("below_cost.size") == 1 and cut.text_at("below_cost.0.from") == "2027-03-12"
    dearer = shop.finance.put("/products/coat/cost", `{"cost":80.01}`)
    expect dearer.text_at("below_cost.0.from") == "2027-03-10"
  })
}
