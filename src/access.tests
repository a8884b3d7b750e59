// What a storefront account may see and do.
import server/scenarios { day, kill, move_clock, start, wait }
import ./scenes {
  Shop, accept, coupons_first_from, date, hire, is_refused, log_in, low_cost, markdown, new_person,
  new_prices, new_product, open_shop, sold_since, with_server, with_server_in,
}

with scenarios

test "the storefront reads today and earlier days, and employees any day" {
  with_server(() => {
    (shop, web) = (open_shop(low_cost()), hire("web", "storefront"))
    shop.stock("hat", sold_since(date(2)))
    for query in ["limit=1", "on={date(0)}", "on={date(-1)}"] {
      list = web.get("/price-list?{query}")
      expect list.int_at("items.size") == 1 and list.text_at("items.0.sku") == "coat"
      expect list.json_at("next") == "null"
    }

    expect web.get("/price-list/coat").status() == 200
    expect web.get("/price-list/hat").status() == 404
    expect web.get("/price-list/hat").body == web.get("/price-list/nothing").body
    expect web.get("/price-list?on=2027-02-30").status() == 400
    for path in ["", "/coat", "/hat", "/nothing"] {
      expect is_refused(web.get("/price-list{path}?on={date(1)}"), 403, "not_yet")
    }

    for employee in [shop.buyer, shop.finance, shop.compliance, shop.director, log_in("admin")] {
      list = employee.get("/price-list?on={date(2)}")
      expect [0, 1].map(at => list.text_at("items.{at}.sku")) == ["coat", "hat"]
      expect employee.get("/products/hat").status() == 200
    }
  })
}

test "the storefront first sees a sale at the shop's midnight" {
  with_server_in("America/New_York", () => {
    (shop, web) = (open_shop(low_cost()), hire("web", "storefront"))
    _ = shop.run(markdown("20%", 1, 5, was: "100"))
    wait(19h + 55m)  // It's 23:55 there, and the next day in UTC.
    expect web.get("/price-list/coat").json_at("shelf") == `{"price":100.00,"steps":[]}`
    expect is_refused(web.get("/price-list/coat?on={date(1)}"), 403, "not_yet")

    wait(5m)
    expect web.get("/price-list/coat?on={date(1)}").json_at("shelf.saving.was") == "100.00"
  })
}

test "the storefront is refused everything else, whether or not it exists" {
  with_server(() => {
    (shop, web) = (open_shop(low_cost()), hire("web", "storefront"))
    (sale, person) = (shop.propose(markdown("20%", 1, 5)), shop.buyer.get("/staff"))
    kill()
    start([])

    var replies = ["/products", "/groups", "/sales", "/policy", "/overrides", "/staff"].map(
      path => web.get(path)
    )
    for sku in ["coat", "nothing"] {
      replies += [
        web.get("/products/{sku}"),
        web.get("/products/{sku}/calendar?from={date(0)}&through={date(0)}"),
        web.post("/products", new_product(sku)),
        web.put("/products/{sku}/name", `{"name":"Parka"}`),
        web.put("/products/{sku}/cost", `{"cost":1}`),
        web.put("/products/{sku}/prices", new_prices([(date(1), "1")])),
        web.get("/groups/{sku}s"),
        web.put("/groups/{sku}s", "\{\"skus\":[\"{sku}\"]}"),
      ]
    }

    for path in [sale, Text("/sales/nothing")] {
      replies += [web.get(path), web.get("{path}/check"), web.post("{path}/withdraw", "")]
      for action in ["approve", "cancel"] { replies.push(web.post("{path}/{action}", "\{}")) }
      for by in ["finance", "compliance"] { replies.push(web.post("{path}/{by}-review", accept)) }
    }

    as_web = Shop { buyer: web, finance: web, compliance: web, director: web }
    replies += [
      as_web.send(markdown("20%", 1, 5)),
      as_web.freeze([]),
      as_web.limit_claims_to(14),
      web.put("/policy/discount-orders", coupons_first_from(date(1))),
      web.post("/staff", new_person("mole", "buyer")),
      web.delete("/staff/{person.text_at("staff.0.id")}"),
      web.delete("/staff/nobody"),
    ]
    for reply in replies { expect reply.status() == 403 }
  })
}

test "the storefront can change its password and log out, and can be disabled" {
  with_server(() => {
    web = hire("web", "storefront")
    expect web.post("/logout", "").status() == 204 and web.get("/price-list").status() == 401

    change = `{"password":"web password","new_password":"only the shop knows"}`
    expect log_in("web").put("/me/password", change).status() == 200
    again = web.with_login(web.post("/login", `{"name":"web","password":"only the shop knows"}`))
    expect again.get("/price-list").status() == 200

    listed = log_in("admin").get("/staff")
    expect listed.text_at("staff.0.role") == "storefront"
    expect log_in("admin").delete("/staff/{listed.text_at("staff.0.id")}").status() == 204
    expect again.get("/price-list").status() == 401
  })
}

test "a login lasts 30 days however much it's used, and so does the storefront's" {
  with_server(() => {
    clients = [hire("web", "storefront"), hire("bo", "buyer"), log_in("admin")]
    for pause in [15 * day, 15 * day - 1m] {
      move_clock(pause)
      start([])
      for client in clients { expect client.get("/price-list").status() == 200 }
    }

    move_clock(2m)
    for client in clients { expect client.get("/price-list").status() == 401 }
    expect log_in("web").get("/price-list").status() == 200
  })
}
