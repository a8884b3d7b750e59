import tasks
import server/access_test { Customer }
import server/request_search
import server/scenarios { anonymous, kill, start }
import ./scenes {
  Proposal, Shop, coupons_first_from, hire, is_refused, log_in, new_person, new_prices, new_product,
  open_shop, sold_since, with_server,
}

with scenarios

test "only the administrator adds staff, and they outlast a crash" {
  with_server(() => {
    director = hire("dee", "director")
    expect director.post("/staff", new_person("bo", "buyer")).status() == 403
    expect anonymous().post("/staff", new_person("bo", "buyer")).status() == 401

    kill()
    start([])
    expect log_in("admin").post("/staff", new_person("dee", "buyer")).status() == 409
    expect log_in("admin").post("/staff", new_person("bo", "owner")).status() == 400
  })
}

test "someone who has left is signed out, and stays on the list" {
  with_server(() => {
    bo = hire("bo", "buyer")
    id = bo.get("/staff").text_at("staff.0.id")
    expect bo.delete("/staff/{id}").status() == 403
    expect log_in("admin").delete("/staff/{id}").status() == 204
    expect bo.get("/staff").status() == 401
    expect log_in("admin").get("/staff").json_at("staff.0.disabled") == "true"
  })
}

test "a new password replaces the one that the administrator chose" {
  with_server(() => {
    bo = hire("bo", "buyer")
    change = `{"password":"bo password","new_password":"only bo knows"}`
    expect bo.put("/me/password", change).status() == 200
    expect anonymous().post("/login", `{"name":"bo","password":"bo password"}`).status() == 401
    expect anonymous().post("/login", `{"name":"bo","password":"only bo knows"}`).status() == 200
  })
}

test "of two sales that can't both run, just one is approved, however their requests interleave" {
  with_server(() => {
    // Each leaves the April claim its 28 days, but together they don't.
    shop = open_shop(sold_since("2027-03-02"))
    _ = shop.run(Proposal {
      from: "2027-04-01",
      through: "2027-04-07",
      former_prices: `{"coat":100}`,
    })

    sales = [
      shop.propose(Proposal { from: "2027-03-10", through: "2027-03-11" }),
      shop.propose(Proposal { from: "2027-03-20", through: "2027-03-21" }),
    ]

    statuses = simulate(only: [], () => tasks.map_index(2, i => shop.approve(sales[i]).status()))
    expect statuses.sorted() == [200, 409]
  })
}

test "of a claim and a price that would make it untrue, just one goes ahead" {
  with_server(() => {
    shop = open_shop(sold_since("2027-02-10"))  // That's just the 28 days.
    sale = shop.propose_reviewed(Proposal { former_prices: `{"coat":100}` })

    replies = simulate(only: [], () => tasks.map_index(2, i => {
      if i == 0 {
        shop.approve(sale)
      } else {
        shop.finance.put("/products/coat/prices", new_prices([("2027-03-09", "99")]))
      }
    }))

    if replies[0].status() == 200 {
      expect is_refused(replies[1], 409, "breaks_approved_claim")
        and shop.lowest_on("2027-03-10") == "80.00"
    } else {
      expect is_refused(replies[0], 409, "unsupported_claim")
        and shop.lowest_on("2027-03-10") == "99.00"
    }
  })
}

test "of an approval and a higher cost at once, finance either sees the loss or is asked again" {
  with_server(() => {
    shop = open_shop()
    sale = shop.propose(Proposal { discount: `{"percent_off":50}` })
    review = `{"verdict":"accept","floors":{"coat":50}}`
    expect shop.finance.post("{sale}/finance-review", review).status() == 200

    replies = simulate(only: [], () => tasks.map_index(2, i => {
      if i == 0 {
        shop.approve(sale)
      } else {
        shop.finance.put("/products/coat/cost", `{"cost":95}`)
      }
    }))

    if replies[0].status() == 200 {
      expect replies[1].json_at("below_cost.0.lowest_price") == "50.00"
    } else {
      expect is_refused(replies[0], 409, "needs_finance")
        and replies[1].json_at("below_cost") == "[]"
    }
  })
}

test "a freeze that two requests lift at once is on record once, whatever a buyer does meanwhile" {
  with_server(() => {
    shop = open_shop()
    sale = shop.run(Proposal {})
    expect shop.freeze([(0, 30)]).status() == 204

    replies = simulate(only: [], () => tasks.map_index(3, i => {
      if i == 0 { shop.cancel(sale) } else { shop.freeze([], "Stock recall") }
    }))

    // Whichever lifting comes second has nothing left to free.
    kept = shop.buyer.get("/overrides")
    expect replies[1].status() == 204 and replies[2].status() == 204
    expect kept.int_at("items.size") == 1
    if replies[0].status() == 200 {
      expect shop.lowest_on("2027-03-10") == "100.00"
    } else {
      expect is_refused(replies[0], 409, "needs_override")
        and shop.lowest_on("2027-03-10") == "80.00"
    }
  })
}

test "whatever fails, a replacement happens whole or not at all, and a retry is safe" {
  with_server(() => {
    shop = open_shop()
    first = shop.run(Proposal { stacks: true })
    second =
      shop.propose(Proposal { discount: `{"percent_off":30}`, replaces: first, stacks: true })
    buyer = shop.buyer.with_header("idempotency-key", "once")
    reply = simulate(() => buyer.post("{second}/approve", "\{}"))

    is_saved = buyer.get(second).text_at("status") == "approved"
    if reply.end is :status(200) { expect is_saved }
    expect shop.lowest_on("2027-03-10") == if is_saved { "70.00" } else { "80.00" }

    expect buyer.post("{second}/approve", "\{}").status() == 200
    expect shop.lowest_on("2027-03-10") == "70.00"
  })
}

// Everyone works for one shop, so a "customer" here is just a team with a product of its own. This
// sends each route a request that works, for the next two tests to vary.
fn set_up_team(name: Str) -> Customer {
  shop = Shop {
    buyer: hire("{name}-buyer", "buyer"),
    finance: hire("{name}-finance", "finance"),
    compliance: hire("{name}-compliance", "compliance"),
    director: hire("{name}-director", "director"),
  }

  _ = shop.finance.post("/products", new_product(name, sold_since("2027-02-08")))
  expect shop.rename(name, "Parka").status() == 200
  _ = shop.finance.put("/products/{name}/cost", `{"cost":70}`)
  _ = shop.finance.put("/products/{name}/prices", new_prices([("2027-04-01", "90")]))
  _ = shop.buyer.put("/groups/{name}", "\{\"skus\":[\"{name}\"]}")
  _ = shop.director.put("/policy/discount-orders", coupons_first_from("2027-05-01"))
  _ = shop.compliance.put(
    "/policy/former-prices",
    `{"days_required":28,"lookback_days":60,"coupon_days_count":false,"longest_days":30}`,
  )

  claiming = shop.run(Proposal { group: name, former_prices: "\{\"{name}\":100}", stacks: true })
  coupon = shop.propose(Proposal { group: name, kind: "coupon", stacks: true })
  _ = shop.finance.post(
    "{coupon}/finance-review",
    "\{\"verdict\":\"accept\",\"floors\":\{\"{name}\":64}}",
  )
  expect shop.approve(coupon).status() == 200
  _ = shop.propose(Proposal { group: name, discount: `{"amount_off":5}`, replaces: claiming })

  _ = shop.buyer.post("{shop.propose(Proposal { group: name, stacks: true })}/withdraw", "")

  _ = shop.director.put(
    "/policy/freezes",
    `{"freezes":[{"from":"2027-03-01","through":"2027-03-02"}]}`,
  )
  misprint = new_prices([("2027-03-16", "101")], "A misprint")
  expect shop.director.put("/products/{name}/prices", misprint).status() == 200
  expect shop.director.post("{coupon}/cancel", `{"override":"A misprint"}`).status() == 200
  expect shop.freeze([(2, 11)], "The holiday has moved").status() == 204
  _ = shop.buyer.get("/products/{name}/calendar?from=2027-03-01&through=2027-04-01")

  storefront = hire("{name}-storefront", "storefront")
  expect storefront.get("/price-list/{name}?on=2027-03-01").status() == 200
  expect shop.buyer.get("/price-list?on=2027-03-10&changed=true").status() == 200

  writes = "POST PUT DELETE /* except /login /logout /me/password"
  admin = log_in("admin")
  Customer {
    people: [shop.director, shop.buyer, shop.finance, shop.compliance, storefront],
    staff: [admin],
    refused: [
      (
        shop.buyer,
        "{writes} /groups/:name /sales /sales/:id/approve /sales/:id/withdraw /sales/:id/cancel",
      ),
      (shop.finance, "{writes} /products/* /sales/:id/finance-review"),
      (shop.compliance, "{writes} /policy/former-prices /sales/:id/compliance-review"),
      (
        shop.director,
        "POST PUT DELETE /staff/* /sales/:id/finance-review /sales/:id/compliance-review",
      ),
      (admin, "{writes} /staff/*"),
      (storefront, "/* except /login /logout /me/password /healthz /price-list/*"),
    ],
  }
}

test "each role is kept to its own routes, and a guest to none" {
  set_time_limit(5m)
  access_test.run(with_server, set_up_team, [:shared("/*")])
}

// This sends thousands of generated requests, and fails if one breaks a rule, panics or gets a 500.
test "no sequence of requests breaks a rule" (seed: request_search.Seed) {
  set_time_limit(5m)
  request_search.run(with_server, seed, set_up_team)
}
