import server/scenarios { day, kill, start, wait }
import ./scenes {
  Proposal, Shop, date, dated_prices, is_refused, low_cost, markdown, new_prices, open_shop, raw,
  with_server,
}

with scenarios

const with_reason = `{"override":"The supplier recalled it"}`

// Returns a shop that's frozen today and tomorrow, and the path of its approved sale.
fn frozen_shop(proposal: Proposal = Proposal { stacks: true }) -> (Shop, Text) {
  shop = open_shop()
  sale = shop.run(proposal)
  freezes = `{"freezes":[{"from":"2027-03-01","through":"2027-03-02"}]}`
  expect shop.director.put("/policy/freezes", freezes).status() == 204
  (shop, sale)
}

test "in the freeze, canceling takes a director and a reason, which is kept" {
  with_server(() => {
    (shop, sale) = frozen_shop()
    expect is_refused(shop.cancel(sale), 409, "needs_override")
    expect is_refused(shop.buyer.post("{sale}/cancel", with_reason), 403, "wrong_role")
    expect is_refused(shop.director.post("{sale}/cancel", "\{}"), 409, "needs_override")
    expect shop.director.post("{sale}/cancel", `{"override":" "}`).status() == 400
    expect shop.director.post("{sale}/cancel", with_reason).text_at("status") == "canceled"

    kept = shop.compliance.get("/overrides")
    expect kept.int_at("items.size") == 1 and sale.ends_with(kept.text_at("items.0.subject.cancel"))
    expect kept.text_at("items.0.reason") == "The supplier recalled it"
  })
}

test "the freeze lasts through its last day" {
  with_server(() => {
    (shop, sale) = frozen_shop()
    wait(day)
    expect shop.cancel(sale).status() == 409
    wait(day)
    expect shop.cancel(sale).status() == 200
  })
}

test "in the freeze, neither a replacement nor a second sale gets around the override" {
  with_server(() => {
    (shop, sale) = frozen_shop()
    coupon = Proposal {
      kind: "coupon",
      discount: `{"amount_off":1}`,
      from: "2027-03-16",
      stacks: true,
    }

    for proposal in [coupon, Proposal { replaces: sale, stacks: true }] {
      second = shop.propose(proposal)
      expect sale.ends_with(shop.buyer.get("{second}/check").text_at("frozen_sales.0"))
      expect is_refused(shop.approve(second), 409, "needs_override")
      expect shop.director.post("{second}/approve", with_reason).status() == 200
    }

    expect shop.buyer.get("/overrides").int_at("items.size") == 2
  })
}

test "in the freeze, what leaves approved sales' prices alone needs no override" {
  with_server(() => {
    (shop, _) = frozen_shop()
    expect shop.finance.put("/products/coat/prices", new_prices([("2027-03-17", "90")])).status()
      == 200
    _ = shop.run(Proposal { from: "2027-03-17", through: "2027-03-20", stacks: true })
    _ = shop.run(Proposal { discount: `{"percent_off":5}` })
    expect shop.buyer.get("/overrides").int_at("items.size") == 0
  })
}

test "in the freeze, only a director moves the regular price under a sale, and not below cost" {
  with_server(() => {
    (shop, _) = frozen_shop()
    (path, cut) = ("/products/coat/prices", new_prices([("2027-03-16", "75")]))
    cut_with_reason = new_prices([("2027-03-16", "75")], "A misprint")
    expect is_refused(shop.finance.put(path, cut), 409, "needs_override")
    expect shop.finance.put(path, cut_with_reason).status() == 403
    expect shop.director.put(path, cut).status() == 403
    null_reason = `{"regular_prices":[],"override":null}`
    expect shop.director.put(path, null_reason).status() == 403
    expect shop.finance.put(path, null_reason).status() == 200
    too_deep = new_prices([("2027-03-16", "74.99")], "A misprint")
    expect is_refused(shop.director.put(path, too_deep), 409, "needs_finance")
    expect shop.director.put(path, cut_with_reason).status() == 200
    expect shop.lowest_on("2027-03-16") == "60.00"

    wait(2 * day)
    expect shop.director.put(path, cut_with_reason).status() == 403
  })
}

test "a director's change of a regular price is on record, even if it alters no sale" {
  with_server(() => {
    (shop, _) = frozen_shop()
    after_the_sale = new_prices([("2027-03-17", "61")], "A misprint")
    expect shop.director.put("/products/coat/prices", after_the_sale).status() == 200

    kept = shop.finance.get("/overrides")
    expect kept.int_at("items.size") == 1 and kept.text_at("items.0.subject.set_prices") == "coat"
    expect kept.text_at("items.0.reason") == "A misprint"
    expect kept.json_at("items.0.altered_sales") == "[]"
  })
}

fn price_change(before: [(Text, Text)], after: [(Text, Text)]) -> Text {
  "\{\"before\":{dated_prices(before)},\"after\":{dated_prices(after)}}"
}

test "an override of regular prices keeps those from before and after, so finance can put them back" {
  with_server(() => {
    (shop, path) = (open_shop(low_cost()), "/products/coat/prices")
    planned: List<(Text, Text)> = [(date(30), "130.00"), (date(60), "140.00")]
    cut: List<(Text, Text)> = [(date(200), "11.00")]
    expect shop.finance.put(path, new_prices(planned)).status() == 200
    listed = shop.finance.get("/products/coat").body
    expect shop.freeze([(0, 0)]).status() == 204
    for sent in [cut, []] {
      expect shop.director.put(path, new_prices(sent, "A misprint")).status() == 200
    }

    kept = shop.finance.get("/overrides")
    expect kept.int_at("items.size") == 2
    expect [0, 1].all(at => kept.json_at("items.{at}.subject") == `{"set_prices":"coat"}`)
    expect kept.json_at("items.0.regular_prices") == price_change(planned, cut)
    expect kept.json_at("items.1.regular_prices") == price_change(cut, [])

    kill()
    start([])
    expect shop.finance.get("/overrides").body == kept.body
    before = raw(kept.json_at("items.0.regular_prices.before"))
    undoing = json.object().put("regular_prices", before).finish()
    expect shop.finance.put(path, undoing).status() == 200
    expect shop.finance.get("/products/coat").body == listed
  })
}

test "an override's lists leave out a price that starts on its own day, and are kept if they agree" {
  with_server(() => {
    (shop, path) = (open_shop(low_cost()), "/products/coat/prices")
    expect shop.finance.put(path, new_prices([(date(1), "90"), (date(2), "80")])).status() == 200
    wait(day)
    expect shop.freeze([(1, 1)]).status() == 204
    rest: List<(Text, Text)> = [(date(2), "80.00")]
    expect shop.director.put(path, new_prices(rest, "A misprint")).status() == 200

    wait(3 * day)
    expect shop.finance.get("/overrides").json_at("items.0.regular_prices")
      == price_change(rest, rest)
  })
}

test "an override lifts the freeze and nothing else" {
  with_server(() => {
    (shop, _) = frozen_shop(Proposal {
      from: "2027-06-01",
      through: "2027-06-07",
      former_prices: `{"coat":100}`,
      stacks: true,
    })

    long = shop.propose(Proposal { through: "2027-06-01", stacks: true })
    expect is_refused(
      shop.director.post("{long}/approve", with_reason),
      409,
      "breaks_approved_claim",
    )
    deep = shop.propose(Proposal {
      from: "2027-06-01",
      through: "2027-06-01",
      discount: `{"percent_off":50}`,
      stacks: true,
    })

    expect is_refused(shop.director.post("{deep}/approve", with_reason), 409, "needs_finance")
    expect shop.buyer.get("/overrides").int_at("items.size") == 0
  })
}

test "a reason has up to 2,000 characters, and is kept once if its request is repeated" {
  with_server(() => {
    shop = open_shop(low_cost())
    path = "{shop.run(markdown("20%", 1, 9))}/cancel"
    expect shop.freeze([(0, 30)]).status() == 204
    too_long = json.object().put("override", "é".repeat(2_001)).finish()
    expect shop.director.post(path, too_long).status() == 400

    (director, reason) = (shop.director.with_header("idempotency-key", "once"), "é".repeat(2_000))
    longest = json.object().put("override", reason).finish()
    (first, second) = (director.post(path, longest), director.post(path, longest))
    expect first.status() == 200 and second.status() == 200 and second.body == first.body

    kept = shop.buyer.get("/overrides")
    expect kept.int_at("items.size") == 1 and kept.text_at("items.0.reason") == reason
  })
}
