import json
import server/scenarios { day, kill, start, wait }
import ./scenes {
  Proposal, coupons_first_from, date, hire, is_refused, low_cost, markdown, new_prices, open_shop,
  raw, sold_since, with_server,
}

with scenarios

const ten_off = Proposal {
  kind: "coupon",
  discount: `{"amount_off":10}`,
  from: "2027-03-16",
  through: "2027-03-20",
  stacks: true,
}

test "a sale is on the calendar once it's approved, and stacks with others" {
  with_server(() => {
    shop = open_shop()
    (markdown, coupon) = (shop.propose(Proposal { stacks: true }), shop.propose(ten_off))
    expect shop.lowest_on("2027-03-16") == "100.00"
    expect shop.finance.post("{markdown}/approve", "\{}").status() == 403
    expect shop.approve(markdown).text_at("status") == "approved"
    expect is_refused(shop.approve(markdown), 409, "not_pending")

    found = shop.buyer.get("{coupon}/check")
    expect found.json_at("obstacles") == "[]" and found.int_at("products.0.lowest.sales.size") == 2
    expect found.json_at("products.0.lowest.price") == "70.00"
    expect found.text_at("products.0.lowest.on") == "2027-03-16"
    expect shop.lowest_on("2027-03-16") == "80.00"

    expect shop.approve(coupon).status() == 200
    lowest = ["09", "10", "16", "17", "21"].map(date => shop.lowest_on("2027-03-{date}"))
    expect lowest == ["100.00", "80.00", "70.00", "90.00", "100.00"]
  })
}

test "a sale can't be approved once its first day has come" {
  with_server(() => {
    shop = open_shop()
    sale = shop.propose(Proposal { from: "2027-03-02" })
    wait(day)
    expect is_refused(shop.approve(sale), 409, "starts_too_soon")
  })
}

test "a sale's products have to have a price, then and afterward" {
  with_server(() => {
    shop = open_shop(sold_since("2027-03-11"))
    expect is_refused(shop.approve(shop.propose(Proposal {})), 409, "no_regular_price")

    _ = shop.run(Proposal { from: "2027-03-11" })
    later_launch = shop.finance.put("/products/coat/prices", new_prices([("2027-03-12", "100")]))
    expect is_refused(later_launch, 409, "no_regular_price")
  })
}

test "a former price is refused if it's a day short" {
  with_server(() => {
    shop = open_shop(sold_since("2027-02-11"))
    refused = shop.approve(shop.propose(Proposal { former_prices: `{"coat":100}` }))
    expect is_refused(refused, 409, "unsupported_claim")
    expect refused.int_at("check.products.0.savings_claim.days_charged") == 27
  })
}

test "a price at cost needs no review, and a cent below does" {
  with_server(() => {
    shop = open_shop()
    refused = shop.approve(shop.propose(Proposal { discount: `{"amount_off":40.01}` }))
    expect is_refused(refused, 409, "needs_finance")
    expect refused.json_at("check.below_cost") == `{"coat":59.99}`
    _ = shop.run(Proposal { discount: `{"amount_off":40}` })
  })
}

test "the discount order can't change under an approved sale that stacks" {
  with_server(() => {
    (shop, path) = (open_shop(), "/policy/discount-orders")
    _ = shop.run(Proposal { stacks: true })
    expect is_refused(
      shop.director.put(path, coupons_first_from("2027-03-02")),
      409,
      "order_in_use",
    )
    expect is_refused(
      shop.director.put(path, coupons_first_from("2027-03-16")),
      409,
      "order_in_use",
    )
    expect shop.director.put(path, coupons_first_from("2027-03-17")).status() == 204

    _ = shop.run(ten_off)
    _ = shop.run(Proposal { from: "2027-03-17", through: "2027-03-17", stacks: true })
    expect shop.lowest_on("2027-03-16") == "70.00" and shop.lowest_on("2027-03-17") == "72.00"
    expect is_refused(shop.director.put(path, `{"discount_orders":[]}`), 409, "order_in_use")
  })
}

test "a canceled sale keeps the days that it has had, and no others" {
  with_server(() => {
    shop = open_shop()
    (begun, coming) = (shop.run(Proposal { from: "2027-03-02", stacks: true }), shop.run(ten_off))
    expect is_refused(
      shop.cancel(shop.propose(Proposal { stacks: true })),
      409,
      "nothing_to_cancel",
    )
    wait(2 * day)
    expect is_refused(hire("al", "buyer").post("{begun}/cancel", "\{}"), 403, "not_your_sale")
    expect shop.cancel(begun).text_at("stopped.last_day") == "2027-03-03"
    expect shop.cancel(coming).text_at("status") == "canceled"
    expect is_refused(shop.cancel(begun), 409, "nothing_to_cancel")

    lowest = ["02", "03", "04", "16"].map(date => shop.lowest_on("2027-03-{date}"))
    expect lowest == ["80.00", "80.00", "100.00", "100.00"]
  })
}

test "a replacement takes over from a sale that has begun, and doesn't stack with it" {
  with_server(() => {
    shop = open_shop()
    first = shop.run(Proposal { from: "2027-03-02", stacks: true })
    wait(day)
    deeper = Proposal { discount: `{"percent_off":30}`, replaces: first, stacks: true }
    expect is_refused(hire("al", "buyer").post("/sales", deeper.body()), 403, "not_your_sale")

    (second, rival) = (shop.propose(deeper), shop.propose(deeper))
    expect shop.lowest_on("2027-03-10") == "80.00"
    expect shop.approve(second).status() == 200
    expect shop.lowest_on("2027-03-09") == "80.00" and shop.lowest_on("2027-03-10") == "70.00"
    expect shop.buyer.get(first).text_at("status") == "replaced"
    expect is_refused(shop.approve(rival), 409, "nothing_to_replace")
  })
}

test "a second amendment that starts sooner takes over from the original too" {
  with_server(() => {
    shop = open_shop()
    expect shop.finance.put("/products/coat/cost", `{"cost":40}`).status() == 200
    first = shop.run(Proposal { from: "2027-03-02", stacks: true })
    wait(day)
    second = shop.run(Proposal { discount: `{"percent_off":25}`, replaces: first, stacks: true })
    third = shop.run(Proposal {
      discount: `{"percent_off":30}`,
      from: "2027-03-05",
      replaces: second,
      stacks: true,
    })

    lowest = ["04", "05", "09", "10"].map(date => shop.lowest_on("2027-03-{date}"))
    expect lowest == ["80.00", "70.00", "70.00", "70.00"]
    expect third.ends_with(shop.buyer.get(first).text_at("stopped.replaced_by"))
  })
}

test "a sale that's amended and then canceled keeps its link to the amendment" {
  with_server(() => {
    shop = open_shop()
    original = shop.run(Proposal { from: "2027-03-02", through: "2027-03-22", stacks: true })
    wait(day)
    amendment = shop.run(Proposal {
      discount: `{"percent_off":30}`,
      from: "2027-03-12",
      through: "2027-03-22",
      replaces: original,
      stacks: true,
    })

    wait(1h)
    canceled = shop.director.post("{original}/cancel", "\{}")
    expect canceled.text_at("status") == "canceled"
      and canceled.is_time_near("stopped.stamp.at", 0s)
    expect canceled.text_at("stopped.stamp.by") != canceled.text_at("approved.by")
    stopped = json.object()
      .put("stamp", raw(canceled.json_at("stopped.stamp")))
      .put("last_day", "2027-03-02")
      .put("replaced_by", amendment.trim_prefix("/sales/"))
    expect canceled.json_at("stopped") == stopped.finish()

    kill()
    start([])
    expect shop.buyer.get("/sales?status=canceled").json_at("items") == "[{canceled.body}]"
    expect shop.buyer.get("/sales?status=replaced").json_at("items") == "[]"
    lowest = ["02", "03", "11", "12", "22"].map(date => shop.lowest_on("2027-03-{date}"))
    expect lowest == ["80.00", "100.00", "100.00", "70.00", "70.00"]
  })
}

type FewDays = Int where 0 <= it <= 2
type SomeDays = Int where 0 <= it <= 7

// It's approved `pause` days after the last one, and is still running when the next one is.
data Version { pause: FewDays, lead: SomeDays, extra_days: SomeDays }

fn march(date: Int) -> Text { "2027-03-{date.zero_pad(2)}" }

test "however a sale is amended, each day has just the version that was last meant for it" (
  versions: [Version; 4],
) {
  with_server(() => {
    shop = open_shop()
    var today = 1, latest: Text? = none, meant = Map<Int, Text>()  // by date
    for version in versions {
      wait(version.pause * day)
      today += version.pause
      first = today + 1 + version.lead
      last = first + 2 + version.extra_days
      sale = shop.run(Proposal {
        from: march(first),
        through: march(last),
        replaces: latest,
        stacks: true,
      })

      // A version that hadn't begun never runs.
      begun = meant.filter_map((date, path) => if date <= today { copy path } else { none })
      meant.retain((date, path) => date < first and begun.has(path))
      for date in first..=last { meant[date] = sale }
      latest = sale
    }

    for date in 1..=31 {
      shown = shop.buyer.get("/products/coat/calendar?from={march(date)}&through={march(date)}")
      expect shown.int_at("periods.0.sales.size") == Int(meant.has(date))
      if meant.get(date) is some(path) { expect path.ends_with(shown.text_at("periods.0.sales.0")) }
    }
  })
}

test "a sale that's replaced before it begins never runs, unless its replacement is refused" {
  with_server(() => {
    shop = open_shop()
    first = shop.run(Proposal { stacks: true })
    too_deep =
      shop.propose(Proposal { discount: `{"percent_off":90}`, replaces: first, stacks: true })
    expect is_refused(shop.approve(too_deep), 409, "needs_finance")
    expect shop.lowest_on("2027-03-10") == "80.00"

    _ = shop.run(Proposal { from: "2027-03-12", replaces: first, stacks: true })
    expect shop.lowest_on("2027-03-10") == "100.00" and shop.lowest_on("2027-03-12") == "80.00"
  })
}

test "a sale is found on each of its days, however far off its end is" {
  with_server(() => {
    shop = open_shop()

    ends = ["9999-12-31", "2031-01-01", "2027-12-18", "2027-12-17", "2027-03-16"]
    sales = ends.map(through => shop.run(Proposal {
      discount: `{"amount_off":1}`,
      through,
      stacks: true,
    }))

    expect ends.map(date => shop.lowest_on(date)) == ["99.00", "98.00", "97.00", "96.00", "95.00"]

    first_day = shop.buyer.get("/products/coat/calendar?from=2027-03-10&through=2027-03-10")
    for at, sale in sales.reversed() {
      expect sale.ends_with(first_day.text_at("periods.0.sales.{at}"))
    }
  })
}

test "a claim can be made for the last date that there is, and is then protected" {
  with_server(() => {
    (shop, path) = (open_shop(sold_since("0001-01-01")), "/products/coat/prices")
    _ = shop.run(Proposal {
      from: "9999-12-31",
      through: "9999-12-31",
      former_prices: `{"coat":100}`,
    })

    for (date, price) in [("9999-12-31", "125"), ("9999-10-29", "99")] {
      expect is_refused(
        shop.finance.put(path, new_prices([(date, price)])),
        409,
        "breaks_approved_claim",
      )
    }

    expect shop.finance.put(path, new_prices([("9999-10-30", "99")])).status() == 200
  })
}

test "products whose SKUs share a hash don't share their sales" {
  with_server(() => {
    shop = open_shop()
    twins = ["costarring", "liquid"]
    for sku in twins { shop.stock(sku) }

    expect shop.buyer.put("/groups/one", `{"skus":["liquid"]}`).status() == 204
    expect shop.buyer.put("/groups/both", `{"skus":["liquid","costarring"]}`).status() == 204
    for group in ["one", "both"] { _ = shop.run(Proposal { group, stacks: true }) }

    lowest = twins.map(sku => {
      shop.buyer.get("/products/{sku}/calendar?from=2027-03-10&through=2027-03-10")
        .json_at("periods.0.lowest_price")
    })

    expect lowest == ["80.00", "64.00"]
  })
}

test "a withdrawn or rejected sale has no check, and one that will never run has an empty one" {
  with_server(() => {
    shop = open_shop(low_cost())
    proposal = markdown("20%", 2, 9)
    (withdrawn, rejected) = (shop.propose(proposal), shop.propose(proposal))
    buyer_id = shop.buyer.get("/staff").text_at("staff.0.id")
    expect shop.buyer.post("{withdrawn}/withdraw", "").text_at("withdrawn.by") == buyer_id
    expect shop.finance.post("{rejected}/finance-review", `{"verdict":"reject"}`).status() == 200
    for sale in [withdrawn, rejected] {
      expect is_refused(shop.buyer.get("{sale}/check"), 409, "not_pending")
    }

    canceled = shop.run(proposal)
    expect shop.cancel(canceled).status() == 200
    found = shop.buyer.get("{canceled}/check")
    expect found.status() == 200
    expect found.json_at("obstacles") == "[]" and found.json_at("products") == "[]"
  })
}

test "an amendment can move a sale to another group" {
  with_server(() => {
    shop = open_shop(low_cost())
    shop.stock("hat", low_cost())
    original = shop.run(markdown("20%", 1, 9))
    wait(day)
    _ = shop.run(Proposal { ..markdown("30%", 5, 9), group: "hats", replaces: original })

    for (at, prices) in [(4, ["80.00", "100.00"]), (5, ["100.00", "70.00"])] {
      for i, sku in ["coat", "hat"] {
        expect shop.buyer.get("/price-list/{sku}?on={date(at)}").json_at("shelf.price") == prices[i]
      }
    }
  })
}
