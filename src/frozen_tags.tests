// In a freeze, the `was` on an approved sale's tags is held as its prices are.
import json
import server/scenarios
import ./scenes {
  Article, Proposal, Shop, date, is_refused, low_cost, markdown, open_shop, with_server,
}

with scenarios

const override = `{"override":"A fairer comparison"}`

// The coat sold at 90.00 from day -200, and at 100.00 from day -40, so either can be a former
// price. Returns the shop, frozen for days 0 to 30, and the path of its approved sale.
fn frozen_shop(first: Proposal) -> (Shop, Text) {
  shop = open_shop(Article { ..low_cost(), prices: [(date(-200), "90"), (date(-40), "100")] })
  sale = shop.run(first)
  expect shop.freeze([(0, 30)]).status() == 204
  (shop, sale)
}

// Returns the JSON for a list of these sales' ids.
fn ids_of(sales: [Text]) -> Text {
  json.encode(sales.map(path => Text(path.trim_prefix("/sales/"))))
}

test "in a freeze, a lower former price takes an override, though it moves no price" {
  with_server(() => {
    (shop, first) = frozen_shop(markdown("20%", 1, 9, was: "100"))
    second = shop.propose_reviewed(markdown("1%", 1, 9, was: "90"))
    check = shop.buyer.get("{second}/check")
    expect check.json_at("obstacles") == `["needs_override"]`
    expect check.json_at("frozen_sales") == ids_of([first])
    expect is_refused(shop.approve(second), 409, "needs_override")
    expect shop.shelf_on(3) == ["80.00", "100.00", "20"]

    expect shop.director.post("{second}/approve", override).status() == 200
    kept = shop.buyer.get("/overrides")
    expect kept.int_at("items.size") == 1
    expect kept.json_at("items.0.altered_sales") == ids_of([first])
    expect shop.shelf_on(3) == ["80.00", "90.00", "11"]
  })
}

test "in a freeze, adding a `was` takes an override, and so does changing the one with coupons" {
  (first, second) = each(
    (markdown("20%", 1, 9), markdown("1%", 5, 9, was: "100")),
    (markdown("25%", 1, 9, was: "100").as_coupon(), markdown("1%", 5, 9, was: "90").as_coupon()),
  )
  with_server(() => {
    (shop, _) = frozen_shop(first)
    expect is_refused(shop.approve(shop.propose_reviewed(second)), 409, "needs_override")
  })
}

test "in a freeze, a sale that changes no tag's price or `was` needs no override" {
  second = each(
    markdown("1%", 5, 9, was: "100"),
    markdown("1%", 5, 9),
    markdown("1%", 5, 9, was: "90").as_coupon(),
  )
  with_server(() => {
    (shop, _) = frozen_shop(markdown("20%", 1, 9, was: "100"))
    _ = shop.run(second)
    expect shop.shelf_on(5) == ["80.00", "100.00", "20"]
    expect shop.buyer.get("/overrides").json_at("items") == "[]"
  })
}

test "nor does one that changes only a tag's steps, and the sale that its saving names" {
  with_server(() => {
    (shop, _) = frozen_shop(markdown("20%", 20, 21))
    earlier = shop.propose_reviewed(markdown("20.00", 1, 9, was: "100"))
    _ = shop.run(markdown("20%", 1, 9, was: "100"))
    expect shop.approve(earlier).status() == 200

    item = shop.buyer.get("/price-list/coat?on={date(3)}")
    expect earlier.ends_with(item.text_at("shelf.steps.0.sale"))
    expect earlier.ends_with(item.text_at("shelf.saving.sale"))
    expect shop.buyer.get("/overrides").json_at("items") == "[]"
  })
}

test "a cancellation that takes the `was` off another sale's tag names that sale too" {
  with_server(() => {
    (shop, claiming) = frozen_shop(markdown("1%", 1, 9, was: "100"))
    deeper = shop.propose(markdown("20%", 1, 9))
    expect shop.director.post("{deeper}/approve", override).status() == 200

    expect shop.cancel(claiming).json_at("frozen_sales") == ids_of([claiming, deeper])
    expect shop.director.post("{claiming}/cancel", override).status() == 200
    expect shop.buyer.get("/overrides").json_at("items.1.altered_sales")
      == ids_of([claiming, deeper])
  })
}
