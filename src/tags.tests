import server/scenarios { Reply, day, kill, start, wait }
import ./scenes {
  Article, Proposal, Shop, accept, coupons_first_from, date, low_cost, markdown, new_prices,
  open_shop, with_server,
}

with scenarios

fn Shop.coat_on(self, at: Int) -> Reply { @buyer.get("/price-list/coat?on={date(at)}") }

// Sales are called #1, #2 and so on, in the order that they were proposed.
fn Shop.numbered(self, text: Str) -> Text {
  var numbered = Text(text)
  sales = @buyer.get("/sales")
  for at in 0..sales.int_at("items.size") {
    numbered = numbered.replace(sales.text_at("items.{at}.id"), "#{at + 1}")
  }

  numbered
}

fn Tag.in_words(self) -> Text {
  steps = @steps.map(step => "{step.sale} to {step.price}").join(", ")
  saving = @saving.map(it => " was {it.was} in {it.sale}, save {it.amount} or {it.percent}%")
  "{@price} ({steps}){saving else ""}"
}

// Returns the coat's shelf tag in words, and then any that's with coupons.
fn Shop.tags_on(self, at: Int) -> Text {
  item = json.try_decode<Item>(@coat_on(at).body) else panic("that isn't an item")
  @numbered("{item.shelf.in_words()}{item.with_coupons.map(tag => " | {tag.in_words()}") else ""}")
}

test "an item has a tag for the shelf, and one with coupons if that's lower" {
  with_server(() => {
    shop = open_shop(Article { ..low_cost(), prices: [(date(-200), "99.99")] })
    _ = shop.run(markdown("20%", 1, 10, was: "99.99").stacking())
    _ = shop.run(markdown("5.00", 3, 5).as_coupon().stacking())
    _ = shop.run(markdown("10%", 3, 5).as_coupon().stacking())

    expect shop.buyer.get("/price-list/coat").body
      == """
        \{"on":"2027-03-01","final":true,"sku":"coat","name":"Thing","regular_price":99.99,
        "shelf":\{"price":99.99,"steps":[]}}
        """.replace("\n", "")
    expect shop.numbered(shop.coat_on(3).body)
      == """
        \{"on":"2027-03-04","final":false,"sku":"coat","name":"Thing","regular_price":99.99,
        "shelf":\{"price":79.99,"steps":[
        \{"sale":"#1","kind":"markdown","discount":\{"percent_off":20.00},"price":79.99}],
        "saving":\{"was":99.99,"amount":20.00,"percent":20,"sale":"#1"}},
        "with_coupons":\{"price":66.99,"steps":[
        \{"sale":"#1","kind":"markdown","discount":\{"percent_off":20.00},"price":79.99},
        \{"sale":"#3","kind":"coupon","discount":\{"percent_off":10.00},"price":71.99},
        \{"sale":"#2","kind":"coupon","discount":\{"amount_off":5.00},"price":66.99}],
        "saving":\{"was":99.99,"amount":33.00,"percent":33,"sale":"#1"}}}
        """.replace("\n", "")
  })
}

test "a former price counts even if another offer makes the price, but only on its own days" {
  with_server(() => {
    shop = open_shop(low_cost())
    _ = shop.run(markdown("19.99", 1, 20, was: "100"))
    _ = shop.run(markdown("50%", 10, 25))
    expect shop.tags_on(9) == "80.01 (#1 to 80.01) was 100.00 in #1, save 19.99 or 19%"
    expect shop.tags_on(10) == "50.00 (#2 to 50.00) was 100.00 in #1, save 50.00 or 50%"
    expect shop.tags_on(21) == "50.00 (#2 to 50.00)"
  })
}

test "of several former prices, the lowest is used" {
  with_server(() => {
    shop = open_shop(low_cost())
    _ = shop.run(markdown("20%", 1, 40, was: "100"))
    _ = shop.run(markdown("40%", 35, 45, was: "80"))
    expect shop.tags_on(34) == "80.00 (#1 to 80.00) was 100.00 in #1, save 20.00 or 20%"
    expect shop.tags_on(35) == "60.00 (#2 to 60.00) was 80.00 in #2, save 20.00 or 25%"
  })
}

test "a coupon's former price is never on the shelf, and a pending sale's is nowhere" {
  with_server(() => {
    shop = open_shop(low_cost())
    _ = shop.run(markdown("25%", 1, 10, was: "100").as_coupon())
    _ = shop.run(markdown("30%", 6, 10))
    pending = shop.propose_reviewed(markdown("40%", 1, 10, was: "100"))
    expect shop.tags_on(1) == "100.00 () | 75.00 (#1 to 75.00) was 100.00 in #1, save 25.00 or 25%"
    expect shop.tags_on(6) == "70.00 (#2 to 70.00)"
  })
}

test "ties go to an offer that doesn't stack and to the first proposed, and idle steps are left out" {
  with_server(() => {
    shop = open_shop(low_cost())
    for _ in 0..2 { _ = shop.run(markdown("10%", 1, 4).stacking()) }
    for off in ["19.00", "19%"] { _ = shop.run(markdown(off, 3, 4)) }
    for off in ["100%", "5.00"] {
      sale = shop.propose(markdown(off, 8, 8).stacking())
      _ = shop.finance.post("{sale}/finance-review", `{"verdict":"accept","floors":{"coat":0}}`)
      expect shop.approve(sale).status() == 200
    }

    expect shop.tags_on(1) == "81.00 (#1 to 90.00, #2 to 81.00)"
    expect shop.tags_on(3) == "81.00 (#3 to 81.00)"
    expect shop.tags_on(8) == "0.00 (#5 to 0.00)"
  })
}

test "today's item outlasts a cancellation, a new price and a restart" {
  with_server(() => {
    shop = open_shop(low_cost())
    sale = shop.run(markdown("20%", 1, 21, was: "100"))
    wait(day)
    before = shop.coat_on(1).body
    expect shop.cancel(sale).status() == 200
    expect shop.finance.put("/products/coat/prices", new_prices([(date(2), "200")])).status() == 200
    expect shop.coat_on(1).body == before

    kill()
    start([])
    expect shop.coat_on(1).body == before and shop.coat_on(1).json_at("final") == "true"
    expect shop.tags_on(1) == "80.00 (#1 to 80.00) was 100.00 in #1, save 20.00 or 20%"
    expect shop.tags_on(2) == "200.00 ()"
  })
}

test "a tie goes by the order of proposal, whichever sale is approved or ends first" {
  with_server(() => {
    shop = open_shop(low_cost())
    first = shop.propose(markdown("10%", 1, 9, was: "100").stacking())
    second = shop.run(markdown("10%", 1, 5, was: "100").stacking())
    expect shop.compliance.post("{first}/compliance-review", accept).status() == 200
    expect shop.approve(first).status() == 200
    wait(day)
    tags = "81.00 (#1 to 90.00, #2 to 81.00) was 100.00 in #1, save 19.00 or 19%"
    expect shop.tags_on(1) == tags
    expect shop.cancel(second).status() == 200 and shop.tags_on(1) == tags
  })
}

test "a replaced sale's former price counts through its last day" {
  with_server(() => {
    shop = open_shop(low_cost())
    original = shop.run(markdown("20%", 1, 20, was: "100"))
    wait(day)
    _ = shop.run(Proposal { ..markdown("30%", 5, 20), replaces: original })
    expect shop.tags_on(4) == "80.00 (#1 to 80.00) was 100.00 in #1, save 20.00 or 20%"
    expect shop.tags_on(5) == "70.00 (#2 to 70.00)"
  })
}

test "a tag follows its own day's discount order, and shows no other product's former price" {
  with_server(() => {
    shop = open_shop(low_cost())
    shop.stock("hat")
    expect shop.buyer.put("/groups/coats", `{"skus":["hat","coat"]}`).status() == 204
    expect shop.director.put("/policy/discount-orders", coupons_first_from(date(2))).status() == 204
    _ = shop.run(Proposal { ..markdown("20%", 1, 2).stacking(), former_prices: `{"hat":100}` })
    _ = shop.run(markdown("10.00", 1, 2).as_coupon().stacking())
    expect shop.tags_on(1) == "80.00 (#1 to 80.00) | 70.00 (#1 to 80.00, #2 to 70.00)"
    expect shop.tags_on(2) == "80.00 (#1 to 80.00) | 72.00 (#2 to 90.00, #1 to 72.00)"
  })
}

test "an item needs a real date, and a product with a price on it" {
  with_server(() => {
    buyer = open_shop(low_cost()).buyer
    for (path, status) in [
      ("coat?on=9999-12-31", 200),
      ("coat?on=0000-01-01", 404),
      ("nothing", 404),
      ("coat?on=2027-02-30", 400),
      ("coat?on=%2B10000-01-01", 400),
      ("coat?on=", 400),
    ] {
      expect buyer.get("/price-list/{path}").status() == status
    }
  })
}
