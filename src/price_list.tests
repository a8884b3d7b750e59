import server/scenarios { Reply }
import ./scenes { Shop, date, markdown, new_product, open_web_shop, with_server }

with scenarios

fn skus_in(page: Reply) -> List<Text> {
  List.filled_by(page.int_at("items.size"), at => page.text_at("items.{at}.sku"))
}

// Returns the SKUs on each page.
fn Shop.pages(self, query: Str) -> List<List<Text>> {
  var pages = List<List<Text>>(), cursor = ""
  loop {
    page = @buyer.get("/price-list?{query}&cursor={cursor}")
    pages.push(skus_in(page))
    if page.json_at("next") == "null" { return pages }
    cursor = page.text_at("next")
  }
}

// Returns those of days 0 to 30 on which the product is listed as changed.
fn Shop.changes_of(self, sku: Str) -> List<Int> {
  List
    .filled_by(31, at => at)
    .filter(at => skus_in(@buyer.get("/price-list?on={date(at)}&changed=true")).has(sku))
}

test "a list is for today unless it's given a day, and is final until tomorrow" {
  with_server(() => {
    buyer = open_web_shop().buyer
    expect buyer.get("/price-list").body
      == """
        \{"on":"2027-03-01","final":true,"items":[
        \{"sku":"coat","name":"Thing","regular_price":100.00,"shelf":\{"price":100.00,"steps":[]}}
        ],"next":null}
        """.replace("\n", "")
    expect [-1, 0, 1].map(at => buyer.get("/price-list?on={date(at)}").json_at("final"))
      == ["true", "true", "false"]
    expect buyer.get("/price-list?on=0000-01-01&changed=true").body
      == `{"on":"0000-01-01","final":true,"items":[],"next":null}`

    for query in ["on=2027-02-30", "on=", "changed=maybe", "limit=0", "limit=201"] {
      expect buyer.get("/price-list?{query}").status() == 400
    }
  })
}

test "pages are in SKU order, and leave out a product until its first price" {
  with_server(() => {
    shop = open_web_shop()
    for (sku, first) in [("vest", -1), ("hat", 2), ("belt", 0), ("wrap", 2)] {
      expect shop.finance.post("/products", new_product(sku, since: date(first))).status() == 201
    }

    expect shop.pages("limit=1") == [["belt"], ["coat"], ["vest"]]
    expect shop.pages("limit=2&on={date(2)}") == [["belt", "coat"], ["hat", "vest"], ["wrap"]]
    expect shop.pages("limit=1&changed=true") == [["belt"], [], []]
    expect shop.pages("changed=false&on={date(-1)}") == [["coat", "vest"]]
    expect shop.changes_of("hat") == [2]
  })
}

test "an item has changed when its price moves or its saving ends" {
  with_server(() => {
    shop = open_web_shop()
    _ = shop.run(markdown("19.99", 1, 20, was: "100"))
    _ = shop.run(markdown("50%", 10, 25))
    expect shop.changes_of("coat") == [1, 10, 21, 26]
  })
}

test "an item has changed when another sale makes the same price, and not for one that loses" {
  with_server(() => {
    shop = open_web_shop()
    for (off, first, last) in [("20%", 1, 5), ("20%", 6, 9), ("10%", 3, 7)] {
      _ = shop.run(markdown(off, first, last))
    }

    expect shop.changes_of("coat") == [1, 6, 10]
  })
}
