import tasks
import server/scenarios { Reply, checkpoint, day, kill, move_clock, set_disk_fault, start, wait }
import ./scenes {
  Shop, date, hire, hire_everyone, low_cost, markdown, new_product, open_shop, sold_since,
  with_server,
}

with scenarios

fn skus_in(page: Reply) -> List<Text> {
  List.filled_by(page.int_at("items.size"), at => page.text_at("items.{at}.sku"))
}

// Returns the SKUs on each page.
fn Shop.pages(self, query: Str) -> List<List<Text>> {
  var pages = List<List<Text>>(), cursor = ""
  loop {
    page = @buyer.get("/price-list?{query}&cursor={cursor}")
    pages.push(skus_in(page))
    if page.json_at("next") == "null" { return pages }
    cursor = page.text_at("next")
  }
}

// Returns those of days 0 to 30 on which the product is listed as changed.
fn Shop.changes_of(self, sku: Str) -> List<Int> {
  List
    .filled_by(31, at => at)
    .filter(at => skus_in(@buyer.get("/price-list?on={date(at)}&changed=true")).has(sku))
}

test "a list is for today unless it's given a day, and is final until tomorrow" {
  with_server(() => {
    buyer = open_shop(low_cost()).buyer
    expect buyer.get("/price-list").body
      == """
        \{"on":"2027-03-01","final":true,"items":[
        \{"sku":"coat","name":"Thing","regular_price":100.00,"shelf":\{"price":100.00,"steps":[]}}
        ],"next":null}
        """.replace("\n", "")
    expect [-1, 0, 1].map(at => buyer.get("/price-list?on={date(at)}").json_at("final"))
      == ["true", "true", "false"]
    expect buyer.get("/price-list?on=0000-01-01&changed=true").body
      == `{"on":"0000-01-01","final":true,"items":[],"next":null}`

    for query in ["on=2027-02-30", "on=", "changed=maybe", "limit=0", "limit=201"] {
      expect buyer.get("/price-list?{query}").status() == 400
    }
  })
}

test "pages are in SKU order, and leave out a product until its first price" {
  with_server(() => {
    shop = open_shop(low_cost())
    for (sku, first) in [("vest", -1), ("hat", 2), ("belt", 0), ("wrap", 2)] {
      shop.stock(sku, sold_since(date(first)))
    }

    expect shop.pages("limit=1") == [["belt"], ["coat"], ["vest"]]
    expect shop.pages("limit=2&on={date(2)}") == [["belt", "coat"], ["hat", "vest"], ["wrap"]]
    expect shop.pages("limit=1&changed=true") == [["belt"], [], []]
    expect shop.pages("changed=false&on={date(-1)}") == [["coat", "vest"]]
    expect shop.changes_of("hat") == [2]
  })
}

test "a product is listed as changed on the day after it's added, if it has an item then" {
  with_server(() => {
    (shop, web) = (hire_everyone(), hire("web", "storefront"))
    for (sku, first) in [("hat", -200), ("scarf", 0), ("sock", 1), ("belt", 3)] {
      shop.stock(sku, sold_since(date(first)))
    }

    expected: List<List<Text>> = [["scarf"], ["hat", "scarf", "sock"], [], ["belt"], []]
    for at, skus in expected { expect shop.pages("on={date(at)}&changed=true") == [skus] }

    wait(day)
    kill()
    start([])
    expect skus_in(web.get("/price-list?changed=true")) == ["hat", "scarf", "sock"]
  })
}

test "an item has changed when its price moves or its saving ends" {
  with_server(() => {
    shop = open_shop(low_cost())
    _ = shop.run(markdown("19.99", 1, 20, was: "100"))
    _ = shop.run(markdown("50%", 10, 25))
    expect shop.changes_of("coat") == [1, 10, 21, 26]
  })
}

test "an item has changed when another sale makes the same price, and not for one that loses" {
  with_server(() => {
    shop = open_shop(low_cost())
    for (off, first, last) in [("20%", 1, 5), ("20%", 6, 9), ("10%", 3, 7)] {
      _ = shop.run(markdown(off, first, last))
    }

    expect shop.changes_of("coat") == [1, 6, 10]
  })
}

fn move_clock_to_midnight(less: Duration) {
  move_clock(day - Duration.from_ms(checkpoint().at % day.ms()) - less)
}

test "a write that's still being saved at midnight doesn't change an item that was final" {
  with_server(() => {
    (shop, web) = (open_shop(low_cost()), hire("web", "storefront"))
    sale = shop.run(markdown("20%", 1, 5, was: "100"))
    paths = ["/price-list", "/price-list/coat"]
    move_clock_to_midnight(less: 1s)
    expect web.get("/price-list").text_at("on") == date(0)

    set_disk_fault(:slow(5s))
    replies = tasks.map_index(3, i => {
      if i == 2 { return shop.cancel(sale) }
      wait(2s)
      web.get(paths[i])
    })

    expect replies[2].text_at("stopped.last_day") == date(0)
    for i, path in paths {
      expect replies[i].text_at("on") == date(1) and replies[i].json_at("final") == "true"
      expect web.get(path).body == replies[i].body
    }
  })
}

test "nor does a new name that's still being saved at midnight" {
  with_server(() => {
    shop = open_shop(low_cost())
    move_clock_to_midnight(less: 1s)
    set_disk_fault(:slow(5s))
    (renamed, item) = tasks.all(
      () => shop.rename("coat", "Parka"),
      () => {
        wait(2s)
        shop.buyer.get("/price-list/coat")
      },
    )

    expect renamed.status() == 200
    expect item.text_at("on") == date(1) and item.text_at("name") == "Parka"
    expect shop.buyer.get("/price-list/coat").body == item.body
  })
}

test "a product that's still being saved at midnight is among the new day's changes" {
  with_server(() => {
    shop = hire_everyone()
    move_clock_to_midnight(less: 1s)
    set_disk_fault(:slow(5s))
    (added, changes) = tasks.all(
      () => shop.finance.post("/products", new_product("hat")),
      () => {
        wait(2s)
        shop.buyer.get("/price-list?changed=true")
      },
    )

    expect added.status() == 201
    expect changes.text_at("on") == date(1) and skus_in(changes) == ["hat"]
  })
}

test "only a day's first reader waits for a write" {
  with_server(() => {
    shop = open_shop(low_cost())
    expect shop.buyer.get("/price-list").status() == 200
    set_disk_fault(:slow(5s))
    _ = tasks.all(
      () => shop.send(markdown("20%", 1, 5)),
      () => {
        wait(1s)
        began = checkpoint().at
        expect shop.buyer.get("/price-list").status() == 200 and checkpoint().at - began < 1_000
      },
    )
  })
}

test "a new day's list can be read on a full disk, and isn't kept for an idempotency key" {
  with_server(() => {
    shop = open_shop(low_cost())
    keyed = shop.buyer.with_header("idempotency-key", "same")
    expect keyed.get("/price-list").text_at("on") == date(0)

    set_disk_fault(:full)
    expect shop.send(markdown("20%", 1, 5)).status() == 507
    wait(day)
    expect keyed.get("/price-list").text_at("on") == date(1)
  })
}

test "whatever fails around midnight, a final item stays as it was read" {
  with_server(() => {
    shop = open_shop(low_cost())
    sale = shop.run(markdown("20%", 1, 5, was: "100"))
    move_clock_to_midnight(less: 5ms)

    // A clock that jumps back to yesterday may be a fast one being put right, so it's believed.
    replies = simulate(except: [:clock_jump], () => tasks.map_index(3, i => {
      if i == 0 { return shop.cancel(sale) }
      wait(5ms)
      shop.buyer.get("/price-list/coat?on={date(1)}")
    }))

    for reply in replies[1..] {
      if reply.end is :status(200) {
        expect shop.buyer.get("/price-list/coat?on={date(1)}").body == reply.body
      }
    }
  })
}
