// Correcting a product's name.
import tasks
import server/scenarios { day, kill, start, wait }
import ./scenes {
  Article, Shop, date, hire, is_refused, log_in, low_cost, markdown, new_prices, open_shop,
  sold_since, with_server, with_server_in,
}

with scenarios

fn misspelled_shop() -> Shop { open_shop(Article { ..low_cost(), name: "Wool caot" }) }

fn Shop.catalog_name(self) -> Text {
  name = @buyer.get("/products/coat").text_at("name")
  expect @buyer.get("/products").text_at("items.0.name") == name
  name
}

fn Shop.name_on(self, at: Int) -> Text {
  name = @buyer.get("/price-list/coat?on={date(at)}").text_at("name")
  expect @buyer.get("/price-list?on={date(at)}").text_at("items.0.name") == name
  name
}

// Returns those of days 0 to 14 on which the coat is listed as changed.
fn Shop.changed_days(self) -> List<Int> {
  List
    .filled_by(15, at => at)
    .filter(at => @buyer.get("/price-list?on={date(at)}&changed=true").int_at("items.size") == 1)
}

test "a new name is in the catalog and the price list, and outlasts a restart" {
  with_server(() => {
    shop = misspelled_shop()
    listed = shop.buyer.get("/products/coat").body
    reply = shop.rename("coat", "Wool coat")
    expect reply.status() == 200 and reply.body == listed.replace("caot", "coat")
    expect shop.buyer.get("/products/coat").body == reply.body
    expect shop.catalog_name() == "Wool coat" and shop.name_on(3) == "Wool coat"

    kill()
    start([])
    expect shop.catalog_name() == "Wool coat" and shop.name_on(3) == "Wool coat"
  })
}

test "a new name leaves the prices, the saving, the sale and the group as they were" {
  with_server(() => {
    shop = misspelled_shop()
    sale = shop.run(markdown("20%", 2, 10, was: "100"))
    calendar = "/products/coat/calendar?from={date(-200)}&through={date(30)}"
    paths: List<Text> = [sale, "{sale}/check", calendar, "/groups/coats"]
    before = paths.map(path => shop.buyer.get(path).body)
    item_before = shop.buyer.get("/price-list/coat?on={date(3)}").body
    expect shop.rename("coat", "Wool coat").status() == 200

    item = shop.buyer.get("/price-list/coat?on={date(3)}")
    expect item.body == item_before.replace("caot", "coat")
    expect ["price", "saving.was", "saving.amount", "saving.percent"].map(
      field => item.json_at("shelf.{field}")
    ) == ["80.00", "100.00", "20.00", "20"]
    expect item.int_at("shelf.steps.size") == 1
    expect paths.map(path => shop.buyer.get(path).body) == before
    expect shop.changed_days() == [1, 2, 11]  // Day 1 is the first with the new name.
  })
}

test "the last name wins, and two products may share it" {
  with_server(() => {
    (shop, name) = (misspelled_shop(), "Manteau d'été")
    for sent in ["Coat", name, name] { expect shop.rename("coat", sent).status() == 200 }
    expect shop.catalog_name() == name and shop.name_on(3) == name

    shop.stock("hat", sold_since(date(2)))
    expect shop.rename("hat", name).status() == 200
    list = shop.buyer.get("/price-list?on={date(3)}")
    expect [0, 1].map(at => list.text_at("items.{at}.sku")) == ["coat", "hat"]
    expect [0, 1].all(at => list.text_at("items.{at}.name") == name)
  })
}

test "a name has 1 to 200 characters, and is kept just as it's sent" {
  with_server(() => {
    shop = misspelled_shop()
    longest = "é".repeat(200)
    for name in [" ", " <b>\"Coat\"</b>\n", "e\u{301}", longest] {
      expect shop.rename("coat", name).text_at("name") == name
      expect shop.catalog_name() == name and shop.name_on(3) == name
    }

    for name in ["{longest}é", ""] { expect shop.rename("coat", name).status() == 400 }
    for body in [`{}`, `{"name":null}`, `{"name":7}`, ""] {
      expect shop.finance.put("/products/coat/name", body).status() == 400
    }

    expect shop.catalog_name() == longest and shop.name_on(3) == longest
    expect shop.rename("nothing", "Coat").status() == 404
  })
}

test "only finance renames a product" {
  with_server(() => {
    (shop, web) = (misspelled_shop(), hire("web", "storefront"))
    for other in [shop.buyer, shop.compliance, shop.director, log_in("admin"), web] {
      for name in ["Wool coat", "Wool caot"] {
        expect is_refused(Shop { ..shop, finance: other }.rename("coat", name), 403, "wrong_role")
      }
    }

    expect shop.catalog_name() == "Wool caot" and shop.name_on(3) == "Wool caot"
  })
}

test "a new name needs no override in a freeze" {
  with_server(() => {
    shop = misspelled_shop()
    _ = shop.run(markdown("20%", 1, 10))
    expect shop.freeze([(0, 10)]).status() == 204
    expect shop.rename("coat", "Wool coat").status() == 200
    expect shop.buyer.get("/overrides").json_at("items") == "[]"
    expect shop.name_on(3) == "Wool coat"
    expect shop.buyer.get("/price-list/coat?on={date(3)}").json_at("shelf.price") == "80.00"
  })
}

test "each final item keeps the name that it had" {
  with_server(() => {
    shop = misspelled_shop()
    for name in ["Wool coat", "Parka", "Parka", "Wool caot"] {
      expect shop.rename("coat", name).status() == 200 and shop.catalog_name() == name
      wait(day)
    }

    kill()
    start([])
    expect [-200, 0, 1, 2, 3, 4, 5].map(at => shop.name_on(at))
      == ["Wool caot", "Wool caot", "Wool coat", "Parka", "Parka", "Wool caot", "Wool caot"]
    expect shop.changed_days() == [1, 2, 4]
  })
}

test "a name that's taken back on the same day is never on a tag" {
  with_server(() => {
    shop = misspelled_shop()
    wait(day)  // The coat is listed as changed on day 1 anyway, since it was added on day 0.
    for name in ["Parka", "Wool caot"] { expect shop.rename("coat", name).text_at("name") == name }
    expect shop.name_on(2) == "Wool caot" and shop.changed_days() == [1]
  })
}

test "the storefront first sees a new name at the shop's midnight" {
  with_server_in("America/New_York", () => {
    (shop, web) = (misspelled_shop(), hire("web", "storefront"))
    wait(19h + 55m)  // It's 23:55 there, and the next day in UTC.
    expect shop.rename("coat", "Wool coat").status() == 200
    expect web.get("/price-list/coat").text_at("name") == "Wool caot"

    wait(5m)
    expect web.get("/price-list?changed=true").text_at("items.0.name") == "Wool coat"
  })
}

test "of two names that are sent at once one wins, and a new price and cost aren't lost" {
  with_server(() => {
    (shop, names) = (misspelled_shop(), ["Wool coat", "Parka"])
    replies = simulate(only: [], () => tasks.map_index(4, i => match i {
      2 => shop.finance.put("/products/coat/prices", new_prices([(date(1), "90")]))
      3 => shop.finance.put("/products/coat/cost", `{"cost":20}`)
      else => shop.rename("coat", names[i])
    }))

    expect replies.all(reply => reply.status() == 200)
    expect [0, 1].all(i => replies[i].text_at("name") == names[i])
    expect names.has(shop.catalog_name()) and shop.name_on(1) == shop.catalog_name()
    expect shop.name_on(0) == "Wool caot" and shop.lowest_on(date(1)) == "90.00"
    expect shop.buyer.get("/products/coat").json_at("cost") == "20.00"
  })
}
