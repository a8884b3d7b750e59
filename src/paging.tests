import server/scenarios { TestClient }
import ./scenes { date, hire_everyone, low_cost, new_prices, with_server }

with scenarios

// Returns this field of each item, a page of two at a time.
fn pages_of(client: TestClient, path: Str, field: Str) -> List<List<Text>> {
  var pages = List<List<Text>>(), cursor = ""
  loop {
    page = client.get("{path}?limit=2&cursor={cursor}")
    pages.push(List.filled_by(page.int_at("items.size"), at => page.text_at("items.{at}.{field}")))
    if page.json_at("next") == "null" { return pages }
    cursor = page.text_at("next")
  }
}

test "products and groups are listed by name, and overrides in the order that they were made" {
  with_server(() => {
    shop = hire_everyone()
    for sku in ["vest", "belt", "hat"] { shop.stock(sku, low_cost()) }

    expect pages_of(shop.buyer, "/products", "sku") == [["belt", "hat"], ["vest"]]
    expect pages_of(shop.buyer, "/groups", "name") == [["belts", "hats"], ["vests"]]

    expect shop.freeze([(0, 0)]).status() == 204
    for reason in ["c", "a", "b"] {
      raise = new_prices([(date(5), "110")], reason)
      expect shop.director.put("/products/hat/prices", raise).status() == 200
    }

    expect pages_of(shop.buyer, "/overrides", "reason") == [["c", "a"], ["b"]]
  })
}
