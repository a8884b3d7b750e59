import server/scenarios
import ./scenes { hire_everyone, is_refused, new_product, with_server }

with scenarios

test "a buyer groups products that exist, each once" {
  with_server(() => {
    shop = hire_everyone()
    for sku in ["coat", "hat"] { _ = shop.finance.post("/products", new_product(sku)) }

    path = "/groups/winter"
    expect shop.finance.put(path, `{"skus":["coat"]}`).status() == 403
    expect is_refused(shop.buyer.put(path, `{"skus":["coat","sock"]}`), 400, "unknown_product")
    expect shop.buyer.put(path, `{"skus":["coat","coat"]}`).status() == 400
    expect shop.buyer.put(path, `{"skus":[]}`).status() == 400
    expect shop.buyer.put(path, `{"skus":["coat","hat"]}`).status() == 204
    expect shop.finance.get(path).json_at("skus") == `["coat","hat"]`
    expect shop.finance.get("/groups").text_at("items.0.name") == "winter"
  })
}
