// Opens data from the version of the service that kept no time zone and had no `longest_days`. A
// coat and a hat each cost 40.00, and have sold at 100.00 since day -200. The rule asks for 30 days
// of 90. Its sales are each a fifth off:
// - coats for days 40 to 400, with a former price of 100.00
// - hats for days 1 to 9, and an amendment of that, which a director canceled by an override
// Its accounts were made just for this, and the scenes hire their own staff.
import server/scenarios { checkpoint, start }
import /src/scenes { date, hire_everyone, is_refused, new_prices, with_server_in }

with scenarios

const journal: [u8] = embed "before_time_zones.journal"

fn with_old_data(time_zone: Str, scene: fn()) {
  with_server_in(time_zone, files: [("data/state.1", journal)], scene)
}

test "an old claim that's longer than `longest_days` stays valid and protected" {
  with_old_data("UTC", () => {
    (shop, path) = (hire_everyone(), "/products/coat/prices")
    expect shop.buyer.get("/policy").json_at("former_prices")
      == `{"days_required":30,"lookback_days":90,"coupon_days_count":false,"longest_days":60}`

    sale = "/sales/{shop.buyer.get("/sales?status=approved").text_at("items.0.id")}"
    found = shop.buyer.get("{sale}/check")
    expect found.json_at("obstacles") == "[]"
      and found.json_at("products.0.savings_claim.holds") == "true"

    expect shop.finance.put(path, new_prices([(date(200), "110")])).status() == 200
    no_saving = shop.finance.put(path, new_prices([(date(200), "130")]))
    expect is_refused(no_saving, 409, "breaks_approved_claim")
    expect shop.director.post("{sale}/cancel", "\{}").status() == 200
  })
}

test "old sales and overrides read as they did" {
  with_old_data("UTC", () => {
    buyer = hire_everyone().buyer
    sales = buyer.get("/sales")
    expect [0, 1, 2].map(at => sales.text_at("items.{at}.status"))
      == ["approved", "replaced", "canceled"]
    expect buyer.get("/overrides").text_at("items.0.subject.cancel") == sales.text_at("items.2.id")
  })
}

test "a sale that an earlier build approved gets its tags" {
  with_old_data("UTC", () => {
    coat = hire_everyone().buyer.get("/price-list/coat?on={date(400)}")
    expect coat.json_at("shelf.price") == "80.00" and coat.json_at("shelf.saving.was") == "100.00"
  })
}

test "data with no time zone takes that of its next start" {
  with_old_data("Etc/GMT-12", () => {
    since = checkpoint()
    start(["SHOP_TIME_ZONE="])
    expect since.exit_codes() == [0, 1] and since.was_logged("Etc/GMT-12")
  })
}

test "a product that an earlier build added can be renamed, and its final items keep their name" {
  with_old_data("UTC", () => {
    shop = hire_everyone()
    (listed, item) = (shop.buyer.get("/products/coat"), shop.buyer.get("/price-list/coat"))
    expect shop.rename("coat", "Parka").body
      == listed.body.replace(listed.json_at("name"), `"Parka"`)

    start([])
    expect shop.buyer.get("/price-list/coat").body == item.body
    expect shop.buyer.get("/price-list/coat?on={date(1)}").text_at("name") == "Parka"
  })
}
