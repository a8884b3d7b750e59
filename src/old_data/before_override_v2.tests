// Opens data from the last version of the service that saved an override's prices beside its
// subject. It has an override of each kind, and a freeze that lasts until day 30. Its accounts were
// made just for this, and the scenes hire their own staff.
import server/scenarios { power_loss, start }
import /src/scenes { date, hire_everyone, new_prices, with_server_in }

with scenarios

const journal: [u8] = embed "before_override_v2.journal"

// That version's reply to GET /overrides, with a line for each item.
const old_reply: [u8] = embed "before_override_v2.json"

test "each kind of override reads just as it did, and goes on doing so beside a new one" {
  with_server_in("UTC", files: [("data/state.1", journal)], () => {
    shop = hire_everyone()
    kept = shop.buyer.get("/overrides")
    expect kept.body == old_reply.utf8_lossy().replace("\n", "")

    repricing = new_prices([(date(200), "120")], "Another misprint")
    expect shop.director.put("/products/coat/prices", repricing).status() == 200
    power_loss()
    start([])
    expect shop.buyer.get("/overrides?limit=4").json_at("items") == kept.json_at("items")
    expect shop.buyer.get("/overrides").json_at("items.4.regular_prices.before")
      == kept.json_at("items.2.regular_prices.after")
  })
}
