// Helpers for the tests that run the real server on a simulated network, disk and clock. Each scene
// starts on Monday 2027-03-01, just after 09:00 UTC.
import json { Json }
import time
import server/scenarios { Reply, TestClient, anonymous, as_user }
import ./main

pub fn with_server_in(time_zone: Str, files: [(Str, [u8])] = [], scene: fn()) {
  zone_setting = "SHOP_TIME_ZONE={time_zone}"
  settings: [Str; 3] = ["ADMIN_NAME=admin", "ADMIN_PASSWORD=admin password", zone_setting]
  scenarios.run(main.main, settings: settings, files: files, scene)
}

pub fn with_server(scene: fn()) { with_server_in("UTC", scene) }

// Days count from the scene's first.
pub fn date(at: Int) -> Text {
  "{time.Date.of(2027, 3, 1)?.plus_days(at) else panic("that's a date")}"
}

pub fn log_in(name: Str) -> TestClient {
  login = json.object().put("name", name).put("password", "{name} password").finish()
  as_user(name).with_login(anonymous().post("/login", login))
}

pub fn new_person(name: Str, role: Str) -> Text {
  json.object().put("name", name).put("password", "{name} password").put("role", role).finish()
}

pub fn hire(name: Str, role: Str) -> TestClient {
  expect log_in("admin").post("/staff", new_person(name, role)).status() == 201
  log_in(name)
}

pub data Shop {
  buyer: TestClient,
  finance: TestClient,
  compliance: TestClient,
  director: TestClient,
}

pub fn hire_everyone() -> Shop {
  Shop {
    buyer: hire("bo", "buyer"),
    finance: hire("fay", "finance"),
    compliance: hire("cy", "compliance"),
    director: hire("dee", "director"),
  }
}

// A product as finance adds it. `cost` is what it costs the shop.
pub data Article {
  name: Text = "Thing",
  cost: Text = "60",
  prices: List<(Text, Text)> = [("2026-01-01", "100")],
}

pub fn sold_since(date: Str) -> Article { Article { prices: [(date, "100")] } }

// This one can be marked down deeply without finance's review.
pub fn low_cost() -> Article { Article { ..sold_since(date(-200)), cost: "10" } }

pub fn new_product(sku: Str, article: Article = Article {}) -> Text {
  json.object()
    .put("sku", sku)
    .put("name", article.name)
    .put("cost", raw(article.cost))
    .put("regular_prices", raw(dated_prices(article.prices)))
    .finish()
}

// Returns the JSON for these pairs of a first date and a regular price.
pub fn dated_prices(prices: [(Text, Text)]) -> Text {
  objects = prices.map(((from, price)) => {
    json.object().put("from", from).put("value", raw(price)).finish()
  })

  "[{objects.join(",")}]"
}

data NewPrices is Json { regular_prices: json.RawJson, override: Text? }

// Returns the body of a request that sets these regular prices.
pub fn new_prices(prices: [(Text, Text)], override: Text? = none) -> Text {
  json.encode(NewPrices { regular_prices: raw(dated_prices(prices)), override })
}

pub fn is_refused(reply: Reply, status: Int, code: Str) -> Bool {
  reply.status() == status and reply.text_at("error") == code
}

pub fn coupons_first_from(date: Str) -> Text {
  steps = `["coupon_amount","coupon_percent","markdown_amount","markdown_percent"]`
  `{"discount_orders":[{"from":"DATE","value":STEPS}]}`
    .replace("DATE", date)
    .replace("STEPS", steps)
}

// A shop with one product, "coat", which is alone in the group "coats".
pub fn open_shop(coat: Article = Article {}) -> Shop {
  shop = hire_everyone()
  shop.stock("coat", coat)
  shop
}

// Adds a product, alone in a group that's named for it, as "hats" is for "hat".
pub fn Shop.stock(self, sku: Str, article: Article = Article {}) {
  expect @finance.post("/products", new_product(sku, article)).status() == 201
  expect @buyer.put("/groups/{sku}s", "\{\"skus\":[\"{sku}\"]}").status() == 204
}

// `discount` and `former_prices` are JSON. As in a request, an offer stacks only if it says so.
pub data Proposal {
  group: Text = "coats",
  kind: Text = "markdown",
  discount: Text = `{"percent_off":20}`,
  stacks: Bool = false,
  from: Text = "2027-03-10",
  through: Text = "2027-03-16",
  former_prices: Text = "\{}",
  replaces: Text? = none,  // a sale's path
}

// A short way to write a Proposal. `off` is such as "20%" or "5.00", and `was` is a price.
pub fn markdown(off: Str, first: Int, last: Int, was: Text? = none) -> Proposal {
  unit = if off.ends_with("%") { "percent_off" } else { "amount_off" }
  Proposal {
    discount: "\{\"{unit}\":{off.trim_suffix("%")}}",
    from: date(first),
    through: date(last),
    former_prices: if was is some(price) { "\{\"coat\":{price}}" } else { "\{}" },
  }
}

pub fn Proposal.as_coupon(self) -> Proposal { Proposal { ..self, kind: "coupon" } }

pub fn Proposal.stacking(self) -> Proposal { Proposal { ..self, stacks: true } }

pub fn Proposal.body(self) -> Text {
  json.object()
    .put("name", "Spring sale")
    .put("group", @group)
    .put("kind", @kind)
    .put("discount", raw(@discount))
    .put("stacks", @stacks)
    .put("from", @from)
    .put("through", @through)
    .put("former_prices", raw(@former_prices))
    .put("replaces", @replaces.map(path => Text(path.trim_prefix("/sales/"))))
    .finish()
}

pub fn raw(text: Str) -> json.RawJson {
  json.try_decode<json.RawJson>(text) else panic("that isn't JSON")
}

pub fn Shop.send(self, proposal: Proposal) -> Reply { @buyer.post("/sales", proposal.body()) }

// Returns the new sale's path.
pub fn Shop.propose(self, proposal: Proposal) -> Text { "/sales/{@send(proposal).text_at("id")}" }

pub fn Shop.approve(self, sale: Str) -> Reply { @buyer.post("{sale}/approve", "\{}") }

pub fn Shop.cancel(self, sale: Str) -> Reply { @buyer.post("{sale}/cancel", "\{}") }

pub const accept = `{"verdict":"accept"}`

// Proposes a sale and has compliance accept it, and returns its path.
pub fn Shop.propose_reviewed(self, proposal: Proposal) -> Text {
  sale = @propose(proposal)
  expect @compliance.post("{sale}/compliance-review", accept).status() == 200
  sale
}

// The same, and then has it approved.
pub fn Shop.run(self, proposal: Proposal) -> Text {
  sale = @propose_reviewed(proposal)
  expect @approve(sale).status() == 200
  sale
}

pub fn Shop.obstacles_to(self, sale: Str) -> Text {
  @buyer.get("{sale}/check").json_at("obstacles")
}

pub fn Shop.set_cost(self, sku: Str, cost: Str) -> Reply {
  @finance.put("/products/{sku}/cost", "\{\"cost\":{cost}}")
}

pub fn Shop.rename(self, sku: Str, name: Str) -> Reply {
  @finance.put("/products/{sku}/name", json.object().put("name", name).finish())
}

pub fn Shop.lowest_on(self, date: Str) -> Text {
  @buyer.get("/products/coat/calendar?from={date}&through={date}").json_at("periods.0.lowest_price")
}

// Returns the price, the `was` and the percentage that are on the coat's shelf tag.
pub fn Shop.shelf_on(self, at: Int) -> List<Text> {
  item = @buyer.get("/price-list/coat?on={date(at)}")
  ["price", "saving.was", "saving.percent"].map(field => item.json_at("shelf.{field}"))
}

// Returns the JSON for these pairs of a first and a last day.
pub fn spans(days: [(Int, Int)]) -> Text {
  objects = days.map(((first, last)) => {
    json.object().put("from", date(first)).put("through", date(last)).finish()
  })

  "[{objects.join(",")}]"
}

data Freezes is Json { freezes: json.RawJson, override: Text? }

pub fn Shop.freeze(self, days: [(Int, Int)], override: Text? = none) -> Reply {
  @director.put("/policy/freezes", json.encode(Freezes { freezes: raw(spans(days)), override }))
}

// Sets the usual rule for former prices, but for `longest_days`.
pub fn Shop.limit_claims_to(self, longest_days: Int) -> Reply {
  rule = json.object()
    .put("days_required", 28)
    .put("lookback_days", 90)
    .put("coupon_days_count", false)
    .put("longest_days", longest_days)
  @compliance.put("/policy/former-prices", rule.finish())
}
