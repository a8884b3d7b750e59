// These tests break each rule on purpose. The routes never do, so nothing else would notice if a
// rule were weakened or removed.
import settings
import zone
import ./days { Dated, Span }
import ./override { FreezeChange, Override, PriceChange, Subject }
import ./pricing { Offer, Price, usual_order }
import ./sale { Approval, Review, Sale, Stop, Terms }
import ./state { Product, Role }
import ./former_prices { ClaimRule, usual_rule }

const stamp = Stamp { by: "buyer", at: Moment.epoch() }
const accepted = Review { stamp, verdict: :accept, note: "" }

// Today is day 0. A coat costs 60, and has been 100 since day -18. The sale "running" began today,
// and "claiming" says that the coat was 100, with no day to spare. Each person is named for a role.
fn shop() -> State {
  var state = State {}
  for role in Role.all { state.roles.put(role.name, role) }
  state.products.put("coat", Product {
    original_name: "Coat",
    cost: 60,
    regular_prices: [Dated { from: -18, value: 100 }],
  })

  for (id, days) in [
    ("running", Span { from: 0, through: 2 }),
    ("claiming", Span { from: 13, through: 14 }),
  ] {
    state.sales.put(id, proposal(days, 20, is_claiming: id == "claiming"))
    approve(edit state, id)
  }

  state
}

fn proposal(days: Span, dollars_off: Int, is_claiming: Bool = false) -> Sale {
  offer = Offer { kind: :markdown, discount: :amount_off(pricing.Money(dollars_off)), stacks: true }
  var terms = Terms {
    name: "Sale",
    group: "coats",
    skus: ["coat"],
    offer,
    days,
    former_prices: Map(),
  }

  if is_claiming { terms.former_prices["coat"] = 100 }
  Sale { terms, proposed: stamp }
}

fn edit_sale(edit state: State, id: Str, change: fn(edit Sale)) {
  expect state.sales.update(id, sale => change(edit sale))
}

fn approve(edit state: State, id: Str, rule: ClaimRule = usual_rule) {
  edit_sale(edit state, id, sale => sale.stage = :approved(Approval { stamp, rule }))
}

fn stop(edit state: State, last_day: Day) {
  edit_sale(edit state, "running", sale => sale.stop(Stop { stamp, last_day }))
}

fn add_price(edit state: State, from: Day, value: Price) {
  expect state.products.update(
    "coat",
    coat => coat.regular_prices = coat.regular_prices + [Dated { from, value }],
  )
}

// Returns the name of the first rule that the edit breaks, or "".
fn broken_by(user_id: Str, before: State, make_edit: fn(edit State)) -> Text {
  var after = copy before, tx = saved_state.fake_tx(user_id, Moment.epoch())
  make_edit(edit after)
  with settings.Given = settings.give(zone.Zone.new_utc()) {
    saved_state.run_rules(before, after, edit tx)
  }

  tx.broken_rule.map(failure => "{failure.text()}") else ""
}

fn broken_by_approving(take sale: Sale) -> Text {
  var before = shop()
  before.sales.put("new", sale)
  broken_by("buyer", before, state => approve(edit state, "new"))
}

fn coat_at(price: Price) -> Map<Text, Price> { Map.of_pairs([("coat", price)]) }

test "a sale needs its reviews" {
  days = Span { from: 20, through: 21 }
  below_cost = proposal(days, 41)
  floors = coat_at(59)
  expect broken_by_approving(proposal(days, 40)) == ""
  expect broken_by_approving(below_cost).contains("reviews")
  expect broken_by_approving(Sale { ..below_cost, finance_review: accepted }).contains("reviews")
  reviewed = Sale { ..below_cost, finance_review: accepted, floors }
  expect broken_by_approving(reviewed).contains("reviews")
  expect broken_by_approving(Sale { ..reviewed, reviewed_costs: coat_at(59.99) })
    .contains("reviews")
  expect broken_by_approving(Sale { ..reviewed, reviewed_costs: coat_at(60) }) == ""

  claiming = proposal(days, 1, is_claiming: true)
  expect broken_by_approving(claiming).contains("reviews")
  expect broken_by_approving(Sale { ..claiming, compliance_review: accepted }) == ""
}

test "finance's review keeps the costs that it saw, and nobody else can renew them" {
  var before = shop()
  sale = proposal(Span { from: 20, through: 21 }, 41)
  stale = Sale {
    ..sale,
    finance_review: accepted,
    floors: coat_at(59),
    reviewed_costs: coat_at(70),
  }

  before.sales.put("new", stale)

  for untrue in [
    Sale { ..stale, reviewed_costs: coat_at(80) },
    Sale { ..stale, floors: coat_at(50) },
    Sale { ..stale, finance_review: Review { ..accepted, note: "Again" } },
  ] {
    expect broken_by("finance", before, state => state.sales.put("new", untrue)).contains("it saw")
  }

  renewed = Sale { ..stale, reviewed_costs: coat_at(60) }
  expect broken_by("finance", before, state => state.sales.put("new", renewed)) == ""
  expect broken_by("buyer", before, state => state.sales.put("new", renewed)).contains("reviewer")
}

test "every approved claim holds" {
  too_soon = proposal(Span { from: 12, through: 12 }, 1)
  expect broken_by_approving(too_soon).contains("claim holds")
  expect broken_by("finance", shop(), state => add_price(edit state, 12, 99))
    .contains("claim holds")
  expect broken_by("finance", shop(), state => add_price(edit state, 13, 99)) == ""

  var unsupported = proposal(Span { from: 20, through: 21 }, 1, is_claiming: true)
  unsupported.terms.former_prices["coat"] = 120
  expect broken_by_approving(Sale { ..unsupported, compliance_review: accepted })
    .contains("claim holds")
}

test "a former price is approved for no longer than the rule allows" {
  for (through, is_claiming) in [(79, true), (80, true), (80, false)] {
    sale = proposal(Span { from: 20, through: Day(through) }, 1, is_claiming)
    broken = broken_by_approving(Sale { ..sale, compliance_review: accepted })
    expect if is_claiming and through == 80 { broken.contains("longer") } else { broken == "" }
  }
}

test "the past is never rewritten" {
  expect broken_by("finance", shop(), state => add_price(edit state, 0, 99))
    .contains("past regular")
  expect broken_by("finance", shop(), state => state.products.remove("coat"))
    .contains("past regular")
  expect broken_by("buyer", shop(), state => stop(edit state, -1)).contains("past days")
  expect broken_by("buyer", shop(), state => stop(edit state, 0)) == ""
  expect broken_by_approving(proposal(Span { from: 0, through: 0 }, 1)).contains("past days")
  expect broken_by("director", shop(), state => state.policy.orders = [
    Dated { from: 0, value: usual_order },
  ]).contains("past discount")
}

test "a sale keeps its terms, its approval and its discount order" {
  longer = Span { from: 0, through: 3 }
  expect broken_by(
    "director",
    shop(),
    state => edit_sale(edit state, "running", sale => sale.terms.days = longer),
  ).contains("terms")
  expect broken_by(
    "director",
    shop(),
    state => edit_sale(edit state, "running", sale => sale.stage = :pending),
  ).contains("final")
  expect broken_by("director", shop(), state => state.policy.orders = [
    Dated { from: 14, value: usual_order.reversed() },
  ]).contains("keeps the order")
}

fn frozen_shop() -> State {
  var frozen = shop()
  frozen.policy.freezes = [Span { from: 0, through: 0 }]
  frozen
}

fn override_by(user_id: Str, altered_sales: [Text]) -> Override {
  Override {
    stamp: Stamp { ..stamp, by: user_id },
    reason: "Recall",
    subject: :cancel("running"),
    altered_sales,
  }
}

test "a freeze takes a director and an override" {
  var frozen = frozen_shop()
  for user in ["buyer", "director"] {
    expect broken_by(user, frozen, state => stop(edit state, 0)).contains("in a freeze")
    with_override = broken_by(user, frozen, state => {
      stop(edit state, 0)
      state.overrides.put("1", override_by(user, ["running"]))
    })

    expect with_override.is_empty() == (user == "director")
  }

  expect broken_by("finance", frozen, state => add_price(edit state, 14, 99))
    .contains("in a freeze")
  expect broken_by("buyer", frozen, state => state.policy.freezes = []).contains("moves a freeze")
  frozen.overrides.put("1", override_by("director", ["running"]))
  expect broken_by("director", frozen, state => state.overrides.remove("1")).contains("for good")
}

test "in a freeze, a `was` on another sale's tag takes an override too" {
  var frozen = frozen_shop()
  var sale = proposal(Span { from: 1, through: 1 }, 1, is_claiming: true)
  sale.terms.offer.stacks = false  // So "running" still makes the price.
  frozen.sales.put("new", Sale { ..sale, compliance_review: accepted })
  frozen.policy.claim_rule = lenient
  expect broken_by("buyer", frozen, state => approve(edit state, "new", lenient))
    .contains("in a freeze")
  expect broken_by("director", frozen, state => {
    approve(edit state, "new", lenient)
    state.overrides.put("1", Override {
      ..override_by("director", ["running"]),
      subject: :approve("new"),
    })
  }) == ""
}

// The record of the prices that have been added to the coat's one.
fn first_plan(state: State) -> PriceChange {
  PriceChange { before: [], after: state.product("coat").regular_prices[1..] }
}

// The new price is under both of the shop's sales, and leaves the claim its days.
fn broken_by_repricing(override: Override) -> Text {
  broken_by("director", frozen_shop(), state => {
    add_price(edit state, 2, 99)
    add_price(edit state, 3, 100)
    add_price(edit state, 14, 99)
    state.overrides.put("1", Override {
      ..override,
      subject: :set_prices("coat", first_plan(state)),
    })
  })
}

test "an override has to say who made it, when, and just which sales it alters" {
  honest = override_by("director", ["claiming", "running"])
  expect broken_by_repricing(honest) == ""
  for untrue in [
    override_by("director", []),
    override_by("director", ["running"]),
    override_by("director", ["claiming", "running", "another"]),
    override_by("finance", ["claiming", "running"]),
    Override { ..honest, stamp: Stamp { by: "director", at: Moment.epoch() - 1h } },
  ] {
    expect broken_by_repricing(untrue).contains("an override names")
  }
}

test "a regular price takes finance, or a director's override of that product in a freeze" {
  role = each(Role.all)
  is_frozen = each(false, true)
  named = each("coat", "hat", "")
  broken = broken_by(role.name, if is_frozen { frozen_shop() } else { shop() }, state => {
    add_price(edit state, 20, 99)  // That's after the last sale.
    if named != "" {
      state.overrides.put("1", Override {
        ..override_by(role.name, []),
        subject: :set_prices(named, first_plan(state)),
      })
    }
  })

  is_allowed = match role {
    :finance => named == ""
    :director => is_frozen and named == "coat"
    else => false
  }

  expect broken.is_empty() == is_allowed
}

test "an override of regular prices has just those that were to come, from before and after" {
  var before = frozen_shop()
  add_price(edit before, 20, 99)
  [past, kept] = before.product("coat").regular_prices else panic("the coat has two prices")
  added: Dated<Price> = Dated { from: 21, value: 98 }
  honest = PriceChange { before: [kept], after: [kept, added] }
  for regular_prices in [
    some(honest),
    none,
    PriceChange { ..honest, before: [] },
    PriceChange { ..honest, before: [past, kept] },
    PriceChange { ..honest, after: [added] },
    PriceChange { ..honest, after: [added, kept] },
  ] {
    broken = broken_by("director", before, state => {
      add_price(edit state, added.from, added.value)
      override = override_by("director", [])
      state.overrides.put("1", Override {
        ..override,
        subject: :set_prices("coat", regular_prices),
      })
    })

    expect if regular_prices == honest { broken == "" } else { broken.contains("before and after") }
  }
}

test "freeing a frozen day takes an override that has both lists of freezes" {
  frozen = frozen_shop()
  (was, later) = (frozen.policy.freezes, [Span { from: 1, through: 9 }])
  honest = FreezeChange { before: was, after: later }
  expect broken_by("director", frozen, state => state.policy.freezes = later).contains("is freed")
  for subject in [
    Subject.set_freezes(honest),
    :set_freezes(FreezeChange { ..honest, before: [] }),
    :set_freezes(FreezeChange { ..honest, after: was }),
    :set_prices("coat", none),
  ] {
    broken = broken_by("director", frozen, state => {
      state.policy.freezes = later
      state.overrides.put("1", Override { ..override_by("director", []), subject })
    })

    expect if subject == :set_freezes(honest) { broken == "" } else { broken.contains("is freed") }
  }
}

test "an earlier override doesn't cover a new change" {
  var frozen = frozen_shop()
  frozen.overrides.put("1", override_by("director", ["running"]))
  expect broken_by("director", frozen, state => stop(edit state, 0)).contains("in a freeze")
}

test "nobody does another role's work" {
  var before = shop()
  before.sales.put("new", proposal(Span { from: 20, through: 21 }, 1))
  expect broken_by("buyer", before, state => state.roles.put("buyer", :finance)).contains("role")
  expect broken_by(
    "buyer",
    before,
    state => _ = state.products.update("coat", coat => coat.cost = 1),
  ).contains("cost")
  expect broken_by("director", before, state => add_price(edit state, 20, 59)).contains("loss")
  expect broken_by(
    "compliance",
    before,
    state => edit_sale(edit state, "new", sale => sale.finance_review = accepted),
  ).contains("reviewer")
  expect broken_by(
    "buyer",
    before,
    state => edit_sale(edit state, "new", sale => sale.floors["coat"] = 1),
  ).contains("reviewer")
  expect broken_by(
    "finance",
    before,
    state => edit_sale(edit state, "new", sale => sale.compliance_review = accepted),
  ).contains("reviewer")
}

const lenient = ClaimRule { ..usual_rule, days_required: 1 }

test "each part of the policy is changed by its own role" {
  for role in Role.all {
    new_rule = broken_by(role.name, shop(), state => state.policy.claim_rule = lenient)
    expect if role is :compliance { new_rule == "" } else { new_rule.contains("only compliance") }

    new_order = broken_by(role.name, shop(), state => state.policy.orders = [
      Dated { from: 15, value: usual_order.reversed() },
    ])

    expect if role is :director { new_order == "" } else { new_order.contains("states the") }
  }
}

test "an approval takes the rule for former prices that's in force, and keeps it" {
  var before = shop()
  before.sales.put("new", proposal(Span { from: 20, through: 21 }, 1))
  before.policy.claim_rule = lenient
  expect broken_by("buyer", before, state => approve(edit state, "new")).contains("in force")
  expect broken_by("buyer", before, state => approve(edit state, "new", lenient)) == ""
  expect broken_by("buyer", before, state => stop(edit state, 0)) == ""
  expect broken_by("buyer", before, state => approve(edit state, "claiming", lenient))
    .contains("final")

  // Nor can the rule be changed to suit an approval, in the same write.
  edit_sale(edit before, "new", sale => sale.proposed.by = "compliance")
  expect broken_by("compliance", before, state => {
    state.policy.claim_rule = usual_rule
    approve(edit state, "new")
  }).contains("in force")
}

test "a former price has to be for one of the sale's products" {
  var sale = proposal(Span { from: 20, through: 21 }, 1, is_claiming: true)
  expect broken_by("buyer", shop(), state => state.sales.put("new", sale)) == ""
  sale.terms.former_prices["hat"] = 500
  expect broken_by("buyer", shop(), state => state.sales.put("new", sale)).contains("own products")
}

test "a sale isn't approved while any earlier version has one of its days" {
  var before = shop()
  for (id, replaces) in [("second", "running"), ("third", "second")] {
    var version = proposal(Span { from: 2, through: 2 }, 1)
    version.terms.replaces = Text(replaces)
    before.sales.put(id, version)
  }

  for id in ["second", "third"] {
    expect broken_by("buyer", before, state => approve(edit state, id)).contains("earlier versions")
    expect broken_by("buyer", before, state => {
      stop(edit state, 1)
      approve(edit state, id)
    }) == ""
  }
}

fn link(edit state: State, replaced_by: Text?) {
  edit_sale(edit state, "running", sale => sale.stop(Stop { stamp, last_day: 1, replaced_by }))
}

test "a sale's link is to an amendment that took over from it, and is never lost" {
  var before = shop()
  for id in ["amendment", "unrelated"] {
    var sale = proposal(Span { from: 20, through: 21 }, 1)
    if id == "amendment" { sale.terms.replaces = "running" }
    before.sales.put(id, sale)
    expect broken_by("buyer", before, state => link(edit state, Text(id))).contains("a link")
    broken = broken_by("buyer", before, state => {
      link(edit state, Text(id))
      approve(edit state, id)
    })

    expect if id == "amendment" { broken == "" } else { broken.contains("a link") }
  }

  link(edit before, "amendment")
  approve(edit before, "amendment")
  expect broken_by("buyer", before, state => link(edit state, none)).contains("a link")
}

test "a sale isn't approved and stopped in one write" {
  var before = shop()
  before.sales.put("new", proposal(Span { from: 20, through: 21 }, 1))
  expect broken_by("buyer", before, state => {
    approve(edit state, "new")
    edit_sale(edit state, "new", sale => sale.stop(Stop { stamp, last_day: 20 }))
  }).contains("final")
}

test "only its buyer or a director approves or stops a sale, and only a reviewer rejects one" {
  var before = shop()
  before.roles.put("another buyer", :buyer)
  before.sales.put("new", proposal(Span { from: 20, through: 21 }, 1))
  for user in ["buyer", "director", "another buyer", "finance", "compliance", ""] {
    (is_owner, is_reviewer) = (user is "buyer" | "director", user is "finance" | "compliance")
    for (is_allowed, broken) in [
      (is_owner, broken_by(user, before, state => approve(edit state, "new"))),
      (is_owner, broken_by(user, before, state => stop(edit state, 0))),
      (
        is_reviewer,
        broken_by(
          user,
          before,
          state => edit_sale(edit state, "new", sale => sale.stage = :rejected),
        ),
      ),
    ] {
      expect if is_allowed { broken == "" } else { broken.contains("decided by") }
    }
  }
}

// The service is running in UTC, where it's 23:00.
fn broken_by_moving(take from: Text?, to: Text?) -> Text {
  var before = shop(), tx = saved_state.fake_tx("", Moment.epoch() + 23h)
  before.time_zone = from
  var after = copy before
  after.time_zone = to
  guard_time_zone(before, after, edit tx, 0)
  tx.broken_rule.map(failure => "{failure.text()}") else ""
}

test "the zone that's kept has today's date, and the last one's was no later" {
  expect broken_by_moving(none, "UTC") == "" and broken_by_moving("America/Lima", "UTC") == ""
  expect broken_by_moving("Asia/Tokyo", "UTC").contains("date back")
  expect broken_by_moving("UTC", "Asia/Tokyo").contains("date back")
  expect broken_by("", shop(), state => state.time_zone = "America/Lima").contains("date back")
  expect broken_by_moving("UTC", none).contains("date back")
}

fn name_coat(edit state: State, from: Day) {
  expect state.products.update("coat", coat => coat.new_names = [Dated { from, value: "Parka" }])
}

test "a product keeps the names that are in its final items" {
  broken = broken_by("finance", shop(), state => {
    expect state.products.update("coat", coat => coat.original_name = "Parka")
  })

  expect broken.contains("keeps the name")
  expect broken_by("finance", shop(), state => name_coat(edit state, 0)).contains("keeps the name")
  expect broken_by("finance", shop(), state => name_coat(edit state, 1)) == ""

  var renamed = shop()
  name_coat(edit renamed, 0)
  expect broken_by("finance", renamed, state => name_coat(edit state, 1)).contains("keeps the name")
}

test "only finance renames a product" {
  user = each("buyer", "compliance", "director", "storefront", "")
  expect broken_by(user, shop(), state => name_coat(edit state, 1)).contains("product's name")
}

test "a renaming changes nothing but names" {
  var before = shop()
  before.sales.put("new", proposal(Span { from: 20, through: 21 }, 1))
  part = each("price", "cost", "sale", "policy")
  is_renamed = each(false, true)

  // The rules on roles would refuse some of these first, so this asks the one rule alone.
  var after = copy before
  if is_renamed { name_coat(edit after, 1) }
  match part {
    "price" => add_price(edit after, 20, 99)
    "cost" => expect after.products.update("coat", coat => coat.cost = 1)
    "sale" => approve(edit after, "new")
    else => after.policy.claim_rule = lenient
  }

  expect product_rules.renaming_changes_only_names(before, after) != is_renamed
}

test "finance can't slip a new price in with a new name" {
  expect broken_by("finance", shop(), state => {
    name_coat(edit state, 1)
    add_price(edit state, 20, 99)
  }).contains("renames a product")
}

test "a product keeps the day on which it was added" {
  added_on: Day? = each(none, some(Day(-1)), some(Day(0)), some(Day(1)))
  product = Product { ..shop().product("coat"), added_on }
  for (sku, true_day) in [("hat", some(Day(0))), ("coat", none)] {
    broken = broken_by("finance", shop(), state => state.products.put(sku, product))
    expect if added_on == true_day { broken == "" } else { broken.contains("was added") }
  }
}
