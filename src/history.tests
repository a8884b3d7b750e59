// Runs generated histories through the server, beside the model in books.tests. They have to agree
// on each decision, on the reasons for it, and on every product's calendar.
import json { Json }
import random
import time
import server/scenarios { Reply, day, wait }
import ./books { Booked, Books, Untruth, Ware }
import ./pricing { Discount, Kind, Money, Offer }
import ./scenes { Proposal, Shop, accept, new_product, open_shop, price_from, with_server }

type Group = coats | hats | both

table skus_in(group: Group) -> List<Text> {
  :coats => ["coat"]
  :hats  => ["hat"]
  :both  => ["hat", "coat"]
}

const discounts: List<Discount> = [
  :percent_off(10),
  :percent_off(20),
  :percent_off(35),
  :amount_off(20),
  :amount_off(30),
]

// `was` has former prices in cents, by SKU.
data Wish {
  group: Group,
  offer: Offer,
  lead: Int,
  length: Int,
  was: Map<Text, Int>,
  replaces: Int?,
  asks_finance: Bool,
  asks_compliance: Bool,
}

data Repricing { sku: Text, lead: Int, dollars: Int }

type Move = sell(Wish) | cancel(Int) | reprice(Repricing) | next_day | toggle_freeze

fn draw_wish(edit rng: random.Rng, books: Books, recent_sale: Int) -> Wish {
  group = Group.all[rng.below(3)]
  lead = if rng.below(2) == 0 and books.sales.last() is some(latest) {
    (latest.last - books.today).clamp(0, 8)  // It follows on from that sale.
  } else {
    rng.below(9)
  }

  var was = Map<Text, Int>()
  for sku in skus_in(group) {
    // Advertising the day before's price is how a claim comes to rely on another sale.
    (_, day_before, _) = books.on(sku, books.today + lead)
    if rng.below(2) > 0 {
      was[sku] = [day_before, day_before, day_before, 10_000, 8_000][rng.below(5)]
    }
  }

  Wish {
    group,
    offer: Offer {
      kind: Kind.all[rng.below(2)],
      discount: discounts[rng.below(discounts.size)],
      stacks: rng.below(3) > 0,
    },
    lead,
    length: rng.below(6),
    was,
    replaces: if rng.below(3) == 0 { recent_sale } else { none },
    asks_finance: rng.below(2) == 0,
    asks_compliance: rng.below(10) > 0,
  }
}

// Moves are drawn by weight, since evenly drawn ones seldom put a claim within reach of a later
// change. The ranges are small, so that sales overlap and claims are tight.
fn draw_move(edit rng: random.Rng, books: Books) -> Move {
  recent_sale = books.sales.size - 1 - rng.below(3)
  sku = skus_in(:both)[rng.below(2)]
  match rng.below(20) {
    0..=10 => :sell(draw_wish(edit rng, books, recent_sale))
    11 | 12 => :cancel(recent_sale)
    13 | 14 => :reprice(Repricing {
      sku,
      lead: rng.below(9),
      dollars: [100, 80, 125, 101, 70][rng.below(5)],
    })
    15 => :toggle_freeze
    else => :next_day
  }
}

const move_count = 60
const day_count = move_count + 15

fn date(at: Int) -> Text {
  "{time.Date.of(2027, 3, 1)?.plus_days(at) else panic("that's a date")}"
}

fn in_money(cents: Map<Text, Int>) -> Map<Text, Money> {
  Map.of(cents.keys(), sku => (copy sku, Money.units(cents[sku])))
}

// Why a change is refused. It goes ahead if there are no obstacles.
data Reasons is Json {
  obstacles: List<Text> = [],
  broken_claims: List<Untruth> = [],
  frozen_sales: List<Text> = [],
  below_cost: Map<Text, Money> = Map(),
}

fn those_met(obstacles: [(Str, Bool)]) -> List<Text> {
  obstacles.filter_map(((name, is_met)) => if is_met { Text(name) } else { none })
}

fn reasons_in(text: Str) -> Reasons {
  var given = json.try_decode<Reasons>(text) else panic("those aren't reasons")
  given.broken_claims.sort()
  given.frozen_sales.sort()
  given
}

// `outcomes` has each way that an action has ended so far, such as "cancel needs_override".
data History { shop: Shop, books: Books, outcomes: Set<Text> = Set() }

// Expects the server to have decided as the model does, and makes the change if it's allowed.
fn History.settle(edit self, action: Str, take next: Books, reasons: Reasons, reply: Reply) {
  _ = @outcomes.add("{action} {reasons.obstacles.first() else "done"}")
  if reasons.obstacles.first() is some(first) {
    expect reply.status() == 409 and reply.text_at("error") == first
    if action == "approve" {
      expect reasons_in(reply.json_at("check")) == reasons
    } else {
      expect reasons_in(reply.body) == Reasons { ..reasons, obstacles: [] }
    }
  } else {
    expect reply.status() == 200
    @books = next
  }
}

// What a cancellation or a new price is refused for.
fn History.harm_in(self, next: Books) -> Reasons {
  (broken_claims, frozen_sales) = (next.untruths(), @books.frozen_sales(next))
  obstacles = those_met([
    ("breaks_approved_claim", not broken_claims.is_empty()),
    ("needs_override", not frozen_sales.is_empty()),
  ])

  Reasons { obstacles, broken_claims, frozen_sales }
}

// Returns the new sale's id. If finance is asked, it accepts 50.00 and no less.
fn History.propose(self, wish: Wish, first: Int, replaces: Text?) -> Text {
  id = @shop.send(Proposal {
    group: wish.group.name,
    kind: wish.offer.kind.name,
    discount: json.encode(wish.offer.discount),
    stacks: wish.offer.stacks,
    from: date(first),
    through: date(first + wish.length),
    former_prices: json.encode(in_money(wish.was)),
    replaces,
  }).text_at("id")

  if wish.asks_compliance {
    expect @shop.compliance.post("/sales/{id}/compliance-review", accept).status() == 200
  }

  if wish.asks_finance {
    floors = Map.of(skus_in(wish.group), sku => (copy sku, 50))
    review = json.object().put("verdict", "accept").put("floors", floors).finish()
    expect @shop.finance.post("/sales/{id}/finance-review", review).status() == 200
  }

  id
}

fn History.sell(edit self, wish: Wish) {
  today = @books.today
  first = today + 1 + wish.lead
  var next = copy @books, replaces: Text? = none
  if wish.replaces is some(i)
      and edit next.sales.get(i) is some(earlier)
      and not earlier.is_stopped
      and earlier.last > today {
    replaces = earlier.id
    earlier.last = if earlier.first <= today { min(earlier.last, first - 1) } else { today }
    earlier.is_stopped = true
  }

  sale = Booked {
    id: @propose(wish, first, replaces),
    skus: skus_in(wish.group),
    offer: wish.offer,
    first,
    last: first + wish.length,
    formers: wish.was,
  }

  next.sales.push(sale)
  (untruths, frozen_sales) = (next.untruths(), @books.frozen_sales(next))
  broken_claims = untruths.filter(untruth => untruth.sale != sale.id)
  losses = next.below_cost(sale)
  obstacles = those_met([
    ("unsupported_claim", untruths.any(untruth => untruth.sale == sale.id)),
    ("breaks_approved_claim", not broken_claims.is_empty()),
    ("needs_compliance", not wish.was.is_empty() and not wish.asks_compliance),
    ("needs_finance", losses.any((_, cents) => cents < 5_000 or not wish.asks_finance)),
    ("needs_override", not frozen_sales.is_empty()),
  ])

  reasons = Reasons { obstacles, broken_claims, frozen_sales, below_cost: in_money(losses) }
  expect reasons_in(@shop.buyer.get("/sales/{sale.id}/check").body) == reasons
  @settle("approve", next, reasons, @shop.approve("/sales/{sale.id}"))
}

fn History.cancel(edit self, i: Int) {
  var next = copy @books
  edit sale = next.sales.get(i) else return
  (reply, has_days_left) = (@shop.cancel("/sales/{sale.id}"), sale.last > @books.today)
  sale.last = @books.today
  sale.is_stopped = true
  reasons = if has_days_left {
    @harm_in(next)
  } else {
    Reasons { obstacles: ["nothing_to_cancel"] }
  }

  @settle("cancel", next, reasons, reply)
}

fn History.reprice(edit self, change: Repricing) {
  (sku, today) = (change.sku, @books.today)
  first = today + 1 + change.lead
  var next = copy @books
  edit regular = next.wares[sku].regular
  for at in (today + 1)..day_count {
    regular[at] = if at < first { regular[today] } else { change.dollars * 100 }
  }

  reply = @shop.finance.put("/products/{sku}/prices", price_from(date(first), "{change.dollars}"))
  @settle("reprice", next, @harm_in(next), reply)
}

fn History.make(edit self, move: Move) {
  match move {
    :sell(wish) => @sell(wish)
    :cancel(i) => @cancel(i)
    :reprice(change) => @reprice(change)
    :next_day => {
      wait(day)
      @books.today += 1
    }
    :toggle_freeze => {
      @books.is_frozen = not @books.is_frozen
      freezes = if @books.is_frozen {
        `{"freezes":[{"from":"2027-01-01","through":"2027-12-31"}]}`
      } else {
        `{"freezes":[]}`
      }

      expect @shop.director.put("/policy/freezes", freezes).status() == 204
    }
  }
}

data ShownPeriod is Json {
  from: time.Date,
  through: time.Date,
  regular_price: Money,
  shelf_price: Money,
  lowest_price: Money,
}

fn shown_calendar(shop: Shop, sku: Str) -> List<(Int, Int, Int)> {
  reply = shop.buyer.get("/products/{sku}/calendar?from={date(0)}&through={date(day_count - 1)}")
  periods =
    json.try_decode<List<ShownPeriod>>(reply.json_at("periods")) else panic("those aren't periods")
  periods.flat_map(period => period.from.through(period.through).map(_ => {
    (period.regular_price.units, period.shelf_price.units, period.lowest_price.units)
  }))
}

fn start_history() -> History {
  shop = open_shop()
  expect shop.finance.post("/products", new_product("hat")).status() == 201
  for group in Group.all {
    members = json.object().put("skus", skus_in(group)).finish()
    expect shop.buyer.put("/groups/{group}", members).status() == 204
  }

  rule = `{"days_required":3,"lookback_days":4,"coupon_days_count":false}`
  expect shop.compliance.put("/policy/former-prices", rule).status() == 204

  ware = Ware { cost: 6_000, regular: List.filled(day_count, 10_000) }
  History { shop, books: Books { wares: Map.of(skus_in(:both), sku => (copy sku, copy ware)) } }
}

// Returns the outcomes that the history reached.
fn play(seed: u64) -> Set<Text> {
  var history = start_history(), rng = random.new(seed)
  for _ in 0..move_count { history.make(draw_move(edit rng, history.books)) }

  for sku in skus_in(:both) {
    expect shown_calendar(history.shop, sku)
      == List.filled_by(day_count, at => history.books.on(sku, at))
  }

  history.outcomes
}

test "the server and a day-by-day model agree on every decision and price" (seed: u64)
    with scenarios {
  set_time_limit(5m)
  with_server(() => _ = play(seed))
}

// The test above would still pass if its histories never came near a rule.
test "the histories reach each outcome" with scenarios {
  set_time_limit(5m)
  var reached = Set<Text>()
  for seed in 0..12 { with_server(() => reached.add_all(play(u64(seed)))) }

  expect reached.keys().sorted() == [
    "approve breaks_approved_claim",
    "approve done",
    "approve needs_compliance",
    "approve needs_finance",
    "approve needs_override",
    "approve unsupported_claim",
    "cancel breaks_approved_claim",
    "cancel done",
    "cancel needs_override",
    "cancel nothing_to_cancel",
    "reprice breaks_approved_claim",
    "reprice done",
    "reprice needs_override",
  ]
}
