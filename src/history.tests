// Runs generated histories through the server, beside the model in books.tests. They have to agree
// on each decision, on the reasons for it, on every product's calendar and price tags, and on how
// each sale ended.
import json { Json }
import random
import time
import server/scenarios { Reply, day, kill, start, wait }
import ./books { Booked, Books, Rule, Untruth, Ware }
import ./pricing { Discount, Kind, Money, Offer, Step, usual_order }
import ./scenes {
  Proposal, Shop, accept, date, is_refused, new_prices, open_shop, raw, spans, with_server,
}

type Group = coats | hats | both

table skus_in(group: Group) -> List<Text> {
  :coats => ["coat"]
  :hats  => ["hat"]
  :both  => ["hat", "coat"]
}

const discounts: List<Discount> = [:percent_off(10), :percent_off(20), :amount_off(20)]

// `was` has former prices in cents, by SKU. `new_costs` are set between the reviews and the
// approval.
data Wish {
  group: Group,
  offer: Offer,
  lead: Int,
  length: Int,
  was: Map<Text, Int>,
  replaces: Int?,
  asks_finance: Bool,
  asks_compliance: Bool,
  new_costs: List<(Text, Int)>,
}

data Repricing { sku: Text, lead: Int, dollars: Int }

// The usual person is the buyer for a sale, and finance for a price.
type Asker = usual_person | director | overriding_director

type Move =
  | sell(Wish, Asker)
  | cancel(Int, Asker)
  | reprice(Repricing, Asker)
  | set_cost(sku: Text, dollars: Int)
  | set_order(lead: Int, order: List<Step>)
  | set_rule(Rule)
  | toggle_freeze
  | next_day

// A sequel follows the latest sale with a deeper cut, and advertises that sale's price. That's how
// a claim comes to rely on another sale.
fn draw_wish(edit rng: random.Rng, books: Books, recent_sale: Int) -> Wish {
  group = Group.all[rng.below(3)]
  is_sequel = rng.below(3) == 0 and not books.sales.is_empty()
  lead = if is_sequel {
    (books.sales[books.sales.size - 1].last - books.today).clamp(0, 8)
  } else {
    rng.below(9)
  }

  var was = Map<Text, Int>()
  for sku in skus_in(group) {
    (_, day_before, _) = books.on(sku, books.today + lead)
    if is_sequel {
      was[sku] = day_before
    } else if rng.below(2) > 0 {
      was[sku] = [day_before, 10_000, 10_000, 8_000][rng.below(4)]
    }
  }

  Wish {
    group,
    offer: Offer {
      kind: Kind.all[rng.below(2)],
      discount: if is_sequel { :percent_off(35) } else { discounts[rng.below(discounts.size)] },
      stacks: rng.below(3) > 0,
    },
    lead,
    length: rng.below(6),
    was,
    replaces: if rng.below(3) == 0 { recent_sale } else { none },
    asks_finance: rng.below(2) == 0,
    asks_compliance: rng.below(10) > 0,
    new_costs: List.filled_by(
      rng.below(3),
      _ => (copy skus_in(:both)[rng.below(2)], draw_cost(edit rng)),
    ),
  }
}

fn draw_cost(edit rng: random.Rng) -> Int { 55 + 5 * rng.below(4) }

fn draw_order(edit rng: random.Rng) -> List<Step> {
  var order: List<Step> = Step.all.map(step => step)
  rng.shuffle(edit order)
  order
}

// Moves are drawn by weight, since evenly drawn ones seldom put a claim within reach of a later
// change. The ranges are small, so that sales overlap and claims are tight.
fn draw_move(edit rng: random.Rng, books: Books) -> Move {
  recent_sale = books.sales.size - 1 - rng.below(3)
  sku = skus_in(:both)[rng.below(2)]
  asker = Asker.all[[0, 0, 0, 1, 2, 2][rng.below(6)]]
  match rng.below(28) {
    0..=12 => :sell(draw_wish(edit rng, books, recent_sale), asker)
    13..=15 => {
      amended =
        books.sales.find_where(sale => sale.status == "replaced" and sale.last > books.today)
      :cancel(amended else recent_sale, asker)
    }
    16..=19 => {
      dollars = [100, 80, 125, 101, 70][rng.below(5)]
      :reprice(Repricing { sku, lead: rng.below(9), dollars }, asker)
    }
    20 => if rng.below(3) == 0 {
      :set_cost(sku, draw_cost(edit rng))
    } else {
      lookback_days = 1 + rng.below(5)
      days_required = max(lookback_days - rng.below(2), 1)
      :set_rule(Rule {
        days_required,
        lookback_days,
        coupon_days_count: rng.below(2) == 0,
        longest_days: 4 + rng.below(4),
      })
    }
    21 => :set_order(rng.below(12), draw_order(edit rng))
    22 | 23 => :toggle_freeze
    else => :next_day
  }
}

const move_count = 80
const day_count = move_count + 15

fn in_money(cents: Map<Text, Int>) -> Map<Text, Money> {
  Map.of(cents.keys(), sku => (copy sku, Money.units(cents[sku])))
}

// Why a change is refused. It goes ahead if there are no obstacles.
data Reasons is Json {
  obstacles: List<Text> = [],
  broken_claims: List<Untruth> = [],
  frozen_sales: List<Text> = [],
  below_cost: Map<Text, Money> = Map(),
}

fn those_met(obstacles: [(Str, Bool)]) -> List<Text> {
  obstacles.filter_map(((name, is_met)) => if is_met { Text(name) } else { none })
}

fn reasons_in(text: Str) -> Reasons {
  var given = json.try_decode<Reasons>(text) else panic("those aren't reasons")
  given.broken_claims.sort()
  given.frozen_sales.sort()
  given
}

data Change<T> { from: Text, value: T }
Change<T: Json> is Json

data Plans is Json { before: List<Change<Money>>, after: List<Change<Money>> }

fn dated(plan: [(Int, Int)]) -> List<Change<Money>> {
  plan.map(((first, cents)) => Change { from: date(first), value: Money.units(cents) })
}

data Overridden is Json {
  reason: Text,
  subject: Map<Text, json.RawJson>,
  altered_sales: List<Text>,
  regular_prices: Plans? = none,
}

// `outcomes` has each way that an action has ended so far, such as "cancel needs_override".
// `first_lists` has each day's price list, as it was read when that day began.
data History {
  shop: Shop,
  books: Books,
  overrides: List<Overridden> = [],
  outcomes: Set<Text> = Set(),
  first_lists: List<Text> = [],
}

// Each override has its own reason.
fn History.reason(self) -> Text { "Misprint {@overrides.size}" }

fn History.override_from(self, asker: Asker) -> Text? {
  if asker is :overriding_director { @reason() } else { none }
}

fn History.decide(self, asker: Asker, action: Str, id: Str) -> Reply {
  client = if asker is :usual_person { @shop.buyer } else { @shop.director }
  client.post("/sales/{id}/{action}", json.object().put("override", @override_from(asker)).finish())
}

// Expects the server to have decided as the model does, and makes the change if it's allowed.
// `subject` is a sale's id or a SKU. `plans` is for a director's regular prices, which are an
// override even if they alter no sale.
fn History.settle(
  edit self,
  action: Str,
  subject: Str,
  take next: Books,
  reasons: Reasons,
  reply: Reply,
  take plans: Plans? = none,
) {
  if reasons.obstacles.first() is some(first) {
    _ = @outcomes.add("{action} {first}")
    expect is_refused(reply, if first == "wrong_role" { 403 } else { 409 }, first)
    if action == "approve" {
      expect reasons_in(reply.json_at("check")) == reasons
    } else {
      expect reasons_in(reply.body) == Reasons { ..reasons, obstacles: [] }
    }

    return
  }

  expect reply.status() == if action == "set_order" { 204 } else { 200 }
  @books = next
  _ = @outcomes.add(
    "{action} {if reasons.frozen_sales.is_empty() { "done" } else { "overridden" }}"
  )
  if plans?.before.is_empty() == false { _ = @outcomes.add("{action} replaced_plan") }
  if plans is not none or not reasons.frozen_sales.is_empty() {
    @expect_override(action, json.quote(subject), reasons.frozen_sales, plans)
  }
}

// `subject` is JSON.
fn History.expect_override(
  edit self,
  action: Str,
  subject: Str,
  altered_sales: [Text] = [],
  take regular_prices: Plans? = none,
) {
  @overrides.push(Overridden {
    reason: @reason(),
    subject: Map.of_pairs([(Text(action), raw(subject))]),
    altered_sales,
    regular_prices,
  })
}

// What a cancellation or a new price is refused for.
fn History.harm_in(self, next: Books, asker: Asker) -> Reasons {
  (broken_claims, frozen_sales) = (next.untruths(), @books.frozen_sales(next))
  obstacles = those_met([
    ("breaks_approved_claim", not broken_claims.is_empty()),
    ("needs_override", not frozen_sales.is_empty() and asker is not :overriding_director),
  ])

  Reasons { obstacles, broken_claims, frozen_sales }
}

// Returns the sale as it would be booked.
fn History.propose(self, wish: Wish) -> Booked {
  first = @books.today + 1 + wish.lead
  last = first + wish.length
  earlier = @books.amendable(wish.replaces)
  id = @shop.send(Proposal {
    group: wish.group.name,
    kind: wish.offer.kind.name,
    discount: json.encode(wish.offer.discount),
    stacks: wish.offer.stacks,
    from: date(first),
    through: date(last),
    former_prices: json.encode(in_money(wish.was)),
    replaces: earlier?.id,
  }).text_at("id")

  Booked {
    id,
    skus: skus_in(wish.group),
    offer: wish.offer,
    first,
    last,
    formers: wish.was,
    rule: @books.rule,
    original: earlier?.original else id,
    replaces: earlier?.id,
  }
}

// If finance is asked, it accepts this many cents and no less.
const floor = 5_000

// Who has accepted a sale, and what its products cost at the time.
data Reviews { by_compliance: Bool, by_finance: Bool, costs: Map<Text, Int> }

fn History.ask_reviewers(self, sale: Booked, wish: Wish) -> Reviews {
  if wish.asks_compliance {
    expect @shop.compliance.post("/sales/{sale.id}/compliance-review", accept).status() == 200
  }

  if wish.asks_finance {
    floors = Map.of(sale.skus, sku => (copy sku, Money.units(floor)))
    review = json.object().put("verdict", "accept").put("floors", floors).finish()
    expect @shop.finance.post("/sales/{sale.id}/finance-review", review).status() == 200
  }

  Reviews {
    by_compliance: wish.asks_compliance,
    by_finance: wish.asks_finance,
    costs: Map.of(sale.skus, sku => (copy sku, @books.wares[sku].cost)),
  }
}

// What an approval is refused for. `next` has the sale in it.
fn History.judge(edit self, sale: Booked, reviews: Reviews, next: Books, asker: Asker) -> Reasons {
  (untruths, frozen_sales) = (next.untruths(), @books.frozen_sales(next))
  broken_claims = untruths.filter(untruth => untruth.sale != sale.id)
  has_claims = not sale.formers.is_empty()
  losses = next.below_cost(sale)
  lacks_floor = losses.any((_, cents) => cents < floor or not reviews.by_finance)
  costs_more = losses.any((sku, _) => next.wares[sku].cost > reviews.costs[sku])
  if costs_more and not lacks_floor { _ = @outcomes.add("approve higher_cost") }
  obstacles = those_met([
    ("unsupported_claim", untruths.any(untruth => untruth.sale == sale.id)),
    ("claim_too_long", has_claims and sale.last - sale.first + 1 > sale.rule.longest_days),
    ("breaks_approved_claim", not broken_claims.is_empty()),
    ("needs_compliance", has_claims and not reviews.by_compliance),
    ("needs_finance", lacks_floor or costs_more),
    ("needs_override", not frozen_sales.is_empty() and asker is not :overriding_director),
  ])

  Reasons { obstacles, broken_claims, frozen_sales, below_cost: in_money(losses) }
}

fn History.approve(edit self, sale: Booked, reviews: Reviews, asker: Asker) {
  next = @books.with_sale(sale)
  reasons = @judge(sale, reviews, next, asker)
  if asker is not :overriding_director {
    expect reasons_in(@shop.buyer.get("/sales/{sale.id}/check").body) == reasons
  }

  @settle("approve", sale.id, next, reasons, @decide(asker, "approve", sale.id))
}

fn History.set_cost(edit self, sku: Str, dollars: Int) {
  expect @shop.set_cost(sku, "{dollars}").status() == 200
  @books.wares[sku].cost = dollars * 100
}

fn History.sell(edit self, wish: Wish, asker: Asker) {
  sale = @propose(wish)
  reviews = @ask_reviewers(sale, wish)
  for (sku, dollars) in wish.new_costs { @set_cost(sku, dollars) }
  @approve(sale, reviews, asker)
}

fn History.cancel(edit self, i: Int, asker: Asker) {
  sale = @books.sales.get(i) else return
  var next = copy @books
  next.sales[i] = Booked { ..sale, last: @books.today, status: "canceled" }
  reasons = if sale.last > @books.today {
    @harm_in(next, asker)
  } else {
    Reasons { obstacles: ["nothing_to_cancel"] }
  }

  @settle("cancel", sale.id, next, reasons, @decide(asker, "cancel", sale.id))
}

fn History.reprice(edit self, change: Repricing, asker: Asker) {
  (sku, first) = (change.sku, @books.today + 1 + change.lead)
  next = @books.with_price(sku, first, change.dollars * 100)
  reasons = if asker is :director or (asker is :overriding_director and not @books.is_frozen) {
    Reasons { obstacles: ["wrong_role"] }
  } else if asker is :overriding_director and @books.loses_more(next, sku) {
    Reasons { obstacles: ["needs_finance"] }
  } else {
    @harm_in(next, asker)
  }

  client = if asker is :usual_person { @shop.finance } else { @shop.director }
  body = new_prices([(date(first), "{change.dollars}")], @override_from(asker))
  plans = if asker is :overriding_director {
    Plans { before: dated(@books.plan_for(sku)), after: dated(next.plan_for(sku)) }
  } else {
    none
  }

  @settle("set_prices", sku, next, reasons, client.put("/products/{sku}/prices", body), plans)
}

fn History.set_order(edit self, lead: Int, order: [Step]) {
  today = @books.today
  first = today + 1 + lead
  var next = copy @books
  for at in (today + 1)..day_count {
    next.orders[at] = if at < first { copy @books.orders[today] } else { copy order }
  }

  reasons = Reasons { obstacles: those_met([("order_in_use", @books.reorders_a_sale(next))]) }
  body = json.object().put("discount_orders", [
    Change { from: date(first), value: order.map(step => Text(step.name)) },
  ])
  @settle(
    "set_order",
    "",
    next,
    reasons,
    @shop.director.put("/policy/discount-orders", body.finish()),
  )
}

// Today's list is final, so the name is on the tags from tomorrow.
fn History.rename(edit self, sku: Str, name: Str) {
  expect @shop.rename(sku, name).text_at("name") == name
  for at in (@books.today + 1)..day_count { @books.wares[sku].names[at] = name }
}

fn History.toggle_freeze(edit self) {
  all_year = [(-59, 305)]
  if @books.is_frozen {
    expect is_refused(@shop.freeze([]), 409, "needs_override")
    expect @shop.freeze([], @reason()).status() == 204
    @expect_override("set_freezes", `{"before":SPANS,"after":[]}`.replace("SPANS", spans(all_year)))
  } else {
    expect @shop.freeze(all_year).status() == 204
  }

  @books.is_frozen = not @books.is_frozen
}

fn History.make(edit self, move: Move) {
  match move {
    :sell(wish, asker) => @sell(wish, asker)
    :cancel(i, asker) => @cancel(i, asker)
    :reprice(change, asker) => @reprice(change, asker)
    :set_cost(sku, dollars) => @set_cost(sku, dollars)
    :set_order(lead, order) => @set_order(lead, order)
    :set_rule(rule) => {
      expect @shop.compliance.put("/policy/former-prices", json.encode(rule)).status() == 204
      @books.rule = rule
    }
    :next_day => {
      wait(day)
      @books.today += 1
      @first_lists.push(@shop.buyer.get("/price-list").body)
    }
    :toggle_freeze => @toggle_freeze()
  }
}

data ShownStop is Json { last_day: Text, replaced_by: Text? }
data ShownSale is Json { status: Text, stopped: ShownStop? }

data ShownPeriod is Json {
  from: time.Date,
  through: time.Date,
  regular_price: Money,
  shelf_price: Money,
  lowest_price: Money,
}

fn shown_calendar(shop: Shop, sku: Str) -> List<(Int, Int, Int)> {
  reply = shop.buyer.get("/products/{sku}/calendar?from={date(0)}&through={date(day_count - 1)}")
  periods =
    json.try_decode<List<ShownPeriod>>(reply.json_at("periods")) else panic("those aren't periods")
  periods.flat_map(period => period.from.through(period.through).map(_ => {
    (period.regular_price.units, period.shelf_price.units, period.lowest_price.units)
  }))
}

// No sale or price is planned for more than 15 days ahead.
fn History.compare_price_lists(edit self) {
  for at in 0..=(@books.today + 15) {
    path = "/price-list?on={date(at)}"
    (list, items) = (@shop.buyer.get(path), ["coat", "hat"].map(sku => @books.item(sku, at)))
    expect list.json_at("items") == json.encode(items)
    if at <= @books.today { expect list.body == @first_lists[at] }

    // Both products were added on day 0.
    changed = items.filter(item => at == 1 or item != @books.item(item.sku, at - 1))
    expect @shop.buyer.get("{path}&changed=true").json_at("items") == json.encode(changed)

    for item in items {
      tag = item.with_coupons else item.shelf
      if item.with_coupons?.saving is not none { _ = @outcomes.add("tag coupon_saving") }
      if item.name != @books.item(item.sku, at - 1).name { _ = @outcomes.add("tag new_name") }
      if tag.steps.size > 2 { _ = @outcomes.add("tag stack") }
      if tag.saving is some(saving) and not tag.steps.any(step => step.sale == saving.sale) {
        _ = @outcomes.add("tag borrowed_saving")
      }
    }
  }
}

fn start_history() -> History {
  shop = open_shop()
  shop.stock("hat")
  for group in Group.all {
    members = json.object().put("skus", skus_in(group)).finish()
    expect shop.buyer.put("/groups/{group}", members).status() == 204
  }

  ware = Ware { cost: 6_000, names: List.filled(day_count, Text("Thing")) }

  rule = Rule { days_required: 3, lookback_days: 4, coupon_days_count: false, longest_days: 5 }
  var history = History {
    shop,
    books: Books {
      wares: Map.of(skus_in(:both), sku => (copy sku, copy ware)),
      orders: List.filled(day_count, usual_order),
      rule,
    },
  }

  history.first_lists.push(shop.buyer.get("/price-list").body)
  history.make(:set_rule(rule))
  history
}

// Returns the outcomes that the history reached.
fn play(seed: u64) -> Set<Text> {
  var history = start_history(), rng = random.new(seed)
  history.set_order(rng.below(9), draw_order(edit rng))  // Once sales stack, that's seldom allowed.

  // New names come between the moves, and have their own numbers, so they crowd none of them out.
  var naming = random.new(~seed)
  for _ in 0..move_count {
    history.make(draw_move(edit rng, history.books))
    if naming.below(4) == 0 {
      history.rename(skus_in(:both)[naming.below(2)], ["Thing", "Parka", "Cap"][naming.below(3)])
    }
  }

  kill()
  start([])
  var kept = json.try_decode<List<Overridden>>(
    history.shop.buyer.get("/overrides?limit=200").json_at("items")
  ) else panic("those aren't overrides")
  for edit override in kept { override.altered_sales.sort() }
  expect kept == history.overrides

  for sale in history.books.sales {
    shown = json.try_decode<ShownSale>(history.shop.buyer.get("/sales/{sale.id}").body)
      else panic("that isn't a sale")
    expect shown.status == sale.status and shown.stopped?.replaced_by == sale.replaced_by
    if shown.stopped is some(stop) { expect stop.last_day == date(sale.last) }
    if sale.replaced_by is not none { _ = history.outcomes.add("amended {sale.status}") }
  }

  for sku in skus_in(:both) {
    expect shown_calendar(history.shop, sku)
      == List.filled_by(day_count, at => history.books.on(sku, at))
  }

  history.compare_price_lists()
  history.outcomes
}

test "the server and a day-by-day model agree on every decision and price" (seed: u64)
    with scenarios {
  set_time_limit(5m)
  with_server(() => _ = play(seed))
}

// The test above would still pass if its histories never came near a rule.
test "the histories reach each outcome" with scenarios {
  set_time_limit(5m)
  var reached = Set<Text>()
  for seed in 0..24 { with_server(() => reached.add_all(play(u64(seed)))) }

  usual = "done overridden breaks_approved_claim needs_override"
  for (action, outcomes) in [
    ("approve", "{usual} unsupported_claim claim_too_long needs_compliance needs_finance"),
    ("approve", Text("higher_cost")),
    ("cancel", "{usual} nothing_to_cancel"),
    ("set_prices", "{usual} needs_finance wrong_role replaced_plan"),
    ("amended", Text("replaced canceled")),
    ("tag", Text("coupon_saving stack borrowed_saving new_name")),
    ("set_order", Text("done order_in_use")),
  ] {
    for outcome in outcomes.words() { expect reached.has("{action} {outcome}") }
  }
}
