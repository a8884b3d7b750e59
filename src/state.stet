// The stored data. Rows are kept in memory, and each change is synced to disk before its response
// is sent.
import error
import json { Json }
import unicode
import server/saved_state { Tx }
import server/store
import ./calendar { Calendar, Run, order_on }
import ./days { Dated, Day, Span, in_force, is_in_order }
import ./former_prices { ClaimRule, usual_rule }
import ./pricing { DiscountOrder, Price }
import ./rules
import ./sale { Sale, Stamp }

// The member role of the administrator, who manages accounts and has no part in sales.
pub const admin_level = 1

pub type Role = buyer | finance | compliance | director

const code_characters = ascii_set_where(c => c is 'a'..='z' | 'A'..='Z' | '0'..='9' | '-' | '_')

// A name that goes in a path, such as a SKU.
pub type Code = Text
  where 1 <= it.size <= 64 and it.bytes.all(c => code_characters.has(c)),
    "must be 1 to 64 letters, digits, hyphens or underscores"

pub type Name = Text where 1 <= it.char_count() <= 200

pub type RegularPrices = List<Dated<Price>> where is_in_order(it), "must be in order, one to a day"

pub data Product { name: Name, cost: Price, regular_prices: RegularPrices }

// A sale is checked in one change, which other writers wait for, so a group can't be huge.
pub type Skus = List<Code>
  where 1 <= it.size <= 1_000 and Set.of(it).size == it.size, "must list 1 to 1,000 SKUs, each once"

pub type DiscountOrders = List<Dated<DiscountOrder>>
  where is_in_order(it), "must be in order, one to a day"

// Discount orders are dated, so that a new one doesn't change what past days' prices were.
pub data Policy {
  claim_rule: ClaimRule = usual_rule,
  orders: DiscountOrders = [],
  freezes: List<Span> = [],
}

pub fn Policy.is_frozen(self, today: Day) -> Bool { @freezes.any(freeze => freeze.has(today)) }

pub type Reason = Text
  where not unicode.trim(it).is_empty() and it.char_count() <= 2_000,
    "must be a reason of up to 2,000 characters"

// What an override was for, with the sale's id or the product's SKU.
pub type Subject = approve(Text) | cancel(Text) | set_prices(Text)
pub Subject is Json

pub data Override { stamp: Stamp, reason: Reason, subject: Subject, altered_sales: List<Text> }

// Only sales that run are in `product` and `stacking`. They're under their last days, so that a
// walk can skip those that are over.
pub data SaleIndexes {
  status: store.Index<Text>,
  product: store.Index<(Text, Int)>,
  stacking: store.Index<Int>,
}

pub SaleIndexes is store.Indexes<Text, Sale> {
  fn add_keys(edit self, _id: Text, sale: Sale) {
    @status.add(sale.status().name)
    days = sale.running_days() else return
    for sku in sale.terms.skus { @product.add((sku, Int(days.through))) }
    if sale.terms.offer.stacks { @stacking.add(Int(days.through)) }
  }
}

pub type State {
  pub policy: Policy = Policy {},
  pub roles: store.Table<Text, Role> = store.Table(),        // by member id
  pub products: store.Table<Text, Product> = store.Table(),  // by SKU
  pub groups: store.Table<Text, Skus> = store.Table(),       // by name
  pub sales: store.Table<Text, Sale, store.InMemory, SaleIndexes> = store.Table(),
  pub overrides: store.Table<Text, Override> = store.Table(),
}

pub State is store.Tables

pub State is saved_state.Stored {
  keeps_members = true
  fn rules(before: State, after: State, edit tx: Tx) { rules.guard_all(before, after, edit tx) }
}

pub const database = saved_state.Database<State>.new()

// Products are never removed, so this is for a SKU that was found or stored earlier.
pub fn State.product(self, sku: Str) -> Product {
  @products.get(sku) else panic("products are never removed")
}

// Fails with 404 or 409 unless there's such a sale, and it's still waiting for a decision.
pub fn State.pending_sale(self, id: Str) -> Sale {
  sale = error.found(@sales.get(id))
  if sale.stage is not :pending {
    fail error.conflict("The sale is already {sale.status()}.", code: "not_pending")
  }

  sale
}

pub fn State.check_replaceable(self, id: Str, today: Day) {
  if not @sale(id).can_be_replaced(today) {
    fail error.conflict(
      "The sale to replace isn't an approved one with days to come.",
      code: "nothing_to_replace",
    )
  }
}

pub fn State.sale(self, id: Str) -> Sale { @sales.get(id) else panic("sales are never removed") }

// Returns a calendar that's only good for these days, since it leaves out other days' prices and
// sales.
pub fn State.calendar(self, sku: Str, days: Span) -> Calendar {
  var runs = List<Run>()
  for row in @sales.all_by(it => it.product).under(sku).from((sku, Int(days.from))) {
    // `row.value()` would copy the sale's whole group, once for each product in it.
    (running_days, offer) = row.read(sale => (sale.running_days(), sale.terms.offer))
    running = running_days else panic("only sales that run are in this index")
    if running.overlaps(days) { runs.push(Run { sale: row.key(), days: running, offer }) }
  }

  regular_prices = in_force(@product(sku).regular_prices, days)
  Calendar { regular_prices, orders: @policy.orders, runs }
}

// Whether these orders would change the one on any day of an approved sale that stacks.
pub fn State.is_order_in_use(self, orders: DiscountOrders, today: Day) -> Bool {
  changed_days = (orders + @policy.orders)
    .map(change => change.from)
    .filter(day => order_on(orders, day) != order_on(@policy.orders, day))

  for row in @sales.all_by(it => it.stacking).after(Int(today)) {
    days = row.read(sale => sale.running_days()) else panic("only sales that run are in this index")
    if order_on(orders, days.from) != order_on(@policy.orders, days.from) { return true }
    if changed_days.any(day => days.has(day)) { return true }
  }

  false
}
