// The stored data. Rows are kept in memory, and each change is synced to disk before its response
// is sent.
part state_laws

import error
import server/saved_state { Tx }
import server/store
import ./calendar { Calendar, Prices, Run, order_on, prices_with, same_offers_same_prices }
import ./days {
  Dated, Day, Span, day_at, history, in_force, is_in_order, last_date, loses_a_day, value_on,
}
import ./former_prices { ClaimRule, usual_rule }
import ./override { Override }
import ./pricing { DiscountOrder, Offer, Price }
import ./role_rules
import ./rules
import ./sale { Sale, Stamp }
import ./tags { Figures }

// The member role of the administrator, who manages accounts and has no part in sales.
pub const admin_level = 1

pub type Role = buyer | finance | compliance | director | storefront

const code_characters = ascii_set_where(c => c is 'a'..='z' | 'A'..='Z' | '0'..='9' | '-' | '_')

// A name that goes in a path, such as a SKU.
pub type Code = Text
  where 1 <= it.size <= 64 and it.bytes.all(c => code_characters.has(c)),
    "must be 1 to 64 letters, digits, hyphens or underscores"

pub type Name = Text where 1 <= it.char_count() <= 200

pub type RegularPrices = List<Dated<Price>> where is_in_order(it), "must be in order, one to a day"

pub type NewNames = List<Dated<Name>> where is_in_order(it), "must be in order, one to a day"

// Names are dated, so that a new one doesn't change the items that are already final.
pub data Product {
  original_name: Name,
  cost: Price,
  regular_prices: RegularPrices,
  new_names: NewNames = [],
  added_on: Day? = none,  // An earlier version of the service didn't keep this.
}

pub Product is store.Row { original_name as "name" }

pub fn Product.name_on(self, day: Day) -> Name { value_on(@new_names, day) else @original_name }

pub fn Product.latest_name(self) -> Name { @new_names.last()?.value else @original_name }

pub fn Product.has_names_of(self, other: Product) -> Bool {
  @original_name == other.original_name and @new_names == other.new_names
}

// Today's item is final, so the name starts tomorrow, in place of any other that was given today.
pub fn Product.rename(edit self, name: Name, today: Day) {
  claim @latest_name() == name
  claim every day: Day {
    @name_on(day) == if day > today { name } else { (old self).name_on(day) }
  }

  @new_names = history(@new_names, today)
  if name != @latest_name() {
    @new_names = @new_names + [Dated { from: today + 1, value: name }]
  }
}

// A sale is checked in one change, which other writers wait for, so a group can't be huge.
pub type Skus = List<Code>
  where 1 <= it.size <= 1_000 and Set.of(it).size == it.size, "must list 1 to 1,000 SKUs, each once"

pub type DiscountOrders = List<Dated<DiscountOrder>>
  where is_in_order(it), "must be in order, one to a day"

// Discount orders are dated, so that a new one doesn't change what past days' prices were.
pub data Policy {
  claim_rule: ClaimRule = usual_rule,
  orders: DiscountOrders = [],
  freezes: List<Span> = [],
}

pub fn Policy.is_frozen(self, today: Day) -> Bool { @freezes.any(freeze => freeze.has(today)) }

// Whether today is frozen, and these freezes would free it or a later day.
pub fn Policy.is_lifted_by(self, freezes: [Span], today: Day) -> Bool {
  @is_frozen(today) and loses_a_day(@freezes, freezes, today)
}

const places_per_day = 1 << 10    // more than a group has products
const days_per_product = 1 << 22  // past `last_date`

// Packs a hash of the SKU, a sale's last day and the SKU's place in that sale, to sort in that
// order. A tuple would be plainer, but a proof can only follow a range of this index if its keys
// are numbers.
fn product_key(sku: Str, last_day: Day, place: Int) -> Int {
  require last_day <= last_date, 0 <= place < places_per_day

  (hash_of(sku) * days_per_product + max(Int(last_day), 0)) * places_per_day + place
}

type Hash = Int where 0 <= it < 1 << 31

// This is FNV-1a. SKUs that share a hash only cost each other time.
fn hash_of(sku: Str) -> Hash {
  var hash: u32 = 2_166_136_261
  for byte in sku.bytes { hash = (hash ^ u32(byte)) *% 16_777_619 }
  Int(hash) / 2
}

expect hash_of("costarring") == hash_of("liquid")  // approvals.tests relies on this.

// Only sales that run are in `product` and `stacking`. They're under their last days, so that a
// walk can skip those that are over.
pub data SaleIndexes {
  status: store.Index<Text>,
  product: store.Index<Int>,
  stacking: store.Index<Int>,
}

pub SaleIndexes is store.Indexes<Text, Sale> {
  fn add_keys(edit self, _id: Text, sale: Sale) {
    claim if sale.running_days() is some(running) {
      every i in 0..sale.terms.skus.size {
        @product.has(product_key(sale.terms.skus[i], running.through, i))
      }
    }

    claim every key: Int {
      @stacking.has(key)
        == ((old @stacking).has(key) or (sale.terms.offer.stacks and sale.ends_on(key)))
    }

    @status.add(sale.status().name)
    days = sale.running_days() else return
    for place, sku in sale.terms.skus {
      invariant every i in 0..place {
        @product.has(product_key(sale.terms.skus[i], days.through, i))
      }

      @product.add(product_key(sku, days.through, place))
    }

    if sale.terms.offer.stacks { @stacking.add(Int(days.through)) }
  }
}

pub type State {
  pub policy: Policy = Policy {},
  pub roles: store.Table<Text, Role> = store.Table(),        // by member id
  pub products: store.Table<Text, Product> = store.Table(),  // by SKU
  pub groups: store.Table<Text, Skus> = store.Table(),       // by name
  pub sales: store.Table<Text, Sale, store.InMemory, SaleIndexes> = store.Table(),
  pub overrides: store.Table<Text, Override> = store.Table(),
  pub time_zone: Text? = none,  // the one that the service last started in
}

pub State is store.Tables

pub State is saved_state.Stored {
  keeps_members = true
  fn rules(before: State, after: State, edit tx: Tx) {
    role_rules.guard_roles(before, after, edit tx)
    rules.guard_time_zone(before, after, edit tx, day_at(tx.now))
    rules.guard_all(before, after, edit tx, day_at(tx.now))

    // The claims on `guard_all` depend on this.
    if not tx.skips_proof {
      proved require is_one_write(before, after)
    }
  }
}

pub const database = saved_state.Database<State>.new()

// Products are never removed, so this is for a SKU that was found or stored earlier.
pub fn State.product(self, sku: Str) -> Product {
  @products.get(sku) else panic("products are never removed")
}

// `product` would copy all of its prices.
pub fn State.cost_of(self, sku: Str) -> Price {
  @products.read(sku, product => product.cost) else panic("products are never removed")
}

// Fails with 404 or 409 unless there's such a sale, and it's still waiting for a decision.
pub fn State.pending_sale(self, id: Str) -> Sale {
  sale = error.found(@sales.get(id))
  if sale.stage is not :pending {
    fail error.conflict("The sale is already {sale.status()}.", code: "not_pending")
  }

  sale
}

pub fn State.check_replaceable(self, id: Str, today: Day) {
  if not @sale(id).can_be_replaced(today) {
    fail error.conflict(
      "The sale to replace isn't an approved one with days to come.",
      code: "nothing_to_replace",
    )
  }
}

pub fn State.sale(self, id: Str) -> Sale { @sales.get(id) else panic("sales are never removed") }

// Returns the sale that this one amends, the one that that amends, and so on back to the original.
pub fn State.earlier_versions(self, id: Str) -> List<Text> {
  var ids = List<Text>(), next = @sale(id).terms.replaces
  while next is some(earlier) {
    ids.push(earlier)
    next = @sale(earlier).terms.replaces
  }

  ids
}

// Returns the sales of this product that run on this day or a later one, in the order that they
// end.
pub fn State.sales_of(self, sku: Str, from: Day) -> List<Text> {
  claim result.all_distinct(id => id)
  claim every id in result { @sells(id, sku) }
  claim every id: Text {
    if @sales.row(id) is some(sale) and sale.reaches(sku, from) { result.has(id) }
  }

  (first, end) = (product_key(sku, from, 0), product_key(sku, last_date, 0) + places_per_day)
  @sales_in_range(sku, first, end)
}

// Returns the sales of this product that are in this range of the `product` index.
fn State.sales_in_range(self, sku: Str, first: Int, end: Int) -> List<Text> {
  claim result.all_distinct(id => id) and every id in result { @sells(id, sku) }
  claim every id: Text {
    every key: Int {
      if @sales.rows_with(it => it.product, key).has(id)
          and first <= key < end
          and @sells(id, sku) {
        result.has(id)
      }
    }
  }

  var ids = Set<Text>()
  rows = @sales.all_by(it => it.product).from(first).before(end)
  prove every id: Text {
    every key: Int {
      if @sales.rows_with(it => it.product, key).has(id) and first <= key < end {
        rows.rows_left().has(id)
      }
    }
  }

  for row in rows {
    invariant every id in ids { @sells(id, sku) }
    invariant every id: Text {
      every key: Int {
        if @sales.rows_with(it => it.product, key).has(id)
            and first <= key < end
            and @sells(id, sku) {
          ids.has(id) or _rest.rows_left().has(id)
        }
      }
    }

    place = row.walk_key() % places_per_day
    if row.read(sale => sale.terms.includes(sku, place)) { _ = ids.add(row.key()) }
  }

  ids.keys()
}

fn State.runs_during(self, sku: Str, days: Span) -> List<Run> {
  claim every day: Day {
    if days.has(day) { @has_runs(sku, day, result) }
  }

  var runs = List<Run>()
  ids = @sales_of(sku, days.from)
  for at, id in ids {
    invariant runs.all_distinct(run => run.sale)
    invariant every run in runs { ids[..at].has(run.sale) and @is_run_of(run, sku) }
    invariant every i in 0..at {
      if @sales.row(ids[i])?.running_days() is some(running) and running.overlaps(days) {
        any run in runs { run.sale == ids[i] }
      }
    }

    // `get` would copy the sale's whole group, once for each product in it.
    some((some(running), offer)) = @sales.read(id, sale => (sale.running_days(), sale.terms.offer))
      else panic("only sales that run are in this index")
    if running.overlaps(days) { runs.push(Run { sale: id, days: running, offer }) }
  }

  runs
}

// Returns a calendar that's only good for these days, since it leaves out other days' prices and
// sales.
pub fn State.calendar(self, sku: Str, days: Span) -> Calendar {
  claim every day: Day {
    if days.has(day) { result.prices_on(day) == @prices_on(sku, day) }
  } by {
    calendar_is_right(self, sku, result, day)
  }

  claim every day: Day {
    if days.has(day) { @has_runs(sku, day, result.runs) }
  }

  runs = @runs_during(sku, days)
  regular_prices = in_force(@product(sku).regular_prices, days)
  Calendar { regular_prices, orders: @policy.orders, runs }
}

// Whether these orders would change the one on any day of an approved sale that stacks.
pub fn State.is_order_in_use(self, orders: DiscountOrders, today: Day) -> Bool {
  claim result or every id: Text { @keeps_order_of(id, orders, today) }

  changed_days = (orders + @policy.orders)
    .map(change => change.from)
    .filter(day => order_on(orders, day) != order_on(@policy.orders, day))

  ids = @stacking_sales(today)
  for at, id in ids {
    invariant every i in 0..at { @keeps_order_of(ids[i], orders, today) }

    some(some(days)) = @sales.read(id, sale => sale.running_days())
      else panic("only sales that run are in this index")
    if order_on(orders, days.from) != order_on(@policy.orders, days.from) { return true }
    if changed_days.any(day => days.has(day)) { return true }
    prove every day: Day {
      if days.has(day) { order_on(orders, day) == order_on(@policy.orders, day) }
    } by {
      orders_agree(orders, @policy.orders, days, day)
    }
  }

  false
}

fn State.stacking_sales(self, today: Day) -> List<Text> {
  claim every id: Text {
    if @sales.row(id) is some(sale)
        and sale.terms.offer.stacks
        and sale.running_days() is some(days)
        and days.through > today {
      result.has(id)
    }
  }

  ids = @sales.all_by(it => it.stacking).after(Int(today)).keys()
  prove every id: Text {
    if @sales.row(id) is some(sale)
        and sale.terms.offer.stacks
        and sale.running_days() is some(days) {
      @sales.rows_with(it => it.stacking, Int(days.through)).has(id)
    }
  }

  ids
}
