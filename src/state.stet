// The stored data. Rows are kept in memory, and each change is synced to disk before its response
// is sent.
part state_laws, state_search

import error
import server/saved_state { Tx }
import server/store
import ./calendar { Calendar, Prices, Run, order_on, prices_with, same_offers_same_prices }
import ./days { Dated, Day, Span, day_at, in_force, is_in_order, last_date, loses_a_day, value_on }
import ./former_prices { ClaimRule, usual_rule }
import ./override { Override }
import ./pricing { DiscountOrder, Offer, Price }
import ./role_rules
import ./rules
import ./sale { Sale }
import ./sale_indexes { SaleIndexes, places_per_day, product_key }
import ./tags { Figures }

// The member role of the administrator, who manages accounts and has no part in sales.
pub const admin_level = 1

pub type Role = buyer | finance | compliance | director | storefront

const code_characters = ascii_set_where(c => c is 'a'..='z' | 'A'..='Z' | '0'..='9' | '-' | '_')

// A name that goes in a path, such as a SKU.
pub type Code = Text
  where 1 <= it.size <= 64 and it.bytes.all(c => code_characters.has(c)),
    "must be 1 to 64 letters, digits, hyphens or underscores"

pub type Name = Text where 1 <= it.char_count() <= 200

pub type RegularPrices = List<Dated<Price>> where is_in_order(it), "must be in order, one to a day"

// This spells out `is_in_order`, so that the compiler sees that `rename` needn't check the list.
pub type NewNames = List<Dated<Name>>
  where every i in 1..it.size { it[i - 1].from < it[i].from }, "must be in order, one to a day"

// Names are dated, so that a new one doesn't change the items that are already final.
pub data Product {
  original_name: Name,
  cost: Price,
  regular_prices: RegularPrices,
  new_names: NewNames = [],
  added_on: Day? = none,  // An earlier version of the service didn't keep this.
}

pub Product is store.Row { original_name as "name" }

pub fn Product.name_on(self, day: Day) -> Name { value_on(@new_names, day) else @original_name }

pub fn Product.latest_name(self) -> Name { @new_names.last()?.value else @original_name }

pub fn Product.has_names_of(self, other: Product) -> Bool {
  @original_name == other.original_name and @new_names == other.new_names
}

// Today's item is final, so the name starts tomorrow, in place of any other that was given today.
pub fn Product.rename(edit self, name: Name, today: Day) {
  claim @latest_name() == name
  claim every day: Day {
    @name_on(day) == if day > today { name } else { (old self).name_on(day) }
  }

  while @new_names.last() is some(latest) and latest.from > today {
    invariant every day: Day {
      if day <= today { @name_on(day) == (old self).name_on(day) }
    }

    _ = @new_names.pop()
  }

  if name != @latest_name() { @new_names.push(Dated { from: today + 1, value: name }) }
}

// A sale is checked in one change, which other writers wait for, so a group can't be huge.
pub type Skus = List<Code>
  where 1 <= it.size <= 1_000 and Set.of(it).size == it.size, "must list 1 to 1,000 SKUs, each once"

pub type DiscountOrders = List<Dated<DiscountOrder>>
  where is_in_order(it), "must be in order, one to a day"

// Discount orders are dated, so that a new one doesn't change what past days' prices were.
pub data Policy {
  claim_rule: ClaimRule = usual_rule,
  orders: DiscountOrders = [],
  freezes: List<Span> = [],
}

pub fn Policy.is_frozen(self, today: Day) -> Bool { @freezes.any(freeze => freeze.has(today)) }

// Whether today is frozen, and these freezes would free it or a later day.
pub fn Policy.is_lifted_by(self, freezes: [Span], today: Day) -> Bool {
  @is_frozen(today) and loses_a_day(@freezes, freezes, today)
}

pub type State {
  pub policy: Policy = Policy {},
  pub roles: store.Table<Text, Role> = store.Table(),        // by member id
  pub products: store.Table<Text, Product> = store.Table(),  // by SKU
  pub groups: store.Table<Text, Skus> = store.Table(),       // by name
  pub sales: store.Table<Text, Sale, store.InMemory, SaleIndexes> = store.Table(),
  pub overrides: store.Table<Text, Override> = store.Table(),
  pub time_zone: Text? = none,  // the one that the service last started in
}

pub State is store.Tables

pub State is saved_state.Stored {
  keeps_members = true
  fn rules(before: State, after: State, edit tx: Tx) {
    role_rules.guard_roles(before, after, edit tx)
    rules.guard_time_zone(before, after, edit tx, day_at(tx.now))
    rules.guard_all(before, after, edit tx, day_at(tx.now))

    // The claims on `guard_all` depend on this.
    if not tx.skips_proof {
      proved require is_one_write(before, after)
    }
  }
}

pub const database = saved_state.Database<State>.new()

// Products are never removed, so this is for a SKU that was found or stored earlier.
pub fn State.product(self, sku: Str) -> Product {
  @products.get(sku) else panic("products are never removed")
}

// `product` would copy all of its prices.
pub fn State.cost_of(self, sku: Str) -> Price {
  @products.read(sku, product => product.cost) else panic("products are never removed")
}

// Fails with 404 or 409 unless there's such a sale, and it's still waiting for a decision.
pub fn State.pending_sale(self, id: Str) -> Sale {
  sale = error.found(@sales.get(id))
  if sale.stage is not :pending {
    fail error.conflict("The sale is already {sale.status()}.", code: "not_pending")
  }

  sale
}

pub fn State.check_replaceable(self, id: Str, today: Day) {
  if not @sale(id).can_be_replaced(today) {
    fail error.conflict(
      "The sale to replace isn't an approved one with days to come.",
      code: "nothing_to_replace",
    )
  }
}

pub fn State.sale(self, id: Str) -> Sale { @sales.get(id) else panic("sales are never removed") }

// Returns the sale that this one amends, the one that that amends, and so on back to the original.
pub fn State.earlier_versions(self, id: Str) -> List<Text> {
  var ids = List<Text>(), next = @sale(id).terms.replaces
  while next is some(earlier) {
    ids.push(earlier)
    next = @sale(earlier).terms.replaces
  }

  ids
}
