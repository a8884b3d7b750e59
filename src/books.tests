// A model of the shop that judges a change by looking at every day's prices.
// Money is in cents, and days count from the scene's first.
import json { Json }
import ./model
import ./price_steps { PriceStep }
import ./pricing { Money, Offer, Step }
import ./tags { Item, Saving, Tag }

pub data Rule is Json {
  days_required: Int,
  lookback_days: Int,
  coupon_days_count: Bool,
  longest_days: Int,
}

// At first it's a "Thing" at 100.00. `prices` has the first day and the amount of each regular
// price since then, in order, and `names` has an entry for each day from 0.
pub data Ware { cost: Int, prices: List<(Int, Int)> = [], names: List<Text> }

fn Ware.regular_on(self, at: Int) -> Int {
  var regular = 10_000
  for (first, cents) in @prices {
    if first <= at { regular = cents }
  }

  regular
}

// An approved sale. `formers` has the prices that it advertises, by SKU.
pub data Booked {
  id: Text,
  skus: List<Text>,
  offer: Offer,
  first: Int,
  last: Int,
  formers: Map<Text, Int>,
  rule: Rule,
  original: Text,  // the id of its first version
  replaces: Text?,
  status: Text = "approved",
  replaced_by: Text? = none,
}

// `orders` has a discount order for each day from 0.
pub data Books {
  wares: Map<Text, Ware>,
  orders: List<List<Step>>,
  rule: Rule,
  sales: List<Booked> = [],
  today: Int = 0,
  is_frozen: Bool = false,
}

// Returns the product's regular prices that start after today.
pub fn Books.plan_for(self, sku: Str) -> List<(Int, Int)> {
  @wares[sku].prices.filter(((first, _)) => first > @today)
}

// Returns the books with this one price in place of the product's plan.
pub fn Books.with_price(self, sku: Str, first: Int, cents: Int) -> Books {
  var next = copy self
  edit prices = next.wares[sku].prices
  prices.retain(((from, _)) => from <= @today)
  prices.push((first, cents))
  next
}

// Returns the sale at this place, if there's one and it can still be amended.
pub fn Books.amendable(self, i: Int?) -> Booked? {
  sale = try @sales.get(try i)
  if sale.status == "approved" and sale.last > @today { sale } else { none }
}

// Returns the books with this sale approved, and its earlier versions ended.
pub fn Books.with_sale(self, sale: Booked) -> Books {
  var next = copy self
  for edit version in next.sales {
    is_in_the_way = version.original == sale.original and version.last >= sale.first
    if version.id == sale.replaces or is_in_the_way {
      version.last = if version.first <= @today {
        min(version.last, sale.first - 1)
      } else {
        @today
      }

      version.status = "replaced"
      version.replaced_by = sale.id
    }
  }

  next.sales.push(sale)
  next
}

// Returns the regular, shelf and lowest prices.
pub fn Books.on(self, sku: Str, at: Int) -> (Int, Int, Int) {
  if at < 0 { return (10_000, 10_000, 10_000) }
  regular = @wares[sku].regular_on(at)
  offers = @sales
    .filter(sale => sale.skus.has(sku) and sale.first <= at <= sale.last)
    .map(sale => sale.offer)
  markdowns = offers.filter(offer => offer.kind is :markdown)
  (
    regular,
    model.lowest_cents(regular, markdowns, @orders[at]),
    model.lowest_cents(regular, offers, @orders[at]),
  )
}

// Returns the product's entry in that day's price list.
pub fn Books.item(self, sku: Str, at: Int) -> Item {
  (regular, shelf, lowest) = @on(sku, at)
  running = @sales.filter(sale => sale.skus.has(sku) and sale.first <= at <= sale.last)
  markdowns = running.filter(sale => sale.offer.kind is :markdown)
  Item {
    sku,
    name: if at < 0 { "Thing" } else { @wares[sku].names[at] },
    regular_price: Money.units(regular),
    shelf: @tag(sku, at, shelf, markdowns),
    with_coupons: if lowest < shelf { @tag(sku, at, lowest, running) } else { none },
  }
}

fn Books.tag(self, sku: Str, at: Int, cents: Int, sales: [Booked]) -> Tag {
  var saving: Saving? = none
  for sale in sales {
    was = sale.formers.get(sku) else continue
    if saving is some(earlier) and earlier.was.units <= was { continue }
    var percent = 0
    while (percent + 1) * was <= 100 * (was - cents) { percent += 1 }
    saving = Saving {
      was: Money.units(was),
      amount: Money.units(was - cents),
      percent,
      sale: sale.id,
    }
  }

  steps = model.steps(@on(sku, at).0, sales.map(sale => sale.offer), @orders[max(at, 0)])
    .map(((i, left)) => PriceStep {
      sale: sales[i].id,
      kind: sales[i].offer.kind,
      discount: sales[i].offer.discount,
      price: Money.units(left),
    })

  Tag { price: Money.units(cents), steps, saving }
}

pub data Untruth is Json {
  sale: Text,
  sku: Text,
  days_charged: Int,
  days_required: Int,
  is_saving: Bool,
}

pub Untruth is Ordered

// Returns every claim that doesn't hold, however old its sale is.
pub fn Books.untruths(self) -> List<Untruth> {
  var found = List<Untruth>()
  for sale in @sales {
    if sale.last < sale.first { continue }
    Rule { days_required, lookback_days, coupon_days_count, .. } = sale.rule
    for sku, former in sale.formers {
      var is_saving = true, days_charged = 0
      for at in sale.first..=sale.last {
        (_, shelf, lowest) = @on(sku, at)
        if (if sale.offer.kind is :markdown { shelf } else { lowest }) >= former {
          is_saving = false
        }
      }

      for at in (sale.first - lookback_days)..sale.first {
        (_, shelf, lowest) = @on(sku, at)
        if shelf == former and (lowest == former or coupon_days_count) { days_charged += 1 }
      }

      if not is_saving or days_charged < days_required {
        found.push(Untruth { sale: sale.id, sku, days_charged, days_required, is_saving })
      }
    }
  }

  found.sorted()
}

// Returns the sales that can't go from these books to the next without an override.
pub fn Books.frozen_sales(self, next: Books) -> List<Text> {
  if not @is_frozen { return [] }
  var ids = List<Text>()
  for i, sale in @sales {
    var is_altered = next.sales[i] != sale
    for at in sale.first..=sale.last {
      for sku in sale.skus {
        if next.on(sku, at) != @on(sku, at) or next.was_on(sku, at) != @was_on(sku, at) {
          is_altered = true
        }
      }
    }

    if is_altered { ids.push(sale.id) }
  }

  ids.sorted()
}

// Returns the `was` on the shelf tag, and on the one with coupons. It doesn't go by `item`, since a
// sale that's about to be refused may offer no saving.
fn Books.was_on(self, sku: Str, at: Int) -> (Int?, Int?) {
  (_, shelf, lowest) = @on(sku, at)
  running = @sales.filter(sale => sale.skus.has(sku) and sale.first <= at <= sale.last)
  markdowns = running.filter(sale => sale.offer.kind is :markdown)
  (
    markdowns.filter_map(sale => sale.formers.get(sku)).min(),
    if lowest < shelf { running.filter_map(sale => sale.formers.get(sku)).min() } else { none },
  )
}

// Returns the lowest price of each product that goes below its cost during the sale.
pub fn Books.below_cost(self, sale: Booked) -> Map<Text, Int> {
  var prices = Map<Text, Int>()
  for sku in sale.skus {
    for at in sale.first..=sale.last {
      (_, _, lowest) = @on(sku, at)
      if lowest < (prices.get(sku) else @wares[sku].cost) { prices[sku] = lowest }
    }
  }

  prices
}

// Whether some day's lowest price falls, and ends up below cost.
pub fn Books.loses_more(self, next: Books, sku: Str) -> Bool {
  for at in 0..@orders.size {
    (was, now) = (@on(sku, at).2, next.on(sku, at).2)
    if now < was and now < @wares[sku].cost { return true }
  }

  false
}

pub fn Books.reorders_a_sale(self, next: Books) -> Bool {
  for sale in @sales {
    for at in sale.first..=sale.last {
      if sale.offer.stacks and next.orders[at] != @orders[at] { return true }
    }
  }

  false
}
