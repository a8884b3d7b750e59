// A product's price tags for one day: what the web shop charges, why, and what it may advertise.
part tag_laws

import json { Json }
import ./calendar { Calendar, Prices, order_on, same_offers_same_prices }
import ./days { Day, Span }
import ./price_steps { Deal, PriceStep, adds_up, is_in_turn, is_mix_of, steps_to_lowest }
import ./pricing { DiscountOrder, Price, lowest_price }
import ./promises
import ./state { same_day, same_figures, State }

pub data Saving is Json { was: Price, amount: Price, percent: Int, sale: Text }
pub data Tag is Json { price: Price, steps: List<PriceStep>, saving: Saving? }

pub data Item is Json {
  sku: Text,
  name: Text,
  regular_price: Price,
  shelf: Tag,
  with_coupons: Tag?,
}

// It's none if there's no such product, or it has no regular price that day.
pub fn item_on(state: State, sku: Text, day: Day) -> Item? {
  claim (result is none) == (state.prices_on(sku, day) is none)
  claim if result is some(item) { item.sku == sku and is_true_item(state, item, day) }

  facts = try facts_on(state, sku, day)
  item = facts.item(sku)
  proof item_is_true(state, day, facts, item)
  item
}

// All that an item is made from.
data Facts { name: Text, prices: Prices, deals: List<Deal>, order: DiscountOrder }

fn facts_on(state: State, sku: Text, day: Day) -> Facts? {
  claim (result is none) == (state.prices_on(sku, day) is none)
  claim if result is some(facts) { are_facts(state, sku, day, facts) and facts.agree() }

  name = try state.products.read(sku, product => product.name_on(day))
  calendar = state.calendar(sku, Span { from: day, through: day })
  prices = try calendar.prices_on(day)
  deals = deals_on(state, sku, calendar, day)
  proof prices_agree(calendar, day, deals)
  Facts { name, prices, deals, order: order_on(calendar.orders, day) }
}

fn Facts.item(self, sku: Text) -> Item {
  claim result.sku == sku
  claim if @agree() and @deals.all_distinct(deal => deal.sale) { is_item_of(result, self) }

  Prices { regular, shelf, lowest } = @prices
  Item {
    sku,
    name: @name,
    regular_price: regular,
    shelf: tag_for(shelf, regular, markdowns_in(@deals), @order),
    with_coupons: if lowest < shelf { tag_for(lowest, regular, @deals, @order) } else { none },
  }
}

fn markdowns_in(deals: [Deal]) -> List<Deal> { deals.filter(deal => deal.offer.kind is :markdown) }

// A calendar lists its sales in the order that they end, which a cancellation changes. Their ids
// sort in the order that they were proposed.
fn deals_on(state: State, sku: Text, calendar: Calendar, day: Day) -> List<Deal> {
  claim if state.has_runs(sku, day, calendar.runs) { lists_deals(state, sku, day, result) }
  claim is_permutation(result.map(deal => deal.offer), calendar.runs_on(day).map(run => run.offer))

  runs = calendar.runs_on(day).sorted_by(run => run.sale)
  deals = runs.map(run => {
    some(former_price) = state.sales.read(run.sale, sale => sale.terms.former_prices.get(sku))
      else panic("sales are never removed")
    Deal { sale: run.sale, offer: run.offer, former_price }
  })

  proof permutation_map(runs, calendar.runs_on(day), run => run.offer)
  prove deals.map(deal => deal.offer) == runs.map(run => run.offer)
  proof permutation_distinct(runs, calendar.runs_on(day), run => run.sale)
  prove if state.has_runs(sku, day, calendar.runs) {
    every deal in deals { deal_of(state, deal.sale, sku, day, true) == deal }
  }

  prove every id: Text {
    if state.has_runs(sku, day, calendar.runs) and state.offer_of(id, sku, day) is not none {
      any deal in deals { deal.sale == id }
    }
  }

  deals
}

fn tag_for(price: Price, regular: Price, deals: [Deal], order: DiscountOrder) -> Tag {
  claim result.price == price
  claim if price == lowest_price(regular, deals.map(deal => deal.offer), order)
      and deals.all_distinct(deal => deal.sale) {
    is_tag_of(result, regular, deals, order)
  }

  Tag { price, steps: steps_to_lowest(regular, deals, order), saving: saving_at(price, deals) }
}

// Of several former prices, the lowest promises the least. `was_on` has to choose the same one.
fn saving_at(price: Price, deals: [Deal]) -> Saving? {
  claim is_saving_of(result, price, deals)

  (was, sale) = try deals.filter_map(deal => (try deal.former_price, deal.sale)).min()
  if was <= price {
    panic("a sale is cheaper than its former price on each of its days")
  }

  amount = was - price
  Saving { was, amount, percent: 100 * amount.units / was.units, sale }
}

// A day's prices, and the `was` on each of its tags. They're what a freeze holds still.
pub data Figures { prices: Prices, shelf_was: Price?, with_coupons_was: Price? }

// The former prices come from the stored sales. A calendar has none, since looking them up would
// slow every approval down.
pub fn figures_on(state: State, sku: Text, calendar: Calendar, day: Day) -> Figures? {
  claim if is_calendar_for(state, sku, calendar, day) { result == state.figures_on(sku, day) }

  prices = try calendar.prices_on(day)
  Figures {
    prices,
    shelf_was: was_on(state, sku, calendar, day, takes_coupons: false),
    with_coupons_was: if prices.lowest < prices.shelf {
      was_on(state, sku, calendar, day, takes_coupons: true)
    } else {
      none
    },
  }
}

// This is the `was` that `saving_at` puts on the tag, as `shows_figures` proves. A freeze can't ask
// that function, since a write that's about to be refused may leave a tag with no saving to show.
fn was_on(state: State, sku: Text, calendar: Calendar, day: Day, takes_coupons: Bool) -> Price? {
  claim if state.has_runs(sku, day, calendar.runs) {
    result == state.lowest_former_price(sku, day, takes_coupons)
  }

  var lowest: Price? = none
  for at, run in calendar.runs {
    invariant if state.has_runs(sku, day, calendar.runs) {
      (lowest is none
          or any id: Text { state.former_price_of(id, sku, day, takes_coupons) == lowest })
        and every i in 0..at {
          if state.former_price_of(calendar.runs[i].sale, sku, day, takes_coupons) is some(other) {
            lowest is some(price) and price <= other
          }
        }
    }

    if not run.days.has(day) or (run.offer.kind is :coupon and not takes_coupons) { continue }
    some(some(price)) =
      state.sales.read(run.sale, sale => sale.terms.former_prices.get(sku)) else continue
    lowest = min(price, lowest else price)
  }

  lowest
}
