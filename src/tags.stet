// A product's price tags for one day: what the web shop charges, why, and what it may advertise.
import json { Json }
import ./calendar { Calendar, Prices, order_on }
import ./days { Day, Span }
import ./price_steps { Deal, PriceStep, steps_to_lowest }
import ./pricing { DiscountOrder, Price }
import ./state { State }

pub data Saving is Json { was: Price, amount: Price, percent: Int, sale: Text }
pub data Tag is Json { price: Price, steps: List<PriceStep>, saving: Saving? }

pub data Item is Json {
  sku: Text,
  name: Text,
  regular_price: Price,
  shelf: Tag,
  with_coupons: Tag?,
}

// It's none if there's no such product, or it has no regular price that day.
pub fn item_on(state: State, sku: Text, day: Day) -> Item? {
  name = try state.products.read(sku, product => product.name)
  calendar = state.calendar(sku, Span { from: day, through: day })
  Prices { regular, shelf, lowest } = try calendar.prices_on(day)
  (deals, order) = (deals_on(state, sku, calendar, day), order_on(calendar.orders, day))
  markdowns = deals.filter(deal => deal.offer.kind is :markdown)
  Item {
    sku,
    name,
    regular_price: regular,
    shelf: tag_for(shelf, regular, markdowns, order),
    with_coupons: if lowest < shelf { tag_for(lowest, regular, deals, order) } else { none },
  }
}

// A calendar lists its sales in the order that they end, which a cancellation changes. Their ids
// sort in the order that they were proposed.
fn deals_on(state: State, sku: Text, calendar: Calendar, day: Day) -> List<Deal> {
  calendar.runs_on(day).sorted_by(run => run.sale).map(run => {
    some(former_price) = state.sales.read(run.sale, sale => sale.terms.former_prices.get(sku))
      else panic("sales are never removed")
    Deal { sale: run.sale, offer: run.offer, former_price }
  })
}

fn tag_for(price: Price, regular: Price, deals: [Deal], order: DiscountOrder) -> Tag {
  Tag { price, steps: steps_to_lowest(regular, deals, order), saving: saving_at(price, deals) }
}

// Of several former prices, the lowest promises the least.
fn saving_at(price: Price, deals: [Deal]) -> Saving? {
  (was, sale) = try deals.filter_map(deal => (try deal.former_price, deal.sale)).min()
  if was <= price {
    panic("a sale is cheaper than its former price on each of its days")
  }

  amount = was - price
  Saving { was, amount, percent: 100 * amount.units / was.units, sale }
}
