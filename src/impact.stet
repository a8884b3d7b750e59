// What a change does to approved sales. It goes by the State before and after, so it covers a new
// sale, a cancellation and a new regular price alike.
import json { Json }
import ./calendar { Calendar, Prices }
import ./days { Day, Span, days_after }
import ./former_prices { Claim }
import ./pricing { Price }
import ./state { State }
import ./timeline { Timeline }

pub data BrokenClaim is Json {
  sale: Text,
  sku: Text,
  former_price: Price,
  days_charged: Int,
  days_required: Int,
  is_saving: Bool,
}

// Returns the approved claims that the change bears on, and that don't hold after it.
pub fn broken_claims(before: State, after: State, today: Day) -> List<BrokenClaim> {
  var broken = List<BrokenClaim>()
  for sku, days in changed_days(before, after, today) {
    claims = claims_touching(after, sku, days)
    var examined = (claims.first() else continue).1.days_examined()
    for (_, advertised) in claims { examined = examined.joined(advertised.days_examined()) }

    timeline = Timeline(after.calendar(sku, examined), examined)
    for (sale, advertised) in claims {
      evidence = advertised.examine(timeline)
      if evidence.holds { continue }
      broken.push(BrokenClaim {
        sale,
        sku,
        former_price: advertised.former_price,
        days_charged: evidence.days_charged,
        days_required: advertised.rule.days_required,
        is_saving: evidence.is_saving,
      })
    }
  }

  broken
}

// Returns each approved claim about this product that depends on one of these days, with its sale.
fn claims_touching(state: State, sku: Str, days: Span) -> List<(Text, Claim)> {
  var claims = List<(Text, Claim)>()
  for id in state.sales_of(sku, days.from) {
    some(some(advertised)) = state.sales.read(id, sale => sale.claim_for(sku)) else continue
    if advertised.days_examined().overlaps(days) { claims.push((id, advertised)) }
  }

  claims.sort_by_int(entry => Int(entry.1.days.through))
  claims
}

// Returns the approved sales that the change alters during a freeze. One is altered if it's
// stopped, or if a price of one of its products moves on one of its days.
pub fn frozen_sales(before: State, after: State, today: Day) -> List<Text> {
  if not before.policy.is_frozen(today) { return [] }

  var altered = Set<Text>()
  _ = after.sales.all_changes(before.sales, (id, was, _) => {
    if was?.approval() is not none { _ = altered.add(id) }
    true
  })

  for sku, days in changed_days(before, after, today) {
    calendar = before.calendar(sku, days)
    for move in price_moves(calendar, after.calendar(sku, days), days) {
      for run in calendar.runs_on(move.on) { _ = altered.add(run.sale) }
    }
  }

  altered.keys()
}

// Whether the change lowers the product's lowest price on some day, and leaves it below cost.
pub fn deepens_loss(before: State, after: State, sku: Str, today: Day) -> Bool {
  (days, cost) = (days_after(today), after.product(sku).cost)
  price_moves(before.calendar(sku, days), after.calendar(sku, days), days).any(move => {
    move.now is some(now) and now.lowest < min(cost, move.was?.lowest else cost)
  })
}

data PriceMove { on: Day, was: Prices?, now: Prices? }

// Returns the first day of each stretch in which the two calendars' prices differ.
fn price_moves(before: Calendar, after: Calendar, days: Span) -> List<PriceMove> {
  var moves = List<PriceMove>()
  for period in after.periods(days) {
    for earlier in before.periods(period.days) {
      if earlier.prices != period.prices {
        moves.push(PriceMove { on: earlier.days.from, was: earlier.prices, now: period.prices })
      }
    }
  }

  moves
}

// Returns, by SKU, a span that has every day whose prices may differ. It can leave out today and
// the past, and the discount order, because other rules keep those from changing under a sale.
fn changed_days(before: State, after: State, today: Day) -> Map<Text, Span> {
  future = days_after(today)
  var changed = Map<Text, Span>()
  _ = after.products.all_changes(before.products, (sku, was, now) => {
    if was is some(product) and product.regular_prices != now?.regular_prices {
      changed[sku] = future
    }

    true
  })

  _ = after.sales.all_changes(before.sales, (_, was, now) => {
    sale = now else return true
    if was?.running_days() == sale.running_days() { return true }
    days = sale.terms.days.within(future) else return true
    for sku in sale.terms.skus { changed[sku] = days.joined(changed.get(sku) else days) }
    true
  })

  changed
}
