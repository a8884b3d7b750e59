// What a sale would do if it were approved today, and what stands in its way.
import json { Json }
import ./broken_claims { BrokenClaim }
import ./calendar { Calendar }
import ./days { Day, Span }
import ./frozen_tags
import ./obstacles { Obstacle }
import ./pricing { Price }
import ./sale { Sale }
import ./state { State }
import ./timeline { Timeline }

// The cheapest that a product gets during a sale, the first day that it does, and the sales then.
pub data Lowest is Json { price: Price, on: Day, sales: List<Text> }

pub data ClaimCheck is Json {
  former_price: Price,
  days_charged: Int,
  days_required: Int,
  is_saving: Bool,
  holds: Bool,
}

// `lowest` is none if the product isn't being sold by the sale's first day.
pub data ProductCheck is Json {
  sku: Text,
  cost: Price,
  lowest: Lowest?,
  savings_claim: ClaimCheck?,
}

// `below_cost` has the lowest price of each product that goes below its cost.
pub data Assessment is Json {
  obstacles: List<Obstacle>,
  below_cost: Map<Text, Price>,
  broken_claims: List<BrokenClaim> = [],  // those of other sales
  frozen_sales: List<Text> = [],          // the approved sales that it would alter during a freeze
  products: List<ProductCheck>,
}

// `after` is the State with the sale approved.
pub fn assess(
  before: State,
  after: State,
  id: Str,
  today: Day,
  has_override: Bool = false,
) -> Assessment {
  sale = after.sale(id)
  products = check_products(after, sale)
  below_cost = prices_below_cost(products)
  broken = broken_claims.find(before, after, today).filter(entry => entry.sale != id)
  frozen_sales = frozen_tags.frozen_sales(before, after, today)
  obstacles = Obstacle.all.filter(obstacle => match obstacle {
    :starts_too_soon => sale.terms.days.from <= today
    :no_regular_price => products.any(product => product.lowest is none)
    :unsupported_claim => products.any(product => product.savings_claim?.holds == false)
    :claim_too_long => sale.terms.claims_too_long(before.policy.claim_rule)
    :breaks_approved_claim => not broken.is_empty()
    :needs_compliance => sale.needs_compliance()
    :needs_finance =>
      below_cost.any((sku, price) => not sale.finance_accepts(sku, price, after.cost_of(sku)))
    :needs_override => not frozen_sales.is_empty() and not has_override
  })

  Assessment { obstacles, below_cost, broken_claims: broken, frozen_sales, products }
}

// Nothing stands in the way of a sale that's already approved, so this just has today's figures.
pub fn reassess(state: State, sale: Sale) -> Assessment {
  products = check_products(state, sale)
  Assessment { obstacles: [], below_cost: prices_below_cost(products), products }
}

fn check_products(state: State, sale: Sale) -> List<ProductCheck> {
  days = sale.running_days() else return []
  sale.terms.skus.map(sku => {
    advertised = sale.claim_for(sku)
    calendar = state.calendar(sku, advertised?.days_examined() else days)
    savings_claim = advertised.map(it => {
      evidence = it.examine(Timeline(copy calendar, it.days_examined()))
      ClaimCheck {
        former_price: it.former_price,
        days_charged: evidence.days_charged,
        days_required: it.rule.days_required,
        is_saving: evidence.is_saving,
        holds: evidence.holds,
      }
    })

    ProductCheck {
      sku,
      cost: state.cost_of(sku),
      lowest: lowest_during(calendar, days),
      savings_claim,
    }
  })
}

fn lowest_during(calendar: Calendar, days: Span) -> Lowest? {
  (on, price) = try calendar.cheapest_day(days)
  Lowest { price, on, sales: calendar.runs_on(on).map(run => run.sale) }
}

fn prices_below_cost(products: [ProductCheck]) -> Map<Text, Price> {
  var prices = Map<Text, Price>()
  for product in products {
    if product.lowest is some(lowest) and lowest.price < product.cost {
      prices[product.sku] = lowest.price
    }
  }

  prices
}
