// Finds the approved savings claims that a write would make untrue.
part broken_claim_laws

import json { Json }
import ./calendar { Calendar }
import ./days { Day, Span }
import ./former_prices { Claim }
import ./impact { changed_days, covers, is_orderly, is_untouched }
import ./pricing { Price }
import ./promises { is_honest }
import ./state { State }
import ./timeline { Timeline }

pub data BrokenClaim is Json {
  sale: Text,
  sku: Text,
  former_price: Price,
  days_charged: Int,
  days_required: Int,
  is_saving: Bool,
}

// Returns the approved claims that the change bears on, and that don't hold after it.
pub fn find(before: State, after: State, today: Day) -> List<BrokenClaim> {
  claim if result.is_empty() and is_orderly(before, after, today) {
    promises.keeps_claims(before, after)
  }

  // Nothing is refused for a claim that's true.
  claim every entry in result { not is_honest(after, entry.sale, entry.sku) }

  var broken = List<BrokenClaim>()
  changed = changed_days(before, after, today)
  for sku, days in changed {
    invariant every done: Text {
      if broken.is_empty() and not _rest.has(done) and changed.get(done) is some(span) {
        supports_all(after, done, span)
      }
    }

    broken.append(broken_during(after, sku, days))
  }

  prove every id: Text {
    every sku: Text {
      if broken.is_empty() and is_orderly(before, after, today) and is_honest(before, id, sku) {
        is_honest(after, id, sku)
      }
    }
  } by {
    claim_survives(before, after, today, id, sku, changed.get(sku))
  }

  broken
}

fn broken_during(state: State, sku: Text, days: Span) -> List<BrokenClaim> {
  claim if result.is_empty() { supports_all(state, sku, days) }
  claim every entry in result { not is_honest(state, entry.sale, entry.sku) }

  claims = claims_touching(state, sku, days)
  var examined = (claims.first() else return []).1.days_examined()
  for (_, advertised) in claims { examined = examined.joined(advertised.days_examined()) }
  prove every entry in claims { entry.1.is_within(examined) }

  timeline = Timeline(state.calendar(sku, examined), examined)
  var broken = List<BrokenClaim>()
  for at, (sale, advertised) in claims {
    invariant if broken.is_empty() {
      every i in 0..at { supports(state, sku, claims[i].1) }
    }

    evidence = advertised.examine(timeline)
    proof calendar_decides(state, sku, advertised, timeline.calendar, examined)
    if evidence.holds { continue }
    broken.push(BrokenClaim {
      sale,
      sku,
      former_price: advertised.former_price,
      days_charged: evidence.days_charged,
      days_required: advertised.rule.days_required,
      is_saving: evidence.is_saving,
    })
  }

  broken
}

// Returns each approved claim about this product that depends on one of these days, with its sale.
fn claims_touching(state: State, sku: Str, days: Span) -> List<(Text, Claim)> {
  claim every entry in result { claim_of(state, entry.0, sku) == entry.1 }
  claim every id: Text {
    if claim_of(state, id, sku) is some(advertised) and advertised.depends_on(days) {
      result.has((id, advertised))
    }
  }

  var claims = List<(Text, Claim)>()
  ids = state.sales_of(sku, days.from)
  for at, id in ids {
    invariant every i in 0..at {
      if claim_of(state, ids[i], sku) is some(earlier) and earlier.depends_on(days) {
        claims.has((ids[i], earlier))
      }
    }

    some(some(advertised)) = state.sales.read(id, sale => sale.claim_for(sku)) else continue
    if advertised.days_examined().overlaps(days) { claims.push((id, advertised)) }
  }

  claims
}
