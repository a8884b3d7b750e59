// The reasons for refusing a change to prices, and the 409 that gives them.
import json { Json }
import server/http { Response }
import ./broken_claims { BrokenClaim }
import ./days { Day }
import ./frozen_tags
import ./state { State }

pub table Obstacle      | message: Str {
  starts_too_soon       | "A sale has to be approved before its first day."
  no_regular_price      | "A product has no regular price on one of a sale's days."
  unsupported_claim     | "A former price wasn't charged for long enough, or the sale doesn't beat it."
  claim_too_long        | "A former price would be advertised for longer than the policy allows."
  breaks_approved_claim | "An approved sale's claim would no longer hold. Change that sale first."
  needs_compliance      | "The compliance officer hasn't accepted the savings claims."
  needs_finance         | "A price is below cost, and finance hasn't accepted one that low."
  needs_override        | "During the freeze, only a director's override can alter an approved sale."
}

data Refusal is Json {
  error: Obstacle,
  message: Text,
  broken_claims: List<BrokenClaim>,
  frozen_sales: List<Text>,
}

pub fn Obstacle.refuse(
  self,
  take broken_claims: List<BrokenClaim> = [],
  take frozen_sales: List<Text> = [],
) -> Response {
  http.json(409, json.encode(Refusal {
    error: self,
    message: @message,
    broken_claims,
    frozen_sales,
  }))
}

// What a cancellation or a new regular price does to approved sales.
pub data Harm { broken_claims: List<BrokenClaim>, frozen_sales: List<Text> }

pub fn Harm.new(before: State, after: State, today: Day) -> Harm {
  Harm {
    broken_claims: broken_claims.find(before, after, today),
    frozen_sales: frozen_tags.frozen_sales(before, after, today),
  }
}

// Returns the 409 that discards the change, unless it may go ahead.
pub fn Harm.refusal(self, has_override: Bool) -> Response? {
  if not @broken_claims.is_empty() {
    Obstacle.breaks_approved_claim.refuse(@broken_claims, @frozen_sales)
  } else if not @frozen_sales.is_empty() and not has_override {
    Obstacle.needs_override.refuse(@broken_claims, @frozen_sales)
  } else {
    none
  }
}
