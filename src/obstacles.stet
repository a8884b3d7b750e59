// The reasons for refusing a change to prices, and the 409 that gives them.
import json { Json }
import server/http { Response }
import ./days { Day }
import ./impact { BrokenClaim }
import ./state { State }

pub table Obstacle      | message: Str {
  starts_too_soon       | "A sale has to be approved before its first day."
  no_regular_price      | "A product has no regular price on one of a sale's days."
  unsupported_claim     | "A former price wasn't charged for long enough, or the sale doesn't beat it."
  breaks_approved_claim | "An approved sale's claim would no longer hold. Change that sale first."
  needs_compliance      | "The compliance officer hasn't accepted the savings claims."
  needs_finance         | "A price is below cost, and finance hasn't accepted one that low."
}

data Refusal is Json { error: Obstacle, message: Text, broken_claims: List<BrokenClaim> }

// Returns the response that refuses a change for what it does to approved sales, if there's cause.
pub fn refusal(before: State, after: State, today: Day) -> Response? {
  broken_claims = impact.broken_claims(before, after, today)
  if broken_claims.is_empty() { return none }
  obstacle = Obstacle.breaks_approved_claim
  http.json(409, json.encode(Refusal { error: obstacle, message: obstacle.message, broken_claims }))
}
