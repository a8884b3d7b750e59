// The reasons for refusing a change to prices, and the 409 that gives them.
import json { Json }
import server/http { Response }
import server/saved_state { Tx }
import ./access { Actor }
import ./impact { BrokenClaim }
import ./overrides
import ./state { PriceChange, State, Subject }

pub table Obstacle      | message: Str {
  starts_too_soon       | "A sale has to be approved before its first day."
  no_regular_price      | "A product has no regular price on one of a sale's days."
  unsupported_claim     | "A former price wasn't charged for long enough, or the sale doesn't beat it."
  claim_too_long        | "A former price would be advertised for longer than the policy allows."
  breaks_approved_claim | "An approved sale's claim would no longer hold. Change that sale first."
  needs_compliance      | "The compliance officer hasn't accepted the savings claims."
  needs_finance         | "A price is below cost, and finance hasn't accepted one that low."
  needs_override        | "During the freeze, only a director's override can alter an approved sale."
}

data Refusal is Json {
  error: Obstacle,
  message: Text,
  broken_claims: List<BrokenClaim>,
  frozen_sales: List<Text>,
}

pub fn Obstacle.refuse(
  self,
  take broken_claims: List<BrokenClaim> = [],
  take frozen_sales: List<Text> = [],
) -> Response {
  http.json(409, json.encode(Refusal {
    error: self,
    message: @message,
    broken_claims,
    frozen_sales,
  }))
}

// Ends a change that may bear on approved sales. It returns the 409 that discards the change if
// that would harm one, and otherwise records any override and returns `done`.
pub fn unless_harmful(
  before: State,
  edit after: State,
  edit tx: Tx,
  actor: Actor,
  subject: Subject,
  take done: Response,
  take regular_prices: PriceChange? = none,
) -> Response {
  broken = impact.broken_claims(before, after, actor.today)
  frozen = impact.frozen_sales(before, after, actor.today)
  if not broken.is_empty() { return Obstacle.breaks_approved_claim.refuse(broken, frozen) }
  if not frozen.is_empty() and actor.override is none {
    return Obstacle.needs_override.refuse(broken, frozen)
  }

  overrides.record(edit after, edit tx, actor, subject, frozen, regular_prices)
  done
}
