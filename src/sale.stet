// A sale, from its proposal on.
import json { Json }
import server/store
import ./days { Day, Span }
import ./former_prices { Claim, ClaimRule }
import ./pricing { Offer, Price }
import ./state { Code, Name, Skus }

// What a buyer proposes. It never changes, so a review is always of the terms that will run. `skus`
// is the group as it was then, and `former_prices` has those to be advertised, by SKU.
pub data Terms {
  name: Name,
  group: Code,
  skus: Skus,
  offer: Offer,
  days: Span,
  former_prices: Map<Text, Price>,
  replaces: Text? = none,  // the approved sale that this amends
}

pub fn Terms.covers(self, skus: [Text]) -> Bool {
  own = Set.of(@skus)
  skus.all(sku => own.has(sku))
}

pub fn Terms.claims_too_long(self, rule: ClaimRule) -> Bool {
  not @former_prices.is_empty() and @days.size() > rule.longest_days
}

pub spec fn Terms.has_product(self, sku: Str) -> Bool {
  any own in @skus { own[..] == sku }
}

// It's quick if the product is at this place in the list, and right even if it isn't.
pub fn Terms.includes(self, sku: Str, likely_place: Int) -> Bool {
  claim result == @has_product(sku)

  (0 <= likely_place < @skus.size and @skus[likely_place][..] == sku)
    or @skus.any(own => own[..] == sku)
}

// Who did something, by member id, and when.
pub data Stamp is Json { by: Text, at: Moment }

pub type Verdict = accept | reject
pub type Note = Text where it.char_count() <= 2_000
pub data Review is Json { stamp: Stamp, verdict: Verdict, note: Note }

// A cancellation or a replacement. If `last_day` is before the sale's first, it never runs.
// `is_canceled_too` says that the sale was replaced, and its remaining days were then canceled.
pub data Stop {
  stamp: Stamp,
  last_day: Day,
  replaced_by: Text? = none,
  is_canceled_too: Bool = false,
}

pub Stop is Json { skip is_canceled_too }  // Clients see that in the sale's status.
pub Stop is store.Row

// `rule` is the policy on former prices at the time, which the sale's claims go on being held to.
pub data Approval { stamp: Stamp, rule: ClaimRule, stop: Stop? = none }

pub type Stage = pending | approved(Approval) | rejected | withdrawn(Stamp)

// `floors` has the lowest price that finance accepts for a product, by SKU, and `reviewed_costs`
// has what each of those cost at that review. An earlier version of the service kept no such costs.
pub data Sale {
  terms: Terms,
  proposed: Stamp,
  stage: Stage = :pending,
  finance_review: Review? = none,
  floors: Map<Text, Price> = Map(),
  reviewed_costs: Map<Text, Price> = Map(),
  compliance_review: Review? = none,
}

// A stage as clients see it.
pub type Status = pending | approved | canceled | replaced | rejected | withdrawn

pub fn Sale.status(self) -> Status {
  match @stage {
    :pending => :pending
    :approved(approval) => match approval.stop {
      none => :approved
      some(stop) => if stop.replaced_by is none or stop.is_canceled_too {
        :canceled
      } else {
        :replaced
      }
    }
    :rejected => :rejected
    :withdrawn(_) => :withdrawn
  }
}

pub fn Sale.approval(self) -> Approval? {
  if @stage is :approved(approval) { approval } else { none }
}

pub fn Sale.replaced_by(self) -> Text? { @approval()?.stop?.replaced_by }

// Returns the days on which the sale is on its products' calendars, if there are any.
pub fn Sale.running_days(self) -> Span? {
  stop = (try @approval()).stop else return @terms.days
  if stop.last_day < @terms.days.from { return none }
  Span { from: @terms.days.from, through: min(@terms.days.through, stop.last_day) }
}

pub fn Sale.runs_after(self, today: Day) -> Bool {
  @running_days() is some(days) and days.through > today
}

pub fn Sale.can_be_replaced(self, today: Day) -> Bool {
  @status() is :approved and @runs_after(today)
}

pub fn Sale.stop(edit self, take stop: Stop) {
  approval = @approval() else panic("only an approved sale is stopped")
  @stage = :approved(Approval { ..approval, stop })
}

// Any amendment goes on, so the link to it stays.
pub fn Sale.cancel(edit self, stamp: Stamp, today: Day) {
  replaced_by = @replaced_by()
  @stop(Stop { stamp, last_day: today, is_canceled_too: replaced_by is not none, replaced_by })
}

// Returns the claim that the sale has been approved to make about this product, if there is one.
pub fn Sale.claim_for(self, sku: Str) -> Claim? {
  Claim {
    former_price: try @terms.former_prices.get(sku),
    days: try @running_days(),
    kind: @terms.offer.kind,
    rule: (try @approval()).rule,
  }
}

// A floor is consent to a loss, so it doesn't count at a higher cost than the one that finance saw.
pub fn Sale.finance_accepts(self, sku: Str, price: Price, cost: Price) -> Bool {
  @finance_review?.verdict == :accept
    and @floors.get(sku) is some(floor)
    and floor <= price
    and @reviewed_costs.get(sku) is some(reviewed)
    and cost <= reviewed
}

pub fn Sale.has_finance_review_of(self, other: Sale) -> Bool {
  @finance_review == other.finance_review
    and @floors == other.floors
    and @reviewed_costs == other.reviewed_costs
}

pub fn Sale.needs_compliance(self) -> Bool {
  not @terms.former_prices.is_empty() and @compliance_review?.verdict != :accept
}

// Whether customers get the sale's offer on this product on this day. It's for claims, and mustn't
// call `running_days`, which it checks.
pub spec fn Sale.is_on(self, sku: Str, day: Day) -> Bool {
  :approved(approval) = @stage else return false
  @terms.has_product(sku)
    and @terms.days.from <= day <= @terms.days.through
    and if approval.stop is some(stop) { day <= stop.last_day }
}

pub spec fn Sale.ends_on(self, day: Int) -> Bool {
  @running_days() is some(days) and Int(days.through) == day
}

pub spec fn Sale.reaches(self, sku: Str, day: Day) -> Bool {
  @terms.has_product(sku) and @running_days() is some(days) and day <= days.through
}
