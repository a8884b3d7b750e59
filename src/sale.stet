// A sale, from its proposal on.
import json { Json }
import ./days { Span }
import ./pricing { Offer, Price }
import ./state { Code, Name, Skus }

// What a buyer proposes. It never changes, so a review is always of the terms that will run. `skus`
// is the group as it was then, and `former_prices` has those to be advertised, by SKU.
pub data Terms {
  name: Name,
  group: Code,
  skus: Skus,
  offer: Offer,
  days: Span,
  former_prices: Map<Text, Price>,
}

pub fn Terms.covers(self, skus: [Text]) -> Bool {
  own = Set.of(@skus)
  skus.all(sku => own.has(sku))
}

// Who did something, by member id, and when.
pub data Stamp is Json { by: Text, at: Moment }

pub type Stage = pending | withdrawn(Stamp)

pub data Sale { terms: Terms, proposed: Stamp, stage: Stage = :pending }

// A stage as clients see it.
pub type Status = pending | withdrawn

pub fn Sale.status(self) -> Status {
  match @stage {
    :pending => :pending
    :withdrawn(_) => :withdrawn
  }
}
