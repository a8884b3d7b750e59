// A director's override of the holiday freeze, as it's stored.
import json { Json }
import unicode
import server/store
import ./days { Dated, Span }
import ./pricing { Price }
import ./sale { Stamp }

pub type Reason = Text
  where not unicode.trim(it).is_empty() and it.char_count() <= 2_000,
    "must be a reason of up to 2,000 characters"

pub data FreezeChange is Json { before: List<Span>, after: List<Span> }

// A product's regular prices that start after the day of an override.
pub data PriceChange is Json { before: List<Dated<Price>>, after: List<Dated<Price>> }

// What an override changed. An earlier version of the service kept no `prices`.
pub type Subject =
  | approve(sale: Text)
  | cancel(sale: Text)
  | set_prices(sku: Text, prices: PriceChange?)
  | set_freezes(FreezeChange)

pub data Override { stamp: Stamp, reason: Reason, subject: Subject, altered_sales: List<Text> }

pub Override is store.Row {
  version = 2
  fn upgrade(take old: OverrideV1) -> Override {
    subject: Subject = match old.subject {
      :approve(sale) => :approve(sale)
      :cancel(sale) => :cancel(sale)
      :set_prices(sku) => :set_prices(sku, old.regular_prices)
      :set_freezes(change) => :set_freezes(change)
    }

    Override { stamp: old.stamp, reason: old.reason, subject, altered_sales: old.altered_sales }
  }
}

// These two are for reading old data, and mustn't change. Only `set_prices` had `regular_prices`.
type SubjectV1 = approve(Text) | cancel(Text) | set_prices(Text) | set_freezes(FreezeChange)

data OverrideV1 {
  stamp: Stamp,
  reason: Reason,
  subject: SubjectV1,
  altered_sales: List<Text>,
  regular_prices: PriceChange? = none,
}

pub OverrideV1 is store.Row
