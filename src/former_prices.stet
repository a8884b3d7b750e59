// Checks an advertised former price, as in "was $100", against a product's calendar.
import json { Json }
import ./calendar { Calendar, Prices }
import ./days { Day, Span }
import ./pricing { Kind, Price }

pub type DayCount = Int where 1 <= it <= 366

// A former price has to have been charged on `days_required` of the `lookback_days` before a sale.
pub data ClaimRule { days_required: DayCount, lookback_days: DayCount, coupon_days_count: Bool }
  where days_required <= lookback_days, "can't require more days than it looks back"

pub ClaimRule is Json

pub const usual_rule = ClaimRule { days_required: 28, lookback_days: 90, coupon_days_count: false }

pub fn ClaimRule.lookback(self, first_day: Day) -> Span {
  Span { from: first_day - Day(@lookback_days), through: first_day - 1 }
}

// What a sale says of one product: on these days, it's cheaper than it was.
pub data Claim { former_price: Price, days: Span, kind: Kind, rule: ClaimRule }

// `is_saving` says that the sale's price is below the former price on every one of its days.
pub data Evidence { days_charged: Int, is_saving: Bool, holds: Bool }

pub fn Claim.examine(self, calendar: Calendar) -> Evidence {
  days_charged = @days_charged(calendar)
  is_saving = calendar.periods(@days).all(period => @is_beaten_by(period.prices))
  Evidence { days_charged, is_saving, holds: is_saving and days_charged >= @rule.days_required }
}

fn Claim.days_charged(self, calendar: Calendar) -> Int {
  var count = 0
  for period in calendar.periods(@rule.lookback(@days.from)) {
    if @was_charged(period.prices) { count += period.days.size() }
  }

  count
}

fn Claim.was_charged(self, on_day: Prices?) -> Bool {
  prices = on_day else return false
  prices.shelf == @former_price and (@rule.coupon_days_count or prices.lowest == prices.shelf)
}

// A markdown's saving has to be there without any coupon.
fn Claim.is_beaten_by(self, on_day: Prices?) -> Bool {
  prices = on_day else return false
  match @kind {
    :markdown => prices.shelf < @former_price
    :coupon => prices.lowest < @former_price
  }
}
