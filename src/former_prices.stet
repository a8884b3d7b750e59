// Checks an advertised former price, as in "was $100", against a product's calendar.
import json { Json }
import ./calendar { Calendar, Period, Prices }
import ./days { Day, Span }
import ./pricing { Kind, Price }
import ./timeline { Timeline }

pub type DayCount = Int where 1 <= it <= 366

// A former price has to have been charged on `days_required` of the `lookback_days` before a sale.
// A sale that advertises one may last `longest_days`. That's only asked at its approval, so one
// that was approved before there was a limit stays valid.
pub data ClaimRule {
  days_required: DayCount,
  lookback_days: DayCount,
  coupon_days_count: Bool,
  longest_days: DayCount = 60,
} where days_required <= lookback_days, "can't require more days than it looks back"

pub ClaimRule is Json

pub const usual_rule = ClaimRule { days_required: 28, lookback_days: 90, coupon_days_count: false }

pub fn ClaimRule.lookback(self, first_day: Day) -> Span {
  Span { from: first_day - Day(@lookback_days), through: first_day - 1 }
}

// What a sale says of one product: on these days, it's cheaper than it was.
pub data Claim { former_price: Price, days: Span, kind: Kind, rule: ClaimRule }

// The part of a calendar that `examine` reads.
pub fn Claim.days_examined(self) -> Span {
  Span { from: @rule.lookback(@days.from).from, through: @days.through }
}

pub spec fn Claim.depends_on(self, days: Span) -> Bool {
  Int(@days.from) - @rule.lookback_days <= Int(days.through) and days.from <= @days.through
}

pub spec fn Claim.is_within(self, days: Span) -> Bool {
  Int(days.from) <= Int(@days.from) - @rule.lookback_days and @days.through <= days.through
}

// `is_saving` says that the sale's price is below the former price on every one of its days.
pub data Evidence { days_charged: Int, is_saving: Bool, holds: Bool }

pub fn Claim.examine(self, timeline: Timeline) -> Evidence {
  claim result.days_charged
    == @days_at_price(timeline.calendar, @days.from - Day(@rule.lookback_days), @days.from)
  claim result.is_saving == every day: Day {
    if @days.has(day) { @is_beaten_by(timeline.calendar.prices_on(day)) }
  }

  claim result.holds == (result.is_saving and result.days_charged >= @rule.days_required)

  // Nobody is promised a saving on a day when they can't get one.
  claim every day: Day {
    if result.holds and @days.from <= day <= @days.through {
      timeline.calendar.prices_on(day) is some(prices)
        and min(prices.shelf, prices.lowest) < @former_price
    }
  }

  days_charged = @days_charged(timeline)
  periods = timeline.periods_in(@days)
  prove every period in periods {
    @days.has(period.days.from) and timeline.calendar.prices_on(period.days.from) == period.prices
  }

  is_saving = periods.all(period => @is_beaten_by(period.prices))
  Evidence { days_charged, is_saving, holds: is_saving and days_charged >= @rule.days_required }
}

fn Claim.days_charged(self, timeline: Timeline) -> Int {
  claim result
    == @days_at_price(timeline.calendar, @days.from - Day(@rule.lookback_days), @days.from)

  lookback = @rule.lookback(@days.from)
  periods = timeline.periods_in(lookback)
  var count = 0
  for at, period in periods {
    invariant count == @days_at_price(
      timeline.calendar,
      lookback.from,
      if at == 0 { lookback.from } else { periods[at - 1].days.through + 1 },
    )

    proof count_period(self, timeline.calendar, lookback.from, period, period.days.through + 1)
    if @was_charged(period.prices) { count += period.days.size() }
  }

  count
}

fn Claim.was_charged(self, on_day: Prices?) -> Bool {
  prices = on_day else return false
  prices.shelf == @former_price and (@rule.coupon_days_count or prices.lowest == prices.shelf)
}

// A markdown's saving has to be there without any coupon.
pub fn Claim.is_beaten_by(self, on_day: Prices?) -> Bool {
  prices = on_day else return false
  match @kind {
    :markdown => prices.shelf < @former_price
    :coupon => prices.lowest < @former_price
  }
}

// Counts, one day at a time, from `from` until the day before `end`.
pub spec fn Claim.days_at_price(self, calendar: Calendar, from: Day, end: Day) -> Int {
  decreases Int(end) - Int(from)

  if end <= from { return 0 }
  counts = calendar.prices_on(end - 1) is some(prices)
    and prices.shelf == @former_price
    and (prices.lowest == @former_price or @rule.coupon_days_count)
  @days_at_price(calendar, from, end - 1) + Int(counts)
}

proof fn count_period(advertised: Claim, calendar: Calendar, from: Day, period: Period, end: Day) {
  require from <= period.days.from <= end <= period.days.through + 1
  require calendar.has_prices(period.days, period.prices)
  decreases Int(end) - Int(from)
  claim advertised.days_at_price(calendar, from, end)
    == advertised.days_at_price(calendar, from, period.days.from)
      + if advertised.was_charged(period.prices) { Int(end) - Int(period.days.from) } else { 0 }

  if end > period.days.from { count_period(advertised, calendar, from, period, end - 1) }
}
