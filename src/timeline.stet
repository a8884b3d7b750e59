// A stretch of a calendar whose periods have been worked out, so that many claims can share them.
import ./calendar { Calendar, Period }
import ./days { Span }

pub type Timeline {
  pub readonly calendar: Calendar,
  pub readonly days: Span,
  periods: List<Period>,
}
  claim @calendar.is_split_into(@periods, @days.from, @days.through + 1)

pub fn Timeline.new(take calendar: Calendar, days: Span) -> Timeline {
  periods = calendar.periods(days)
  Timeline { calendar, days, periods }
}

// Returns the periods of just these days.
pub fn Timeline.periods_in(self, days: Span) -> List<Period> {
  require @days.from <= days.from and days.through <= @days.through
  claim @calendar.is_split_into(result, days.from, days.through + 1)

  var found = List<Period>()
  spec var end = days.from
  for at, period in @periods {
    invariant end
      == if at == 0 {
        days.from
      } else {
        min(max(@periods[at - 1].days.through + 1, days.from), days.through + 1)
      }

    invariant @calendar.is_split_into(found, days.from, end)

    common = period.days.within(days) else continue
    found.push(Period { days: common, prices: period.prices })
    spec end = common.through + 1
  }

  found
}
