// Days in the shop's calendar, and values that change from one day on.
import error
import json { Json }
import settings
import time
import tzdata
import zone

// A count of days since 1970, which is read and written as a date.
pub type Day = distinct i32

pub const last_date: Day = 2_932_896  // 9999-12-31

pub Day is Shown {
  fn text(self) -> Text { "{time.Date.from_day_number(Int(self))}" }
}

pub Day is FromText {
  misfit = "must be a date, such as 2027-11-26"
  fn read(text: Str) -> Day? { Day((try time.Date.parse(text)).day_number()) }
}

// The shop's days begin at midnight in the time zone that main was given.
pub fn day_at(moment: Moment) -> Day { day_in(settings.Given<zone.Zone>.get(), moment) }

// This is for a zone that the shop has run in.
pub fn day_in_zone(name: Str, moment: Moment) -> Day {
  day_in(tzdata.load(name) else panic("a time zone's name stays in the database"), moment)
}

fn day_in(place: zone.Zone, moment: Moment) -> Day { Day(place.to_local(moment).date.day_number()) }

// It includes both ends.
pub data Span { from: Day, through: Day }
  where from <= through <= last_date, "can't end before it starts"

pub Span is Json

pub fn days_after(today: Day) -> Span { Span { from: today + 1, through: last_date } }

pub fn Span.has(self, day: Day) -> Bool { @from <= day <= @through }

pub fn Span.size(self) -> Int { Int(@through) - Int(@from) + 1 }

pub fn Span.overlaps(self, other: Span) -> Bool {
  @from <= other.through and other.from <= @through
}

pub fn Span.within(self, other: Span) -> Span? {
  if not @overlaps(other) { return none }
  Span { from: max(@from, other.from), through: min(@through, other.through) }
}

// Returns the shortest span that has both.
pub fn Span.joined(self, other: Span) -> Span {
  Span { from: min(@from, other.from), through: max(@through, other.through) }
}

pub spec fn is_in_any(spans: [Span], day: Day) -> Bool {
  any span in spans { span.from <= day <= span.through }
}

// Whether some day from `first` on is in one of the old spans, and in none of the new ones. A list
// may have thousands, in any order, so this sorts them and walks both once.
pub fn loses_a_day(old_spans: [Span], new_spans: [Span], first: Day) -> Bool {
  claim result == any day: Day {
    first <= day and is_in_any(old_spans, day) and not is_in_any(new_spans, day)
  }

  (olds, news) = (old_spans.sorted_by(span => span.from), new_spans.sorted_by(span => span.from))
  var next = first, at = 0  // No day before `next` is lost, and `news[..at]` are over by then.
  for done, span in olds {
    invariant first <= next and every i in 0..at { news[i].through < next }
    invariant every i in 0..done { olds[i].through < next }
    invariant every day: Day {
      if first <= day < next and is_in_any(olds, day) { is_in_any(news, day) }
    }

    next = max(next, span.from)
    while at < news.size and news[at].from <= next {
      invariant every i in 0..done { olds[i].through < next }

      next = max(next, news[at].through + 1)
      at += 1
    }

    if next <= span.through {
      prove is_in_any(old_spans, next)  // This is the day that's lost.
      return true
    }
  }

  false
}

// A value that holds from this day until the next one in its list, which is in order of days.
pub data Dated<T> { from: Day, value: T }
pub Dated<T: Json> is Json

pub fn is_in_order<T>(changes: [Dated<T>]) -> Bool {
  every i in 1..changes.size { changes[i - 1].from < changes[i].from }
}

// The changes that have already taken effect.
pub fn history<T: Copy + Owned>(changes: [Dated<T>], today: Day) -> List<Dated<T>> {
  claim every day: Day {
    if day <= today { identical(value_on(result, day), value_on(changes, day)) }
  }

  changes.filter(change => change.from <= today)
}

// The changes that are still to come.
pub fn planned<T: Copy + Owned>(changes: [Dated<T>], today: Day) -> List<Dated<T>> {
  changes.filter(change => change.from > today)
}

pub fn has_same_past<T: Copy + Owned + Equal>(a: [Dated<T>], b: [Dated<T>], today: Day) -> Bool {
  claim every day: Day {
    if result and day <= today { value_on(a, day) == value_on(b, day) }
  }

  (every i in 0..a.size { a[i].from > today or (i < b.size and b[i] == a[i]) })
    and every i in 0..b.size { b[i].from > today or (i < a.size and a[i] == b[i]) }
}

// Replaces the changes that are scheduled after today. Fails with 409 if a new one is any sooner.
pub fn rescheduled<T: Copy + Owned>(
  changes: [Dated<T>],
  future: [Dated<T>],
  today: Day,
) -> List<Dated<T>> {
  if future.any(change => change.from <= today) { fail starts_too_soon() }
  history(changes, today) + future
}

pub fn starts_too_soon() -> error.Error {
  error.conflict("A change can start tomorrow at the earliest.", code: "starts_too_soon")
}

pub fn value_on<T: Copy + Owned>(changes: [Dated<T>], day: Day) -> T? {
  claim (result is none) == every change in changes { day < change.from }
  claim every i in 0..changes.size {
    if changes[i].from <= day and every j in (i + 1)..changes.size { day < changes[j].from } {
      identical(result, some(changes[i].value))
    }
  }

  changes.last_where(change => change.from <= day)?.value
}

// Returns the changes that decide the value on one of these days.
pub fn in_force<T: Copy + Owned>(changes: [Dated<T>], days: Span) -> List<Dated<T>> {
  claim every day: Day {
    if days.has(day) { identical(value_on(result, day), value_on(changes, day)) }
  }

  first = changes.find_last_where(change => change.from <= days.from) else 0
  changes[first..].filter(change => change.from <= days.through)
}
