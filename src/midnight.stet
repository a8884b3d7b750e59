// A write that begins just before midnight may change the next day's prices, and be saved only
// after that day has begun. So a day's prices are final once those writes have ended.
import server/http { SignedIn }
import ./days { Day, day_at }
import ./state { database }

pub type SettledDay { day: Day? }

pub fn SettledDay.new() -> SettledDay { SettledDay { day: none } }

fn SettledDay.get(self) -> Day? { @day }

fn SettledDay.set(edit self, day: Day) { @day = day }

// The day is remembered, so that only its first requests can be held up by a long approval.
pub locked port Settled = SettledDay { get, set }

// Returns today, once no earlier day's write is under way. Read the state after this, not before.
pub fn settled_today(caller: SignedIn<Text>) -> Day {
  if Settled.get() is some(day) and day == day_at(Clock.now()) { return day }

  // Changes take turns, so this ends after any before it.
  today = database.change(caller, (_, tx) => day_at(tx.now))
  Settled.set(today)
  today
}
