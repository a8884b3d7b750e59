// The shop's time zone is kept with its data, so that a restart can't reopen a day that has begun.
import error
import tzdata
import server/rules { no_caller }
import ./days { day_at, day_in_zone }
import ./state { database }

pub const usual_name = "UTC"

// Keeps the zone that the service is starting in, or fails and changes nothing. `setting` is its
// name, or none if that was left out.
pub fn keep(setting: Text?) {
  name = setting else usual_name

  // With nothing to save, the service starts even on a full disk.
  if database.state().time_zone == name { return }

  database.change(no_caller(), (state, tx) => {
    if state.time_zone is some(kept) { check_move(kept, is_left_out: setting is none, now: tx.now) }
    tx.allow_when_full()
    state.time_zone = name
  })
}

fn check_move(kept: Str, is_left_out: Bool, now: Moment) {
  if is_left_out and not is_utc(kept) {
    fail error.other("SHOP_TIME_ZONE must be set, since the shop last ran in {kept}")
  }

  if day_at(now) < day_in_zone(kept, now) {
    fail error.other(
      "the date is earlier in SHOP_TIME_ZONE than in {kept}, where the shop last ran"
    )
  }
}

// UTC has other names, such as Etc/UTC.
fn is_utc(name: Str) -> Bool { tzdata.tzif(name) == tzdata.tzif("UTC") }
