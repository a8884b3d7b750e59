import server/scenarios {
  checkpoint, move_clock, power_loss, program_is_running, send_sigterm, set_disk_fault, start,
  stored_rows,
}
import ./scenes { is_refused, log_in, new_prices, open_shop, with_server_in }

with scenarios

// It's always a day earlier in the west than in the east.
const east = "Etc/GMT-12"
const west = "Etc/GMT+12"
const left_out = ""

// Starts the server again, and returns what it logged if it exited with an error.
fn refusal_to_start_in(zone_name: Str) -> Text? {
  if program_is_running() { send_sigterm() }
  since = checkpoint()
  start(["SHOP_TIME_ZONE={zone_name}"])
  [code] = since.exit_codes() else return none
  expect code == 1
  since.log_lines().join("\n")
}

fn today() -> Text { log_in("admin").get("/policy").text_at("today") }

test "a restart where it's still yesterday is refused, and so is one with no zone" {
  with_server_in(east, () => {
    shop = open_shop()
    send_sigterm()
    rows = stored_rows()
    for zone_name in [west, left_out] {
      expect refusal_to_start_in(zone_name)?.contains(east) == true
      expect stored_rows() == rows
    }

    expect refusal_to_start_in(east) is none
    repricing = shop.finance.put("/products/coat/prices", new_prices([("2027-03-01", "50")]))
    expect is_refused(repricing, 409, "starts_too_soon")
    expect shop.lowest_on("2027-03-01") == "100.00"
  })
}

test "a shop that never had the setting needs none" {
  with_server_in(left_out, () => expect refusal_to_start_in(left_out) is none)
}

test "a shop can move east, and then can't move back" {
  with_server_in(west, () => {
    expect today() == "2027-02-28"
    expect refusal_to_start_in(east) is none and today() == "2027-03-01"
    expect refusal_to_start_in(west)?.contains(east) == true
  })
}

test "a refused start adds no administrator" {
  with_server_in(east, () => {
    send_sigterm()
    (rows, since) = (stored_rows(), checkpoint())
    start(["SHOP_TIME_ZONE={west}", "ADMIN_NAME=another"])
    expect since.exit_codes() == [1] and stored_rows() == rows
  })
}

test "a restart in the same zone needs no room on the disk" {
  with_server_in(east, () => {
    shop = open_shop()
    set_disk_fault(:full)
    expect refusal_to_start_in(east) is none and shop.lowest_on("2027-03-01") == "100.00"
    expect shop.finance.put("/products/coat/cost", `{"cost":1}`).status() == 507
  })
}

test "a new zone outlasts a power failure" {
  with_server_in(west, () => {
    start(["SHOP_TIME_ZONE={east}"])
    power_loss()
    expect refusal_to_start_in(west) is not none
  })
}

// None of these has summer time. Reykjavik's clocks agree with UTC, but it's a zone of its own.
table Place   | setting: Str         | hours_ahead: Int | is_utc: Bool {
  unset       | ""                   | 0                | true
  utc         | "UTC"                | 0                | true
  utc_by_area | "Etc/UTC"            | 0                | true
  reykjavik   | "Atlantic/Reykjavik" | 0                | false
  honolulu    | "Pacific/Honolulu"   | -10              | false
  lima        | "America/Lima"       | -5               | false
  tokyo       | "Asia/Tokyo"         | 9                | false
  kiritimati  | "Pacific/Kiritimati" | 14               | false
}

type Hours = Int where 0 <= it <= 24
data Restart { pause: Hours, place: Place }

test "however it's restarted, the date never goes back, and no fair start is refused" (
  first: Place,
  restarts: [Restart; 6],
) {
  with_server_in(first.setting, () => {
    var kept = first, hour = 9
    for restart in restarts {
      move_clock(restart.pause * 1h)
      hour += restart.pause
      (place, begun) = (restart.place, today())
      refusal = refusal_to_start_in(place.setting)
      if refusal is some(log) {
        expect log.contains(if kept is :unset { "UTC" } else { kept.setting })
        expect refusal_to_start_in(kept.setting) is none
      }

      expect today() >= begun

      is_earlier =
        (hour + place.hours_ahead).floor_div(24) < (hour + kept.hours_ahead).floor_div(24)
      expect (refusal is not none) == (is_earlier or (place is :unset and not kept.is_utc))
      if refusal is none { kept = place }
    }
  })
}
