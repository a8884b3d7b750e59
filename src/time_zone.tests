import server/scenarios { checkpoint, run_command, send_sigterm, start, stored_rows }
import ./scenes { hire, is_refused, log_in, open_shop, price_from, with_server_in }

with scenarios

// It's always a day earlier in the west than in the east.
const east = "Etc/GMT-12"
const west = "Etc/GMT+12"
const left_out = ""

// Starts the server again, and returns what it logged if it exited with an error.
fn refusal_to_start_in(zone_name: Str) -> Text? {
  send_sigterm()
  since = checkpoint()
  start(["SHOP_TIME_ZONE={zone_name}"])
  [code] = since.exit_codes() else return none
  expect code == 1
  since.log_lines().join("\n")
}

fn today() -> Text { log_in("admin").get("/policy").text_at("today") }

test "a restart where it's still yesterday is refused, and so is one with no zone" {
  with_server_in(east, () => {
    shop = open_shop()
    rows = stored_rows()
    for zone_name in [west, left_out] {
      expect refusal_to_start_in(zone_name)?.contains(east) == true
      expect stored_rows() == rows
    }

    expect refusal_to_start_in(east) is none
    repricing = shop.finance.put("/products/coat/prices", price_from("2027-03-01", "50"))
    expect is_refused(repricing, 409, "starts_too_soon")
    expect shop.lowest_on("2027-03-01") == "100.00"
  })
}

test "a shop that never had the setting needs none" {
  with_server_in(left_out, () => expect refusal_to_start_in(left_out) is none)
}

test "a shop can move east, and then can't move back" {
  with_server_in(west, () => {
    expect today() == "2027-02-28"
    expect refusal_to_start_in(east) is none and today() == "2027-03-01"
    expect refusal_to_start_in(west)?.contains(east) == true
  })
}
