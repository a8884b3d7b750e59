// Opens data from the version of the service that had the price list, but kept no costs with
// finance's review, no day of adding and no prices with an override. It was saved on day 0, with:
// - a coat that costs 60.00, has sold at 100.00 since day -200, and was added that day
// - a pending 50% markdown for days 2 to 9 and an approved one for days 20 to 29, each with an
//   accepted floor of 50.00
// - a freeze of day 0, and a director's override that set 110.00 from day 200
// - the administrators "first" and "admin", and a "buyer", a "finance" and a "director", whose
//   passwords were made just for this
import server/scenarios { start }
import /src/scenes { date, is_refused, log_in, with_server_in }

with scenarios

const journal: [u8] = embed "before_reviewed_costs.journal"

fn with_old_data(scene: fn()) {
  with_server_in("UTC", files: [("data/state.0", journal)], scene)
}

test "a product that an earlier build added is listed as changed only when its item differs" {
  with_old_data(() => {
    buyer = log_in("buyer")
    expect [0, 1, 2].map(at => {
      buyer.get("/price-list?on={date(at)}&changed=true").int_at("items.size")
    }) == [0, 0, 0]

    expect buyer.get("/price-list?on={date(20)}&changed=true").int_at("items.size") == 1
  })
}

test "the administrators that an earlier build added stay, until a start adds another" {
  with_old_data(() => {
    (admins, buyer) = ([log_in("first"), log_in("admin")], log_in("buyer"))
    expect admins.all(admin => admin.get("/staff").status() == 200)

    start(["ADMIN_NAME=boss", "ADMIN_PASSWORD=boss password"])
    expect admins.all(admin => admin.get("/staff").status() == 401)
    expect log_in("boss").get("/staff").status() == 200 and buyer.get("/staff").status() == 200
  })
}

fn sale_with_status(status: Str) -> Text {
  "/sales/{log_in("buyer").get("/sales?status={status}").text_at("items.0.id")}"
}

test "a pending sale's floors from an earlier build don't count, so finance gives them again" {
  with_old_data(() => {
    (buyer, sale) = (log_in("buyer"), sale_with_status("pending"))
    expect buyer.get("{sale}/check").json_at("obstacles") == `["needs_finance"]`
    expect is_refused(buyer.post("{sale}/approve", "\{}"), 409, "needs_finance")

    review = `{"verdict":"accept","floors":{"coat":50}}`
    expect log_in("finance").post("{sale}/finance-review", review).status() == 200
    expect buyer.post("{sale}/approve", "\{}").status() == 200
  })
}

test "a sale that an earlier build approved below cost stays approved, and can be canceled" {
  with_old_data(() => {
    (buyer, sale) = (log_in("buyer"), sale_with_status("approved"))
    expect buyer.get(sale).json_at("floors") == `{"coat":50.00}`
    expect buyer.get("{sale}/check").json_at("obstacles") == "[]"
    expect buyer.get("/price-list/coat?on={date(20)}").json_at("shelf.price") == "50.00"
    expect log_in("director").post("{sale}/cancel", `{"override":"A misprint"}`).status() == 200
  })
}

test "an override of regular prices that an earlier build kept reads just as it did" {
  with_old_data(() => {
    expect log_in("buyer").get("/overrides").json_at("items")
      == """
        [\{"stamp":\{"by":"m0668a13e099e28fd5a028e12c9bac080","at":"2027-03-01T09:00:00.209Z"},
        "reason":"A misprint","subject":\{"set_prices":"coat"},"altered_sales":[]}]
        """.replace("\n", "")
  })
}
