// A service that approves a web shop's sales. NOTES.md lists what must always hold.

import cores
import error
import settings
import system
import tzdata
import server/auth
import server/config
import server/http
import server/members
import server/saved_state
import ./approvals
import ./groups
import ./midnight { Settled, SettledDay }
import ./overrides
import ./policy
import ./price_list
import ./products
import ./proposals
import ./reviews
import ./staff
import ./state { admin_level, database }
import ./time_zone

fn add_routes(edit router: http.Router<Text>) {
  staff.add_routes(edit router)
  policy.add_routes(edit router)
  products.add_routes(edit router)
  groups.add_routes(edit router)
  proposals.add_routes(edit router)
  reviews.add_routes(edit router)
  approvals.add_routes(edit router)
  overrides.add_routes(edit router)
  price_list.add_routes(edit router)
  router.health("/healthz", () => true)
}

fn sign_in(request: http.SignInRequest) -> auth.SignIn<Text> {
  members.identify_caller(request, database.members())
}

fn main() {
  system.private_file_modes()  // so that this machine's other users can't read what it saves
  host = settings.host("HOST") else "127.0.0.1"
  port = settings.port("PORT") else 8080
  zone_setting = Env.get("SHOP_TIME_ZONE").map(name => "{name}")
  shop_zone = tzdata.load(zone_setting else time_zone.usual_name)
    else fail error.other("SHOP_TIME_ZONE must name a time zone, such as America/New_York")
  http_config = http.Config {
    max_body: 262_144,
    staff_role: admin_level,
    logged_params: ["id", "sku"],
  }

  // Check the settings first, since opening the data may upgrade it, and that can't be undone.
  http_config.validate(host)
  with settings.Given = settings.give(shop_zone),
      Settled = SettledDay(),
      saved_state.Store = database.open() {
    time_zone.keep(zone_setting)
    staff.appoint_administrator()
    cores.each(config.core_count(port), _ => {
      http.serve(
        host,
        port,
        http_config,
        sign_in,
        http.coded_errors,
        add_routes,
        store: database.upkeep(),
      )
    })
  }
}
