// The routes that check a sale and approve it. The service decides: a buyer only asks.
import error
import json { Json }
import server/http { Request, Response, SignedIn }
import server/verbs { Verbs }
import ./access
import ./assessment { Assessment, assess, reassess }
import ./days { day_at }
import ./obstacles { Obstacle }
import ./sale { Approval, Stamp }
import ./sale_view { SaleView }
import ./state { database, State }

pub fn add_routes(edit router: http.Router<Text>) {
  router.read("GET /sales/:id/check", show_check)
  router.write("POST /sales/:id/approve", approve)
}

// Puts a pending sale on its products' calendars, with no checks.
fn enact(edit state: State, id: Str, stamp: Stamp) {
  var sale = state.pending_sale(id)
  sale.stage = :approved(Approval { stamp, rule: state.policy.claim_rule })
  state.sales.put(id, sale)
}

fn show_check(caller: SignedIn<Text>, request: Request, id: Str) -> Assessment {
  stamp = Stamp { by: caller.id, at: Clock.now() }
  today = day_at(stamp.at)
  database.read(request, state => {
    sale = error.found(state.sales.get(id))
    if sale.stage is :approved(_) { return reassess(state, sale) }

    var after = copy state

    // allow(lost-edit): A check is a dry run.
    enact(edit after, id, stamp)
    assess(state, after, id, today)
  })
}

data NotApproved is Json { error: Obstacle, message: Text, check: Assessment }

// Everything is checked here, whatever an earlier check or review found, since other sales may have
// been approved meanwhile. A 409 discards the edits.
fn approve(caller: SignedIn<Text>, request: Request, id: Str) -> Response {
  database.write(request, caller, (state, tx) => {
    actor = access.permit_for_sale(state, tx, id)
    before = copy state
    enact(edit state, id, actor.stamp())
    found = assess(before, state, id, actor.today)
    if found.obstacles.first() is some(first) {
      return http.json(409, json.encode(NotApproved {
        error: first,
        message: first.message,
        check: found,
      }))
    }

    http.json_of(200, SaleView(id, state.sale(id)))
  })
}
