// The routes that check a sale, approve it and cancel it. The service decides: a buyer only asks.
import error
import json { Json }
import server/http { Request, Response, SignedIn }
import server/verbs { Verbs }
import ./access { Employee }
import ./assessment { Assessment, assess, reassess }
import ./days { Day, day_at }
import ./obstacles { Harm, Obstacle }
import ./override { Reason }
import ./overrides
import ./sale { Approval, Stamp, Stop }
import ./sale_view { SaleView }
import ./state { database, State }

pub fn add_routes(edit router: http.Router<Text>) {
  // These work out the calendar of every product in a sale.
  router.with(http.Options { cpu: 10s }, group => {
    group.read("GET /sales/:id/check", show_check)
    group.write("POST /sales/:id/approve", approve)
    group.write("POST /sales/:id/cancel", cancel)
  })
}

// Puts a pending sale on its products' calendars, and takes off any that it replaces. `after`
// begins as a copy of `before`, and it's for the caller to assess the result.
fn enact(before: State, edit after: State, id: Str, stamp: Stamp, today: Day) {
  var sale = before.pending_sale(id)
  if sale.terms.replaces is some(replaced_id) { before.check_replaceable(replaced_id, today) }

  // The original may still be running, if the versions since then haven't begun.
  eve = max(today, sale.terms.days.from - 1)
  for earlier_id in before.earlier_versions(id) {
    var earlier = before.sale(earlier_id)
    if sale.terms.replaces != earlier_id and not earlier.runs_after(eve) { continue }

    // The proposal tested this, but the proof of who may stop a sale sees only this write.
    if earlier.proposed.by != sale.proposed.by { panic("only its own buyer amends a sale") }

    // One that has begun goes on until its replacement begins. Any other never runs.
    has_begun = earlier.terms.days.from <= today
    last_day = if has_begun { min(eve, earlier.terms.days.through) } else { today }
    earlier.stop(Stop { stamp, last_day, replaced_by: id })
    after.sales.put(earlier_id, earlier)
  }

  sale.stage = :approved(Approval { stamp, rule: before.policy.claim_rule })
  after.sales.put(id, sale)
}

fn show_check(caller: Employee, request: Request, id: Str) -> Assessment {
  stamp = Stamp { by: caller.id, at: Clock.now() }
  today = day_at(stamp.at)
  database.read(request, state => {
    sale = error.found(state.sales.get(id))
    if sale.stage is :approved(_) { return reassess(state, sale) }

    var after = copy state

    // allow(lost-edit): A check is a dry run.
    enact(state, edit after, id, stamp, today)
    assess(state, after, id, today)
  })
}

data Decision is Json { override: Reason? = none }
data NotApproved is Json { error: Obstacle, message: Text, check: Assessment }

// Everything is checked here, whatever an earlier check or review found, since other sales may have
// been approved meanwhile. A 409 discards the edits.
fn approve(caller: SignedIn<Text>, request: Request, id: Str, sent: Decision) -> Response {
  database.write(request, caller, (state, tx) => {
    actor = access.permit_for_sale(state, tx, id).overriding(sent.override)
    before = copy state
    enact(before, edit state, id, actor.stamp(), actor.today)
    found = assess(before, state, id, actor.today, has_override: actor.override is not none)
    if found.obstacles.first() is some(first) {
      return http.json(409, json.encode(NotApproved {
        error: first,
        message: first.message,
        check: found,
      }))
    }

    overrides.record(edit state, edit tx, actor, :approve(id), found.frozen_sales)
    http.json_of(200, SaleView(id, state.sale(id)))
  })
}

// A sale that has begun still has today, since customers have already had its prices.
fn cancel(caller: SignedIn<Text>, request: Request, id: Str, sent: Decision) -> Response {
  database.write(request, caller, (state, tx) => {
    actor = access.permit_for_sale(state, tx, id).overriding(sent.override)
    var sale = state.sale(id)
    if not sale.runs_after(actor.today) {
      fail error.conflict(
        "That isn't an approved sale with days to come.",
        code: "nothing_to_cancel",
      )
    }

    before = copy state
    sale.cancel(actor.stamp(), actor.today)
    state.sales.put(id, sale)
    harm = Harm(before, state, actor.today)
    if harm.refusal(has_override: actor.override is not none) is some(refusal) { return refusal }

    overrides.record(edit state, edit tx, actor, :cancel(id), harm.frozen_sales)
    http.json_of(200, SaleView(id, sale))
  })
}
