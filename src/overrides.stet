// A director's overrides of the holiday freeze, and the route that lists them.
import json { Json }
import server/http { Request }
import server/saved_state { Tx }
import server/verbs { Verbs }
import ./access { Actor, Employee }
import ./paging { Page, Wanted }
import ./sale { Stamp }
import ./state { database, Override, PriceChange, Reason, State, Subject }

pub fn add_routes(edit router: http.Router<Text>) { router.read("GET /overrides", list) }

// An override is kept if it was needed, which is to alter a frozen sale, to free a frozen day, or
// for a director to set regular prices at all.
pub fn record(
  edit state: State,
  edit tx: Tx,
  actor: Actor,
  subject: Subject,
  frozen_sales: [Text],
  take regular_prices: PriceChange? = none,
) {
  is_needed_anyway = match subject {
    :approve(_) | :cancel(_) => false
    :set_prices(_) => actor.role is not :finance
    :set_freezes(_) => true
  }

  if frozen_sales.is_empty() and not is_needed_anyway { return }
  reason = actor.override else panic("a change that needs an override is refused without one")
  state.overrides.insert(tx.new_id(), Override {
    stamp: actor.stamp(),
    reason,
    subject,
    altered_sales: frozen_sales,
    regular_prices,
  })
}

data OverrideView is Json {
  stamp: Stamp,
  reason: Reason,
  subject: Subject,
  altered_sales: List<Text>,
  regular_prices: PriceChange?,
}

fn list(_: Employee, request: Request, wanted: Wanted) -> Page<OverrideView> {
  database.read(request, state => {
    page = state.overrides.all().page(wanted.cursor, wanted.limit, (_, row) => {
      OverrideView {
        stamp: row.stamp,
        reason: row.reason,
        subject: row.subject,
        altered_sales: row.altered_sales,
        regular_prices: row.regular_prices,
      }
    })

    Page { items: page.items, next: page.next }
  })
}
