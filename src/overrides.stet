// Recording a director's overrides, and the route that lists them.
import json { Json }
import server/http { Request }
import server/saved_state { Tx }
import server/verbs { Verbs }
import ./access { Actor, Employee }
import ./override { FreezeChange, Override, PriceChange, Reason, Subject }
import ./paging { Page, Wanted }
import ./sale { Stamp }
import ./state { database, State }

pub fn add_routes(edit router: http.Router<Text>) { router.read("GET /overrides", list) }

// An override is kept if it was needed, which is to alter a frozen sale, to free a frozen day, or
// for a director to set regular prices at all.
pub fn record(
  edit state: State,
  edit tx: Tx,
  actor: Actor,
  take subject: Subject,
  frozen_sales: [Text],
) {
  is_needed_anyway = match subject {
    :approve(_) | :cancel(_) => false
    :set_prices(_, _) => actor.role is not :finance
    :set_freezes(_) => true
  }

  if frozen_sales.is_empty() and not is_needed_anyway { return }
  reason = actor.override else panic("a change that needs an override is refused without one")
  state.overrides.insert(tx.new_id(), Override {
    stamp: actor.stamp(),
    reason,
    subject,
    altered_sales: frozen_sales,
  })
}

type SubjectView = approve(Text) | cancel(Text) | set_prices(Text) | set_freezes(FreezeChange)

// Clients expect just the SKU in a `set_prices`, so its prices are sent beside the subject.
data OverrideView is Json {
  stamp: Stamp,
  reason: Reason,
  subject: SubjectView,
  altered_sales: List<Text>,
  regular_prices: PriceChange?,
}

fn OverrideView.new(override: Override) -> OverrideView {
  OverrideView {
    stamp: override.stamp,
    reason: override.reason,
    subject: match override.subject {
      :approve(sale) => :approve(sale)
      :cancel(sale) => :cancel(sale)
      :set_prices(sku, _) => :set_prices(sku)
      :set_freezes(change) => :set_freezes(change)
    },
    altered_sales: override.altered_sales,
    regular_prices: if override.subject is :set_prices(_, prices) { prices } else { none },
  }
}

fn list(_: Employee, request: Request, wanted: Wanted) -> Page<OverrideView> {
  database.read(request, state => {
    page = state.overrides.all().page(wanted.cursor, wanted.limit, (_, row) => OverrideView(row))
    Page { items: page.items, next: page.next }
  })
}
