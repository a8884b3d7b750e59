// The routes that propose a sale, show it and withdraw it. A proposal has no effect on prices.
import error
import json { Json }
import server/http { Created, Reply, Request, Response, SignedIn }
import server/verbs { Verbs }
import ./access { Employee }
import ./days { Day, Span, starts_too_soon }
import ./paging { Page, PageSize }
import ./pricing { Discount, Kind, Offer, Price }
import ./sale { Sale, Status, Terms }
import ./sale_view { SaleView }
import ./state { Code, database, Name, State }

pub fn add_routes(edit router: http.Router<Text>) {
  router.write("POST /sales", propose)
  router.read("GET /sales", list)
  router.read("GET /sales/:id", show)
  router.write("POST /sales/:id/withdraw", withdraw)
}

data Proposal is Json {
  name: Name,
  group: Code,
  kind: Kind,
  discount: Discount,
  stacks: Bool = false,
  from: Day,
  through: Day,
  former_prices: Map<Text, Price> = Map(),
  replaces: Text? = none,
}

fn Proposal.terms(self, state: State) -> Terms {
  error.check(@from <= @through, "`through` can't be before `from`.")
  skus = state.groups.get(@group)
    else fail error.bad_request("No group has that name.", code: "unknown_group")
  terms = Terms {
    name: @name,
    group: @group,
    skus,
    offer: Offer { kind: @kind, discount: @discount, stacks: @stacks },
    days: Span { from: @from, through: @through },
    former_prices: @former_prices,
    replaces: @replaces,
  }

  error.check(
    terms.covers(@former_prices.keys()),
    "A former price is for a product outside the group.",
    code: "unknown_product",
  )
  terms
}

fn propose(caller: SignedIn<Text>, request: Request, proposal: Proposal) -> Response {
  database.write(request, caller, (state, tx) => {
    actor = access.permit(state, tx, :propose)
    terms = proposal.terms(state)
    if terms.days.from <= actor.today { fail starts_too_soon() }
    if terms.replaces is some(replaced) {
      _ = access.permit_for_sale(state, tx, replaced)
      state.check_replaceable(replaced, actor.today)
    }

    (id, sale) = (tx.new_id(), Sale { terms, proposed: actor.stamp() })
    state.sales.insert(id, sale)
    Created(SaleView(id, sale)).respond()
  })
}

data Search is http.Query { status: Status?, cursor: Text = "", limit: PageSize = 50 }

fn list(_: Employee, request: Request, search: Search) -> Page<SaleView> {
  database.read(request, state => {
    (cursor, limit) = (search.cursor, search.limit)
    page = if search.status is some(status) {
      state.sales
        .all_with_key(it => it.status, status.name)
        .page(cursor, limit, (id, sale) => SaleView(id, sale))
    } else {
      state.sales.all().page(cursor, limit, (id, sale) => SaleView(id, sale))
    }

    Page { items: page.items, next: page.next }
  })
}

fn show(_: Employee, id: Str) -> SaleView {
  SaleView(id, error.found(database.state().sales.get(id)))
}

fn withdraw(caller: SignedIn<Text>, request: Request, id: Str) -> Response {
  database.write(request, caller, (state, tx) => {
    actor = access.permit_for_sale(state, tx, id)
    var sale = state.pending_sale(id)
    sale.stage = :withdrawn(actor.stamp())
    state.sales.put(id, sale)
    http.json_of(200, SaleView(id, sale))
  })
}
