// The routes for named groups of products, which sales are proposed for.
import error
import json { Json }
import server/http { Request, Response, SignedIn }
import server/verbs { Verbs }
import ./access { Employee }
import ./paging { Page, Wanted }
import ./state { Code, database, Skus }

pub fn add_routes(edit router: http.Router<Text>) {
  router.write("PUT /groups/:name", set)
  router.read("GET /groups", list)
  router.read("GET /groups/:name", show)
}

data Members is Json { skus: Skus }
data Group is Json { name: Text, skus: Skus }

fn set(caller: SignedIn<Text>, request: Request, name: Code, new: Members) -> Response {
  database.write(request, caller, (state, tx) => {
    _ = access.permit(state, tx, :keep_groups)
    if new.skus.find_where(sku => not state.products.has(sku)) is some(at) {
      fail error.bad_request("No product has the SKU in skus[{at}].", code: "unknown_product")
    }

    state.groups.put(name, new.skus)
    http.empty(204)
  })
}

fn list(_: Employee, request: Request, wanted: Wanted) -> Page<Group> {
  database.read(request, state => {
    page =
      state.groups.all().page(wanted.cursor, wanted.limit, (name, skus) => Group { name, skus })
    Page { items: page.items, next: page.next }
  })
}

fn show(_: Employee, name: Str) -> Group {
  Group { name, skus: error.found(database.state().groups.get(name)) }
}
