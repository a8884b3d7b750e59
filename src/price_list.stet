// The routes from which the web shop reads its price tags.
import error
import format
import json { Json }
import server/http { Request, SignedIn }
import server/verbs { Verbs }
import ./access
import ./days { Day, value_on }
import ./midnight
import ./paging { Page, PageSize }
import ./state { database, State }
import ./tags { Item, item_on }

pub fn add_routes(edit router: http.Router<Text>) {
  // These look at each sale that a product has still to come. They save nothing, but only a
  // `write` may wait for its turn at the store, as `settled_today` does.
  router.with(http.Options { cpu: 10s, cancel_on_disconnect: true }, group => {
    group.write("GET /price-list", list)
    group.write("GET /price-list/:sku", show)
  })
}

data Dateline is Json { on: Day, final: Bool }

// Fails with 403 if the caller may not see that day yet.
fn dateline(caller: SignedIn<Text>, wanted: Day?) -> Dateline {
  today = midnight.settled_today(caller)
  on = wanted else today
  access.permit_day(database.state().roles.get(caller.id), on, today)
  Dateline { on, final: on <= today }
}

data WantedList { on: Day? = none, changed: Bool = false, cursor: Text = "", limit: PageSize = 50 }
WantedList is http.Query { null_is_none = false }

data ListView is Json { date: format.Flat<Dateline>, page: format.Flat<Page<Item>> }

// `changed` thins a page out and doesn't fill it up again, so a quiet night can't make one request
// price the whole catalog. The cursor names a page's last SKU, which has to be one that's on sale.
fn list(caller: SignedIn<Text>, request: Request, wanted: WantedList) -> ListView {
  date = dateline(caller, wanted.on)
  database.read(request, state => {
    skus = state.products.all().page<Text>(wanted.cursor, wanted.limit, (sku, product) => {
      if value_on(product.regular_prices, date.on) is none { none } else { sku }
    })

    var items = skus.items.filter_map(sku => item_on(state, sku, date.on))
    if wanted.changed { items.retain(item => has_changed(state, item, date.on)) }

    ListView { date: format.Flat(date), page: format.Flat(Page { items, next: skus.next }) }
  })
}

// A product that was added the day before may have joined that day's list after it was read.
fn has_changed(state: State, item: Item, day: Day) -> Bool {
  state.products.read(item.sku, product => product.added_on == day - 1) == true
    or item_on(state, item.sku, day - 1) != item
}

data WantedDay { on: Day? = none }
WantedDay is http.Query { null_is_none = false }

data ItemView is Json { date: format.Flat<Dateline>, item: format.Flat<Item> }

fn show(caller: SignedIn<Text>, request: Request, sku: Str, wanted: WantedDay) -> ItemView {
  date = dateline(caller, wanted.on)
  item = error.found(database.read(request, state => item_on(state, sku, date.on)))
  ItemView { date: format.Flat(date), item: format.Flat(item) }
}
