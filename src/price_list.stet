// The routes from which the web shop reads its price tags.
import error
import format
import json { Json }
import server/http { Request, SignedIn }
import server/verbs { Verbs }
import ./days { Day, day_at }
import ./state { database }
import ./tags { Item, item_on }

pub fn add_routes(edit router: http.Router<Text>) { router.read("GET /price-list/:sku", show) }

data Dateline is Json { on: Day, final: Bool }

fn dateline(wanted: Day?) -> Dateline {
  today = day_at(Clock.now())
  on = wanted else today
  Dateline { on, final: on <= today }
}

data WantedDay { on: Day? = none }
WantedDay is http.Query { null_is_none = false }

data ItemView is Json { date: format.Flat<Dateline>, item: format.Flat<Item> }

fn show(_: SignedIn<Text>, request: Request, sku: Str, wanted: WantedDay) -> ItemView {
  date = dateline(wanted.on)
  item = error.found(database.read(request, state => item_on(state, sku, date.on)))
  ItemView { date: format.Flat(date), item: format.Flat(item) }
}
