// The routes for the catalog: products, their names, costs and regular prices, and their calendars.
import error
import json { Json }
import server/http { Created, Reply, Request, Response, SignedIn }
import server/verbs { Verbs }
import ./access { Employee }
import ./calendar { Calendar }
import ./days { Day, Span, days_after, last_date, planned, rescheduled, value_on }
import ./losses
import ./obstacles { Harm, Obstacle }
import ./override { PriceChange, Reason }
import ./overrides
import ./paging { Page, Wanted }
import ./pricing { Price }
import ./state { Code, database, Name, Product, RegularPrices, State }

pub fn add_routes(edit router: http.Router<Text>) {
  router.write("POST /products", add)
  router.read("GET /products", list)
  router.read("GET /products/:sku", show)
  router.write("PUT /products/:sku/name", rename)

  // These work out a whole calendar, which may have thousands of prices.
  router.with(http.Options { cpu: 10s }, group => {
    group.read("GET /products/:sku/calendar", show_calendar)
    group.write("PUT /products/:sku/cost", set_cost)
    group.write("PUT /products/:sku/prices", set_prices)
  })
}

data Listing is Json { sku: Code, name: Name, cost: Price, regular_prices: RegularPrices }

fn listing(sku: Str, product: Product) -> Listing {
  Product { cost, regular_prices, .. } = product
  Listing { sku, name: product.latest_name(), cost, regular_prices }
}

// This is the one time that past prices can be given, so that a shop can bring its history along.
fn add(caller: SignedIn<Text>, request: Request, new: Listing) -> Response {
  database.write(request, caller, (state, tx) => {
    actor = access.permit(state, tx, :keep_catalog)
    if state.products.has(new.sku) { fail error.conflict("That SKU is in use.", code: "taken") }

    product = Product {
      original_name: new.name,
      cost: new.cost,
      regular_prices: new.regular_prices,
      added_on: actor.today,
    }

    state.products.insert(new.sku, product)
    Created(new).respond()
  })
}

fn list(_: Employee, request: Request, wanted: Wanted) -> Page<Listing> {
  database.read(request, state => {
    page = state.products.all()
      .page(wanted.cursor, wanted.limit, (sku, product) => listing(sku, product))
    Page { items: page.items, next: page.next }
  })
}

fn show(_: Employee, sku: Str) -> Listing {
  listing(sku, error.found(database.state().products.get(sku)))
}

data NewName is Json { name: Name }

fn rename(caller: SignedIn<Text>, request: Request, sku: Str, new: NewName) -> Response {
  database.write(request, caller, (state, tx) => {
    actor = access.permit(state, tx, :keep_catalog)
    var product = error.found(state.products.get(sku))
    product.rename(new.name, actor.today)
    state.products.put(sku, product)
    http.json_of(200, listing(sku, product))
  })
}

data PeriodView is Json {
  from: Day,
  through: Day,
  regular_price: Price,
  shelf_price: Price,
  lowest_price: Price,
  sales: List<Text>,
}

// Days before the product's first price are left out.
fn period_views(calendar: Calendar, days: Span) -> List<PeriodView> {
  calendar.periods(days).filter_map(period => {
    prices = try period.prices
    PeriodView {
      from: period.days.from,
      through: period.days.through,
      regular_price: prices.regular,
      shelf_price: prices.shelf,
      lowest_price: prices.lowest,
      sales: calendar.runs_on(period.days.from).map(run => run.sale),
    }
  })
}

data WantedDays is http.Query { from: Day, through: Day }
data CalendarView is Json { periods: List<PeriodView> }

fn show_calendar(_: Employee, request: Request, sku: Str, wanted: WantedDays) -> CalendarView {
  error.check(wanted.from <= wanted.through, "`through` can't be before `from`.")
  days = Span { from: wanted.from, through: wanted.through }
  database.read(request, state => {
    if not state.products.has(sku) { fail error.not_found() }
    CalendarView { periods: period_views(state.calendar(sku, days), days) }
  })
}

data Losses is Json { below_cost: List<PeriodView> }

// A new cost or regular price can put an approved sale below cost. That isn't refused, since it's
// finance's own decision, but the reply shows it.
fn reply_with_losses(state: State, sku: Str, today: Day) -> Response {
  (days, cost) = (Span { from: today, through: last_date }, state.cost_of(sku))
  below_cost =
    period_views(state.calendar(sku, days), days).filter(period => period.lowest_price < cost)
  http.json_of(200, Losses { below_cost })
}

data NewCost is Json { cost: Price }

fn set_cost(caller: SignedIn<Text>, request: Request, sku: Str, new: NewCost) -> Response {
  database.write(request, caller, (state, tx) => {
    actor = access.permit(state, tx, :keep_catalog)
    if not state.products.update(sku, product => product.cost = new.cost) { fail error.not_found() }
    reply_with_losses(state, sku, actor.today)
  })
}

data NewPrices is Json { regular_prices: RegularPrices, override: Reason? = none }

// Replaces all the regular prices that are scheduled after today.
fn set_prices(caller: SignedIn<Text>, request: Request, sku: Str, new: NewPrices) -> Response {
  database.write(request, caller, (state, tx) => {
    actor = access.permit_setting_prices(state, tx, new.override)
    var product = error.found(state.products.get(sku))
    change = PriceChange {
      before: planned(product.regular_prices, actor.today),
      after: new.regular_prices,
    }

    product.regular_prices = rescheduled(product.regular_prices, new.regular_prices, actor.today)
    before = copy state
    state.products.put(sku, product)

    calendar = state.calendar(sku, days_after(actor.today))
    if calendar.runs.any(run => value_on(product.regular_prices, run.days.from) is none) {
      return Obstacle.no_regular_price.refuse()
    }

    if actor.role is not :finance and losses.deepens_loss(before, state, sku, actor.today) {
      return Obstacle.needs_finance.refuse()
    }

    harm = Harm(before, state, actor.today)
    if harm.refusal(has_override: actor.override is not none) is some(refusal) { return refusal }

    overrides.record(edit state, edit tx, actor, :set_prices(sku, change), harm.frozen_sales)
    reply_with_losses(state, sku, actor.today)
  })
}
