// Runs generated histories through the server, beside a model that keeps every day's prices by
// brute force. They have to agree on each decision and on the whole calendar.
import json { Json }
import random
import time
import server/scenarios { day, wait }
import ./model
import ./pricing { Discount, Kind, Offer, usual_order }
import ./scenes { Proposal, Shop, accept, open_shop, price_from, with_server }

type Depth = tenth | fifth | twenty_dollars
type Was = nothing | was_100 | was_80

data Wish {
  kind: Kind,
  depth: Depth,
  stacks: Bool,
  lead: Int,
  length: Int,
  was: Was,
  replaces: Int?,
}

type Move = sell(Wish) | cancel(Int) | reprice(Int, Int) | next_day | toggle_freeze

// Moves are drawn by weight, since evenly drawn ones seldom put a claim within reach of a later
// change. The ranges are small, so that sales overlap and claims are tight.
fn draw_move(edit rng: random.Rng, sale_count: Int) -> Move {
  recent_sale = sale_count - 1 - rng.below(3)
  match rng.below(20) {
    0..=10 => :sell(Wish {
      kind: Kind.all[rng.below(2)],
      depth: Depth.all[rng.below(3)],
      stacks: rng.below(3) > 0,
      lead: rng.below(9),
      length: rng.below(4),
      was: Was.all[rng.below(3)],
      replaces: if rng.below(3) == 0 { recent_sale } else { none },
    })
    11 | 12 => :cancel(recent_sale)
    13 | 14 => :reprice(rng.below(9), rng.below(5))
    15 => :toggle_freeze
    else => :next_day
  }
}

const move_count = 30
const cost = 6_000
const days_required = 3
const lookback_days = 4

data Booked {
  path: Text,
  offer: Offer,
  first: Int,
  last: Int,
  former: Int?,
  is_stopped: Bool = false,
}

// Days count from the scene's first. `regular` has a price in cents for each day from 0. Earlier
// days were all 100.00.
data Books { regular: List<Int>, sales: List<Booked> = [], today: Int = 0, is_frozen: Bool = false }

// Returns the regular, shelf and lowest prices.
fn Books.on(self, at: Int) -> (Int, Int, Int) {
  regular = if at < 0 { 10_000 } else { @regular[at] }
  offers = @sales.filter(sale => sale.first <= at <= sale.last).map(sale => sale.offer)
  markdowns = offers.filter(offer => offer.kind is :markdown)
  (
    regular,
    model.lowest_cents(regular, markdowns, usual_order),
    model.lowest_cents(regular, offers, usual_order),
  )
}

fn Books.is_honest(self, sale: Booked) -> Bool {
  former = sale.former else return true
  if sale.last < sale.first { return true }
  for at in sale.first..=sale.last {
    (_, shelf, lowest) = @on(at)
    if (if sale.offer.kind is :markdown { shelf } else { lowest }) >= former { return false }
  }

  var charged = 0
  for at in (sale.first - lookback_days)..sale.first {
    (_, shelf, lowest) = @on(at)
    if shelf == former and lowest == former { charged += 1 }
  }

  charged >= days_required
}

fn Books.allows(self, next: Books) -> Bool {
  if not next.sales.all(sale => next.is_honest(sale)) { return false }
  if not @is_frozen { return true }
  for i, sale in @sales {
    if next.sales[i] != sale { return false }
    for at in sale.first..=sale.last {
      if next.on(at) != @on(at) { return false }
    }
  }

  true
}

fn date(at: Int) -> Text {
  "{time.Date.of(2027, 3, 1)?.plus_days(at) else panic("that's a date")}"
}

// Makes the model's change if it's allowed, and expects the server to have decided the same.
fn Books.settle(edit self, take next: Books, status: Int, is_sound: Bool = true) {
  is_allowed = is_sound and @allows(next)
  expect status == if is_allowed { 200 } else { 409 }
  if is_allowed { self = next }
}

fn Books.sell(edit self, shop: Shop, wish: Wish) {
  discount: Discount = match wish.depth {
    :tenth => :percent_off(10)
    :fifth => :percent_off(20)
    :twenty_dollars => :amount_off(20)
  }

  dollars: Int? = match wish.was {
    :nothing => none
    :was_100 => 100
    :was_80 => 80
  }

  first = @today + 1 + wish.lead
  var next = copy self, replaces: Text? = none
  if wish.replaces is some(i)
      and edit next.sales.get(i) is some(earlier)
      and not earlier.is_stopped
      and earlier.last > @today {
    replaces = earlier.path
    earlier.last = if earlier.first <= @today { min(earlier.last, first - 1) } else { @today }
    earlier.is_stopped = true
  }

  last = first + wish.length
  path = shop.propose(Proposal {
    kind: wish.kind.name,
    discount: json.encode(discount),
    stacks: wish.stacks,
    from: date(first),
    through: date(last),
    former_prices: if dollars is some(n) { "\{\"coat\":{n}}" } else { "\{}" },
    replaces,
  })

  offer = Offer { kind: wish.kind, discount, stacks: wish.stacks }
  next.sales.push(Booked { path, offer, first, last, former: dollars.map(n => n * 100) })

  // Finance accepts 50.00 and no less.
  _ = shop.compliance.post("{path}/compliance-review", accept)
  if wish.stacks {
    _ = shop.finance.post("{path}/finance-review", `{"verdict":"accept","floors":{"coat":50}}`)
  }

  var is_sound = true
  for at in first..=last {
    if next.on(at).2 < if wish.stacks { 5_000 } else { cost } { is_sound = false }
  }

  @settle(next, shop.approve(path).status(), is_sound)
}

fn Books.make(edit self, shop: Shop, move: Move) {
  var next = copy self
  match move {
    :sell(wish) => @sell(shop, wish)
    :cancel(i) => {
      edit sale = next.sales.get(i) else return
      (status, has_days_left) = (shop.cancel(sale.path).status(), sale.last > @today)
      sale.last = @today
      sale.is_stopped = true
      @settle(next, status, has_days_left)
    }
    :reprice(lead, level) => {
      (first, dollars) = (@today + 1 + lead, [100, 80, 125, 101, 70][level])
      for at in (@today + 1)..next.regular.size {
        next.regular[at] = if at < first { @regular[@today] } else { dollars * 100 }
      }

      @settle(
        next,
        shop.finance.put("/products/coat/prices", price_from(date(first), "{dollars}")).status(),
      )
    }
    :next_day => {
      wait(day)
      @today += 1
    }
    :toggle_freeze => {
      @is_frozen = not @is_frozen
      freezes = if @is_frozen {
        `{"freezes":[{"from":"2027-01-01","through":"2027-12-31"}]}`
      } else {
        `{"freezes":[]}`
      }

      expect shop.director.put("/policy/freezes", freezes).status() == 204
    }
  }
}

data ShownPeriod is Json {
  from: time.Date,
  through: time.Date,
  regular_price: pricing.Money,
  shelf_price: pricing.Money,
  lowest_price: pricing.Money,
}

fn shown_calendar(shop: Shop, day_count: Int) -> List<(Int, Int, Int)> {
  reply = shop.buyer.get("/products/coat/calendar?from={date(0)}&through={date(day_count - 1)}")
  periods =
    json.try_decode<List<ShownPeriod>>(reply.json_at("periods")) else panic("those aren't periods")
  periods.flat_map(period => period.from.through(period.through).map(_ => {
    (period.regular_price.units, period.shelf_price.units, period.lowest_price.units)
  }))
}

test "the server and a day-by-day model agree on every decision and price" (seed: u64)
    with scenarios {
  set_time_limit(5m)
  with_server(() => {
    shop = open_shop()
    rule = `{"days_required":3,"lookback_days":4,"coupon_days_count":false}`
    expect shop.compliance.put("/policy/former-prices", rule).status() == 204

    var books = Books { regular: List.filled(move_count + 15, 10_000) }
    var rng = random.new(seed)
    for _ in 0..move_count { books.make(shop, draw_move(edit rng, books.sales.size)) }

    day_count = books.regular.size
    expect shown_calendar(shop, day_count) == List.filled_by(day_count, at => books.on(at))
  })
}
