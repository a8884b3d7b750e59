// Walks the indexes of sales, to build a product's calendar and to find the sales that stack.
part of state

// Returns the sales of this product that run on this day or a later one, in the order that they
// end.
pub fn State.sales_of(self, sku: Str, from: Day) -> List<Text> {
  claim result.all_distinct(id => id)
  claim every id in result { @sells(id, sku) }
  claim every id: Text {
    if @sales.row(id) is some(sale) and sale.reaches(sku, from) { result.has(id) }
  }

  (first, end) = (product_key(sku, from, 0), product_key(sku, last_date, 0) + places_per_day)
  @sales_in_range(sku, first, end)
}

// Returns the sales of this product that are in this range of the `product` index.
fn State.sales_in_range(self, sku: Str, first: Int, end: Int) -> List<Text> {
  claim result.all_distinct(id => id) and every id in result { @sells(id, sku) }
  claim every id: Text {
    every key: Int {
      if @sales.rows_with(it => it.product, key).has(id)
          and first <= key < end
          and @sells(id, sku) {
        result.has(id)
      }
    }
  }

  var ids = Set<Text>()
  rows = @sales.all_by(it => it.product).from(first).before(end)
  prove every id: Text {
    every key: Int {
      if @sales.rows_with(it => it.product, key).has(id) and first <= key < end {
        rows.rows_left().has(id)
      }
    }
  }

  for row in rows {
    invariant every id in ids { @sells(id, sku) }
    invariant every id: Text {
      every key: Int {
        if @sales.rows_with(it => it.product, key).has(id)
            and first <= key < end
            and @sells(id, sku) {
          ids.has(id) or _rest.rows_left().has(id)
        }
      }
    }

    place = row.walk_key() % places_per_day
    if row.read(sale => sale.terms.includes(sku, place)) { _ = ids.add(row.key()) }
  }

  ids.keys()
}

fn State.runs_during(self, sku: Str, days: Span) -> List<Run> {
  claim every day: Day {
    if days.has(day) { @has_runs(sku, day, result) }
  }

  var runs = List<Run>()
  ids = @sales_of(sku, days.from)
  for at, id in ids {
    invariant runs.all_distinct(run => run.sale)
    invariant every run in runs { ids[..at].has(run.sale) and @is_run_of(run, sku) }
    invariant every i in 0..at {
      if @sales.row(ids[i])?.running_days() is some(running) and running.overlaps(days) {
        any run in runs { run.sale == ids[i] }
      }
    }

    // `get` would copy the sale's whole group, once for each product in it.
    some((some(running), offer)) = @sales.read(id, sale => (sale.running_days(), sale.terms.offer))
      else panic("only sales that run are in this index")
    if running.overlaps(days) { runs.push(Run { sale: id, days: running, offer }) }
  }

  runs
}

// Returns a calendar that's only good for these days, since it leaves out other days' prices and
// sales.
pub fn State.calendar(self, sku: Str, days: Span) -> Calendar {
  claim every day: Day {
    if days.has(day) { result.prices_on(day) == @prices_on(sku, day) }
  } by {
    calendar_is_right(self, sku, result, day)
  }

  claim every day: Day {
    if days.has(day) { @has_runs(sku, day, result.runs) }
  }

  runs = @runs_during(sku, days)
  regular_prices = in_force(@product(sku).regular_prices, days)
  Calendar { regular_prices, orders: @policy.orders, runs }
}

// Whether these orders would change the one on any day of an approved sale that stacks.
pub fn State.is_order_in_use(self, orders: DiscountOrders, today: Day) -> Bool {
  claim result or every id: Text { @keeps_order_of(id, orders, today) }

  changed_days = (orders + @policy.orders)
    .map(change => change.from)
    .filter(day => order_on(orders, day) != order_on(@policy.orders, day))

  ids = @stacking_sales(today)
  for at, id in ids {
    invariant every i in 0..at { @keeps_order_of(ids[i], orders, today) }

    some(some(days)) = @sales.read(id, sale => sale.running_days())
      else panic("only sales that run are in this index")
    if order_on(orders, days.from) != order_on(@policy.orders, days.from) { return true }
    if changed_days.any(day => days.has(day)) { return true }
    prove every day: Day {
      if days.has(day) { order_on(orders, day) == order_on(@policy.orders, day) }
    } by {
      orders_agree(orders, @policy.orders, days, day)
    }
  }

  false
}

fn State.stacking_sales(self, today: Day) -> List<Text> {
  claim every id: Text {
    if @sales.row(id) is some(sale)
        and sale.terms.offer.stacks
        and sale.running_days() is some(days)
        and days.through > today {
      result.has(id)
    }
  }

  ids = @sales.all_by(it => it.stacking).after(Int(today)).keys()
  prove every id: Text {
    if @sales.row(id) is some(sale)
        and sale.terms.offer.stacks
        and sale.running_days() is some(days) {
      @sales.rows_with(it => it.stacking, Int(days.through)).has(id)
    }
  }

  ids
}
