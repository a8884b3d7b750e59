// Finds the approved sales that a write would alter during a freeze.
import ./calendar { common_periods }
import ./days { Day, Span, last_date }
import ./impact { changed_days, is_orderly, is_untouched }
import ./promises
import ./state { same_figures, State }
import ./table_changes { changed_keys }
import ./tags { alike_figures, figures_on }

// Returns the approved sales that the change alters during a freeze. One is altered if it's
// stopped, or if a price or a `was` on one of its products' tags changes on one of its days.
pub fn frozen_sales(before: State, after: State, today: Day) -> List<Text> {
  claim every id: Text {
    if is_orderly(before, after, today)
        and promises.is_frozen(before, today)
        and promises.alters(before, after, id) {
      result.has(id)
    }
  }

  if not before.policy.is_frozen(today) { return [] }

  var altered = Set<Text>()
  ids = changed_keys(before.sales, after.sales)
  for at, id in ids {
    invariant every i in 0..at {
      altered.has(ids[i]) or before.sales.row(ids[i])?.approval() is none
    }

    if before.sales.get(id)?.approval() is not none { _ = altered.add(id) }
  }

  changed = changed_days(before, after, today)
  spec edited = altered
  for sku, days in changed {
    invariant every id: Text {
      if edited.has(id) { altered.has(id) }
    }

    invariant every done: Text {
      every id: Text {
        if not _rest.has(done)
            and changed.get(done) is some(span)
            and retags_during(before, after, id, done, span) {
          altered.has(id)
        }
      }
    }

    altered.extend(retagged_sales(before, after, sku, days))
  }

  prove every id: Text {
    every sku: Text {
      every day: Day {
        if is_orderly(before, after, today) and promises.retags(before, after, id, sku, day) {
          altered.has(id)
        }
      }
    }
  } by {
    if is_untouched(before, after, sku, day) { same_figures(before, day, after, day, sku) }
    prove not is_untouched(before, after, sku, day) and day <= last_date
    prove changed.get(sku) is some(span)
      and span.has(day)
      and retags_during(before, after, id, sku, span)
  }

  altered.keys()
}

// Returns the sales that have one of these days, on which a figure on this product's tags changes.
fn retagged_sales(before: State, after: State, sku: Text, days: Span) -> List<Text> {
  claim every id: Text {
    if retags_during(before, after, id, sku, days) { result.has(id) }
  }

  (calendar, next) = (before.calendar(sku, days), after.calendar(sku, days))
  retagged = common_periods(calendar, next, days).filter(span => {
    figures_on(before, sku, calendar, span.from) != figures_on(after, sku, next, span.from)
  })

  ids = calendar.runs
    .filter(run => retagged.any(span => span.overlaps(run.days)))
    .map(run => run.sale)
  prove every first: Day {
    every day: Day {
      if days.has(first)
          and days.has(day)
          and calendar.is_alike(first, day)
          and next.is_alike(first, day) {
        before.figures_on(sku, first) == before.figures_on(sku, day)
          and after.figures_on(sku, first) == after.figures_on(sku, day)
      }
    }
  } by {
    alike_figures(before, sku, calendar, first, day)
    alike_figures(after, sku, next, first, day)
  }

  prove every id: Text {
    every day: Day {
      if days.has(day) and promises.retags(before, after, id, sku, day) { ids.has(id) }
    }
  } by {
    prove before.has_runs(sku, day, calendar.runs)
    prove any span in retagged { span.has(day) }
    prove any run in calendar.runs { run.sale == id and run.days.has(day) }
  }

  ids
}

spec fn retags_during(before: State, after: State, id: Text, sku: Text, days: Span) -> Bool {
  any day: Day {
    days.has(day) and promises.retags(before, after, id, sku, day)
  }
}
