// Keeps a report up to date with the project and the calendar.
import locale
import time { Date }
import worker
import ../advice/report { Report }
import ../rules/order { LineId, Order }
import ../rules/project { OutOfDate }
import ./store

pub var today = local_date()

// The last report stays on the screen until the next is ready.
pub var report: Report? = none

pub live is_stale = not (@report is some(shown)
  and shown.today == @today
  and shown.wanted == store.wanted
  and shown.plan.catalog == store.catalog)

task make_report {
  restart on store.catalog, store.wanted, store.project.kept, @today

  (catalog, wanted, kept, day) = (store.catalog, store.wanted, store.project.kept, @today)
  from_worker = await worker.run(() => Report.of(catalog, wanted, day, kept: kept))

  // A worker may not load, as when the connection has dropped.
  @report = from_worker else Report.of(catalog, wanted, day, kept: kept)
}

// A page that's left open overnight mustn't promise yesterday's delivery dates.
task follow_calendar {
  loop {
    await sleep(1m)
    @today = local_date()
  }
}

// Midnight may have passed since the calendar was last read, and the order would keep the wrong
// dates.
pub fn place(order: Order, shown: Report, left_out: [LineId]) {
  @today = local_date()
  if shown.today != @today { fail OutOfDate {} }
  store.place(order, shown, left_out)
}

fn local_date() -> Date { locale.local_date(Clock.now()) else time.date(Clock.now()) }
