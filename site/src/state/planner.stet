// Keeps a report up to date with the project and the calendar.
import locale
import time { Date }
import worker
import ../advice/report { Report }
import ./store

pub var today = local_date()

// The last report stays on the screen until the next is ready.
pub var report: Report? = none

pub live is_stale = not (@report is some(shown)
  and shown.today == @today
  and shown.wanted == store.wanted
  and shown.plan.catalog == store.catalog)

task make_report {
  restart on store.catalog, store.wanted, @today

  (catalog, wanted, day) = (store.catalog, store.wanted, @today)
  from_worker = await worker.run(() => Report.of(catalog, wanted, day))

  // A worker may not load, as when the connection has dropped.
  @report = from_worker else Report.of(catalog, wanted, day)
}

// A page that's left open overnight mustn't promise yesterday's delivery dates.
task follow_calendar {
  loop {
    await sleep(1m)
    @today = local_date()
  }
}

fn local_date() -> Date { locale.local_date(Clock.now()) else time.date(Clock.now()) }
